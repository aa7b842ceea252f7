# Cellar volume reconciliation

Reconciles a winery's tank gauges and flow meters by their stated accuracy. It finds the smallest weighted corrections that balance the records, publishes each vat's balance in whole liters beside the original readings, and names the measurements that are most likely to be wrong. It calculates with the GNU C library's `fma` and `erfc`, which run in a sandbox.

    stet build                      # needs a C compiler. Keep tmp/main.foreign beside tmp/main
    tmp/main example                # prints example/report.txt
    tmp/main example --json         # the same, for other programs
    tmp/main example --permit 2     # flags a correction of more than 2 times its uncertainty, not 3
    tmp/main example --stock        # adds a stock account, with one line for each vat
    tmp/main example --instruments  # says which instruments are off throughout, in place of the report

It exits with 0 if nothing is suspect or flagged (with `--instruments`, off), 1 if something is, 2 for bad input, and 3 if its output was lost, or 141 if that was to a closed pipe.

## The records
A folder has four CSV files, as [example/](example) does. Each needs all of its columns, and the last two may have no rows. A fifth, calibrations.csv, is optional.

| File | Columns | |
|-|-|-|
| instruments.csv | `instrument,liters,percent` | A reading's uncertainty (one standard deviation) is `liters` plus `percent` of the reading. Either may be blank. |
| readings.csv | `vat,time,liters,instrument` | Several gauges may read a vat at one time. Leave `liters` blank to have a level worked out, or to declare a vat that has no gauge. |
| transfers.csv | `transfer,time,from,to,sent,sent_by,received,received_by,loss,loss_uncertainty` | `from` and `to` are vats, or `outside`. `sent_by` and `received_by` are instruments. Leave an end blank if it wasn't metered. `loss` is what the line is expected to lose, and may be blank. |
| losses.csv | `vat,from,to,liters,uncertainty` | An expected loss, spread evenly between two times. Leave `to` blank for one that happens at once. |
| calibrations.csv | `instrument,from,to,percent` | The instrument read that many percent high, from `from` until just before `to`. A blank time is no limit. `percent` is from -50 to 50, with at most three decimals. One instrument's rows can't overlap. |

Times are written as `2026-10-01 08:00`, and may have seconds. Volumes are from 0 to 100,000,000 liters, with at most three decimal places.

An instrument with only a `percent` is taken as all but exact near zero, so less than a liter can be a disagreement, as with readings of 0 and then 0.5. Give its `liters` too.

A figure under a calibration is *adjusted* to recorded ÷ (1 + percent/100), to the nearest milliliter, halves up. Its uncertainty still comes from the recorded figure. The fit, suspects, corrections and flags go by the adjusted figure, which is shown beside the recorded one. The adjustment itself isn't a correction.

## The report
- **A balance** covers a vat from one reading to the next, or one transfer: opening + in − out − loss − unexplained = closing. It's *in doubt* if it has a suspect or a flag.
- **A volume** is the best fit, rounded down or up. So is the sum of a vat's published loss and unexplained liters, and that of all the transfers'.
- **A disagreement** is one that chance doesn't explain. It lists each measurement that would explain all of it with no level or transfer below zero, and what the rest of the records imply for it. The first is set aside, so that its error doesn't spread.
- **A flag** marks a correction beyond the permitted uncertainty. A flagged loss stays at what was expected, and the rest is *unexplained*. A loss that's spread over several balances is judged as a whole too, so that a slow leak shows. If it's flagged, all of those balances keep their expected loss. The JSON lists it under `flagged_spread_losses`.
- **A vat's total** is judged after its rows, as one spread loss, where two or more of its rows are spread over time. What's expected is their sum, its uncertainty is the root of their summed squares, and what's already unexplained is left out. Shorter runs of rows, losses that happen at once and transfers' losses aren't totaled. So one rough spread row can hide a leak under the vat's other rows.
- **Where no loss is stated,** a vat's balances are judged together, as a spread loss of 0 ± 0, so they're permitted one liter in all. That flag's source is `none expected`, and it's listed after the totals.
- **Only what can be checked is judged.** A spread loss or a total is cut down to the balances whose loss isn't `unchecked`. Its flag has their share of the liters and of the uncertainty, runs from the first of them to the last, and counts only the rows that remain. The other balances aren't put in doubt. A balance that's only roughly checked, as by a poor gauge or meter, counts in full, so it can still hide a leak. So can a loss that's set aside and undetermined, which stays in its row.
- **An undetermined quantity** gets no number, and its balances are withheld. An *unchecked* measurement is one that nothing else bears on, so an error in it wouldn't show.

One measurement takes the place of two suspects if it explains both, but not if it fits worse than each of them does alone. A measurement that leaves another suspect needn't be named, even if it fits better than what's blamed.

Suspects are weighed one at a time, and then in pairs. Where two other measurements would together explain two disagreements, as when a transfer is wrong by the same amount at both ends, they're listed after them. The JSON has those under `pairings`, which counts disagreements from 0.

Where one instrument measured both ends of a transfer, their being wrong by the same amount is one mistake. If that would explain a disagreement, both ends are named in a table after any pairs, and their balances are in doubt, but no volume changes. In the JSON it's an entry of `pairings` with one disagreement. Two different instruments that agree vouch for each other: the same error in both is two mistakes, and is only named where it explains two disagreements. A wrong time or vat is never suspected.

In large records, a suspect is tried against the 100 or so balances nearest to it, and against all of them unless that plainly settles it.

With weekly readings, 200 vats, 100 transfers a week and 20 faults, a quarter takes about 7 seconds, half a year 80 seconds, and a year 6 minutes. Each fault adds to the time, and a slight one adds most.

## The stock account
`--stock` adds a table after `Vat balances`, with the same columns, or with `--json` a last field, `stock`. It changes nothing else, not even the exit code, and is refused together with `--instruments`.

- **Each vat has one line,** in the order in which readings.csv first names them. It runs from the opening of the vat's first balance to the closing of its last, and sums the other columns. It's in doubt if any of its published balances is.
- **A vat that was read at just one time,** with no transfer or loss, opens and closes with its reconciled level. It's in doubt if that level has a suspect or a flag.
- **`all vats`** sums each column, and is in doubt if any line is. A transfer between vats counts in both `out` and `in`, and what's lost on the way stays in `Transfers`.
- **A line is withheld,** with `?` for its liters (null in the JSON), if any of the vat's balances is withheld, or if its only level is undetermined. Its `from` and `to` still cover all of them. `all vats` is then withheld too.

## Instruments that are off
`--instruments` lists each instrument with how many figures it gave and a verdict, also with `--json`. It changes no volume. Once an instrument has been tested, enter it in calibrations.csv.

| Verdict | |
|-|-|
| `off` | One percentage error in all its figures, on top of any calibration, explains more than chance does. The percentage that fits best is given: 5050 for a true 5000 is +1.00. Sound records get one in about 1 run in 100, or fewer. |
| `off, or else OTHER` | Another instrument, off by 10% at most, would bring it within 2.576 standard deviations. |
| `no sign` | It isn't off, and the records put it within ±10%, at 2.576 deviations. |
| `unchecked` | It isn't off, and they don't. That includes one that seems to be more than 10% out. |

Mistakes and other instruments that are off are allowed for, and an instrument isn't off if one more mistake would bring it within 2.576 deviations. A *mistake* is one wrong measurement or loss, both ends of a transfer that one instrument measured, or one vat's leak at a steady rate from its first reading to its last.

An error in liters, or one that begins partway, isn't looked for. Instruments are only compared with each other and with the expected losses, so if most are off, the sound ones may be blamed. The search for the fewest errors goes a step at a time, and can miss them where a few balances have several.

`--instruments` doesn't use the rule that no volume is negative. So a meter whose only sign is that vats gave more than they held is `unchecked`, and a mistake clears an instrument even if it would take a volume below zero.

With weekly readings, 200 vats that each have their own gauge, 100 transfers a week and 20 mistakes, a quarter takes about 2 seconds, half a year 9 and a year 30. A quarter in which all 200 gauges are off takes about a minute, and one with a meter in the wrong units up to half of that.

## What's proved, checked and tested
The proofs don't cover reading the files, sorting the records into balances, printing, or the exit code. Nor do they cover which volumes the fit chooses or leaves undetermined, who is named as a suspect, which balances and levels are in doubt, or the verdicts of `--instruments`. All of that is only tested.

**Proved of the report** (src/ledger.stet and src/reconcile.stet):
- Every reading, metered figure and balance's expected loss is kept, unchanged, beside its volume. So is what it was adjusted to.
- Its correction is the volume less that figure, or less the adjusted one. It's flagged exactly when it's more than both the permitted uncertainty and a liter.
- Each balance is published once, unless one of its quantities is undetermined. Then it's withheld.
- A balance is made of its own published volumes. Its loss and unexplained liters add up to all that it lost.
- If a balance's loss is flagged, its ordinary loss is the expected one, rounded down or up, and the rest is unexplained. If not, nothing is unexplained. But under a flagged spread loss, the ordinary loss is always within a liter of the expected one.
- No suspect level or transfer is implied to be less than nothing, since a negative figure is raised to 0. That it was only just below zero is only tested.

Missing wine should never pass as ordinary loss, but that's proved only for one balance at a time. Which spread losses and totals get flagged is only tested, and so is what rounding adds up to.

**Proved of calibrations** (src/calibrations.stet):
- A figure under one of its instrument's rows is adjusted once, by that row's percent, to the nearest milliliter. Any other figure is left alone.
- Either way, its original and its uncertainty are kept.

Looking up each figure by its own instrument and time, and refusing only rows that really overlap, are only tested.

**Proved of the stock account** (src/stock.stet):
- A vat's line has the first opening, the last closing and the exact sums of its published balances. It's in doubt exactly when one of them is.
- That line is withheld exactly when one of the vat's balances is.
- A vat that was read once, with no transfer or loss, has its published level instead, if that's determined.
- `all vats` sums the lines. It's withheld or in doubt exactly when one of them is.

The order of the vats and of their balances, a withheld line's times, and finding the vats that were read once, are only tested.

**Checked on every run:** each balance and stock line closes exactly in whole liters, and a line with numbers runs from its first balance's `from` to its last one's `to`, with no gap between them. It's proved that the program would stop sooner than publish any other. That it never has to stop is only tested.

**Tested against a model** that shares no code with the program (src/model.tests), on small drawn records with unmetered transfers, empty vats and slips:
- That the corrections are the smallest, that no level or transfer is negative, and that each published volume is within a liter of the best fit. So is all that each vat lost, and all that the transfers did.
- Which quantities the records determine.
- That each suspect could be the cause, that none is left out, that what each implies would fit, and that no one measurement explains all of several disagreements. A score that's right at the bar for a suspect, beside a volume of zero, may go either way.
- That nothing is blamed for two barely suspect figures if it fits worse than each. That fails in about 1 in 40,000 such records, where the search first suspects some other figure that fits worse still, so a long `stet test --for` can meet one.
- That the transfers that are named as wrong at both ends are just those that could be the cause, and that what's implied for them would fit.
- On tiny cellars with exact figures and one instrument off: that it's found unless a mistake or chance would explain it, that its percentage fits best, and that its rivals are named. A score within a tenth of its bar may go either way.

**Otherwise tested:**
- That one mistake in otherwise exact records gets no instrument called off, and that a mistake and another instrument don't bend a percentage, on drawn cellars. The built program finds known instruments in simulated quarters, and seldom any in sound ones.
- That a part of large records names the same suspects as the whole, on drawn months of 50 vats. What a suspect implies isn't compared, and can differ.
- That no one measurement explains two disagreements among others. That's judged by the program's own fit. It fails in about 1 in 1000 networks of random figures, where that measurement leaves a score just under the bar, so a long `stet test --for` can meet one.
- That a steady leak or gain isn't published as ordinary loss, however often the vat is read, and however its row is divided into periods. That's for a vat with no transfers, whose loss rows run from its first reading to its last.
- That a steady leak or gain is flagged when it's beyond what the checked days permit, beside unmetered shipments and under rows that run past the readings. So is one where no loss is stated.
- That rounding doesn't pile up, where the same jobs are done every day, nor move liters between ordinary loss and unexplained.
- That both of two faults of the same size are suspects. The model checks that each pair that's named would do, but not that none is left out.
- That known faults are found in simulated seasons and racking, by the built program.
- That the printed tables and the JSON have the right balances, readings and flags, on drawn records.
- That the printed stock account adds up the printed balances, that the JSON has the same, and that nothing else in either report changes, on drawn records. That the exit code stays the same is tested on examples.
- Reading the files, working out uncertainties, sorting quantities into balances, and the calls to C.
