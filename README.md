# Cellar volume reconciliation

In a winery, the liters that leave one vat never quite match those that reach the next. This command takes your tank readings, transfers and expected losses, and finds the smallest corrections that make them agree, trusting each instrument as far as its stated accuracy allows. It prints a balance for each vat in whole liters, and points to the figures that are most likely to be wrong.

## An example
The folder [example/](example) has a week's records for four vats. Run these two commands from the top of the project. You need Stet and a C compiler.

    stet build
    tmp/main example

The report begins with what needs your attention:

    4 closed balances, 2 disagreements, 2 flagged corrections, 3 undetermined quantities.
    All volumes are in liters.

    Disagreement 1: this is most likely wrong
      quantity       recorded  the rest imply  by chance             source
      T1 leaving V1      4400            4000  under 1 in a million  meter, transfers.csv:2

    Disagreement 2: the records can't tell which of these is wrong
      quantity                                              recorded  the rest imply  by chance             source
      loss in V3 from 2026-10-01 08:00 to 2026-10-08 08:00         4             300  under 1 in a million  losses.csv:4
      V3 at 2026-10-01 08:00                                    5000            4704  under 1 in a million  dipstick, readings.csv:7
      V3 at 2026-10-08 08:00                                    4700            4996  under 1 in a million  dipstick, readings.csv:8

A *disagreement* is a gap in the records that's too large to be chance. In the first, the meter says that 4400 liters left V1, but all the other records imply 4000, so check line 2 of transfers.csv. In the second, V3 fell by 300 liters where a loss of 4 was expected. Either it leaked or one of its two readings is wrong, and the records can't tell which.

Further down are the balances:

    Vat balances
      vat  from              to                opening    in   out  loss  unexplained  closing
      V1   2026-10-01 08:00  2026-10-08 08:00     9999     0  4000     6            0     5993  in doubt
      V2   2026-10-01 08:00  2026-10-08 08:00        0  3991     0     3            0     3988
      V3   2026-10-01 08:00  2026-10-08 08:00     5000     0     0     4          296     4700  in doubt

Each line closes exactly: opening + in − out − loss − unexplained = closing. V1 is published with the corrected 4000 liters. V3 keeps its expected 4 liters as ordinary loss, and the 296 that are missing are *unexplained*. Both lines are *in doubt* until you've checked their figures. V4 has no line, because it shipped wine with no meter and wasn't read again, so the report lists it as undetermined.

The last table has every original figure beside its reconciled volume. The whole report is in [example/report.txt](example/report.txt).

## Running it on your own records
Copy the example's folder, put your own rows in its four files, and give the command that folder's name. [The records](#the-records) explains each column. If you move the program, keep tmp/main.foreign beside it, since it calls the GNU C library's `fma` and `erfc` from there, in a sandbox.

| Option | What it does |
|-|-|
| `--stock` | It adds a stock account, with one line for each vat. |
| `--instruments` | It says which instruments are off throughout, in place of the report. |
| `--permit 2` | It flags a correction of more than 2 times its uncertainty, where the usual limit is 3. |
| `--json` | It prints the same answer as JSON, for other programs. |

The command exits with 1 if anything is suspect or flagged, or with `--instruments` if one is off, and otherwise with 0, even if some quantities are undetermined. It exits with 2 for bad input, and with 3 if its output was lost, or 141 if that was to a closed pipe.

## What's proved, and what's only tested
The compiler **proves** these for all records:
- Every reading and metered figure is kept, unchanged, beside its reconciled volume.
- The correction to each is flagged exactly when it's more than is permitted. A liter is always permitted, since volumes are published in whole liters.
- No single balance's ordinary loss is further from the expected one than is permitted. The rest is unexplained.
- A balance is withheld exactly when one of its quantities is undetermined.
- The stock account is made of the report's own published liters.

That each balance and stock line closes exactly is **checked on every run**. The program would stop sooner than publish one that doesn't.

The rest is **only tested**. That includes that the corrections are the smallest, which quantities are undetermined, who is named as a suspect, what's in doubt, that a slow leak over many balances is flagged, that rounding doesn't pile up as loss, and the verdicts of `--instruments`. It also includes reading the files, sorting the records into balances, printing and the exit code. [The checks in full](#the-checks-in-full) has the details.

## Limits
### It can be slow
The times vary widely: the same quarter has taken 6 seconds on one day, and 60 on another. So take these as rough. They're for 200 vats that are read weekly, with 100 transfers a week and 20 faults. For `--instruments`, each vat has its own gauge.

| | A quarter | Half a year | A year |
|-|-|-|-|
| The report | 7 seconds | 80 seconds | 6 minutes |
| `--instruments` | 2 seconds | 9 seconds | 30 seconds |

- Each fault adds to the report's time, and a slight one adds most. A fault in many balances makes it take minutes, and nothing is printed meanwhile. One meter that read 2% high took 9 minutes for such a quarter. `--instruments` finds that meter quickly, and the report is quick again once it's calibrated.
- A forgotten transfer can make `--instruments` take minutes, even for 30 vats. A quarter in which all 200 gauges are off takes about a minute, and one with a meter in the wrong units up to half of that.

### Some mistakes in the files pass
- A mistyped vat in readings.csv becomes a vat of its own, so its wine counts twice in the stock account. A loss row that's pasted twice counts twice too.
- Ditto marks can swallow rows. If two rows each have a lone `"` as a note, all that's between the marks is read as one note, with no warning.
- The order of transfers within a balance isn't checked, so a vat can ship wine before it has received it. A wrong time or vat is never suspected.

### Some missing wine can pass as ordinary loss
- Losses on transfers aren't totaled, and nor are losses that happen at once, so each may pass a little. That includes transfers with no loss stated, which may each pass a liter.
- A vat's spread rows are only totaled all together, and not in shorter runs. So one rough row can hide a leak under the others.
- A balance that's only roughly checked, as by a poor gauge or meter, counts in full in its row, and can hide a leak. So can a loss that's set aside and undetermined, which stays in its row. That vat already has a disagreement.
- Sound vats raise the bar for a suspect, since more figures give chance more tries. A loss that's flagged in one vat alone can pass beside 29 sound ones.

### The report can mislead
- Doubt doesn't follow wine through an unmetered end. If a suspect figure is all that says how much a vat received, that vat's balance and stock line aren't in doubt.
- One wrong loss row can give many disagreements, one for each balance that it falls in. Nothing says that the row explains them all.
- A measurement that leaves another suspect needn't be named, even if it fits better than what's blamed.
- A loss row that runs past the readings stretches the stock line to `the end`. The line then takes off liters that haven't been lost yet.
- An instrument with only a `percent` is taken as all but exact near zero, so less than a liter can be a disagreement, as with readings of 0 and then 0.5. Give its `liters` too.

### `--instruments` can be wrong
- In large cellars, it can call sound instruments off where an uncertainty is a few percent. That happened in 60 of 100 sound half-years of 200 vats, on a gauge of 5 liters plus 3%. Where uncertainties are small, sound records get an `off` in about 1 run in 100, or fewer.
- Instruments are only compared with each other and with the expected losses. So if most are off, the sound ones may be blamed, and evaporation that has no loss rows can get a sound gauge called off.
- An instrument that's more than 10% out, such as a meter in gallons, is `unchecked`, just like one that was never used. It doesn't change the exit code.
- An error in liters, or one that begins partway, isn't looked for. The search for the fewest errors goes a step at a time, and can miss them where a few balances have several.
- It doesn't use the rule that no volume is negative. So a meter whose only sign is that vats gave more than they held is `unchecked`, and a mistake clears an instrument even if it would take a volume below zero.

# The fine print

## The records
A folder has four CSV files, as [example/](example) does. Each needs all of its columns, and the last two may have no rows. A fifth, calibrations.csv, is optional.

| File | Columns | |
|-|-|-|
| instruments.csv | `instrument,liters,percent` | A reading's uncertainty (one standard deviation) is `liters` plus `percent` of the reading. Either may be blank. |
| readings.csv | `vat,time,liters,instrument` | Several gauges may read a vat at one time. Leave `liters` blank to have a level worked out, or to declare a vat that has no gauge. |
| transfers.csv | `transfer,time,from,to,sent,sent_by,received,received_by,loss,loss_uncertainty` | `from` and `to` are vats, or `outside`. `sent_by` and `received_by` are instruments. Leave an end blank if it wasn't metered. `loss` is what the line is expected to lose, and may be blank. |
| losses.csv | `vat,from,to,liters,uncertainty` | An expected loss, spread evenly between two times. Leave `to` blank for one that happens at once. |
| calibrations.csv | `instrument,from,to,percent` | The instrument read that many percent high, from `from` until just before `to`. A blank time is no limit. `percent` is from -50 to 50, with at most three decimals. One instrument's rows can't overlap. |

Times are written as `2026-10-01 08:00`, and may have seconds. Volumes are from 0 to 100,000,000 liters, with at most three decimal places.

A figure under a calibration is *adjusted* to recorded ÷ (1 + percent/100), to the nearest milliliter, halves up. Its uncertainty still comes from the recorded figure. The fit, suspects, corrections and flags go by the adjusted figure, which is shown beside the recorded one. The adjustment itself isn't a correction.

## The report
- **A balance** covers a vat from one reading to the next, or one transfer. It's *in doubt* if it has a suspect or a flag.
- **A volume** is the best fit, rounded down or up so that the balances close, and isn't always the nearest liter. The same goes for the sum of a vat's published loss and unexplained liters, and for that of all the transfers'.
- **A disagreement** lists each measurement that would explain all of it with no level or transfer below zero, and what the rest of the records imply for it. These are its *suspects*. The first is set aside, so that its error doesn't spread.
- **A flag** marks a correction beyond the permitted uncertainty. A flagged loss stays at what was expected, and the rest is *unexplained*. A loss that's spread over several balances is judged as a whole too, so that a slow leak shows. If it's flagged, all of those balances keep their expected loss. The JSON lists it under `flagged_spread_losses`.
- **A vat's total** is judged after its rows, as one spread loss, where two or more of its rows are spread over time. What's expected is their sum, its uncertainty is the root of their summed squares, and what's already unexplained is left out.
- **Where no loss is stated,** a vat's balances are judged together, as a spread loss of 0 ± 0, so they're permitted one liter in all. That flag's source is `none expected`, and it's listed after the totals.
- **Only what can be checked is judged.** A spread loss or a total is cut down to the balances whose loss isn't `unchecked`. Its flag has their share of the liters and of the uncertainty, runs from the first of them to the last, and counts only the rows that remain. The other balances aren't put in doubt.
- **An undetermined quantity** gets no number, and its balances are withheld. The report lists both. An *unchecked* measurement is one that nothing else bears on, so an error in it wouldn't show.

One measurement takes the place of two suspects if it explains both, but not if it fits worse than each of them does alone.

Suspects are weighed one at a time, and then in pairs. Where two other measurements would together explain two disagreements, as when a transfer is wrong by the same amount at both ends, they're listed after them. The JSON has those under `pairings`, which counts disagreements from 0.

Where one instrument measured both ends of a transfer, their being wrong by the same amount is one mistake. If that would explain a disagreement, both ends are named in a table after any pairs, and their balances are in doubt, but no volume changes. In the JSON it's an entry of `pairings` with one disagreement. Two different instruments that agree vouch for each other: the same error in both is two mistakes, and is only named where it explains two disagreements.

In large records, a suspect is tried against the 100 or so balances nearest to it, and against all of them unless that plainly settles it.

## The stock account
`--stock` adds a table after `Vat balances`, with the same columns, or with `--json` a last field, `stock`. It changes nothing else, not even the exit code, and is refused together with `--instruments`.

- **Each vat has one line,** in the order in which readings.csv first names them. It runs from the opening of the vat's first balance to the closing of its last, and sums the other columns. It's in doubt if any of its published balances is.
- **A vat that was read at just one time,** with no transfer or loss, opens and closes with its reconciled level. It's in doubt if that level has a suspect or a flag.
- **`all vats`** sums each column, and is in doubt if any line is. A transfer between vats counts in both `out` and `in`, and what's lost on the way stays in `Transfers`.
- **A line is withheld,** with `?` for its liters (null in the JSON), if any of the vat's balances is withheld, or if its only level is undetermined. Its `from` and `to` still cover all of them. `all vats` is then withheld too.

## Instruments that are off
`--instruments` lists each instrument with how many figures it gave and a verdict, also with `--json`. It changes no volume, and `--permit` has no effect on it. Once an instrument has been tested, enter it in calibrations.csv.

| Verdict | |
|-|-|
| `off` | One percentage error in all its figures, on top of any calibration, explains more than chance does. The percentage that fits best is given: 5050 for a true 5000 is +1.00. |
| `off, or else OTHER` | Another instrument, off by 10% at most, would bring it within 2.576 standard deviations. |
| `no sign` | It isn't off, and the records put it within ±10%, at 2.576 deviations. |
| `unchecked` | It isn't off, and the records don't put it within ±10%. |

Mistakes and other instruments that are off are allowed for, and an instrument isn't off if one more mistake would bring it within 2.576 deviations. A *mistake* is one wrong measurement or loss, both ends of a transfer that one instrument measured, or one vat's leak at a steady rate from its first reading to its last.

## The checks in full
**Proved of the report** (src/ledger.stet, src/loss_rounding.stet and src/reconcile.stet):
- Every reading, metered figure and balance's expected loss is kept, unchanged, beside its volume. So is what it was adjusted to.
- Its correction is the volume less that figure, or less the adjusted one. It's flagged exactly when it's more than both the permitted uncertainty and a liter.
- Each balance is published once, unless one of its quantities is undetermined. Then it's withheld.
- A balance is made of its own published volumes. Its loss and unexplained liters add up to all that it lost.
- If a balance's loss is flagged, its ordinary loss is the expected one, rounded down or up, and the rest is unexplained. If not, nothing is unexplained. But under a flagged spread loss, the ordinary loss is always within a liter of the expected one.
- No suspect level or transfer is implied to be less than nothing, since a negative figure is raised to 0. That it was only just below zero is only tested.

Missing wine should never pass as ordinary loss, but that's proved only for one balance at a time. Which spread losses and totals get flagged is only tested, and so is what rounding adds up to.

**Proved of calibrations** (src/calibrations.stet):
- A figure under one of its instrument's rows is adjusted once, by that row's percent, to the nearest milliliter. Any other figure is left alone.
- Either way, its original and its uncertainty are kept.

Looking up each figure by its own instrument and time, and refusing only rows that really overlap, are only tested.

**Proved of the stock account** (src/stock.stet):
- A vat's line has the first opening, the last closing and the exact sums of its published balances. It's in doubt exactly when one of them is.
- That line is withheld exactly when one of the vat's balances is.
- A vat that was read once, with no transfer or loss, has its published level instead, if that's determined.
- `all vats` sums the lines. It's withheld or in doubt exactly when one of them is.

The order of the vats and of their balances, a withheld line's times, and finding the vats that were read once, are only tested.

**Checked on every run:** each balance and stock line closes exactly in whole liters, and a line with numbers runs from its first balance's `from` to its last one's `to`, with no gap between them. It's proved that the program would stop sooner than publish any other. That it never has to stop is only tested.

**Tested against a model** that shares no code with the program (src/model.tests), on small drawn records with unmetered transfers, empty vats and slips:
- That the corrections are the smallest, that no level or transfer is negative, and that each published volume is within a liter of the best fit. So is all that each vat lost, and all that the transfers did.
- Which quantities the records determine.
- That each suspect could be the cause, that none is left out, that what each implies would fit, and that no one measurement explains all of several disagreements. A score that's right at the bar for a suspect, beside a volume of zero, may go either way.
- That nothing is blamed for two barely suspect figures if it fits worse than each. That fails in about 1 in 40,000 such records, where the search first suspects some other figure that fits worse still, so a long `stet test --for` can meet one.
- That the transfers that are named as wrong at both ends are just those that could be the cause, and that what's implied for them would fit.
- On tiny cellars with exact figures and one instrument off: that it's found unless a mistake or chance would explain it, that its percentage fits best, and that its rivals are named. A score within a tenth of its bar may go either way.

**Otherwise tested:**
- That one mistake in otherwise exact records gets no instrument called off, and that a mistake and another instrument don't bend a percentage, on drawn cellars. The built program finds known instruments in simulated quarters, and seldom any in sound ones, where no instrument's `percent` is over 0.2.
- That a part of large records names the same suspects as the whole, on drawn months of 50 vats. What a suspect implies isn't compared, and can differ.
- That no one measurement explains two disagreements among others. That's judged by the program's own fit. It fails in about 1 in 1000 networks of random figures, where that measurement leaves a score just under the bar, so a long `stet test --for` can meet one.
- That a steady leak or gain isn't published as ordinary loss, however often the vat is read, and however its row is divided into periods. That's for a vat with no transfers, whose loss rows run from its first reading to its last.
- That a steady leak or gain is flagged when it's beyond what the checked days permit, beside unmetered shipments and under rows that run past the readings. So is one where no loss is stated.
- That rounding doesn't pile up, where the same jobs are done every day, nor move liters between ordinary loss and unexplained.
- That both of two faults of the same size are suspects. The model checks that each pair that's named would do, but not that none is left out.
- That known faults are found in simulated seasons and racking, by the built program.
- That the printed tables and the JSON have the right balances, readings and flags, on drawn records.
- That the printed stock account adds up the printed balances, that the JSON has the same, and that nothing else in either report changes, on drawn records. That the exit code stays the same is tested on examples.
- Reading the files, working out uncertainties, sorting quantities into balances, and the calls to C.
