# Reviews

## 2027-01-08, at efdecc6

### What was tried
All with the built program:
- Odd times and numbers, the largest volumes, odd names, a BOM, CRLF, other encodings, files that are doubled, empty or cut short, a linked folder and a full disk. Each was read rightly or refused.
- 6,000 drawn cellars with up to three slips, unmetered ends, blank levels and two gauges, each also with its rows shuffled. 6,000 more had one instrument off, a wrong loss, a transfer wrong at both ends or one left out. Nothing panicked. In exact records, one mistake that showed was always named, and no sound instrument was blamed alone for another's error.
- 1,500 sound, noisy cellars: 9 had a disagreement, and 1 an instrument off.
- Slow leaks, fractions of a liter, many faults at once, and the gaps that README.md and NOTES.md name, mostly with `--stock`.

### Bugs
Below, day 0 is 2026-10-01, readings are at 08:00, and the instruments are `radar,10,` and `meter,0.5,`.

**1. Rounding turns metered wine into ordinary loss, far beyond what's permitted, with no flag.**
- Input: the radar reads vat A at 20000 − 100.8 × day, on days 0 to 90. At 10:00 on days 0 to 89, A sends 100.4 by the meter to `outside`, with the other cells blank. losses.csv has `A,2026-10-01 08:00,2026-12-30 08:00,36,2`. These records agree exactly.
- Right: the published losses add up to 36, within the permitted 6, and `out` to about 9036. Whole liters that close can do that, with some shipments as 100 and some as 101. Failing that, there should be a flag: SPEC.md says that a correction beyond the permitted uncertainty is never absorbed as ordinary loss (rules 3 and 4). NOTES.md has spread losses judged by the unrounded fit, but these sums are what the manager declares.
- Seen: `Vat balances` adds up to, and `--stock` prints, `out` 9000 and `loss` **72**. There's no flag or doubt, and the exit code is 0. With noisy readings the loss was 65 to 71.
- It goes the other way too. With 7.5 a day (ten bottles), readings of 20000 − 8 × day and a loss of 45 ± 2, `out` is 720 for a metered 675, and `loss` is **0**. With weekly readings, the losses in such records were up to about 7 liters out.

**2. Reading a vat more often hides a leak, if its loss row runs past the last reading.**
- Input: losses.csv has a row for the year, `A,2026-10-01 08:00,2027-09-30 08:00,520,60`, which is 10 liters a week. There are no transfers. The radar reads A at 20000 − 23 × week, on weeks 0 to 13. So 299 liters go, where 130 ± 30 were expected.
- Right: a flag, and about 150 to 170 liters unexplained (rule 4). With only the first and last of those readings, the program gives a disagreement, a flag and 169 unexplained. With all of them, and the row cut down to its own share of the quarter (`130,30`), it flags 147. README.md said that a steady leak isn't published as ordinary loss, however often the vat is read.
- Seen: 0 disagreements, 0 flags, nothing unexplained and exit code 0. The 13 weeks have 277 liters of ordinary loss. Daily readings hide it too.

**3. One ordinary fault that touches many balances makes the report take minutes.**
- Input: the 200-vat quarter that `PROGRAM=true test/season.py 200 13 0` writes before it fails, with every `sent` and `received` multiplied by 1.02, to one decimal. That's one meter reading 2% high.
- Right: seconds. `--instruments` finds the meter in 0.5 s, and the report takes 1.3 s once it's in calibrations.csv. README.md gives 7 s for such a quarter, and says only that each fault adds to that.
- Seen: **9 minutes**, with nothing printed meanwhile, and then 978 disagreements. A year of 30 vats (`30 52 0`) takes 138 s.
- It needs no transfers. One vat that's read on days 0 to 90 at 10000 − 3 × day, with no loss row, takes 0.12 s. Thirty such vats, which have nothing to do with each other, take 57 s.

### For the owner to decide
These follow README.md or NOTES.md, but could hurt. Each was seen.
- **A stock line that stops short looks sound** (also the open question in NOTES.md). A is read at 10000, 10000 and 15000 a week apart, with two unmetered shipments in the second week. The report has a disagreement of 5000 liters. Yet A's line and `all vats` close at 10000, and neither is in doubt or withheld. Only A's `to` shows it. With a last reading of 5000 there's nothing suspect, and the same line would overstate the stock.
- **Doubt doesn't follow wine through an unmetered end.** A goes from 10000 to 6000, and sends a metered 400 to B, which was read once, at 0. The 400 is a suspect, with 4000 implied. B's balance and stock line take in 400 and close at 400, and aren't in doubt.
- **A loss row that runs past the readings stretches the stock line.** In bug 2, A's line runs to `the end`, and closes at 19322 where the last reading is 19701. It counts 390 liters that are yet to evaporate.
- **Losses on transfers aren't totaled.** Thirteen transfers each lose 25 liters, where 5 ± 8 is expected, on meters of ± 3. About 290 liters are published as ordinary loss, for an expected 65, with exit code 0.
- **Nor are losses that happen at once.** A vat loses 30 a week for 13 weeks, with a row of 10 ± 8 in each. One week is flagged, for 54 liters, and 302 are ordinary loss, for an expected 130.
- **A loss row that's pasted twice counts twice,** though a repeated reading or transfer is refused. With `100,5` twice, a vat that's 200 short passes.
- **Order within a balance isn't checked.** A vat that's read empty ships 5000 on day 1, is filled with 5000 on day 3, and is read empty again. That passes.
- **`--instruments` exits with 0 for a meter that's far out.** One that reads 15% high, or in gallons, is `unchecked`, just like one that was never used.
- **Unstated evaporation can get a sound gauge called off.** Thirty vats on one gauge each lost about 20 liters a week, with no loss rows. The gauge was `off` by -0.02%, with no rival.
