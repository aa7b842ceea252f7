# Reviews

Bugs 3, 6 and 7 are open. Bugs 1, 2, 4, 5 and 8 are fixed, and so is the stock line that stopped short.

## 2027-01-08, at efdecc6

### What was tried
All with the built program:
- Odd times and numbers, the largest volumes, odd names, a BOM, CRLF, other encodings, files that are doubled, empty or cut short, a linked folder and a full disk. Each was read rightly or refused.
- 6,000 drawn cellars with up to three slips, unmetered ends, blank levels and two gauges, each also with its rows shuffled. 6,000 more had one instrument off, a wrong loss, a transfer wrong at both ends or one left out. Nothing panicked. In exact records, one mistake that showed was always named, and no sound instrument was blamed alone for another's error.
- 1,500 sound, noisy cellars: 9 had a disagreement, and 1 an instrument off.
- Slow leaks, fractions of a liter, many faults at once, and the gaps that README.md and NOTES.md name, mostly with `--stock`.

### Bugs
Below, day 0 is 2026-10-01, readings are at 08:00, and the instruments are `radar,10,` and `meter,0.5,`.

**1. Rounding turns metered wine into ordinary loss, far beyond what's permitted, with no flag.**
- Input: the radar reads vat A at 20000 − 100.8 × day, on days 0 to 90. At 10:00 on days 0 to 89, A sends 100.4 by the meter to `outside`, with the other cells blank. losses.csv has `A,2026-10-01 08:00,2026-12-30 08:00,36,2`. These records agree exactly.
- Right: the published losses add up to 36, within the permitted 6, and `out` to about 9036. Whole liters that close can do that, with some shipments as 100 and some as 101. Failing that, there should be a flag: SPEC.md says that a correction beyond the permitted uncertainty is never absorbed as ordinary loss (rules 3 and 4). NOTES.md has spread losses judged by the unrounded fit, but these sums are what the manager declares.
- Seen: `Vat balances` adds up to, and `--stock` prints, `out` 9000 and `loss` **72**. There's no flag or doubt, and the exit code is 0. With noisy readings the loss was 65 to 71.
- It goes the other way too. With 7.5 a day (ten bottles), readings of 20000 − 8 × day and a loss of 45 ± 2, `out` is 720 for a metered 675, and `loss` is **0**. With weekly readings, the losses in such records were up to about 7 liters out.

**2. Reading a vat more often hides a leak, if its loss row runs past the last reading.**
- Input: losses.csv has a row for the year, `A,2026-10-01 08:00,2027-09-30 08:00,520,60`, which is 10 liters a week. There are no transfers. The radar reads A at 20000 − 23 × week, on weeks 0 to 13. So 299 liters go, where 130 ± 30 were expected.
- Right: a flag, and about 150 to 170 liters unexplained (rule 4). With only the first and last of those readings, the program gives a disagreement, a flag and 169 unexplained. With all of them, and the row cut down to its own share of the quarter (`130,30`), it flags 147. README.md said that a steady leak isn't published as ordinary loss, however often the vat is read.
- Seen: 0 disagreements, 0 flags, nothing unexplained and exit code 0. The 13 weeks have 277 liters of ordinary loss. Daily readings hide it too.

**3. One ordinary fault that touches many balances makes the report take minutes.**
- Input: the 200-vat quarter that `PROGRAM=true test/season.py 200 13 0` writes before it fails, with every `sent` and `received` multiplied by 1.02, to one decimal. That's one meter reading 2% high.
- Right: seconds. `--instruments` finds the meter in 0.5 s, and the report takes 1.3 s once it's in calibrations.csv. README.md gives 7 s for such a quarter, and says only that each fault adds to that.
- Seen: **9 minutes**, with nothing printed meanwhile, and then 978 disagreements. A year of 30 vats (`30 52 0`) takes 138 s.
- It needs no transfers. One vat that's read on days 0 to 90 at 10000 − 3 × day, with no loss row, takes 0.12 s. Thirty such vats, which have nothing to do with each other, take 57 s.

### For the owner to decide
These follow README.md or NOTES.md, but could hurt. Each was seen.
- **A stock line that stops short looks sound** (also the open question in NOTES.md). A is read at 10000, 10000 and 15000 a week apart, with two unmetered shipments in the second week. The report has a disagreement of 5000 liters. Yet A's line and `all vats` close at 10000, and neither is in doubt or withheld. Only A's `to` shows it. With a last reading of 5000 there's nothing suspect, and the same line would overstate the stock.
- **Doubt doesn't follow wine through an unmetered end.** A goes from 10000 to 6000, and sends a metered 400 to B, which was read once, at 0. The 400 is a suspect, with 4000 implied. B's balance and stock line take in 400 and close at 400, and aren't in doubt.
- **A loss row that runs past the readings stretches the stock line.** In bug 2, A's line runs to `the end`, and closes at 19322 where the last reading is 19701. It counts 390 liters that are yet to evaporate.
- **Losses on transfers aren't totaled.** Thirteen transfers each lose 25 liters, where 5 ± 8 is expected, on meters of ± 3. About 290 liters are published as ordinary loss, for an expected 65, with exit code 0.
- **Nor are losses that happen at once.** A vat loses 30 a week for 13 weeks, with a row of 10 ± 8 in each. One week is flagged, for 54 liters, and 302 are ordinary loss, for an expected 130.
- **A loss row that's pasted twice counts twice,** though a repeated reading or transfer is refused. With `100,5` twice, a vat that's 200 short passes.
- **Order within a balance isn't checked.** A vat that's read empty ships 5000 on day 1, is filled with 5000 on day 3, and is read empty again. That passes.
- **`--instruments` exits with 0 for a meter that's far out.** One that reads 15% high, or in gallons, is `unchecked`, just like one that was never used.
- **Unstated evaporation can get a sound gauge called off.** Thirty vats on one gauge each lost about 20 liters a week, with no loss rows. The gauge was `off` by -0.02%, with no rival.

## 2027-01-08, a second review, at 1180030

The code is as it was for the first review, so bugs 1 to 3 stand, and the numbers go on from them.

### What was tried
All with the built program, where the first review didn't look:
- 6,000 drawn cellars from barrels to 3,000,000 liters, with uncertainties from a milliliter to 100,000 liters or only a percent, mostly blank figures, and slips of up to 1000 times. Nothing panicked or hung. In exact records, one slip gave one disagreement at most, was named in it, and got no instrument called off.
- 1,660 quarters of 15 to 60 vats, read daily or weekly, with unmetered transfers, vats with no gauge, and one slip, theft or transfer left out. In the 1,500 that had all kinds of fault, each slip or theft that showed was named.
- About 2,000 sound seasons, most on instruments whose uncertainty is a percent. 2,000 small cellars with a wrong loss row.
- Hourly readings, 1,000 shipments in one balance, leaks of under a liter a day, and the same fault beside more and more sound vats.
- Notes with quotes and line breaks, CR line ends, years 1 and 9999, and the program run through a link or without main.foreign. Each was read rightly or refused.

### Bugs
Day 0 is 2026-10-01, readings are at 08:00, and the radar is `radar,10,`.

**4. A slow leak in a vat with no loss row is published as ordinary loss, all of it.**
- Input: `scale,0.1,` reads barrel A at 225 − day, on days 0 to 90. There are no transfers or losses.
- Right: `loss` 0, `unexplained` 90 and a flag. No loss was expected, and missing wine is never passed off as ordinary loss (rule 4). That's what the program gives with only the first and last readings, or with a row of `0,0` for the 90 days.
- Seen: `--stock` prints `loss` **90**, `unexplained` **0**, and there are 0 flags. There are 90 disagreements, so the line is in doubt and the exit code is 1, but the manager would declare 40% of the barrel as ordinary loss. Half a liter a day, or a liter a week read weekly, goes the same way. Unlike bug 1, this needs no fractions.

**5. Unmetered shipments later on hide a leak, with exit code 0.** This is like bug 2, but the row lies within the readings.
- Input: losses.csv has `A,2026-10-01 08:00,2026-12-31 08:00,130,30`. The radar reads A weekly: 20000 − 30 × week on weeks 0 to 4, and then 510 less each week, to week 13. On days 29, 36 and so on to 85, A ships to `outside`, with no figures. So in the four weeks that can be checked, 120 liters go, where 40 ± 16.6 were expected.
- Right: a flag, and 50 to 80 liters unexplained (rule 4). Without the readings of weeks 1 to 3, the program gives a disagreement, a flag and 80. With the row cut down to those four weeks (`40,16.6`), it flags 50.
- Seen: 0 disagreements, 0 flags, nothing in doubt and exit code 0. The stock line has `loss` 180 and `unexplained` 0.

**6. `--instruments` calls sound instruments off, when one's uncertainty is a percent.**
- Input: `dipstick,,3` and the radar both read 200 vats weekly, on weeks 0 to 13. The radar always reads 10000. The dipstick reads 10300 on even weeks and 9700 on odd ones, so its errors are one standard deviation, and cancel exactly. There are no transfers or losses.
- Right: `no sign` for both, as it gives with `dipstick,300,`. README.md says that sound records get an `off` in about 1 run in 100, or fewer.
- Seen: `radar +0.18 off, or else dipstick`, `dipstick -0.18 off, or else radar`, and exit code 1.
- It happens with normal errors too. In 100 sound half-years of 200 vats, with weekly readings, 100 transfers a week and a meter of `1,0.5`, a gauge of `5,3` got an `off` in **60**, one of `5,2` in 16, and one of `300,` in none. With `5,3`, it was 22 for a quarter, and 1 for a quarter of 30 vats.

**7. One forgotten transfer makes `--instruments` take minutes.**
- Input: a quarter of 30 vats that the radar reads daily, with one unmetered transfer a day, of which day 20's is left out. In a folder with the radar and the other three files' headers, run this script with the arguments `2 20`:

      import datetime, random, sys
      r, skip = random.Random(int(sys.argv[1])), int(sys.argv[2])
      t = lambda d, h=8: f"{datetime.date(2026, 10, 1) + datetime.timedelta(d)} {h:02}:00"
      level = [r.choice([0, r.randint(5000, 50000)]) for _ in range(30)]
      R, T, L = (open(f"{name}.csv", "a") for name in ["readings", "transfers", "losses"])
      for d in range(92):
          for v in range(30): print(f"V{v},{t(d)},{max(0, r.gauss(level[v], 10)):.0f},radar", file=R)
          if d == 91: break
          a = r.choice([v for v in range(30) if level[v] > 500]); b = (a + r.randint(1, 29)) % 30
          moved = level[a] * r.choice([1, 0.5]); level[a] -= moved; level[b] += moved
          if d != skip: print(f"T{d},{t(d, 10)},V{a},V{b},,,,,,", file=T)
          for v in range(30):
              if level[v] > 50: level[v] -= r.gauss(6, 2); print(f"V{v},{t(d)},{t(d + 1)},6,2", file=L)

- Right: a second or so. With no transfer left out (`2 -1`) it takes 0.1 s, and says `no sign`. The report finds the two disagreements in 0.2 s. README.md gives 2 s for 200 vats with 20 mistakes.
- Seen: **3 minutes**, and then `unchecked`. Of 12 such quarters, three others took 14, 31 and 65 s. Bug 3 is in the report, and needs a fault that touches many balances.

**8. A large leak gets a flag that says that the vat lost nothing.**
- Input: the radar reads A at 20000 − 100 × day, on days 0 to 90. losses.csv has `A,2026-10-01 08:00,2026-12-30 08:00,36,2`.
- Right: each day is flagged, and the row as a whole isn't. NOTES.md has it judged by the unrounded fit, leaving out what's already unexplained, which leaves the expected 36.
- Seen: the days are flagged, and so is `loss spread over A`, with 36 recorded and a correction of **-36**. The JSON has it reconciled to 0. Yet the same report's balances have `loss` 36 and `unexplained` 8964, which are right.

### For the owner to decide
These follow README.md or NOTES.md, but could hurt. Each was seen.
- **A mistyped vat in readings.csv is counted twice in the stock.** A and B each hold 20000 for a quarter, and one of A's readings is entered as `a`. That becomes a vat that was read once, and `all vats` opens and closes with 60000. Nothing is in doubt, and the exit code is 0.
- **Other vats' sound records hide a loss.** A goes from 10000 to 9795, where 100 ± 30 was expected. Alone, it's flagged, with 105 unexplained. Beside 29 vats that never change, the bar for a suspect is higher: 186 liters are ordinary loss, the readings take the other 19, and the exit code is 0.
- **One wrong loss row gives a disagreement for each of its balances.** A quarter's row of `1300,10`, for a true 130, gives 13 with weekly readings. They name sound readings beside the row, and nothing says that the one row explains them all. If a row counts as one measurement, that's against rule 9.
- **Ditto marks in a notes column swallow rows.** If two rows of losses.csv end in a lone `"`, the second is read as part of the first one's note. That's valid CSV, and its loss is dropped with no warning.
