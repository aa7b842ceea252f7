# Notes

No question about the spec is open.

## Rules that must always hold
1. Every published balance closes exactly, in whole liters.
2. My original readings are shown, unchanged, beside the reconciled volumes. A calibration adjusts just the figures that it covers, once each.
3. A correction beyond what's permitted is always flagged.
4. Wine that has gone missing is never passed off as ordinary loss. Dividing a vat's only spread row into periods never hides a steady leak, and unchecked balances never hide a leak in checked ones.
5. The corrections are the smallest that balance my records, weighted by each instrument's uncertainty. No level or transfer is given less than nothing, or said to have been.
6. No measurement is blamed alone when another explains the records as well, or when a transfer does that one instrument got equally wrong at both ends. When one wrong measurement is enough to explain my records, I get one disagreement at most, and it names each measurement that explains them as well. One isn't enough to explain two suspects if it fits worse than each of them does alone.
7. A quantity that my records can't determine is reported, and never given a number.
8. Rounding doesn't pile up as loss. A vat's published loss and unexplained liters, added up over its balances, are within a liter of the best fit's. So are those of all transfers together.
9. An instrument isn't called off when one mistake explains my records as well, nor called off alone when another instrument does.
10. The stock account is made of the report's own published liters, and is never fitted or rounded again. A line that has numbers covers all of its vat's balances.

## Other rules
These are the rules that neither SPEC.md nor README.md gives.

### Reading the records
- Names have to match exactly, and a vat has to be in readings.csv. A repeated instrument, transfer, or reading of one vat by one gauge at one time is refused.
- A transfer, or a loss that happens at once, is refused if it has the same time as a reading of its vat.
- Times have no zone, and clock changes are ignored.
- Other columns and empty rows are ignored. Only the first mistake in the files is reported.
- calibrations.csv may have no rows, but needs its header. It's checked right after instruments.csv. Rows that only touch don't overlap, and a figure under a calibration of 0% counts as adjusted.

### The fit
- What happens before a vat's first reading, or after its last, gets a balance from "the start" or to "the end".
- Losses in one balance are added up, and their uncertainties count as independent. So do two readings by one instrument.
- Where no loss is stated, none is expected, to within a milliliter. No uncertainty is less than that.
- A loss may be reconciled or implied to be negative, which is a gain.
- A level or a transfer that would be negative is held at zero, and the rest is fitted around it. Its own measurements can still be suspects.
- An undetermined level or transfer can't be negative either, so records that no unmetered amounts could satisfy have a disagreement. It still gets no number, even where only zero would do.

### Suspects
- Sound records get a suspect in about 1 run in 100, however large they are. A flag needs no suspect, even on a spread loss, so large, sound records have a few flags by chance.
- A measurement is named when setting it aside would leave no suspect, and would either bring the one that's set aside within 2.576 standard deviations (99%) or fit the records at least as well, with no level or transfer below zero, and not otherwise. One that leaves a suspect until some volume is held at zero may go unnamed.
- Both ends of a transfer that one instrument measured are named by that same rule, and the difference between them still has to fit the line's loss. They're skipped if either is already named for that disagreement, alone or in a pair, or is set aside for another. One such mistake can be named for two disagreements.
- A pair is named when it would leave no suspect, and bring both that are set aside within 2.576 standard deviations. It never gets the corrections, even if both are losses. Larger sets aren't looked for, nor pairs on a level that has two gauges, nor those where both disagreements show only as volumes below zero.
- When suspects tie exactly and a loss is among them, the readings stand, and the liters are published as unexplained. In any other tie, the least accurate one gets the correction. Where one fits a little better, it gets the correction, and the others are still named.
- Where one measurement explains two disagreements, they're reported as one, whatever other faults the records have. They may stay apart if it only just leaves no suspect. For rule 6, it's compared with the suspects that it would replace, and of three or more, any two can rule it out.
- Where the rest allow a range of figures for a suspect, what's implied is the one nearest to what was recorded. It's an estimate, so it may differ from the published volume, within the uncertainties. It's in whole liters, so it can be the suspect's own figure where a disagreement is less than a liter. A level or a transfer that the rest put just below zero is named with 0 implied.

### Losses and flags
- A flagged balance keeps its expected loss to the nearest liter, or under a flagged spread loss, by rounding its vat's running total. It's rounded the other way if that would put the sum of those that its vat keeps, or the transfers, more than a liter off. The other balances' ordinary losses add up to within a liter of the best fit's, and one more for each that rounding takes into or out of a flag.
- A spread loss is judged as a whole by the unrounded fit, leaving out what's already unexplained in single balances. So a vat's balances with no loss stated are flagged from a liter and a half. Where rows overlap, a balance's correction is shared among them by variance.
- A row that's cut down to one balance isn't judged as a whole, nor is a total that's cut down to one row.
- A vat's total has every remaining row whose `to` is after its `from`, even one that falls in a single balance. It leaves out the whole of any balance that's under a flagged row. Flagged totals are listed after the flagged rows of all vats.
- Unexplained liters that go missing in one balance and appear in another cancel in a stock line, which stays in doubt.

### `--instruments`
- A wrong loss is one balance's, or one row of losses.csv over all the balances that it falls in. A steady leak may be a gain.
- The ±10 limit applies to the percentage as it's printed. An instrument that's beyond it is still allowed for when the others are judged.
- For rule 9, a mistake that fits at least as well as an instrument clears it if what's left isn't enough to be off, even where that's past 2.576 deviations.
- Where allowing for two instruments at once would take one beyond ±10%, as understated losses can, they're rivals if their fits are within 2.576² of each other.
- All the rivals for one error name each other. One may be named without being off itself, if its own percentage is just beyond ±10, or a mistake would clear it.
- A gauge can't read an empty vat low. So an instrument is only off if it also would be with every figure that's within three uncertainties of zero taken as zero. Its percentage goes by the figures as they are.
