# Notes

No question about the spec is open.

## Rules that must always hold
1. Every published balance closes exactly, in whole liters.
2. My original readings are shown, unchanged, beside the reconciled volumes. A calibration adjusts just the figures that it covers, once each.
3. A correction beyond what's permitted is always flagged.
4. Wine that has gone missing is never passed off as ordinary loss. Dividing a vat's only spread row into periods never hides a steady leak, and unchecked balances never hide a leak in checked ones.
5. The corrections are the smallest that balance my records, weighted by each instrument's uncertainty. No level or transfer is given less than nothing, or said to have been.
6. No measurement is blamed alone when another explains the records as well, or when a transfer does that one instrument got equally wrong at both ends. When one wrong measurement is enough to explain my records, I get one disagreement at most, and it names each measurement that explains them as well. One isn't enough to explain two suspects if it fits worse than each of them does alone.
7. A quantity that my records can't determine is reported, and never given a number.
8. Rounding doesn't pile up as loss. A vat's published loss and unexplained liters, added up over its balances, are within a liter of the best fit's. So are those of all transfers together.
9. An instrument isn't called off when one mistake explains my records as well, nor called off alone when another instrument does.
10. The stock account is made of the report's own published liters, and is never fitted or rounded again. A line that has numbers covers all of its vat's balances.

## Other rules
- An instrument's uncertainty is one standard deviation, and a correction may be three times that, unless `--permit` says otherwise. A liter is always permitted, since figures are published in whole liters.
- When suspects tie and a loss is among them, the readings stand, and the liters are published as unexplained. Otherwise the least accurate one gets the correction. That's for an exact tie. Where one fits a little better, it gets the correction, and the others are still named.
- A balance that has a quantity which the records can't determine is withheld, and listed as such.
- Sound records get a suspect in about 1 run in 100, however large they are. A flag needs no suspect, so large, sound records have a few flags by chance.
- A measurement is named when setting it aside would leave no suspect, and would either bring the one that's set aside within 2.576 standard deviations (99%) or fit the records at least as well, with no level or transfer below zero, and not otherwise. One that leaves a suspect until some volume is held at zero may go unnamed.
- A pair is named when it would leave no suspect, and bring both that are set aside within 2.576 standard deviations. That doesn't change which measurements get the corrections, even if the pair are losses. Larger sets aren't looked for, nor pairs on a level that has two gauges, nor those where both disagreements show only as volumes below zero.
- Both ends of a transfer that one instrument measured are named by the rule for one measurement, so also where they fit the records at least as well. The difference between them still has to fit the line's loss. They're skipped if either is already named for that disagreement, alone or in a pair, or is set aside for another. They never get the correction, and one such mistake can be named for two disagreements.
- Where one measurement explains two disagreements, they're reported as one, whatever other faults the records have. They may stay apart if it only just leaves no suspect. For rule 6, it's compared with the suspects that it would replace, and of three or more, any two can rule it out.
- A level or a transfer that the rest put just below zero, within those limits, is named with 0 implied. A loss may be implied to be negative.
- Where the rest allow a range of figures for a suspect, what's implied is the one nearest to what was recorded. It's an estimate, so it may differ from the published volume, within the uncertainties.
- Where a disagreement is less than a liter, what's implied for a suspect can be its own figure, since that's in whole liters.
- A published volume is the best fit, rounded down or up so that the balances close and rule 8 holds. It isn't always the nearest liter.
- A flagged balance keeps its expected loss to the nearest liter, unless that would put the sum of those that its vat keeps, or the transfers, more than a liter off. The other balances' ordinary losses add up to within a liter of the best fit's, and one more for each that rounding takes into or out of a flag.
- Where no loss is stated, none is expected, to within a milliliter. No uncertainty is less than that.
- A spread loss is judged as a whole by the unrounded fit, leaving out what's already unexplained in single balances. Where rows overlap, a balance's correction is shared among them by variance. A flagged one needs no suspect.
- A row that's cut down to one balance isn't judged as a whole, nor is a total that's cut down to one row.
- A vat's total has every remaining row whose `to` is after its `from`, even one that falls in a single balance. It leaves out the whole of any balance that's under a flagged row. Flagged totals are listed after the flagged rows of all vats.
- A vat's balances with no loss stated are judged together like a spread row, by the unrounded fit. So they're flagged from a liter and a half. Transfers with no loss stated aren't judged together.
- A reconciled loss may be negative, which is a gain.
- A level or a transfer that would be negative is held at zero, and the rest is fitted around it. Its own measurements can still be suspects.
- An undetermined level or transfer can't be negative either, so records that no unmetered amounts could satisfy have a disagreement. It still gets no number, even where only zero would do.
- Losses in one balance are added up, and their uncertainties count as independent. So do two readings by one instrument.
- What happens before a vat's first reading, or after its last, gets a balance from "the start" or to "the end".
- A transfer, or a loss that happens at once, is refused if it has the same time as a reading of its vat.
- Times have no zone, and clock changes are ignored.
- Names have to match exactly, and a vat has to be in readings.csv. A repeated instrument, transfer, or reading of one vat by one gauge at one time is refused.
- Other columns and empty rows are ignored. Only the first mistake in the files is reported.
- Undetermined quantities don't change the exit code.
- A figure under a calibration of 0% counts as adjusted. Rows that only touch don't overlap.
- calibrations.csv may have no rows, but needs its header. It's checked right after instruments.csv.
- For `--instruments`, a wrong loss is one balance's, or one row of losses.csv over all the balances that it falls in. A steady leak may be a gain.
- An instrument that's beyond ±10% is `unchecked`, but it's allowed for when the others are judged.
- For rule 9, a mistake that fits at least as well as an instrument clears it if what's left isn't enough to be off, even where that's past 2.576 deviations.
- Where allowing for two instruments at once would take one beyond ±10%, as understated losses can, they're rivals if their fits are within 2.576² of each other.
- All the rivals for one error name each other. One may be named without being off itself, if its own percentage is just beyond ±10, or a mistake would clear it.
- A gauge can't read an empty vat low. So an instrument is only off if it also would be with every figure that's within three uncertainties of zero taken as zero. Its percentage goes by the figures as they are.
- The ±10 limit applies to the percentage as it's printed. `--permit` has no effect on `--instruments`.
- A withheld stock line is still in doubt if one of its published balances is. It isn't added to the report's list of withheld balances.
- Unexplained liters that go missing in one balance and appear in another cancel in a stock line, which stays in doubt.
