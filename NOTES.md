# Notes

## Open questions about the spec
- **What is an instrument's "uncertainty", and how much of it is "permitted"?** It's taken as one standard deviation, and a correction may be three times that. A liter is always permitted, since figures are published in whole liters.
- **Who gets the correction when suspects can't be told apart?** If a loss is among them, the readings stand, and the liters are published as unexplained. Otherwise the least accurate one gets it.
- **May a balance be published with a gap in it?** No. One that has a quantity which the records can't determine is withheld, and listed as such.

## Rules that must always hold
1. Every published balance closes exactly, in whole liters.
2. My original readings are shown, unchanged, beside the reconciled volumes.
3. A correction beyond what's permitted is always flagged.
4. Wine that has gone missing is never passed off as ordinary loss.
5. The corrections are the smallest that balance my records, weighted by each instrument's uncertainty, and no vat or transfer is given less than nothing.
6. No measurement is blamed alone when another explains the records as well.
7. A quantity that my records can't determine is reported, and never given a number.
