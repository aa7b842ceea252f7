5 closed balances, 2 disagreements, 2 flagged corrections, 0 undetermined quantities.
All volumes are in liters.

Disagreement 1: the records can't tell this from a pair of faults that's listed below
  quantity               recorded  the rest imply  by chance             source
  A at 2026-10-15 08:00      5304            5000  under 1 in a million  radar, readings.csv:4

Disagreement 2: the records can't tell this from a pair of faults that's listed below
  quantity               recorded  the rest imply  by chance             source
  A at 2026-10-22 08:00      5300            5000  under 1 in a million  radar, readings.csv:5

Disagreements 1 and 2: two of these together would explain both
  quantity                                             recorded  the rest imply  by chance             source
  loss in A from 2026-10-08 08:00 to 2026-10-15 08:00         0            -302  under 1 in a million  none expected
  loss in A from 2026-10-22 08:00 to 2026-10-29 08:00         0             302  under 1 in a million  none expected

Corrections beyond the permitted uncertainty
  quantity               recorded  correction  permitted  source
  A at 2026-10-15 08:00      5304        -304         30  radar, readings.csv:4
  A at 2026-10-22 08:00      5300        -300         30  radar, readings.csv:5

Vat balances
  vat  from              to                opening  in  out  loss  unexplained  closing
  A    2026-10-01 08:00  2026-10-08 08:00     5000   0    0     0            0     5000
  A    2026-10-08 08:00  2026-10-15 08:00     5000   0    0     0            0     5000  in doubt
  A    2026-10-15 08:00  2026-10-22 08:00     5000   0    0     0            0     5000  in doubt
  A    2026-10-22 08:00  2026-10-29 08:00     5000   0    0     0            0     5000  in doubt
  A    2026-10-29 08:00  2026-11-05 08:00     5000   0    0     0            0     5000

Readings and reconciled volumes
  quantity                                             recorded      ±  reconciled  correction  source
  A at 2026-10-01 08:00                                    5000     10        5000           0  radar, readings.csv:2
  A at 2026-10-08 08:00                                    5000     10        5000           0  radar, readings.csv:3
  loss in A from 2026-10-01 08:00 to 2026-10-08 08:00         0  0.001           0           0  none expected
  A at 2026-10-15 08:00                                    5304     10        5000        -304  radar, readings.csv:4  FLAGGED, suspect, set aside
  loss in A from 2026-10-08 08:00 to 2026-10-15 08:00         0  0.001           0           0  none expected          suspect
  A at 2026-10-22 08:00                                    5300     10        5000        -300  radar, readings.csv:5  FLAGGED, suspect, set aside
  loss in A from 2026-10-15 08:00 to 2026-10-22 08:00         0  0.001           0           0  none expected
  A at 2026-10-29 08:00                                    5000     10        5000           0  radar, readings.csv:6
  loss in A from 2026-10-22 08:00 to 2026-10-29 08:00         0  0.001           0           0  none expected          suspect
  A at 2026-11-05 08:00                                    5000     10        5000           0  radar, readings.csv:7
  loss in A from 2026-10-29 08:00 to 2026-11-05 08:00         0  0.001           0           0  none expected
