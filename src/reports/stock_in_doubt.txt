5 closed balances, 1 disagreement, 1 flagged correction, 0 undetermined quantities.
All volumes are in liters.

Disagreement 1: this is most likely wrong
  quantity                                             recorded  the rest imply  by chance             source
  loss in A from 2026-10-08 08:00 to 2026-10-15 08:00         4             304  under 1 in a million  losses.csv:2

Corrections beyond the permitted uncertainty
  quantity                                             recorded  correction  permitted  source
  loss in A from 2026-10-08 08:00 to 2026-10-15 08:00         4        +300      5.196  losses.csv:2

Vat balances
  vat  from              to                opening  in  out  loss  unexplained  closing
  A    2026-10-01 08:00  2026-10-08 08:00     9000   0    0     4            0     8996
  A    2026-10-08 08:00  2026-10-15 08:00     8996   0    0     4          300     8692  in doubt
  A    2026-10-15 08:00  2026-10-22 08:00     8692   0    0     4            0     8688
  B    2026-10-01 08:00  2026-10-08 08:00     2000   0    0     0            0     2000
  B    2026-10-08 08:00  2026-10-22 08:00     2000   0    0     0            0     2000

Stock account
  vat       from              to                opening  in  out  loss  unexplained  closing
  A         2026-10-01 08:00  2026-10-22 08:00     9000   0    0    12          300     8688  in doubt
  B         2026-10-01 08:00  2026-10-22 08:00     2000   0    0     0            0     2000
  all vats                                        11000   0    0    12          300    10688  in doubt

Readings and reconciled volumes
  quantity                                             recorded      ±  reconciled  correction  source
  A at 2026-10-01 08:00                                    9000     10        9000           0  radar, readings.csv:2
  A at 2026-10-08 08:00                                    8996     10        8996           0  radar, readings.csv:3
  loss in A from 2026-10-01 08:00 to 2026-10-08 08:00         4  1.732           4           0  losses.csv:2
  A at 2026-10-15 08:00                                    8692     10        8692           0  radar, readings.csv:4
  loss in A from 2026-10-08 08:00 to 2026-10-15 08:00         4  1.732         304        +300  losses.csv:2           FLAGGED, suspect, set aside
  A at 2026-10-22 08:00                                    8688     10        8688           0  radar, readings.csv:5
  loss in A from 2026-10-15 08:00 to 2026-10-22 08:00         4  1.732           4           0  losses.csv:2
  B at 2026-10-01 08:00                                    2000     10        2000           0  radar, readings.csv:6
  B at 2026-10-08 08:00                                    2000     10        2000           0  radar, readings.csv:7
  loss in B from 2026-10-01 08:00 to 2026-10-08 08:00         0  0.001           0           0  none expected
  B at 2026-10-22 08:00                                    2000     10        2000           0  radar, readings.csv:8
  loss in B from 2026-10-08 08:00 to 2026-10-22 08:00         0  0.001           0           0  none expected
