4 closed balances, 4 disagreements, 4 flagged corrections, 0 undetermined quantities.
All volumes are in liters.

Disagreement 1: the records can't tell which of these is wrong
  quantity                                             recorded  the rest imply  by chance             source
  loss in A from 2026-10-01 08:00 to 2026-10-02 08:00       0.5             130  under 1 in a million  losses.csv:2
  A at 2026-10-01 08:00                                    2000            1871  under 1 in a million  scale, readings.csv:2
  A at 2026-10-02 08:00                                    1870            2000  under 1 in a million  scale, readings.csv:3

Disagreement 2: the records can't tell which of these is wrong
  quantity                                             recorded  the rest imply  by chance             source
  loss in A from 2026-10-02 08:00 to 2026-10-03 08:00       0.5             120  under 1 in a million  losses.csv:2
  A at 2026-10-02 08:00                                    1870            1751  under 1 in a million  scale, readings.csv:3
  A at 2026-10-03 08:00                                    1750            1870  under 1 in a million  scale, readings.csv:4

Disagreement 3: the records can't tell which of these is wrong
  quantity                                             recorded  the rest imply  by chance             source
  loss in A from 2026-10-03 08:00 to 2026-10-04 08:00       0.5             110  under 1 in a million  losses.csv:2
  A at 2026-10-03 08:00                                    1750            1641  under 1 in a million  scale, readings.csv:4
  A at 2026-10-04 08:00                                    1640            1750  under 1 in a million  scale, readings.csv:5

Disagreement 4: the records can't tell which of these is wrong
  quantity                                             recorded  the rest imply  by chance             source
  loss in A from 2026-10-04 08:00 to 2026-10-05 08:00       0.5             100  under 1 in a million  losses.csv:2
  A at 2026-10-04 08:00                                    1640            1541  under 1 in a million  scale, readings.csv:5
  A at 2026-10-05 08:00                                    1540            1640  under 1 in a million  scale, readings.csv:6

Corrections beyond the permitted uncertainty
  quantity                                             recorded  correction  permitted  source
  loss in A from 2026-10-01 08:00 to 2026-10-02 08:00       0.5      +129.5        1.5  losses.csv:2
  loss in A from 2026-10-02 08:00 to 2026-10-03 08:00       0.5      +119.5        1.5  losses.csv:2
  loss in A from 2026-10-03 08:00 to 2026-10-04 08:00       0.5      +109.5        1.5  losses.csv:2
  loss in A from 2026-10-04 08:00 to 2026-10-05 08:00       0.5       +99.5        1.5  losses.csv:2

Vat balances
  vat  from              to                opening  in  out  loss  unexplained  closing
  A    2026-10-01 08:00  2026-10-02 08:00     2000   0    0     1          129     1870  in doubt
  A    2026-10-02 08:00  2026-10-03 08:00     1870   0    0     1          119     1750  in doubt
  A    2026-10-03 08:00  2026-10-04 08:00     1750   0    0     0          110     1640  in doubt
  A    2026-10-04 08:00  2026-10-05 08:00     1640   0    0     1           99     1540  in doubt

Stock account
  vat       from              to                opening  in  out  loss  unexplained  closing
  A         2026-10-01 08:00  2026-10-05 08:00     2000   0    0     3          457     1540  in doubt
  all vats                                         2000   0    0     3          457     1540  in doubt

Readings and reconciled volumes
  quantity                                             recorded    ±  reconciled  correction  source
  A at 2026-10-01 08:00                                    2000  0.1        2000           0  scale, readings.csv:2  suspect
  A at 2026-10-02 08:00                                    1870  0.1        1870           0  scale, readings.csv:3  suspect
  loss in A from 2026-10-01 08:00 to 2026-10-02 08:00       0.5  0.5         130      +129.5  losses.csv:2           FLAGGED, suspect, set aside
  A at 2026-10-03 08:00                                    1750  0.1        1750           0  scale, readings.csv:4  suspect
  loss in A from 2026-10-02 08:00 to 2026-10-03 08:00       0.5  0.5         120      +119.5  losses.csv:2           FLAGGED, suspect, set aside
  A at 2026-10-04 08:00                                    1640  0.1        1640           0  scale, readings.csv:5  suspect
  loss in A from 2026-10-03 08:00 to 2026-10-04 08:00       0.5  0.5         110      +109.5  losses.csv:2           FLAGGED, suspect, set aside
  A at 2026-10-05 08:00                                    1540  0.1        1540           0  scale, readings.csv:6  suspect
  loss in A from 2026-10-04 08:00 to 2026-10-05 08:00       0.5  0.5         100       +99.5  losses.csv:2           FLAGGED, suspect, set aside
