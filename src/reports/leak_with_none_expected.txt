3 closed balances, 3 disagreements, 1 flagged correction, 0 undetermined quantities.
All volumes are in liters.

Disagreement 1: the records can't tell which of these is wrong
  quantity                                             recorded  the rest imply  by chance             source
  loss in A from 2026-10-02 08:00 to 2026-10-03 08:00         0               1  under 1 in a million  none expected
  A at 2026-10-02 08:00                                     224             223  under 1 in a million  scale, readings.csv:3
  A at 2026-10-03 08:00                                     223             224  under 1 in a million  scale, readings.csv:4

Disagreement 2: the records can't tell which of these is wrong
  quantity                                             recorded  the rest imply  by chance             source
  loss in A from 2026-10-01 08:00 to 2026-10-02 08:00         0               1  under 1 in a million  none expected
  A at 2026-10-01 08:00                                     225             224  under 1 in a million  scale, readings.csv:2
  A at 2026-10-02 08:00                                     224             225  under 1 in a million  scale, readings.csv:3

Disagreement 3: the records can't tell which of these is wrong
  quantity                                             recorded  the rest imply  by chance             source
  loss in A from 2026-10-03 08:00 to 2026-10-04 08:00         0               1  under 1 in a million  none expected
  A at 2026-10-03 08:00                                     223             222  under 1 in a million  scale, readings.csv:4
  A at 2026-10-04 08:00                                     222             223  under 1 in a million  scale, readings.csv:5

Corrections beyond the permitted uncertainty
  quantity                                                      recorded  correction  permitted  source
  loss spread over A from 2026-10-01 08:00 to 2026-10-04 08:00         0          +3          1  none expected

Vat balances
  vat  from              to                opening  in  out  loss  unexplained  closing
  A    2026-10-01 08:00  2026-10-02 08:00      225   0    0     0            1      224  in doubt
  A    2026-10-02 08:00  2026-10-03 08:00      224   0    0     0            1      223  in doubt
  A    2026-10-03 08:00  2026-10-04 08:00      223   0    0     0            1      222  in doubt

Stock account
  vat       from              to                opening  in  out  loss  unexplained  closing
  A         2026-10-01 08:00  2026-10-04 08:00      225   0    0     0            3      222  in doubt
  all vats                                          225   0    0     0            3      222  in doubt

Readings and reconciled volumes
  quantity                                             recorded      ±  reconciled  correction  source
  A at 2026-10-01 08:00                                     225    0.1         225           0  scale, readings.csv:2  suspect
  A at 2026-10-02 08:00                                     224    0.1         224           0  scale, readings.csv:3  suspect
  loss in A from 2026-10-01 08:00 to 2026-10-02 08:00         0  0.001           1          +1  none expected          suspect, set aside
  A at 2026-10-03 08:00                                     223    0.1         223           0  scale, readings.csv:4  suspect
  loss in A from 2026-10-02 08:00 to 2026-10-03 08:00         0  0.001           1          +1  none expected          suspect, set aside
  A at 2026-10-04 08:00                                     222    0.1         222           0  scale, readings.csv:5  suspect
  loss in A from 2026-10-03 08:00 to 2026-10-04 08:00         0  0.001           1          +1  none expected          suspect, set aside
