6 closed balances, 2 disagreements, 3 flagged corrections, 0 undetermined quantities.
All volumes are in liters.

Disagreement 1: the records can't tell which of these is wrong
  quantity                                             recorded  the rest imply  by chance             source
  loss in A from 2026-10-01 08:00 to 2026-10-02 08:00         0               1  under 1 in a million  none expected
  A at 2026-10-01 08:00                                     225             224  under 1 in a million  scale, readings.csv:2
  A at 2026-10-02 08:00                                   223.9             225  under 1 in a million  scale, readings.csv:3

Disagreement 2: the records can't tell which of these is wrong
  quantity                                             recorded  the rest imply  by chance             source
  loss in A from 2026-10-02 08:00 to 2026-10-03 08:00         0               1  under 1 in a million  none expected
  A at 2026-10-02 08:00                                   223.9             223  under 1 in a million  scale, readings.csv:3
  A at 2026-10-03 08:00                                     223             224  under 1 in a million  scale, readings.csv:4

Corrections beyond the permitted uncertainty
  quantity                                                        recorded  correction  permitted  source
  loss spread over C from 2026-10-01 08:00 to 2026-10-03 08:00          20         +56         42  losses.csv:4
  losses spread over B from 2026-10-01 08:00 to 2026-10-03 08:00        20         +56     42.426  losses.csv, 2 rows
  loss spread over A from 2026-10-01 08:00 to 2026-10-03 08:00           0          +2          1  none expected

Vat balances
  vat  from              to                opening  in  out  loss  unexplained  closing
  A    2026-10-01 08:00  2026-10-02 08:00      225   0    0     0            1      224  in doubt
  A    2026-10-02 08:00  2026-10-03 08:00      224   0    0     0            1      223  in doubt
  B    2026-10-01 08:00  2026-10-02 08:00      900   0    0    10           28      862  in doubt
  B    2026-10-02 08:00  2026-10-03 08:00      862   0    0    10           28      824  in doubt
  C    2026-10-01 08:00  2026-10-02 08:00      900   0    0    10           28      862  in doubt
  C    2026-10-02 08:00  2026-10-03 08:00      862   0    0    10           28      824  in doubt

Readings and reconciled volumes
  quantity                                             recorded      ±  reconciled  correction  source
  A at 2026-10-01 08:00                                     225    0.1         225           0  scale, readings.csv:2   suspect
  A at 2026-10-02 08:00                                   223.9    0.1         224        +0.1  scale, readings.csv:3   suspect
  loss in A from 2026-10-01 08:00 to 2026-10-02 08:00         0  0.001           1          +1  none expected           suspect, set aside
  A at 2026-10-03 08:00                                     223    0.1         223           0  scale, readings.csv:4   suspect
  loss in A from 2026-10-02 08:00 to 2026-10-03 08:00         0  0.001           1          +1  none expected           suspect, set aside
  B at 2026-10-01 08:00                                     900    0.1         900           0  scale, readings.csv:5
  B at 2026-10-02 08:00                                     862    0.1         862           0  scale, readings.csv:6
  loss in B from 2026-10-01 08:00 to 2026-10-02 08:00        10     10          38         +28  losses.csv:2
  B at 2026-10-03 08:00                                     824    0.1         824           0  scale, readings.csv:7
  loss in B from 2026-10-02 08:00 to 2026-10-03 08:00        10     10          38         +28  losses.csv:3
  C at 2026-10-01 08:00                                     900    0.1         900           0  scale, readings.csv:8
  C at 2026-10-02 08:00                                     862    0.1         862           0  scale, readings.csv:9
  loss in C from 2026-10-01 08:00 to 2026-10-02 08:00        10  9.899          38         +28  losses.csv:4
  C at 2026-10-03 08:00                                     824    0.1         824           0  scale, readings.csv:10
  loss in C from 2026-10-02 08:00 to 2026-10-03 08:00        10  9.899          38         +28  losses.csv:4
