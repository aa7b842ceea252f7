1 closed balance, 2 disagreements, 2 flagged corrections, 0 undetermined quantities.
All volumes are in liters.

Disagreement 1: this is most likely wrong
  quantity               recorded  the rest imply  by chance  source
  A at 2026-10-01 08:00      9919           10000  1 in 549   dip, readings.csv:3

Disagreement 2: this is most likely wrong
  quantity               recorded  the rest imply  by chance  source
  A at 2026-10-08 08:00     10081           10000  1 in 549   dip, readings.csv:5

Corrections beyond the permitted uncertainty
  quantity               recorded  correction  permitted  source
  A at 2026-10-01 08:00      9919         +81         75  dip, readings.csv:3
  A at 2026-10-08 08:00     10081         -81         75  dip, readings.csv:5

Vat balances
  vat  from              to                opening  in  out  loss  unexplained  closing
  A    2026-10-01 08:00  2026-10-08 08:00    10000   0    0     0            0    10000  in doubt

Readings and reconciled volumes
  quantity                                             recorded      ±  reconciled  correction  source
  A at 2026-10-01 08:00                                   10000     10       10000           0  radar, readings.csv:2
  A at 2026-10-01 08:00                                    9919     25       10000         +81  dip, readings.csv:3    FLAGGED, suspect, set aside
  A at 2026-10-08 08:00                                   10000     10       10000           0  radar, readings.csv:4
  A at 2026-10-08 08:00                                   10081     25       10000         -81  dip, readings.csv:5    FLAGGED, suspect, set aside
  loss in A from 2026-10-01 08:00 to 2026-10-08 08:00         0  0.001           0           0  none expected
