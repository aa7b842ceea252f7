2 closed balances, 0 disagreements, 1 flagged correction, 0 undetermined quantities.
All volumes are in liters.

Corrections beyond the permitted uncertainty
  quantity                                                      recorded  correction  permitted  source
  loss spread over A from 2026-10-01 08:00 to 2026-10-03 08:00        20         +56         42  losses.csv:2

Vat balances
  vat  from              to                opening  in  out  loss  unexplained  closing
  A    2026-10-01 08:00  2026-10-02 08:00      900   0    0    10           28      862  in doubt
  A    2026-10-02 08:00  2026-10-03 08:00      862   0    0    10           28      824  in doubt

Readings and reconciled volumes
  quantity                                             recorded      ±  reconciled  correction  source
  A at 2026-10-01 08:00                                     900    0.1         900           0  scale, readings.csv:2
  A at 2026-10-02 08:00                                     862    0.1         862           0  scale, readings.csv:3
  loss in A from 2026-10-01 08:00 to 2026-10-02 08:00        10  9.899          38         +28  losses.csv:2
  A at 2026-10-03 08:00                                     824    0.1         824           0  scale, readings.csv:4
  loss in A from 2026-10-02 08:00 to 2026-10-03 08:00        10  9.899          38         +28  losses.csv:2
