5 closed balances, 0 disagreements, 1 flagged correction, 0 undetermined quantities.
All volumes are in liters.

Corrections beyond the permitted uncertainty
  quantity                                                      recorded  correction  permitted  source
  loss spread over A from 2026-10-01 08:00 to 2026-10-29 08:00        40         +48         30  losses.csv:2

Vat balances
  vat  from              to                opening  in  out  loss  unexplained  closing
  A    2026-10-01 08:00  2026-10-08 08:00     2000   0    0    10           12     1978  in doubt
  A    2026-10-08 08:00  2026-10-15 08:00     1978   0    0    10           12     1956  in doubt
  A    2026-10-15 08:00  2026-10-22 08:00     1956   0    0    10           12     1934  in doubt
  A    2026-10-22 08:00  2026-10-29 08:00     1934   0    0    10           12     1912  in doubt
  A    2026-10-29 08:00  the end              1912   0    0   120            0     1792

Readings and reconciled volumes
  quantity                                             recorded       ±  reconciled  correction  source
  A at 2026-10-01 08:00                                    2000    0.01        2000           0  scale, readings.csv:2
  A at 2026-10-08 08:00                                    1978    0.01        1978           0  scale, readings.csv:3
  loss in A from 2026-10-01 08:00 to 2026-10-08 08:00        10       5          22         +12  losses.csv:2
  A at 2026-10-15 08:00                                    1956    0.01        1956           0  scale, readings.csv:4
  loss in A from 2026-10-08 08:00 to 2026-10-15 08:00        10       5          22         +12  losses.csv:2
  A at 2026-10-22 08:00                                    1934    0.01        1934           0  scale, readings.csv:5
  loss in A from 2026-10-15 08:00 to 2026-10-22 08:00        10       5          22         +12  losses.csv:2
  A at 2026-10-29 08:00                                    1912    0.01        1912           0  scale, readings.csv:6
  loss in A from 2026-10-22 08:00 to 2026-10-29 08:00        10       5          22         +12  losses.csv:2
  A at the end                                                                 1792              not measured
  loss in A from 2026-10-29 08:00 to the end                120  17.321         120           0  losses.csv:2           unchecked
