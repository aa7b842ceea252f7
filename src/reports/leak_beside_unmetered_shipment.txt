6 closed balances, 0 disagreements, 1 flagged correction, 0 undetermined quantities.
All volumes are in liters.

Corrections beyond the permitted uncertainty
  quantity                                                      recorded  correction  permitted  source
  loss spread over A from 2026-10-01 08:00 to 2027-01-21 08:00        40         +48         30  losses.csv:2

Vat balances
  vat  from              to                opening  in  out  loss  unexplained  closing
  A    2026-10-01 08:00  2026-10-08 08:00     2000   0    0    10           12     1978  in doubt
  A    2026-10-08 08:00  2026-10-15 08:00     1978   0    0    10           12     1956  in doubt
  A    2026-10-15 08:00  2027-01-07 08:00     1956   0  500   120            0     1336
  A    2027-01-07 08:00  2027-01-14 08:00     1336   0    0    10           12     1314  in doubt
  A    2027-01-14 08:00  2027-01-21 08:00     1314   0    0    10           12     1292  in doubt

Transfers
  transfer  time              sent  loss  unexplained  received
  T1        2026-10-31 08:00   500     0            0       500

Readings and reconciled volumes
  quantity                                             recorded       ±  reconciled  correction  source
  A at 2026-10-01 08:00                                    2000    0.01        2000           0  scale, readings.csv:2
  A at 2026-10-08 08:00                                    1978    0.01        1978           0  scale, readings.csv:3
  loss in A from 2026-10-01 08:00 to 2026-10-08 08:00        10       5          22         +12  losses.csv:2
  A at 2026-10-15 08:00                                    1956    0.01        1956           0  scale, readings.csv:4
  loss in A from 2026-10-08 08:00 to 2026-10-15 08:00        10       5          22         +12  losses.csv:2
  A at 2027-01-07 08:00                                    1336    0.01        1336           0  scale, readings.csv:5
  loss in A from 2026-10-15 08:00 to 2027-01-07 08:00       120  17.321         120           0  losses.csv:2           unchecked
  A at 2027-01-14 08:00                                    1314    0.01        1314           0  scale, readings.csv:6
  loss in A from 2027-01-07 08:00 to 2027-01-14 08:00        10       5          22         +12  losses.csv:2
  A at 2027-01-21 08:00                                    1292    0.01        1292           0  scale, readings.csv:7
  loss in A from 2027-01-14 08:00 to 2027-01-21 08:00        10       5          22         +12  losses.csv:2
  T1 leaving A                                                                  500              not measured
  T1 reaching outside                                                           500              not measured
  loss in transfer T1                                         0   0.001           0           0  none expected          unchecked
