7 closed balances, 0 disagreements, 0 flagged corrections, 0 undetermined quantities.
All volumes are in liters.

Vat balances
  vat  from              to                opening    in   out  loss  unexplained  closing
  B    2026-10-01 08:00  2026-10-08 08:00     1000  3995     0     3            0     4992
  B    2026-10-08 08:00  2026-10-15 08:00     4992     0  1500     3            0     3489
  A    2026-10-01 08:00  2026-10-08 08:00     9000     0  4000     6            0     4994
  A    2026-10-08 08:00  2026-10-15 08:00     4994  2000     0     6            0     6988

Stock account
  vat       from              to                opening    in   out  loss  unexplained  closing
  B         2026-10-01 08:00  2026-10-15 08:00     1000  3995  1500     6            0     3489
  A         2026-10-01 08:00  2026-10-15 08:00     9000  2000  4000    12            0     6988
  all vats                                        10000  5995  5500    18            0    10477

Transfers
  transfer  time              sent  loss  unexplained  received
  T1        2026-10-03 08:00  4000     5            0      3995
  T2        2026-10-10 08:00  2000     0            0      2000
  T3        2026-10-11 08:00  1500     0            0      1500

Readings and reconciled volumes
  quantity                                             recorded      ±  reconciled  correction  source
  B at 2026-10-01 08:00                                    1000     10        1000           0  radar, readings.csv:2
  B at 2026-10-08 08:00                                    4992     10        4992           0  radar, readings.csv:5
  loss in B from 2026-10-01 08:00 to 2026-10-08 08:00         3  1.414           3           0  losses.csv:3
  B at 2026-10-15 08:00                                    3489     10        3489           0  radar, readings.csv:7
  loss in B from 2026-10-08 08:00 to 2026-10-15 08:00         3  1.414           3           0  losses.csv:3
  A at 2026-10-01 08:00                                    9000     10        9000           0  radar, readings.csv:3
  A at 2026-10-08 08:00                                    4994     10        4994           0  radar, readings.csv:4
  loss in A from 2026-10-01 08:00 to 2026-10-08 08:00         6  2.121           6           0  losses.csv:2
  A at 2026-10-15 08:00                                    6988     10        6988           0  radar, readings.csv:6
  loss in A from 2026-10-08 08:00 to 2026-10-15 08:00         6  2.121           6           0  losses.csv:2
  T1 leaving A                                             4000      9        4000           0  meter, transfers.csv:2
  T1 reaching B                                            3995   8.99        3995           0  meter, transfers.csv:2
  loss in transfer T1                                         5      3           5           0  transfers.csv:2
  T2 leaving outside                                                          2000              not measured
  T2 reaching A                                            2000      5        2000           0  meter, transfers.csv:3
  loss in transfer T2                                         0  0.001           0           0  none expected           unchecked
  T3 leaving B                                             1500      4        1500           0  meter, transfers.csv:4
  T3 reaching outside                                                         1500              not measured
  loss in transfer T3                                         0  0.001           0           0  none expected           unchecked
