10 closed balances, 0 disagreements, 0 flagged corrections, 0 undetermined quantities.
All volumes are in liters.

Vat balances
  vat  from              to                opening  in  out  loss  unexplained  closing
  A    2026-10-01 08:00  2026-10-02 08:00     2000   0  101     0            0     1899
  A    2026-10-02 08:00  2026-10-03 08:00     1899   0  100     1            0     1798
  A    2026-10-03 08:00  2026-10-04 08:00     1798   0  100     0            0     1698
  A    2026-10-04 08:00  2026-10-05 08:00     1698   0  100     1            0     1597
  A    2026-10-05 08:00  2026-10-06 08:00     1597   0  101     0            0     1496

Stock account
  vat       from              to                opening  in  out  loss  unexplained  closing
  A         2026-10-01 08:00  2026-10-06 08:00     2000   0  502     2            0     1496
  all vats                                         2000   0  502     2            0     1496

Transfers
  transfer  time              sent  loss  unexplained  received
  T1        2026-10-01 10:00   101     0            0       101
  T2        2026-10-02 10:00   100     0            0       100
  T3        2026-10-03 10:00   100     0            0       100
  T4        2026-10-04 10:00   100     0            0       100
  T5        2026-10-05 10:00   101     0            0       101

Readings and reconciled volumes
  quantity                                             recorded      ±  reconciled  correction  source
  A at 2026-10-01 08:00                                    2000     10        2000           0  radar, readings.csv:2
  A at 2026-10-02 08:00                                 1899.17     10        1899       -0.17  radar, readings.csv:3
  loss in A from 2026-10-01 08:00 to 2026-10-02 08:00       0.4  0.447           0        -0.4  losses.csv:2
  A at 2026-10-03 08:00                                  1798.4     10        1798        -0.4  radar, readings.csv:4
  loss in A from 2026-10-02 08:00 to 2026-10-03 08:00       0.4  0.447           1        +0.6  losses.csv:2
  A at 2026-10-04 08:00                                 1697.54     10        1698       +0.46  radar, readings.csv:5
  loss in A from 2026-10-03 08:00 to 2026-10-04 08:00       0.4  0.447           0        -0.4  losses.csv:2
  A at 2026-10-05 08:00                                 1596.81     10        1597       +0.19  radar, readings.csv:6
  loss in A from 2026-10-04 08:00 to 2026-10-05 08:00       0.4  0.447           1        +0.6  losses.csv:2
  A at 2026-10-06 08:00                                    1496     10        1496           0  radar, readings.csv:7
  loss in A from 2026-10-05 08:00 to 2026-10-06 08:00       0.4  0.447           0        -0.4  losses.csv:2
  T1 leaving A                                           100.43    0.5         101       +0.57  meter, transfers.csv:2
  T1 reaching outside                                                          101              not measured
  loss in transfer T1                                         0  0.001           0           0  none expected           unchecked
  T2 leaving A                                           100.37    0.5         100       -0.37  meter, transfers.csv:3
  T2 reaching outside                                                          100              not measured
  loss in transfer T2                                         0  0.001           0           0  none expected           unchecked
  T3 leaving A                                           100.46    0.5         100       -0.46  meter, transfers.csv:4
  T3 reaching outside                                                          100              not measured
  loss in transfer T3                                         0  0.001           0           0  none expected           unchecked
  T4 leaving A                                           100.33    0.5         100       -0.33  meter, transfers.csv:5
  T4 reaching outside                                                          100              not measured
  loss in transfer T4                                         0  0.001           0           0  none expected           unchecked
  T5 leaving A                                           100.41    0.5         101       +0.59  meter, transfers.csv:6
  T5 reaching outside                                                          101              not measured
  loss in transfer T5                                         0  0.001           0           0  none expected           unchecked
