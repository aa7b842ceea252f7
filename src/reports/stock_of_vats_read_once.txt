6 closed balances, 0 disagreements, 0 flagged corrections, 0 undetermined quantities.
All volumes are in liters.

Vat balances
  vat  from              to                opening    in   out  loss  unexplained  closing
  A    the start         2026-10-03 08:00     3500  2500     0     0            0     6000
  A    2026-10-03 08:00  2026-10-08 08:00     6000     0     0     0            0     6000
  A    2026-10-08 08:00  the end              6000     0  1000     0            0     5000
  B    2026-10-03 08:00  the end                 0   996     0     0            0      996

Stock account
  vat       from              to                opening    in   out  loss  unexplained  closing
  A         the start         the end              3500  2500  1000     0            0     5000
  C         2026-10-05 08:00  2026-10-05 08:00      750     0     0     0            0      750
  B         2026-10-03 08:00  the end                 0   996     0     0            0      996
  all vats                                         4250  3496  1000     0            0     6746

Transfers
  transfer  time              sent  loss  unexplained  received
  T1        2026-10-02 08:00  2500     0            0      2500
  T2        2026-10-09 08:00  1000     4            0       996

Readings and reconciled volumes
  quantity                                             recorded      ±  reconciled  correction  source
  A at the start                                                              3500              not measured
  A at 2026-10-03 08:00                                    6000     10        6000           0  radar, readings.csv:2
  loss in A from the start to 2026-10-03 08:00                0  0.001           0           0  none expected           unchecked
  A at 2026-10-08 08:00                                    6000     10        6000           0  radar, readings.csv:3
  loss in A from 2026-10-03 08:00 to 2026-10-08 08:00         0  0.001           0           0  none expected
  A at the end                                                                5000              not measured
  loss in A from 2026-10-08 08:00 to the end                  0  0.001           0           0  none expected           unchecked
  C at 2026-10-05 08:00                                     750     25         750           0  dip, readings.csv:4     unchecked
  B at 2026-10-03 08:00                                       0     10           0           0  radar, readings.csv:5   unchecked
  B at the end                                                                 996              not measured
  loss in B from 2026-10-03 08:00 to the end                  0  0.001           0           0  none expected           unchecked
  T1 leaving outside                                                          2500              not measured
  T1 reaching A                                            2500      6        2500           0  meter, transfers.csv:2  unchecked
  loss in transfer T1                                         0  0.001           0           0  none expected           unchecked
  T2 leaving A                                             1000      3        1000           0  meter, transfers.csv:3
  T2 reaching B                                             996  2.992         996           0  meter, transfers.csv:3
  loss in transfer T2                                         4      2           4           0  transfers.csv:3
