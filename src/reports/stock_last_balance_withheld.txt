4 closed balances, 0 disagreements, 0 flagged corrections, 3 undetermined quantities.
All volumes are in liters.

Quantities that the records can't determine
  A at 2026-10-15 08:00
  T2 leaving A
  T2 reaching outside

Balances that are withheld for that reason
  A from 2026-10-08 08:00 to 2026-10-15 08:00
  transfer T2

Vat balances
  vat  from              to                opening    in  out  loss  unexplained  closing
  A    2026-10-01 08:00  2026-10-08 08:00     9000     0    0     0            0     9000
  B    2026-10-01 08:00  2026-10-08 08:00        0     0    0     0            0        0
  B    2026-10-08 08:00  2026-10-15 08:00        0  8000    0     0            0     8000

Stock account
  vat       from              to                opening    in  out  loss  unexplained  closing
  A         2026-10-01 08:00  2026-10-15 08:00        ?     ?    ?     ?            ?        ?  withheld
  B         2026-10-01 08:00  2026-10-15 08:00        0  8000    0     0            0     8000
  all vats                                            ?     ?    ?     ?            ?        ?  withheld

Transfers
  transfer  time              sent  loss  unexplained  received
  T1        2026-10-09 08:00  8000     0            0      8000

Readings and reconciled volumes
  quantity                                             recorded      ±  reconciled  correction  source
  A at 2026-10-01 08:00                                    9000     10        9000           0  radar, readings.csv:2
  A at 2026-10-08 08:00                                    9000     10        9000           0  radar, readings.csv:3
  loss in A from 2026-10-01 08:00 to 2026-10-08 08:00         0  0.001           0           0  none expected
  A at 2026-10-15 08:00                                                          ?              not measured
  loss in A from 2026-10-08 08:00 to 2026-10-15 08:00         0  0.001           0           0  none expected           unchecked
  B at 2026-10-01 08:00                                       0     10           0           0  radar, readings.csv:5
  B at 2026-10-08 08:00                                       0     10           0           0  radar, readings.csv:6
  loss in B from 2026-10-01 08:00 to 2026-10-08 08:00         0  0.001           0           0  none expected
  B at 2026-10-15 08:00                                    8000     10        8000           0  radar, readings.csv:7
  loss in B from 2026-10-08 08:00 to 2026-10-15 08:00         0  0.001           0           0  none expected
  T1 leaving A                                             8000     17        8000           0  meter, transfers.csv:2
  T1 reaching B                                            8000     17        8000           0  meter, transfers.csv:2
  loss in transfer T1                                         0  0.001           0           0  none expected
  T2 leaving A                                                                   ?              not measured
  T2 reaching outside                                                            ?              not measured
  loss in transfer T2                                         0  0.001           0           0  none expected           unchecked
