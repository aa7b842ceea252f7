2 closed balances, 0 disagreements, 0 flagged corrections, 3 undetermined quantities.
All volumes are in liters.

Quantities that the records can't determine
  A at the start
  T1 leaving outside
  T1 reaching A

Balances that are withheld for that reason
  A from the start to 2026-10-03 08:00
  transfer T1

Vat balances
  vat  from              to                opening  in  out  loss  unexplained  closing
  A    2026-10-03 08:00  2026-10-08 08:00     9000   0    0     0            0     9000
  B    2026-10-01 08:00  2026-10-08 08:00      500   0    0     0            0      500

Stock account
  vat       from              to                opening  in  out  loss  unexplained  closing
  A         the start         2026-10-08 08:00        ?   ?    ?     ?            ?        ?  withheld
  B         2026-10-01 08:00  2026-10-08 08:00      500   0    0     0            0      500
  all vats                                            ?   ?    ?     ?            ?        ?  withheld

Readings and reconciled volumes
  quantity                                             recorded      ±  reconciled  correction  source
  A at the start                                                                 ?              not measured
  A at 2026-10-03 08:00                                    9000     10        9000           0  radar, readings.csv:2
  loss in A from the start to 2026-10-03 08:00                0  0.001           0           0  none expected          unchecked
  A at 2026-10-08 08:00                                    9000     10        9000           0  radar, readings.csv:3
  loss in A from 2026-10-03 08:00 to 2026-10-08 08:00         0  0.001           0           0  none expected
  B at 2026-10-01 08:00                                     500     10         500           0  radar, readings.csv:4
  B at 2026-10-08 08:00                                     500     10         500           0  radar, readings.csv:5
  loss in B from 2026-10-01 08:00 to 2026-10-08 08:00         0  0.001           0           0  none expected
  T1 leaving outside                                                             ?              not measured
  T1 reaching A                                                                  ?              not measured
  loss in transfer T1                                         0  0.001           0           0  none expected          unchecked
