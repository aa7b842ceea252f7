2 closed balances, 0 disagreements, 0 flagged corrections, 0 undetermined quantities.
All volumes are in liters.

Vat balances
  vat  from                 to                opening  in   out  loss  unexplained  closing
  A    2026-10-01 08:00:30  2026-10-08 08:00     1010   0  1010     0            0        0

Transfers
  transfer  time              sent  loss  unexplained  received
  T1        2026-10-03 08:00  1010     0            0      1010

Readings and reconciled volumes
  quantity                                                recorded      ±  reconciled  correction  source
  A at 2026-10-01 08:00:30                                    1000     10        1010         +10  radar, readings.csv:2
  A at 2026-10-08 08:00                                          0     10           0           0  radar, readings.csv:4   held at zero
  loss in A from 2026-10-01 08:00:30 to 2026-10-08 08:00         0  0.001           0           0  none expected
  T1 leaving A                                                1012      5        1010          -2  meter, transfers.csv:2
  T1 reaching outside                                                            1010              not measured
  loss in transfer T1                                            0  0.001           0           0  none expected           unchecked
