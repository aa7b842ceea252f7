3 closed balances, 0 disagreements, 1 flagged correction, 0 undetermined quantities.
All volumes are in liters.

Corrections beyond the permitted uncertainty
  quantity                                             recorded  adjusted  correction  permitted  source
  loss in A from 2026-10-08 08:00 to 2026-10-15 08:00         4                   +28         20  losses.csv:2

Vat balances
  vat  from              to                opening  in   out  loss  unexplained  closing
  A    2026-10-01 08:00  2026-10-08 08:00     9000   0  5001     0            0     3999
  A    2026-10-08 08:00  2026-10-15 08:00     3999   0     0     4           28     3967  in doubt

Stock account
  vat       from              to                opening  in   out  loss  unexplained  closing
  A         2026-10-01 08:00  2026-10-15 08:00     9000   0  5001     4           28     3967  in doubt
  all vats                                         9000   0  5001     4           28     3967  in doubt

Transfers
  transfer  time              sent  loss  unexplained  received
  T1        2026-10-03 08:00  5001     0            0      5001

Readings and reconciled volumes
  quantity                                             recorded  adjusted      ±  reconciled  correction  source
  A at 2026-10-01 08:00                                    9000                2        9000           0  radar, readings.csv:2
  A at 2026-10-08 08:00                                    4000                2        3999          -1  radar, readings.csv:3
  loss in A from 2026-10-01 08:00 to 2026-10-08 08:00         0            0.001           0           0  none expected
  A at 2026-10-15 08:00                                    3966                2        3967          +1  radar, readings.csv:4
  loss in A from 2026-10-08 08:00 to 2026-10-15 08:00         4               10          32         +28  losses.csv:2            FLAGGED
  T1 leaving A                                             5050      5000   11.1        5001          +1  meter, transfers.csv:2
  T1 reaching outside                                                                   5001              not measured
  loss in transfer T1                                         0            0.001           0           0  none expected           unchecked
