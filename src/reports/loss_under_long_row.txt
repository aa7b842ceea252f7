5 closed balances, 0 disagreements, 0 flagged corrections, 0 undetermined quantities.
All volumes are in liters.

Vat balances
  vat  from              to                opening  in  out  loss  unexplained  closing
  A    2026-10-01 08:00  2026-10-08 08:00     2000   0    0    17            0     1983
  A    2026-10-08 08:00  2026-10-15 08:00     1983   0    0    17            0     1966
  A    2026-10-15 08:00  2026-10-22 08:00     1966   0    0    17            0     1949
  A    2026-10-22 08:00  2026-10-29 08:00     1949   0    0    17            0     1932
  A    2026-10-29 08:00  the end              1932   0    0   120            0     1812

Readings and reconciled volumes
  quantity                                             recorded       ±  reconciled  correction  source
  A at 2026-10-01 08:00                                    2000    0.01        2000           0  scale, readings.csv:2
  A at 2026-10-08 08:00                                    1983    0.01        1983           0  scale, readings.csv:3
  loss in A from 2026-10-01 08:00 to 2026-10-08 08:00        10       5          17          +7  losses.csv:2
  A at 2026-10-15 08:00                                    1966    0.01        1966           0  scale, readings.csv:4
  loss in A from 2026-10-08 08:00 to 2026-10-15 08:00        10       5          17          +7  losses.csv:2
  A at 2026-10-22 08:00                                    1949    0.01        1949           0  scale, readings.csv:5
  loss in A from 2026-10-15 08:00 to 2026-10-22 08:00        10       5          17          +7  losses.csv:2
  A at 2026-10-29 08:00                                    1932    0.01        1932           0  scale, readings.csv:6
  loss in A from 2026-10-22 08:00 to 2026-10-29 08:00        10       5          17          +7  losses.csv:2
  A at the end                                                                 1812              not measured
  loss in A from 2026-10-29 08:00 to the end                120  17.321         120           0  losses.csv:2           unchecked
