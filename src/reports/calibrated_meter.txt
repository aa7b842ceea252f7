7 closed balances, 1 disagreement, 1 flagged correction, 0 undetermined quantities.
All volumes are in liters.

Disagreement 1: this is most likely wrong
  quantity      recorded  adjusted  the rest imply  by chance             source
  T2 leaving A      4980  4882.353            4000  under 1 in a million  meter, transfers.csv:3

Corrections beyond the permitted uncertainty
  quantity      recorded  adjusted  correction  permitted  source
  T2 leaving A      4980  4882.353    -882.353      32.88  meter, transfers.csv:3

Vat balances
  vat  from              to                opening    in   out  loss  unexplained  closing
  A    2026-10-01 08:00  2026-10-02 08:00    20000     0  5000     0            0    15000
  A    2026-10-02 08:00  2026-10-03 08:00    15000     0  4000     0            0    11000  in doubt
  A    2026-10-03 08:00  2026-10-04 08:00    11000     0  3000     0            0     8000
  B    2026-10-01 08:00  2026-10-03 08:00     1000  9000     0     0            0    10000

Transfers
  transfer  time              sent  loss  unexplained  received
  T1        2026-10-01 12:00  5000     0            0      5000
  T2        2026-10-02 12:00  4000     0            0      4000  in doubt
  T3        2026-10-03 12:00  3000     0            0      3000

Readings and reconciled volumes
  quantity                                             recorded  adjusted      ±  reconciled  correction  source
  A at 2026-10-01 08:00                                   20000               10       20000           0  radar, readings.csv:2
  A at 2026-10-02 08:00                                   15000               10       15000           0  radar, readings.csv:3
  loss in A from 2026-10-01 08:00 to 2026-10-02 08:00         0            0.001           0           0  none expected
  A at 2026-10-03 08:00                                   11000               10       11000           0  radar, readings.csv:4
  loss in A from 2026-10-02 08:00 to 2026-10-03 08:00         0            0.001           0           0  none expected
  A at 2026-10-04 08:00                                    8000               10        8000           0  radar, readings.csv:5
  loss in A from 2026-10-03 08:00 to 2026-10-04 08:00         0            0.001           0           0  none expected
  B at 2026-10-01 08:00                                    1000               10        1000           0  radar, readings.csv:6
  B at 2026-10-03 08:00                                   10000               10       10000           0  radar, readings.csv:7
  loss in B from 2026-10-01 08:00 to 2026-10-03 08:00         0            0.001           0           0  none expected
  T1 leaving A                                             5100      5000   11.2        5000           0  meter, transfers.csv:2
  T1 reaching B                                                                         5000              not measured
  loss in transfer T1                                         0            0.001           0           0  none expected
  T2 leaving A                                             4980  4882.353  10.96        4000    -882.353  meter, transfers.csv:3  FLAGGED, suspect, set aside
  T2 reaching B                                            4000                9        4000           0  hose, transfers.csv:3
  loss in transfer T2                                         0                3           0           0  transfers.csv:3
  T3 leaving A                                             3000                7        3000           0  meter, transfers.csv:4
  T3 reaching outside                                                                   3000              not measured
  loss in transfer T3                                         0            0.001           0           0  none expected           unchecked
