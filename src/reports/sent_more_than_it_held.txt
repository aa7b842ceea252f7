3 closed balances, 1 disagreement, 1 flagged correction, 0 undetermined quantities.
All volumes are in liters.

Disagreement 1: this is most likely wrong
  quantity      recorded  the rest imply  by chance             source
  T1 leaving A      3900            3000  under 1 in a million  meter, transfers.csv:2

Corrections beyond the permitted uncertainty
  quantity      recorded  correction  permitted  source
  T1 leaving A      3900        -900       26.4  meter, transfers.csv:2

Vat balances
  vat  from              to                opening    in   out  loss  unexplained  closing
  A    2026-10-01 08:00  the end              3200     0  3000     0            0      200  in doubt
  B    2026-10-01 08:00  2026-10-03 08:00        0  2995     0     0            0     2995

Transfers
  transfer  time              sent  loss  unexplained  received
  T1        2026-10-02 08:00  3000     5            0      2995  in doubt

Readings and reconciled volumes
  quantity                                             recorded      ±  reconciled  correction  source
  A at 2026-10-01 08:00                                    3200     10        3200           0  radar, readings.csv:2   unchecked
  A at the end                                                                 200              not measured
  loss in A from 2026-10-01 08:00 to the end                  0  0.001           0           0  none expected           unchecked
  B at 2026-10-01 08:00                                       0     10           0           0  radar, readings.csv:3   unchecked
  B at 2026-10-03 08:00                                    2995     10        2995           0  radar, readings.csv:4   unchecked
  loss in B from 2026-10-01 08:00 to 2026-10-03 08:00         0  0.001           0           0  none expected           unchecked
  T1 leaving A                                             3900    8.8        3000        -900  meter, transfers.csv:2  FLAGGED, suspect, set aside
  T1 reaching B                                                               2995              not measured
  loss in transfer T1                                         5      3           5           0  transfers.csv:2         unchecked
