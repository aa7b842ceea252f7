2 closed balances, 1 disagreement, 1 flagged correction, 0 undetermined quantities.
All volumes are in liters.

Disagreement 1: the records can't tell which of these is wrong
  quantity             recorded  the rest imply  by chance             source
  loss in transfer T1         5             905  under 1 in a million  transfers.csv:2
  T1 leaving A             3900            3000  under 1 in a million  meter, transfers.csv:2
  T1 reaching outside      2995            3895  under 1 in a million  meter, transfers.csv:2

Corrections beyond the permitted uncertainty
  quantity             recorded  correction  permitted  source
  loss in transfer T1         5        +900          9  transfers.csv:2

Vat balances
  vat  from              to       opening  in   out  loss  unexplained  closing
  A    2026-10-01 08:00  the end     5000   0  3900     0            0     1100  in doubt

Transfers
  transfer  time              sent  loss  unexplained  received
  T1        2026-10-02 08:00  3900     5          900      2995  in doubt

Readings and reconciled volumes
  quantity                                    recorded      ±  reconciled  correction  source
  A at 2026-10-01 08:00                           5000     10        5000           0  radar, readings.csv:2   unchecked
  A at the end                                                       1100              not measured
  loss in A from 2026-10-01 08:00 to the end         0  0.001           0           0  none expected           unchecked
  T1 leaving A                                    3900    8.8        3900           0  meter, transfers.csv:2  suspect
  T1 reaching outside                             2995   6.99        2995           0  meter, transfers.csv:2  suspect
  loss in transfer T1                                5      3         905        +900  transfers.csv:2         FLAGGED, suspect, set aside
