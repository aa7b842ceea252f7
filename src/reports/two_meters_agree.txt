4 closed balances, 1 disagreement, 1 flagged correction, 0 undetermined quantities.
All volumes are in liters.

Disagreement 1: this is most likely wrong
  quantity                                             recorded  the rest imply  by chance             source
  loss in A from 2026-10-02 08:00 to 2026-10-04 08:00         0            -900  under 1 in a million  none expected

Corrections beyond the permitted uncertainty
  quantity                                             recorded  correction  permitted  source
  loss in A from 2026-10-02 08:00 to 2026-10-04 08:00         0        -900          1  none expected

Vat balances
  vat  from              to                opening  in   out  loss  unexplained  closing
  A    2026-10-01 08:00  2026-10-02 08:00     9000   0     0     0            0     9000
  A    2026-10-02 08:00  2026-10-04 08:00     9000   0  1900     0         -900     8000  in doubt
  A    2026-10-04 08:00  2026-10-05 08:00     8000   0     0     0            0     8000

Transfers
  transfer  time              sent  loss  unexplained  received
  T1        2026-10-03 08:00  1900     0            0      1900

Readings and reconciled volumes
  quantity                                             recorded      ±  reconciled  correction  source
  A at 2026-10-01 08:00                                    9000     10        9000           0  radar, readings.csv:2
  A at 2026-10-02 08:00                                    9000     10        9000           0  radar, readings.csv:3
  loss in A from 2026-10-01 08:00 to 2026-10-02 08:00         0  0.001           0           0  none expected
  A at 2026-10-04 08:00                                    8000     10        8000           0  radar, readings.csv:4
  loss in A from 2026-10-02 08:00 to 2026-10-04 08:00         0  0.001        -900        -900  none expected            FLAGGED, suspect, set aside
  A at 2026-10-05 08:00                                    8000     10        8000           0  radar, readings.csv:5
  loss in A from 2026-10-04 08:00 to 2026-10-05 08:00         0  0.001           0           0  none expected
  T1 leaving A                                             1900    4.8        1900           0  meter, transfers.csv:2
  T1 reaching outside                                      1900    4.8        1900           0  tanker, transfers.csv:2
  loss in transfer T1                                         0  0.001           0           0  none expected
