7 closed balances, 1 disagreement, 1 flagged correction, 0 undetermined quantities.
All volumes are in liters.

Disagreement 1: the records can't tell this from a pair of faults that's listed below
  quantity                                             recorded  the rest imply  by chance             source
  loss in A from 2026-10-02 08:00 to 2026-10-04 08:00         0            -900  under 1 in a million  none expected

Disagreement 1: both ends of one transfer would explain it
  quantity             recorded  the rest imply  by chance             source
  T1 leaving A             1900            1000  under 1 in a million  meter, transfers.csv:2
  T1 reaching outside      1900            1000  under 1 in a million  meter, transfers.csv:2
  T3 leaving A             2000            1100  under 1 in a million  meter, transfers.csv:4
  T3 reaching B            2000            1100  under 1 in a million  meter, transfers.csv:4

Corrections beyond the permitted uncertainty
  quantity                                             recorded  correction  permitted  source
  loss in A from 2026-10-02 08:00 to 2026-10-04 08:00         0        -900          1  none expected

Vat balances
  vat  from              to                opening    in   out  loss  unexplained  closing
  A    2026-10-01 08:00  2026-10-02 08:00     9000     0     0     0            0     9000
  A    2026-10-02 08:00  2026-10-04 08:00     9000     0  4400     0         -900     5500  in doubt
  A    2026-10-04 08:00  2026-10-05 08:00     5500     0     0     0            0     5500
  B    2026-10-01 08:00  the end              2000  2000     0     0            0     4000  in doubt

Transfers
  transfer  time              sent  loss  unexplained  received
  T1        2026-10-03 08:00  1900     0            0      1900  in doubt
  T2        2026-10-03 10:00   500     0            0       500
  T3        2026-10-03 12:00  2000     0            0      2000  in doubt

Readings and reconciled volumes
  quantity                                             recorded      ±  reconciled  correction  source
  A at 2026-10-01 08:00                                    9000     10        9000           0  radar, readings.csv:2
  A at 2026-10-02 08:00                                    9000     10        9000           0  radar, readings.csv:3
  loss in A from 2026-10-01 08:00 to 2026-10-02 08:00         0  0.001           0           0  none expected
  A at 2026-10-04 08:00                                    5500     10        5500           0  radar, readings.csv:4
  loss in A from 2026-10-02 08:00 to 2026-10-04 08:00         0  0.001        -900        -900  none expected           FLAGGED, suspect, set aside
  A at 2026-10-05 08:00                                    5500     10        5500           0  radar, readings.csv:5
  loss in A from 2026-10-04 08:00 to 2026-10-05 08:00         0  0.001           0           0  none expected
  B at 2026-10-01 08:00                                    2000     10        2000           0  radar, readings.csv:6   unchecked
  B at the end                                                                4000              not measured
  loss in B from 2026-10-01 08:00 to the end                  0  0.001           0           0  none expected           unchecked
  T1 leaving A                                             1900    4.8        1900           0  meter, transfers.csv:2  suspect
  T1 reaching outside                                      1900    4.8        1900           0  meter, transfers.csv:2  suspect
  loss in transfer T1                                         0  0.001           0           0  none expected
  T2 leaving A                                              500      2         500           0  meter, transfers.csv:3
  T2 reaching outside                                       500      2         500           0  meter, transfers.csv:3
  loss in transfer T2                                         0  0.001           0           0  none expected
  T3 leaving A                                             2000      5        2000           0  meter, transfers.csv:4  suspect
  T3 reaching B                                            2000      5        2000           0  meter, transfers.csv:4  suspect
  loss in transfer T3                                         0  0.001           0           0  none expected
