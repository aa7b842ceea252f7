9 closed balances, 3 disagreements, 3 flagged corrections, 0 undetermined quantities.
All volumes are in liters.

Disagreement 1: the records can't tell this from a pair of faults that's listed below
  quantity                                             recorded  the rest imply  by chance             source
  loss in A from 2026-10-02 08:00 to 2026-10-04 08:00         0            -900  under 1 in a million  none expected

Disagreement 2: the records can't tell this from a pair of faults that's listed below
  quantity               recorded  the rest imply  by chance             source
  B at 2026-10-03 08:00      5304            5000  under 1 in a million  radar, readings.csv:4

Disagreement 3: the records can't tell this from a pair of faults that's listed below
  quantity               recorded  the rest imply  by chance             source
  B at 2026-10-04 08:00      5300            5000  under 1 in a million  radar, readings.csv:5

Disagreements 2 and 3: two of these together would explain both
  quantity                                             recorded  the rest imply  by chance             source
  loss in B from 2026-10-02 08:00 to 2026-10-03 08:00         0            -302  under 1 in a million  none expected
  loss in B from 2026-10-04 08:00 to 2026-10-05 08:00         0             302  under 1 in a million  none expected

Disagreement 1: both ends of one transfer would explain it
  quantity             recorded  the rest imply  by chance             source
  T1 leaving A             1900            1000  under 1 in a million  meter, transfers.csv:2
  T1 reaching outside      1900            1000  under 1 in a million  meter, transfers.csv:2

Corrections beyond the permitted uncertainty
  quantity                                             recorded  correction  permitted  source
  B at 2026-10-03 08:00                                    5304        -304         30  radar, readings.csv:4
  B at 2026-10-04 08:00                                    5300        -300         30  radar, readings.csv:5
  loss in A from 2026-10-02 08:00 to 2026-10-04 08:00         0        -900          1  none expected

Vat balances
  vat  from              to                opening  in   out  loss  unexplained  closing
  B    2026-10-01 08:00  2026-10-02 08:00     5000   0     0     0            0     5000
  B    2026-10-02 08:00  2026-10-03 08:00     5000   0     0     0            0     5000  in doubt
  B    2026-10-03 08:00  2026-10-04 08:00     5000   0     0     0            0     5000  in doubt
  B    2026-10-04 08:00  2026-10-05 08:00     5000   0     0     0            0     5000  in doubt
  B    2026-10-05 08:00  2026-10-06 08:00     5000   0     0     0            0     5000
  A    2026-10-01 08:00  2026-10-02 08:00     9000   0     0     0            0     9000
  A    2026-10-02 08:00  2026-10-04 08:00     9000   0  1900     0         -900     8000  in doubt
  A    2026-10-04 08:00  2026-10-05 08:00     8000   0     0     0            0     8000

Transfers
  transfer  time              sent  loss  unexplained  received
  T1        2026-10-03 08:00  1900     0            0      1900  in doubt

Readings and reconciled volumes
  quantity                                             recorded      ±  reconciled  correction  source
  B at 2026-10-01 08:00                                    5000     10        5000           0  radar, readings.csv:2
  B at 2026-10-02 08:00                                    5000     10        5000           0  radar, readings.csv:3
  loss in B from 2026-10-01 08:00 to 2026-10-02 08:00         0  0.001           0           0  none expected
  B at 2026-10-03 08:00                                    5304     10        5000        -304  radar, readings.csv:4   FLAGGED, suspect, set aside
  loss in B from 2026-10-02 08:00 to 2026-10-03 08:00         0  0.001           0           0  none expected           suspect
  B at 2026-10-04 08:00                                    5300     10        5000        -300  radar, readings.csv:5   FLAGGED, suspect, set aside
  loss in B from 2026-10-03 08:00 to 2026-10-04 08:00         0  0.001           0           0  none expected
  B at 2026-10-05 08:00                                    5000     10        5000           0  radar, readings.csv:6
  loss in B from 2026-10-04 08:00 to 2026-10-05 08:00         0  0.001           0           0  none expected           suspect
  B at 2026-10-06 08:00                                    5000     10        5000           0  radar, readings.csv:7
  loss in B from 2026-10-05 08:00 to 2026-10-06 08:00         0  0.001           0           0  none expected
  A at 2026-10-01 08:00                                    9000     10        9000           0  radar, readings.csv:8
  A at 2026-10-02 08:00                                    9000     10        9000           0  radar, readings.csv:9
  loss in A from 2026-10-01 08:00 to 2026-10-02 08:00         0  0.001           0           0  none expected
  A at 2026-10-04 08:00                                    8000     10        8000           0  radar, readings.csv:10
  loss in A from 2026-10-02 08:00 to 2026-10-04 08:00         0  0.001        -900        -900  none expected           FLAGGED, suspect, set aside
  A at 2026-10-05 08:00                                    8000     10        8000           0  radar, readings.csv:11
  loss in A from 2026-10-04 08:00 to 2026-10-05 08:00         0  0.001           0           0  none expected
  T1 leaving A                                             1900    4.8        1900           0  meter, transfers.csv:2  suspect
  T1 reaching outside                                      1900    4.8        1900           0  meter, transfers.csv:2  suspect
  loss in transfer T1                                         0  0.001           0           0  none expected
