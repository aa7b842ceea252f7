2 closed balances, 1 disagreement, 1 flagged correction, 0 undetermined quantities.
All volumes are in liters.

Disagreement 1: the records can't tell which of these is wrong
  quantity                                             recorded  the rest imply  by chance             source
  loss in B from 2026-10-01 08:00 to 2026-10-03 08:00         0            4005  under 1 in a million  none expected
  B at 2026-10-03 08:00                                     995            5000  under 1 in a million  radar, readings.csv:3
  T1 reaching B                                            4000               0  under 1 in a million  meter, transfers.csv:2

Corrections beyond the permitted uncertainty
  quantity                                             recorded  correction  permitted  source
  loss in B from 2026-10-01 08:00 to 2026-10-03 08:00         0       +4005          1  none expected

Vat balances
  vat  from              to                opening    in  out  loss  unexplained  closing
  B    2026-10-01 08:00  2026-10-03 08:00     1000  4000    0     0         4005      995  in doubt

Transfers
  transfer  time              sent  loss  unexplained  received
  T1        2026-10-02 08:00  4000     0            0      4000  in doubt

Readings and reconciled volumes
  quantity                                             recorded      ±  reconciled  correction  source
  B at 2026-10-01 08:00                                    1000     10        1000           0  radar, readings.csv:2   unchecked
  B at 2026-10-03 08:00                                     995     10         995           0  radar, readings.csv:3   suspect
  loss in B from 2026-10-01 08:00 to 2026-10-03 08:00         0  0.001        4005       +4005  none expected           FLAGGED, suspect, set aside
  T1 leaving outside                                                          4000              not measured
  T1 reaching B                                            4000      9        4000           0  meter, transfers.csv:2  suspect
  loss in transfer T1                                         0  0.001           0           0  none expected           unchecked
