1 closed balance, 1 disagreement, 0 flagged corrections, 2 undetermined quantities.
All volumes are in liters.

Disagreement 1: the records can't tell which of these is wrong
  quantity                                    recorded  the rest imply  by chance             source
  loss in A from 2026-10-01 08:00 to the end         0            -900  under 1 in a million  none expected
  A at 2026-10-01 08:00                           3000            3900  under 1 in a million  radar, readings.csv:2
  T1 leaving A                                    3900            3000  under 1 in a million  meter, transfers.csv:2

Quantities that the records can't determine
  A at the end
  loss in A from 2026-10-01 08:00 to the end

Balances that are withheld for that reason
  A from 2026-10-01 08:00 to the end

Transfers
  transfer  time              sent  loss  unexplained  received
  T1        2026-10-02 08:00  3900     0            0      3900  in doubt

Readings and reconciled volumes
  quantity                                    recorded      ±  reconciled  correction  source
  A at 2026-10-01 08:00                           3000     10        3000           0  radar, readings.csv:2   suspect
  A at the end                                                          ?              not measured
  loss in A from 2026-10-01 08:00 to the end         0  0.001           ?           ?  none expected           suspect, set aside
  T1 leaving A                                    3900    8.8        3900           0  meter, transfers.csv:2  suspect
  T1 reaching outside                                                3900              not measured
  loss in transfer T1                                0  0.001           0           0  none expected           unchecked
