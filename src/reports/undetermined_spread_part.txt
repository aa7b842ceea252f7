2 closed balances, 1 disagreement, 0 flagged corrections, 2 undetermined quantities.
All volumes are in liters.

Disagreement 1: the records can't tell which of these is wrong
  quantity                                    recorded  the rest imply  by chance             source
  loss in A from 2026-10-02 08:00 to the end        15            -905  under 1 in a million  losses.csv:2
  T1 leaving A                                    3900            2980  under 1 in a million  meter, transfers.csv:2

Quantities that the records can't determine
  A at the end
  loss in A from 2026-10-02 08:00 to the end

Balances that are withheld for that reason
  A from 2026-10-02 08:00 to the end

Vat balances
  vat  from              to                opening  in  out  loss  unexplained  closing
  A    2026-10-01 08:00  2026-10-02 08:00     3000   0    0     5            0     2995

Transfers
  transfer  time              sent  loss  unexplained  received
  T1        2026-10-03 08:00  3900     0            0      3900  in doubt

Readings and reconciled volumes
  quantity                                             recorded      ±  reconciled  correction  source
  A at 2026-10-01 08:00                                    3000     10        3000           0  radar, readings.csv:2
  A at 2026-10-02 08:00                                    2995     10        2995           0  radar, readings.csv:3
  loss in A from 2026-10-01 08:00 to 2026-10-02 08:00         5      3           5           0  losses.csv:2
  A at the end                                                                   ?              not measured
  loss in A from 2026-10-02 08:00 to the end                 15  5.196           ?           ?  losses.csv:2            suspect, set aside
  T1 leaving A                                             3900    8.8        3900           0  meter, transfers.csv:2  suspect
  T1 reaching outside                                                         3900              not measured
  loss in transfer T1                                         0  0.001           0           0  none expected           unchecked
