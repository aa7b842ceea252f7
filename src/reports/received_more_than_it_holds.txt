2 closed balances, 1 disagreement, 1 flagged correction, 0 undetermined quantities.
All volumes are in liters.

Disagreement 1: this is most likely wrong
  quantity       recorded  the rest imply  by chance             source
  T1 reaching B      3895            2995  under 1 in a million  meter, transfers.csv:2

Corrections beyond the permitted uncertainty
  quantity       recorded  correction  permitted  source
  T1 reaching B      3895        -900      26.37  meter, transfers.csv:2

Vat balances
  vat  from       to                opening    in  out  loss  unexplained  closing
  B    the start  2026-10-03 08:00      205  2995    0     0            0     3200  in doubt

Transfers
  transfer  time              sent  loss  unexplained  received
  T1        2026-10-02 08:00  3000     5            0      2995  in doubt

Readings and reconciled volumes
  quantity                                      recorded      ±  reconciled  correction  source
  B at the start                                                        205              not measured
  B at 2026-10-03 08:00                             3200     10        3200           0  radar, readings.csv:2   unchecked
  loss in B from the start to 2026-10-03 08:00         0  0.001           0           0  none expected           unchecked
  T1 leaving outside                                3000      7        3000           0  meter, transfers.csv:2  unchecked
  T1 reaching B                                     3895   8.79        2995        -900  meter, transfers.csv:2  FLAGGED, suspect, set aside
  loss in transfer T1                                  5      3           5           0  transfers.csv:2         unchecked
