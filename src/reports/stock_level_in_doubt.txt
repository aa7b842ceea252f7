0 closed balances, 1 disagreement, 1 flagged correction, 0 undetermined quantities.
All volumes are in liters.

Disagreement 1: the records can't tell which of these is wrong
  quantity               recorded  the rest imply  by chance             source
  A at 2026-10-01 08:00      5400            5000  under 1 in a million  dip, readings.csv:3
  A at 2026-10-01 08:00      5000            5400  under 1 in a million  radar, readings.csv:2

Corrections beyond the permitted uncertainty
  quantity               recorded  correction  permitted  source
  A at 2026-10-01 08:00      5400        -400         75  dip, readings.csv:3

Stock account
  vat       from              to                opening  in  out  loss  unexplained  closing
  A         2026-10-01 08:00  2026-10-01 08:00     5000   0    0     0            0     5000  in doubt
  B         2026-10-01 08:00  2026-10-01 08:00     1204   0    0     0            0     1204
  all vats                                         6204   0    0     0            0     6204  in doubt

Readings and reconciled volumes
  quantity               recorded   ±  reconciled  correction  source
  A at 2026-10-01 08:00      5000  10        5000           0  radar, readings.csv:2  suspect
  A at 2026-10-01 08:00      5400  25        5000        -400  dip, readings.csv:3    FLAGGED, suspect, set aside
  B at 2026-10-01 08:00      1200  10        1204          +4  radar, readings.csv:4
  B at 2026-10-01 08:00      1229  25        1204         -25  dip, readings.csv:5
