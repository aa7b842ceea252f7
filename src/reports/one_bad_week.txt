4 closed balances, 1 disagreement, 1 flagged correction, 0 undetermined quantities.
All volumes are in liters.

Disagreement 1: this is most likely wrong
  quantity                                             recorded  the rest imply  by chance             source
  loss in A from 2026-10-08 08:00 to 2026-10-15 08:00        10             310  under 1 in a million  losses.csv:3

Corrections beyond the permitted uncertainty
  quantity                                             recorded  correction  permitted  source
  loss in A from 2026-10-08 08:00 to 2026-10-15 08:00        10        +300         30  losses.csv:3

Vat balances
  vat  from              to                opening  in  out  loss  unexplained  closing
  A    2026-10-01 08:00  2026-10-08 08:00     9000   0    0    30            0     8970
  A    2026-10-08 08:00  2026-10-15 08:00     8970   0    0    10          300     8660  in doubt
  A    2026-10-15 08:00  2026-10-22 08:00     8660   0    0    30            0     8630
  A    2026-10-22 08:00  2026-10-29 08:00     8630   0    0    30            0     8600

Readings and reconciled volumes
  quantity                                             recorded    ±  reconciled  correction  source
  A at 2026-10-01 08:00                                    9000  0.1        9000           0  scale, readings.csv:2
  A at 2026-10-08 08:00                                    8970  0.1        8970           0  scale, readings.csv:3
  loss in A from 2026-10-01 08:00 to 2026-10-08 08:00        10   10          30         +20  losses.csv:2
  A at 2026-10-15 08:00                                    8660  0.1        8660           0  scale, readings.csv:4
  loss in A from 2026-10-08 08:00 to 2026-10-15 08:00        10   10         310        +300  losses.csv:3           FLAGGED, suspect, set aside
  A at 2026-10-22 08:00                                    8630  0.1        8630           0  scale, readings.csv:5
  loss in A from 2026-10-15 08:00 to 2026-10-22 08:00        10   10          30         +20  losses.csv:4
  A at 2026-10-29 08:00                                    8600  0.1        8600           0  scale, readings.csv:6
  loss in A from 2026-10-22 08:00 to 2026-10-29 08:00        10   10          30         +20  losses.csv:5
