9 closed balances, 0 disagreements, 1 flagged correction, 0 undetermined quantities.
All volumes are in liters.

Corrections beyond the permitted uncertainty
  quantity                                                        recorded  correction  permitted  source
  losses spread over A from 2026-10-01 08:00 to 2026-12-03 08:00        90        +160         90  losses.csv, 9 rows

Vat balances
  vat  from              to                opening  in  out  loss  unexplained  closing
  A    2026-10-01 08:00  2026-10-08 08:00     9000   0    0    10           20     8970  in doubt
  A    2026-10-08 08:00  2026-10-15 08:00     8970   0    0    10           20     8940  in doubt
  A    2026-10-15 08:00  2026-10-22 08:00     8940   0    0   110           20     8810  in doubt
  A    2026-10-22 08:00  2026-10-29 08:00     8810   0    0    10           20     8780  in doubt
  A    2026-10-29 08:00  2026-11-05 08:00     8780   0    0    10           20     8750  in doubt
  A    2026-11-05 08:00  2026-11-12 08:00     8750   0    0    10           20     8720  in doubt
  A    2026-11-12 08:00  2026-11-19 08:00     8720   0    0    10           20     8690  in doubt
  A    2026-11-19 08:00  2026-11-26 08:00     8690   0    0    10           20     8660  in doubt
  A    2026-11-26 08:00  2026-12-03 08:00     8660   0    0    10           20     8630  in doubt

Readings and reconciled volumes
  quantity                                             recorded        ±  reconciled  correction  source
  A at 2026-10-01 08:00                                    9000      0.1        9000           0  scale, readings.csv:2
  A at 2026-10-08 08:00                                    8970      0.1        8970           0  scale, readings.csv:3
  loss in A from 2026-10-01 08:00 to 2026-10-08 08:00        10       10          30         +20  losses.csv:2
  A at 2026-10-15 08:00                                    8940      0.1        8940           0  scale, readings.csv:4
  loss in A from 2026-10-08 08:00 to 2026-10-15 08:00        10       10          30         +20  losses.csv:3
  A at 2026-10-22 08:00                                    8810      0.1        8810           0  scale, readings.csv:5
  loss in A from 2026-10-15 08:00 to 2026-10-22 08:00       110  100.499         130         +20  losses.csv:4 + losses.csv:11
  A at 2026-10-29 08:00                                    8780      0.1        8780           0  scale, readings.csv:6
  loss in A from 2026-10-22 08:00 to 2026-10-29 08:00        10       10          30         +20  losses.csv:5
  A at 2026-11-05 08:00                                    8750      0.1        8750           0  scale, readings.csv:7
  loss in A from 2026-10-29 08:00 to 2026-11-05 08:00        10       10          30         +20  losses.csv:6
  A at 2026-11-12 08:00                                    8720      0.1        8720           0  scale, readings.csv:8
  loss in A from 2026-11-05 08:00 to 2026-11-12 08:00        10       10          30         +20  losses.csv:7
  A at 2026-11-19 08:00                                    8690      0.1        8690           0  scale, readings.csv:9
  loss in A from 2026-11-12 08:00 to 2026-11-19 08:00        10       10          30         +20  losses.csv:8
  A at 2026-11-26 08:00                                    8660      0.1        8660           0  scale, readings.csv:10
  loss in A from 2026-11-19 08:00 to 2026-11-26 08:00        10       10          30         +20  losses.csv:9
  A at 2026-12-03 08:00                                    8630      0.1        8630           0  scale, readings.csv:11
  loss in A from 2026-11-26 08:00 to 2026-12-03 08:00        10       10          30         +20  losses.csv:10
