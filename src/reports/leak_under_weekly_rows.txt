13 closed balances, 0 disagreements, 1 flagged correction, 0 undetermined quantities.
All volumes are in liters.

Corrections beyond the permitted uncertainty
  quantity                                                        recorded  correction  permitted  source
  losses spread over A from 2026-10-01 08:00 to 2026-12-31 08:00       130        +235    108.168  losses.csv, 13 rows

Vat balances
  vat  from              to                opening  in  out  loss  unexplained  closing
  A    2026-10-01 08:00  2026-10-08 08:00     8988   0    0    10           13     8965  in doubt
  A    2026-10-08 08:00  2026-10-15 08:00     8965   0    0    10           17     8938  in doubt
  A    2026-10-15 08:00  2026-10-22 08:00     8938   0    0    10           19     8909  in doubt
  A    2026-10-22 08:00  2026-10-29 08:00     8909   0    0    10           19     8880  in doubt
  A    2026-10-29 08:00  2026-11-05 08:00     8880   0    0    10           20     8850  in doubt
  A    2026-11-05 08:00  2026-11-12 08:00     8850   0    0    10           20     8820  in doubt
  A    2026-11-12 08:00  2026-11-19 08:00     8820   0    0    10           20     8790  in doubt
  A    2026-11-19 08:00  2026-11-26 08:00     8790   0    0    10           20     8760  in doubt
  A    2026-11-26 08:00  2026-12-03 08:00     8760   0    0    10           20     8730  in doubt
  A    2026-12-03 08:00  2026-12-10 08:00     8730   0    0    10           19     8701  in doubt
  A    2026-12-10 08:00  2026-12-17 08:00     8701   0    0    10           19     8672  in doubt
  A    2026-12-17 08:00  2026-12-24 08:00     8672   0    0    10           17     8645  in doubt
  A    2026-12-24 08:00  2026-12-31 08:00     8645   0    0    10           13     8622  in doubt

Readings and reconciled volumes
  quantity                                             recorded   ±  reconciled  correction  source
  A at 2026-10-01 08:00                                    9000  10        8988         -12  radar, readings.csv:2
  A at 2026-10-08 08:00                                    8970  10        8965          -5  radar, readings.csv:3
  loss in A from 2026-10-01 08:00 to 2026-10-08 08:00        10  10          23         +13  losses.csv:2
  A at 2026-10-15 08:00                                    8940  10        8938          -2  radar, readings.csv:4
  loss in A from 2026-10-08 08:00 to 2026-10-15 08:00        10  10          27         +17  losses.csv:3
  A at 2026-10-22 08:00                                    8910  10        8909          -1  radar, readings.csv:5
  loss in A from 2026-10-15 08:00 to 2026-10-22 08:00        10  10          29         +19  losses.csv:4
  A at 2026-10-29 08:00                                    8880  10        8880           0  radar, readings.csv:6
  loss in A from 2026-10-22 08:00 to 2026-10-29 08:00        10  10          29         +19  losses.csv:5
  A at 2026-11-05 08:00                                    8850  10        8850           0  radar, readings.csv:7
  loss in A from 2026-10-29 08:00 to 2026-11-05 08:00        10  10          30         +20  losses.csv:6
  A at 2026-11-12 08:00                                    8820  10        8820           0  radar, readings.csv:8
  loss in A from 2026-11-05 08:00 to 2026-11-12 08:00        10  10          30         +20  losses.csv:7
  A at 2026-11-19 08:00                                    8790  10        8790           0  radar, readings.csv:9
  loss in A from 2026-11-12 08:00 to 2026-11-19 08:00        10  10          30         +20  losses.csv:8
  A at 2026-11-26 08:00                                    8760  10        8760           0  radar, readings.csv:10
  loss in A from 2026-11-19 08:00 to 2026-11-26 08:00        10  10          30         +20  losses.csv:9
  A at 2026-12-03 08:00                                    8730  10        8730           0  radar, readings.csv:11
  loss in A from 2026-11-26 08:00 to 2026-12-03 08:00        10  10          30         +20  losses.csv:10
  A at 2026-12-10 08:00                                    8700  10        8701          +1  radar, readings.csv:12
  loss in A from 2026-12-03 08:00 to 2026-12-10 08:00        10  10          29         +19  losses.csv:11
  A at 2026-12-17 08:00                                    8670  10        8672          +2  radar, readings.csv:13
  loss in A from 2026-12-10 08:00 to 2026-12-17 08:00        10  10          29         +19  losses.csv:12
  A at 2026-12-24 08:00                                    8640  10        8645          +5  radar, readings.csv:14
  loss in A from 2026-12-17 08:00 to 2026-12-24 08:00        10  10          27         +17  losses.csv:13
  A at 2026-12-31 08:00                                    8610  10        8622         +12  radar, readings.csv:15
  loss in A from 2026-12-24 08:00 to 2026-12-31 08:00        10  10          23         +13  losses.csv:14
