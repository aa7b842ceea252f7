4 closed balances, 2 disagreements, 2 flagged corrections, 3 undetermined quantities.
All volumes are in liters.

Disagreement 1: this is most likely wrong
  quantity       recorded  the rest imply  by chance             source
  T1 leaving V1      4400            4000  under 1 in a million  meter, transfers.csv:2

Disagreement 2: the records can't tell which of these is wrong
  quantity                                              recorded  the rest imply  by chance             source
  loss in V3 from 2026-10-01 08:00 to 2026-10-08 08:00         4             300  under 1 in a million  losses.csv:4
  V3 at 2026-10-01 08:00                                    5000            4704  under 1 in a million  dipstick, readings.csv:7
  V3 at 2026-10-08 08:00                                    4700            4996  under 1 in a million  dipstick, readings.csv:8

Corrections beyond the permitted uncertainty
  quantity                                              recorded  correction  permitted  source
  loss in V3 from 2026-10-01 08:00 to 2026-10-08 08:00         4        +296          6  losses.csv:4
  T1 leaving V1                                             4400        -400       29.4  meter, transfers.csv:2

Quantities that the records can't determine
  V4 at the end
  T2 leaving V4
  T2 reaching outside

Balances that are withheld for that reason
  V4 from 2026-10-01 08:00 to the end
  transfer T2

Vat balances
  vat  from              to                opening    in   out  loss  unexplained  closing
  V1   2026-10-01 08:00  2026-10-08 08:00     9999     0  4000     6            0     5993  in doubt
  V2   2026-10-01 08:00  2026-10-08 08:00        0  3991     0     3            0     3988
  V3   2026-10-01 08:00  2026-10-08 08:00     5000     0     0     4          296     4700  in doubt

Transfers
  transfer  time              sent  loss  unexplained  received
  T1        2026-10-03 10:00  4000     9            0      3991  in doubt

Readings and reconciled volumes
  quantity                                              recorded      ±  reconciled  correction  source
  V1 at 2026-10-01 08:00                                   10004     10        9999          -5  radar, readings.csv:2
  V1 at 2026-10-01 08:00                                    9980     25        9999         +19  dipstick, readings.csv:3
  V1 at 2026-10-08 08:00                                    5991     10        5993          +2  radar, readings.csv:4
  loss in V1 from 2026-10-01 08:00 to 2026-10-08 08:00         6      3           6           0  losses.csv:2
  V2 at 2026-10-01 08:00                                       0     10           0           0  radar, readings.csv:5     held at zero
  V2 at 2026-10-08 08:00                                    3985     10        3988          +3  radar, readings.csv:6
  loss in V2 from 2026-10-01 08:00 to 2026-10-08 08:00         3      2           3           0  losses.csv:3
  V3 at 2026-10-01 08:00                                    5000     25        5000           0  dipstick, readings.csv:7  suspect
  V3 at 2026-10-08 08:00                                    4700     25        4700           0  dipstick, readings.csv:8  suspect
  loss in V3 from 2026-10-01 08:00 to 2026-10-08 08:00         4      2         300        +296  losses.csv:4              FLAGGED, suspect, set aside
  V4 at 2026-10-01 08:00                                    2000     25        2000           0  dipstick, readings.csv:9  unchecked
  V4 at the end                                                                   ?              not measured
  loss in V4 from 2026-10-01 08:00 to the end                  0  0.001           0           0  none expected             unchecked
  T1 leaving V1                                             4400    9.8        4000        -400  meter, transfers.csv:2    FLAGGED, suspect, set aside
  T1 reaching V2                                          3992.5  8.985        3991        -1.5  meter, transfers.csv:2
  loss in transfer T1                                          8      4           9          +1  transfers.csv:2
  T2 leaving V4                                                                   ?              not measured
  T2 reaching outside                                                             ?              not measured
  loss in transfer T2                                          0  0.001           0           0  none expected             unchecked
