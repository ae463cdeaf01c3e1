Residence periods
  Dates                     Status        Days  Present  Absent  Unknown  With home
  2019-01-01 to 2019-11-03  non-resident   307        0     307        0          0
  2019-11-04 to 2024-06-30  resident      1701     1267     200      234       1277
  2024-07-01 to 2026-12-31  non-resident   914      122     792        0          0
  A day with a permanent home is resident, whatever the day tests say.

Day tests met
  Met on      Count              Window                    Outcome
  2020-07-21  184 present > 183  2019-07-22 to 2020-07-21  resident from 2019-11-04
  2025-02-20  326 absent > 325   2024-02-21 to 2025-02-20  non-resident from 2024-04-01

Newcomer exemption
  Granted from 2019-11-04 to 2024-06-30.

Unknown days
  2022-01-21 to 2022-09-11  234 days  a departure is missing

Days that could still be reclassified
  2026-09-01 to 2026-12-31  122 days  could become resident, as soon as 2027-03-03

Tax years
  Year ending  Dates                     Basis                Days  Standing
  2019-03-31   2018-04-01 to 2018-12-31  outside the records   275  incomplete
               2019-01-01 to 2019-03-31  non-resident           90
  2020-03-31   2019-04-01 to 2019-11-03  non-resident          217  final
               2019-11-04 to 2020-03-31  resident, exempt      149
  2021-03-31   2020-04-01 to 2021-03-31  resident, exempt      365  final
  2022-03-31   2021-04-01 to 2022-03-31  resident, exempt      365  final
  2023-03-31   2022-04-01 to 2023-03-31  resident, exempt      365  final
  2024-03-31   2023-04-01 to 2024-03-31  resident, exempt      366  final
  2025-03-31   2024-04-01 to 2024-06-30  resident, exempt       91  final
               2024-07-01 to 2025-03-31  non-resident          274
  2026-03-31   2025-04-01 to 2026-03-31  non-resident          365  final
  2027-03-31   2026-04-01 to 2026-12-31  non-resident          275  incomplete
               2027-01-01 to 2027-03-31  outside the records    90
