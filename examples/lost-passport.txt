Residence periods
  Dates                     Status        Days  Present  Absent  Unknown  With home
  2023-01-01 to 2023-02-28  non-resident    59        0      59        0          0
  2023-03-01 to 2024-01-31  uncertain      337       92      61      184          0
  2024-02-01 to 2025-02-09  non-resident   375        0     375        0          0
  2025-02-10 to 2026-12-31  resident       690      690       0        0          0

Day tests met
  Met on      Count              Window                    Outcome
  2023-10-31  184 present > 183  2022-11-01 to 2023-10-31  resident from 2023-03-01      if present on all unknown days
  2024-12-22  326 absent > 325   2023-12-23 to 2024-12-22  non-resident from 2024-02-01  if present on all unknown days
  2025-08-12  184 present > 183  2024-08-13 to 2025-08-12  resident from 2025-02-10

Newcomer exemption
  Uncertain: it may have begun on 2023-03-01 or later, depending on missing records.

Unknown days
  2023-08-01 to 2024-01-31  184 days  the records are marked as missing

Days that could still be reclassified
  Any uncertain period could change when the missing records are found.

Tax years
  Year ending  Dates                     Basis                    Days  Standing
  2023-03-31   2022-04-01 to 2022-12-31  outside the records       275  incomplete
               2023-01-01 to 2023-02-28  non-resident               59
               2023-03-01 to 2023-03-31  uncertain                  31
  2024-03-31   2023-04-01 to 2024-01-31  uncertain                 306  uncertain
               2024-02-01 to 2024-03-31  non-resident               60
  2025-03-31   2024-04-01 to 2025-02-09  non-resident              315  uncertain
               2025-02-10 to 2025-03-31  resident, may be exempt    50
  2026-03-31   2025-04-01 to 2026-03-31  resident, may be exempt   365  uncertain
  2027-03-31   2026-04-01 to 2026-12-31  resident, may be exempt   275  incomplete
               2027-01-01 to 2027-03-31  outside the records        90
