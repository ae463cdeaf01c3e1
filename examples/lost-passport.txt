Residence periods
  Dates                     Status        Days  Present  Absent  Unknown  With home
  2023-01-01 to 2023-02-28  non-resident    59        0      59        0          0
  2023-03-01 to 2024-01-31  uncertain      337       92      61      184          0
  2024-02-01 to 2025-02-09  non-resident   375        0     375        0          0
  2025-02-10 to 2026-12-31  resident       690      690       0        0          0

Day tests met
  Met on      Count              Window                    Outcome
  2023-10-31  184 present > 183  2022-11-01 to 2023-10-31  resident from 2023-03-01      if present on all unknown days
  2024-12-22  326 absent > 325   2023-12-23 to 2024-12-22  non-resident from 2024-02-01  if present on all unknown days
  2025-08-12  184 present > 183  2024-08-13 to 2025-08-12  resident from 2025-02-10

Newcomer exemption
  Uncertain: it may have begun on 2023-03-01 or later, depending on missing records.

Unknown days
  2023-08-01 to 2024-01-31  184 days  the records are marked as missing

Days that could still be reclassified
  Any uncertain period could change when the missing records are found.
