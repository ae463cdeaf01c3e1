// Whole reports that end with tax years.
import ./rules { DayTest, ExemptionRule, Rules, YearStart }
import ./testing/answers { report_for }
import ./testing/samples { new_zealand, traveler }

test "a resident who has left keeps the year of leaving open" {
  facts = traveler(`
    "records": {"from": "2019-01-01", "to": "2026-12-31"}, "before": "abroad",
    "arrivals": ["2019-11-04", "2020-02-01"],
    "departures": ["2019-11-15", "2026-02-27"]
    `)
  expect report_for(new_zealand(), facts) == """
    Residence periods
      Dates                     Status        Days  Present  Absent  Unknown  With home
      2019-01-01 to 2019-11-03  non-resident   307        0     307        0          0
      2019-11-04 to 2026-12-31  resident      2615     2231     384        0          0

    Day tests met
      Met on      Count              Window                    Outcome
      2020-07-21  184 present > 183  2019-07-22 to 2020-07-21  resident from 2019-11-04

    Newcomer exemption
      Granted from 2019-11-04 to 2024-07-31.

    Days that could still be reclassified
      2026-02-28 to 2026-12-31  307 days  could become non-resident, as soon as 2027-01-19

    Tax years
      Year ending  Dates                     Basis                Days  Standing
      2019-03-31   2018-04-01 to 2018-12-31  outside the records   275  incomplete
                   2019-01-01 to 2019-03-31  non-resident           90
      2020-03-31   2019-04-01 to 2019-11-03  non-resident          217  final
                   2019-11-04 to 2020-03-31  resident, exempt      149
      2021-03-31   2020-04-01 to 2021-03-31  resident, exempt      365  final
      2022-03-31   2021-04-01 to 2022-03-31  resident, exempt      365  final
      2023-03-31   2022-04-01 to 2023-03-31  resident, exempt      365  final
      2024-03-31   2023-04-01 to 2024-03-31  resident, exempt      366  final
      2025-03-31   2024-04-01 to 2024-07-31  resident, exempt      122  final
                   2024-08-01 to 2025-03-31  resident              243
      2026-03-31   2025-04-01 to 2026-03-31  resident              365  open until 2027-03-30
      2027-03-31   2026-04-01 to 2026-12-31  resident              275  incomplete
                   2027-01-01 to 2027-03-31  outside the records    90

    """
}

test "a visit keeps its year open, and an older one doesn't" {
  facts = traveler(`
    "records": {"from": "2024-04-01", "to": "2026-06-30"}, "before": "abroad",
    "arrivals": ["2024-12-20", "2025-12-15"],
    "departures": ["2025-01-31", "2026-02-10"]
    `)
  expect report_for(new_zealand(), facts) == """
    Residence periods
      Dates                     Status        Days  Present  Absent  Unknown  With home
      2024-04-01 to 2026-06-30  non-resident   821      101     720        0          0

    Day tests met
      None.

    Newcomer exemption
      Not granted: no residence has begun after a long enough time as a non-resident.

    Days that could still be reclassified
      2025-12-15 to 2026-06-30  198 days  could become resident, as soon as 2026-11-03

    Tax years
      Year ending  Dates                     Basis                Days  Standing
      2025-03-31   2024-04-01 to 2025-03-31  non-resident          365  final
      2026-03-31   2025-04-01 to 2026-03-31  non-resident          365  open until 2027-02-09
      2027-03-31   2026-04-01 to 2026-06-30  non-resident           91  incomplete
                   2026-07-01 to 2027-03-31  outside the records   274

    """
}

test "missing records that move the exemption's end leave two years uncertain" {
  facts = traveler(`
    "records": {"from": "2019-04-01", "to": "2025-03-31"}, "before": "abroad",
    "arrivals": ["2019-06-01", "2020-02-01"], "departures": ["2019-09-30"],
    "missing_records": [{"from": "2019-10-15", "to": "2020-01-15"}]
    `)
  expect report_for(new_zealand(), facts) == """
    Residence periods
      Dates                     Status        Days  Present  Absent  Unknown  With home
      2019-04-01 to 2019-05-31  non-resident    61        0      61        0          0
      2019-06-01 to 2025-03-31  resident      2131     2008      30       93          0

    Day tests met
      Met on      Count              Window                    Outcome
      2019-12-15  184 present > 183  2018-12-16 to 2019-12-15  resident from 2019-06-01  if present on all unknown days
      2020-04-02  184 present > 183  2019-04-03 to 2020-04-02  resident from 2019-06-01  if absent on all unknown days

    Newcomer exemption
      Granted from 2019-06-01 to a day between 2023-12-31 and 2024-04-30, depending on missing records.

    Unknown days
      2019-10-15 to 2020-01-15  93 days  the records are marked as missing

    Days that could still be reclassified
      None.

    Tax years
      Year ending  Dates                     Basis                    Days  Standing
      2020-03-31   2019-04-01 to 2019-05-31  non-resident               61  final
                   2019-06-01 to 2020-03-31  resident, exempt          305
      2021-03-31   2020-04-01 to 2021-03-31  resident, exempt          365  final
      2022-03-31   2021-04-01 to 2022-03-31  resident, exempt          365  final
      2023-03-31   2022-04-01 to 2023-03-31  resident, exempt          365  final
      2024-03-31   2023-04-01 to 2023-12-31  resident, exempt          275  uncertain
                   2024-01-01 to 2024-03-31  resident, may be exempt    91
      2025-03-31   2024-04-01 to 2024-04-30  resident, may be exempt    30  uncertain
                   2024-05-01 to 2025-03-31  resident                  335

    """
}

test "an uncertain exemption leaves only the years that it could cover uncertain" {
  facts = traveler(`
    "records": {"from": "2012-04-01", "to": "2021-03-31"}, "before": "unknown",
    "arrivals": ["2013-06-01", "2020-05-01"], "departures": ["2018-09-30"]
    `)
  expect report_for(new_zealand(), facts) == """
    Residence periods
      Dates                     Status        Days  Present  Absent  Unknown  With home
      2012-04-01 to 2013-05-31  non-resident   426        0     426        0          0
      2013-06-01 to 2018-09-30  resident      1948     1948       0        0          0
      2018-10-01 to 2020-04-30  non-resident   578        0     578        0          0
      2020-05-01 to 2021-03-31  resident       335      335       0        0          0

    Day tests met
      Met on      Count              Window                    Outcome
      2013-02-20  326 absent > 325   2012-02-21 to 2013-02-20  non-resident from 2012-04-01  if present on all unknown days
      2013-12-01  184 present > 183  2012-12-02 to 2013-12-01  resident from 2013-06-01
      2019-08-22  326 absent > 325   2018-08-23 to 2019-08-22  non-resident from 2018-10-01
      2020-10-31  184 present > 183  2019-11-01 to 2020-10-31  resident from 2020-05-01

    Newcomer exemption
      Uncertain: it may have begun on 2013-06-01 or later, depending on missing records.

    Unknown days
      Travel before 2012-04-01 is unknown.

    Days that could still be reclassified
      None.

    Tax years
      Year ending  Dates                     Basis                    Days  Standing
      2013-03-31   2012-04-01 to 2013-03-31  non-resident              365  final
      2014-03-31   2013-04-01 to 2013-05-31  non-resident               61  uncertain
                   2013-06-01 to 2014-03-31  resident, may be exempt   304
      2015-03-31   2014-04-01 to 2015-03-31  resident, may be exempt   365  uncertain
      2016-03-31   2015-04-01 to 2016-03-31  resident, may be exempt   366  uncertain
      2017-03-31   2016-04-01 to 2017-03-31  resident, may be exempt   365  uncertain
      2018-03-31   2017-04-01 to 2017-12-31  resident, may be exempt   275  uncertain
                   2018-01-01 to 2018-03-31  resident                   90
      2019-03-31   2018-04-01 to 2018-09-30  resident                  183  final
                   2018-10-01 to 2019-03-31  non-resident              182
      2020-03-31   2019-04-01 to 2020-03-31  non-resident              366  final
      2021-03-31   2020-04-01 to 2020-04-30  non-resident               30  final
                   2020-05-01 to 2021-03-31  resident                  335

    """
}

test "an exemption that was already running ends with the residence" {
  facts = traveler(`
    "records": {"from": "2021-04-01", "to": "2025-03-31"}, "before": "resident",
    "had_exemption": true, "exempt_until": "2024-10-31", "arrivals": ["2023-09-01"],
    "departures": ["2022-06-30"]
    `)
  expect report_for(new_zealand(), facts) == """
    Residence periods
      Dates                     Status        Days  Present  Absent  Unknown  With home
      2021-04-01 to 2022-06-30  resident       456      456       0        0          0
      2022-07-01 to 2023-08-31  non-resident   427        0     427        0          0
      2023-09-01 to 2025-03-31  resident       578      578       0        0          0

    Day tests met
      Met on      Count              Window                    Outcome
      2023-05-22  326 absent > 325   2022-05-23 to 2023-05-22  non-resident from 2022-07-01
      2024-03-02  184 present > 183  2023-03-03 to 2024-03-02  resident from 2023-09-01

    Newcomer exemption
      Granted before the records, until 2024-10-31 at the latest.

    Days that could still be reclassified
      None.

    Tax years
      Year ending  Dates                     Basis             Days  Standing
      2022-03-31   2021-04-01 to 2022-03-31  resident, exempt   365  final
      2023-03-31   2022-04-01 to 2022-06-30  resident, exempt    91  final
                   2022-07-01 to 2023-03-31  non-resident       274
      2024-03-31   2023-04-01 to 2023-08-31  non-resident       153  final
                   2023-09-01 to 2024-03-31  resident           213
      2025-03-31   2024-04-01 to 2025-03-31  resident           365  final

    """
}

test "a year that a home settles is open while an earlier one is" {
  rules = Rules {
    presence: DayTest { more_than: 240, window: :months(24), backdate_to: :first_counted_day },
    absence: new_zealand().absence,
    tax_year_begins: YearStart { month: 1, day: 1 },
  }

  facts = traveler(`
    "records": {"from": "2024-01-01", "to": "2026-01-31"}, "before": "abroad",
    "arrivals": ["2024-10-01"], "departures": ["2024-10-31"],
    "homes": [{"from": "2025-01-01"}]
    `)
  expect report_for(rules, facts) == """
    Residence periods
      Dates                     Status        Days  Present  Absent  Unknown  With home
      2024-01-01 to 2024-12-31  non-resident   366       31     335        0          0
      2025-01-01 to 2026-01-31  resident       396        0     396        0        396
      A day with a permanent home is resident, whatever the day tests say.

    Day tests met
      None.

    Days that could still be reclassified
      2024-10-01 to 2024-12-31  92 days  could become resident, as soon as 2026-08-29

    Tax years
      Year ending  Dates                     Basis                Days  Standing
      2024-12-31   2024-01-01 to 2024-12-31  non-resident          366  open until 2026-10-30
      2025-12-31   2025-01-01 to 2025-12-31  resident              365  open until 2026-10-30
      2026-12-31   2026-01-01 to 2026-01-31  resident               31  incomplete
                   2026-02-01 to 2026-12-31  outside the records   334

    """
}

test "a return leaves years final, if the departure could be in the missing records" {
  facts = traveler(`
    "records": {"from": "2020-04-01", "to": "2024-09-01"}, "before": "abroad",
    "arrivals": ["2020-06-01", "2024-09-01"],
    "missing_records": [{"from": "2024-06-01", "to": "2024-06-10"}]
    `)
  expect report_for(new_zealand(), facts) == """
    Residence periods
      Dates                     Status        Days  Present  Absent  Unknown  With home
      2020-04-01 to 2020-05-31  non-resident    61        0      61        0          0
      2020-06-01 to 2024-09-01  resident      1554     1463      82        9          0

    Day tests met
      Met on      Count              Window                    Outcome
      2020-12-01  184 present > 183  2019-12-02 to 2020-12-01  resident from 2020-06-01

    Newcomer exemption
      Granted from 2020-06-01 to 2024-12-31.
      It ends sooner if residence does.
      Its dates may move if days are reclassified.

    Unknown days
      2024-06-02 to 2024-06-10  9 days  the records are marked as missing

    Days that could still be reclassified
      2024-06-02 to 2024-09-01  92 days  could become non-resident, as soon as 2025-04-25

    Tax years
      Year ending  Dates                     Basis                Days  Standing
      2021-03-31   2020-04-01 to 2020-05-31  non-resident           61  final
                   2020-06-01 to 2021-03-31  resident, exempt      304
      2022-03-31   2021-04-01 to 2022-03-31  resident, exempt      365  final
      2023-03-31   2022-04-01 to 2023-03-31  resident, exempt      365  final
      2024-03-31   2023-04-01 to 2024-03-31  resident, exempt      366  final
      2025-03-31   2024-04-01 to 2024-09-01  resident, exempt      154  incomplete
                   2024-09-02 to 2025-03-31  outside the records   211

    """
}

test "one missing day before a sure residence leaves it exempt" {
  facts = traveler(`
    "records": {"from": "2022-04-01", "to": "2028-03-31"}, "before": "abroad",
    "arrivals": ["2022-06-01"], "homes": [{"from": "2022-06-01"}],
    "missing_records": [{"from": "2022-05-01", "to": "2022-05-01"}]
    `)
  expect report_for(new_zealand(), facts) == """
    Residence periods
      Dates                     Status        Days  Present  Absent  Unknown  With home
      2022-04-01 to 2022-04-30  non-resident    30        0      30        0          0
      2022-05-01 to 2022-05-31  uncertain       31        0      30        1          0
      2022-06-01 to 2028-03-31  resident      2131     2131       0        0       2131
      A day with a permanent home is resident, whatever the day tests say.

    Day tests met
      Met on      Count              Window                    Outcome
      2022-11-30  184 present > 183  2021-12-01 to 2022-11-30  resident from 2022-05-01  if present on all unknown days
      2022-12-01  184 present > 183  2021-12-02 to 2022-12-01  resident from 2022-06-01  if absent on all unknown days

    Newcomer exemption
      Uncertain: it may have begun on 2022-05-01 or later, depending on missing records.

    Unknown days
      2022-05-01 to 2022-05-01  1 day  the records are marked as missing

    Days that could still be reclassified
      Any uncertain period could change when the missing records are found.

    Tax years
      Year ending  Dates                     Basis             Days  Standing
      2023-03-31   2022-04-01 to 2022-04-30  non-resident        30  uncertain
                   2022-05-01 to 2022-05-31  uncertain           31
                   2022-06-01 to 2023-03-31  resident, exempt   304
      2024-03-31   2023-04-01 to 2024-03-31  resident, exempt   366  final
      2025-03-31   2024-04-01 to 2025-03-31  resident, exempt   365  final
      2026-03-31   2025-04-01 to 2026-03-31  resident, exempt   365  final
      2027-03-31   2026-04-01 to 2026-06-30  resident, exempt    91  final
                   2026-07-01 to 2027-03-31  resident           274
      2028-03-31   2027-04-01 to 2028-03-31  resident           366  final

    """
}

test "a lost first arrival leaves only the exemption's two ends in doubt" {
  facts = traveler(`
    "records": {"from": "2021-04-01", "to": "2028-03-31"}, "before": "abroad",
    "departures": ["2028-03-31"],
    "missing_records": [{"from": "2022-03-01", "to": "2022-04-30"}]
    `)
  expect report_for(new_zealand(), facts) == """
    Residence periods
      Dates                     Status        Days  Present  Absent  Unknown  With home
      2021-04-01 to 2022-02-28  non-resident   334        0     334        0          0
      2022-03-01 to 2022-04-29  uncertain       60        0       0       60          0
      2022-04-30 to 2028-03-31  resident      2163     2163       0        0          0

    Day tests met
      Met on      Count              Window                    Outcome
      2022-08-31  184 present > 183  2021-09-01 to 2022-08-31  resident from 2022-03-01  if present on all unknown days
      2022-10-30  184 present > 183  2021-10-31 to 2022-10-30  resident from 2022-04-30  if absent on all unknown days

    Newcomer exemption
      Uncertain: it may have begun on 2022-03-01 or later, depending on missing records.

    Unknown days
      2022-03-01 to 2022-04-29  60 days  the records are marked as missing

    Days that could still be reclassified
      Any uncertain period could change when the missing records are found.

    Tax years
      Year ending  Dates                     Basis                    Days  Standing
      2022-03-31   2021-04-01 to 2022-02-28  non-resident              334  uncertain
                   2022-03-01 to 2022-03-31  uncertain                  31
      2023-03-31   2022-04-01 to 2022-04-29  uncertain                  29  uncertain
                   2022-04-30 to 2023-03-31  resident, exempt          336
      2024-03-31   2023-04-01 to 2024-03-31  resident, exempt          366  final
      2025-03-31   2024-04-01 to 2025-03-31  resident, exempt          365  final
      2026-03-31   2025-04-01 to 2026-03-31  resident, exempt          365  final
      2027-03-31   2026-04-01 to 2026-08-31  resident, exempt          153  uncertain
                   2026-09-01 to 2026-10-31  resident, may be exempt    61
                   2026-11-01 to 2027-03-31  resident                  151
      2028-03-31   2027-04-01 to 2028-03-31  resident                  366  final

    """
}

test "an exemption stays in doubt if a whole residence could have come first" {
  facts = traveler(`
    "records": {"from": "2020-04-01", "to": "2025-03-31"}, "before": "abroad",
    "arrivals": ["2022-06-01"],
    "missing_records": [{"from": "2020-05-01", "to": "2022-05-31"}]
    `)
  expect report_for(new_zealand(), facts) == """
    Residence periods
      Dates                     Status        Days  Present  Absent  Unknown  With home
      2020-04-01 to 2020-04-30  non-resident    30        0      30        0          0
      2020-05-01 to 2022-05-31  uncertain      761        0       0      761          0
      2022-06-01 to 2025-03-31  resident      1035     1035       0        0          0

    Day tests met
      Met on      Count              Window                    Outcome
      2020-10-31  184 present > 183  2019-11-01 to 2020-10-31  resident from 2020-05-01  if present on all unknown days
      2022-12-01  184 present > 183  2021-12-02 to 2022-12-01  resident from 2022-06-01  if absent on all unknown days

    Newcomer exemption
      Uncertain: it may have begun on 2020-05-01 or later, depending on missing records.

    Unknown days
      2020-05-01 to 2022-05-31  761 days  the records are marked as missing

    Days that could still be reclassified
      Any uncertain period could change when the missing records are found.

    Tax years
      Year ending  Dates                     Basis                    Days  Standing
      2021-03-31   2020-04-01 to 2020-04-30  non-resident               30  uncertain
                   2020-05-01 to 2021-03-31  uncertain                 335
      2022-03-31   2021-04-01 to 2022-03-31  uncertain                 365  uncertain
      2023-03-31   2022-04-01 to 2022-05-31  uncertain                  61  uncertain
                   2022-06-01 to 2023-03-31  resident, may be exempt   304
      2024-03-31   2023-04-01 to 2024-03-31  resident, may be exempt   366  uncertain
      2025-03-31   2024-04-01 to 2025-03-31  resident, may be exempt   365  uncertain

    """
}

test "an exemption that a home began may be withdrawn, while an earlier arrival is open" {
  facts = traveler(`
    "records": {"from": "2021-04-01", "to": "2022-12-31"}, "before": "abroad",
    "last_resident": "2012-08-01", "arrivals": ["2022-08-01"],
    "homes": [{"from": "2022-09-01"}]
    `)
  expect report_for(new_zealand(), facts) == """
    Residence periods
      Dates                     Status        Days  Present  Absent  Unknown  With home
      2021-04-01 to 2022-08-31  non-resident   518       31     487        0          0
      2022-09-01 to 2022-12-31  resident       122      122       0        0        122
      A day with a permanent home is resident, whatever the day tests say.

    Day tests met
      None.

    Newcomer exemption
      Granted from 2022-09-01 to 2026-09-30.
      It ends sooner if residence does.
      Its dates may move if days are reclassified.
      It may be withdrawn if days are reclassified.

    Days that could still be reclassified
      2022-08-01 to 2022-08-31  31 days  could become resident, as soon as 2023-01-31

    Tax years
      Year ending  Dates                     Basis                Days  Standing
      2022-03-31   2021-04-01 to 2022-03-31  non-resident          365  final
      2023-03-31   2022-04-01 to 2022-08-31  non-resident          153  incomplete
                   2022-09-01 to 2022-12-31  resident, exempt      122
                   2023-01-01 to 2023-03-31  outside the records    90

    """
}

test "two round trips on one date begin a residence, which gets no second exemption" {
  facts = traveler(`
    "records": {"from": "2022-04-01", "to": "2024-03-31"}, "before": "abroad",
    "had_exemption": true, "last_resident": "2008-06-30",
    "arrivals": ["2022-09-01", "2022-05-10", "2022-05-10"],
    "departures": ["2022-05-10", "2022-05-10"]
    `)
  expect report_for(new_zealand(), facts) == """
    Residence periods
      Dates                     Status        Days  Present  Absent  Unknown  With home
      2022-04-01 to 2022-05-09  non-resident    39        0      39        0          0
      2022-05-10 to 2024-03-31  resident       692      579     113        0          0

    Day tests met
      Met on      Count              Window                    Outcome
      2023-03-02  184 present > 183  2022-03-03 to 2023-03-02  resident from 2022-05-10

    Newcomer exemption
      Not granted: the traveler has had it before.

    Days that could still be reclassified
      None.

    Tax years
      Year ending  Dates                     Basis         Days  Standing
      2023-03-31   2022-04-01 to 2022-05-09  non-resident    39  final
                   2022-05-10 to 2023-03-31  resident       326
      2024-03-31   2023-04-01 to 2024-03-31  resident       366  final

    """
}

test "with no crossing and an unknown past, only a home's days are resident" {
  facts = traveler(`
    "records": {"from": "2022-04-01", "to": "2024-03-31"}, "before": "unknown",
    "homes": [{"from": "2023-01-01", "to": "2023-06-30"}]
    `)
  expect report_for(new_zealand(), facts) == """
    Residence periods
      Dates                     Status     Days  Present  Absent  Unknown  With home
      2022-04-01 to 2022-12-31  uncertain   275        0       0      275          0
      2023-01-01 to 2023-06-30  resident    181        0       0      181        181
      2023-07-01 to 2024-03-31  uncertain   275        0       0      275          0
      A day with a permanent home is resident, whatever the day tests say.

    Day tests met
      None.

    Newcomer exemption
      Uncertain: it may have begun on 2022-04-01 or later, depending on missing records.

    Unknown days
      Travel before 2022-04-01 is unknown.
      2022-04-01 to 2024-03-31  731 days  no crossing shows where the traveler was

    Days that could still be reclassified
      Any uncertain period could change when the missing records are found.

    Tax years
      Year ending  Dates                     Basis                    Days  Standing
      2023-03-31   2022-04-01 to 2022-12-31  uncertain                 275  uncertain
                   2023-01-01 to 2023-03-31  resident, may be exempt    90
      2024-03-31   2023-04-01 to 2023-06-30  resident, may be exempt    91  uncertain
                   2023-07-01 to 2024-03-31  uncertain                 275

    """
}

test "rules in days can backdate to a window's start, even before the records" {
  rules = Rules {
    presence: DayTest { more_than: 183, window: :days(365), backdate_to: :window_start },
    absence: DayTest { more_than: 325, window: :days(365), backdate_to: :window_start },
    exemption: ExemptionRule { non_resident_for: :days(3650), months: 12 },
    tax_year_begins: YearStart { month: 4, day: 6 },
  }

  facts = traveler(`
    "records": {"from": "2022-04-06", "to": "2025-04-05"}, "before": "abroad",
    "arrivals": ["2022-06-01"], "departures": ["2024-02-29"]
    `)
  expect report_for(rules, facts) == """
    Residence periods
      Dates                     Status        Days  Present  Absent  Unknown  With home
      2022-04-06 to 2024-01-21  resident       656      600      56        0          0
      2024-01-22 to 2025-04-05  non-resident   440       39     401        0          0

    Day tests met
      Met on      Count              Window                    Outcome
      2022-12-01  184 present > 183  2021-12-02 to 2022-12-01  resident from 2021-12-02
      2025-01-20  326 absent > 325   2024-01-22 to 2025-01-20  non-resident from 2024-01-22

    Newcomer exemption
      Granted from 2022-04-06 to 2023-12-31.

    Days that could still be reclassified
      2024-10-07 to 2025-04-05  181 days  could become resident, as soon as 2025-10-06

    Tax years
      Year ending  Dates                     Basis             Days  Standing
      2023-04-05   2022-04-06 to 2023-04-05  resident, exempt   365  final
      2024-04-05   2023-04-06 to 2023-12-31  resident, exempt   270  final
                   2024-01-01 to 2024-01-21  resident            21
                   2024-01-22 to 2024-04-05  non-resident        75
      2025-04-05   2024-04-06 to 2025-04-05  non-resident       365  open until 2026-04-04

    """
}

test "a lost crossing may be in either of two marked spans, so the days between are unknown" {
  facts = traveler(`
    "records": {"from": "2021-04-01", "to": "2025-03-31"}, "before": "abroad",
    "arrivals": ["2021-06-01", "2024-02-01"],
    "missing_records": [{"from": "2022-08-01", "to": "2022-08-10"},
    {"from": "2023-05-01", "to": "2023-05-10"}]
    `)
  expect report_for(new_zealand(), facts) == """
    Residence periods
      Dates                     Status        Days  Present  Absent  Unknown  With home
      2021-04-01 to 2021-05-31  non-resident    61        0      61        0          0
      2021-06-01 to 2022-08-01  resident       427      427       0        0          0
      2022-08-02 to 2024-01-31  uncertain      548        0     266      282          0
      2024-02-01 to 2025-03-31  resident       425      425       0        0          0

    Day tests met
      Met on      Count              Window                    Outcome
      2021-12-01  184 present > 183  2020-12-02 to 2021-12-01  resident from 2021-06-01
      2023-06-23  326 absent > 325   2022-06-24 to 2023-06-23  non-resident from 2022-08-02  if absent on all unknown days
      2024-08-02  184 present > 183  2023-08-03 to 2024-08-02  resident from 2024-02-01      if absent on all unknown days

    Newcomer exemption
      Granted from 2021-06-01 to a day between 2022-08-01 and 2025-12-31, depending on missing records.
      It ends sooner if residence does.

    Unknown days
      2022-08-02 to 2022-08-10    9 days  the records are marked as missing
      2022-08-11 to 2023-04-30  263 days  no crossing shows where the traveler was
      2023-05-01 to 2023-05-10   10 days  the records are marked as missing

    Days that could still be reclassified
      Any uncertain period could change when the missing records are found.

    Tax years
      Year ending  Dates                     Basis                    Days  Standing
      2022-03-31   2021-04-01 to 2021-05-31  non-resident               61  final
                   2021-06-01 to 2022-03-31  resident, exempt          304
      2023-03-31   2022-04-01 to 2022-08-01  resident, exempt          123  uncertain
                   2022-08-02 to 2023-03-31  uncertain                 242
      2024-03-31   2023-04-01 to 2024-01-31  uncertain                 306  uncertain
                   2024-02-01 to 2024-03-31  resident, may be exempt    60
      2025-03-31   2024-04-01 to 2025-03-31  resident, may be exempt   365  uncertain

    """
}
