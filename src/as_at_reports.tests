// Reports of how things stood on an earlier date.
import ./residence { assess, assess_as_at }
import ./testing/answers { report_for, status_on }
import ./testing/samples { date, new_zealand, traveler, without_tax_years }
import ./timeline { BeyondCalendar }
import ./traveler as travelers { Contradiction }

test "days that were later backdated over are still non-resident" {
  facts = traveler(`
    "records": {"from": "2019-04-01", "to": "2025-03-31"}, "before": "abroad",
    "arrivals": ["2019-11-04", "2020-02-01"],
    "departures": ["2019-11-15", "2024-03-31"],
    "homes": [{"from": "2021-01-01", "to": "2024-06-30"}],
    "missing_records": [{"from": "2022-05-01", "to": "2022-05-20"}]
    `)
  expect report_for(new_zealand(), facts, as_at: "2020-07-07") == """
    As at 2020-07-07

    Residence periods
      Dates                     Status        Days  Present  Absent  Unknown  With home
      2019-04-01 to 2020-07-07  non-resident   464      170     294        0          0

    Day tests met
      None.

    Newcomer exemption
      Not granted: no residence has begun after a long enough time as a non-resident.

    Days that could still be reclassified
      2019-11-04 to 2020-07-07  247 days  could become resident, as soon as 2020-07-21

    Tax years
      Year ending  Dates                     Basis                Days  Standing
      2020-03-31   2019-04-01 to 2020-03-31  non-resident          366  open until 2021-03-30
      2021-03-31   2020-04-01 to 2020-07-07  non-resident           98  incomplete
                   2020-07-08 to 2021-03-31  outside the records   267

    """
}

test "exempt_until stays as it's given" {
  facts = traveler(`
    "records": {"from": "2022-04-01", "to": "2025-03-31"}, "before": "resident",
    "had_exemption": true, "exempt_until": "2024-10-31", "arrivals": ["2024-12-01"],
    "departures": ["2023-01-15"]
    `)
  expect report_for(new_zealand(), facts, as_at: "2023-07-07") == """
    As at 2023-07-07

    Residence periods
      Dates                     Status    Days  Present  Absent  Unknown  With home
      2022-04-01 to 2023-07-07  resident   463      290     173        0          0

    Day tests met
      None.

    Newcomer exemption
      Granted before the records, until 2024-10-31 at the latest.

    Days that could still be reclassified
      2023-01-16 to 2023-07-07  173 days  could become non-resident, as soon as 2023-12-07

    Tax years
      Year ending  Dates                     Basis                Days  Standing
      2023-03-31   2022-04-01 to 2023-03-31  resident, exempt      365  open until 2024-03-30
      2024-03-31   2023-04-01 to 2023-07-07  resident, exempt       98  incomplete
                   2023-07-08 to 2024-03-31  outside the records   268

    """
}

test "a home and missing records that run past the date count up to it" {
  facts = traveler(`
    "records": {"from": "2022-04-01", "to": "2025-03-31"}, "before": "abroad",
    "arrivals": ["2022-09-01"], "departures": ["2024-02-10"],
    "homes": [{"from": "2023-02-01", "to": "2024-01-31"}],
    "missing_records": [{"from": "2023-06-01", "to": "2023-08-31"}]
    `)
  expect report_for(new_zealand(), facts, as_at: "2023-07-07") == """
    As at 2023-07-07

    Residence periods
      Dates                     Status        Days  Present  Absent  Unknown  With home
      2022-04-01 to 2022-08-31  non-resident   153        0     153        0          0
      2022-09-01 to 2023-07-07  resident       310      274       0       36        157
      A day with a permanent home is resident, whatever the day tests say.

    Day tests met
      Met on      Count              Window                    Outcome
      2023-03-03  184 present > 183  2022-03-04 to 2023-03-03  resident from 2022-09-01

    Newcomer exemption
      Granted from 2022-09-01 to 2027-02-28.
      It ends sooner if residence does.

    Unknown days
      2023-06-02 to 2023-07-07  36 days  the records are marked as missing

    Days that could still be reclassified
      None.

    Tax years
      Year ending  Dates                     Basis                Days  Standing
      2023-03-31   2022-04-01 to 2022-08-31  non-resident          153  final
                   2022-09-01 to 2023-03-31  resident, exempt      212
      2024-03-31   2023-04-01 to 2023-07-07  resident, exempt       98  incomplete
                   2023-07-08 to 2024-03-31  outside the records   268

    """
}

test "the date may be the records' first day" {
  facts = traveler(`
    "records": {"from": "2023-04-01", "to": "2024-03-31"}, "before": "abroad",
    "arrivals": ["2023-04-01"], "departures": ["2023-12-20"]
    `)
  expect report_for(without_tax_years(), facts, as_at: "2023-04-01") == """
    As at 2023-04-01

    Residence periods
      Dates                     Status        Days  Present  Absent  Unknown  With home
      2023-04-01 to 2023-04-01  non-resident     1        1       0        0          0

    Day tests met
      None.

    Newcomer exemption
      Not granted: no residence has begun after a long enough time as a non-resident.

    Days that could still be reclassified
      2023-04-01 to 2023-04-01  1 day  could become resident, as soon as 2023-10-01

    """
}

test "the date may be the records' last day" {
  facts = traveler(`
    "records": {"from": "2023-04-01", "to": "2024-03-31"}, "before": "abroad",
    "arrivals": ["2023-04-01"], "departures": ["2023-12-20"]
    `)
  expect report_for(new_zealand(), facts, as_at: "2024-03-31") == """
    As at 2024-03-31

    Residence periods
      Dates                     Status    Days  Present  Absent  Unknown  With home
      2023-04-01 to 2024-03-31  resident   366      264     102        0          0

    Day tests met
      Met on      Count              Window                    Outcome
      2023-10-01  184 present > 183  2022-10-02 to 2023-10-01  resident from 2023-04-01

    Newcomer exemption
      Granted from 2023-04-01 to 2027-10-31.
      It ends sooner if residence does.
      Its dates may move if days are reclassified.

    Days that could still be reclassified
      2023-12-21 to 2024-03-31  102 days  could become non-resident, as soon as 2024-11-10

    Tax years
      Year ending  Dates                     Basis             Days  Standing
      2024-03-31   2023-04-01 to 2024-03-31  resident, exempt   366  open until 2025-03-30

    """
}

test "a last_resident that's too recent is still refused" {
  facts = traveler(`
    "records": {"from": "2022-01-01", "to": "2023-12-31"}, "before": "abroad",
    "last_resident": "2021-12-15"
    `)
  day = date("2022-06-30")
  expect assess_as_at(new_zealand(), facts, day) fails Contradiction.recent_last_resident
}

test "a home before the records of someone who was abroad is still refused" {
  facts = traveler(`
    "records": {"from": "2023-01-01", "to": "2023-01-08"}, "before": "abroad",
    "last_resident": "2022-12-30", "homes": [{"from": "2022-12-31"}]
    `)
  day = date("2023-01-08")
  expect assess_as_at(new_zealand(), facts, day) fails Contradiction.home_while_abroad(_)
}

test "only the records up to the date have to fit the calendar" {
  facts = traveler(`"records": {"from": "2022-01-01", "to": "9999-12-31"}, "before": "abroad"`)
  day = date("2022-06-30")
  expect status_on(assess_as_at(new_zealand(), facts, day), day) == :non_resident
  expect assess_as_at(new_zealand(), facts, date("9999-12-31")) fails BeyondCalendar {}
}

test "a lost crossing shows even before the date of the crossing that reveals it" {
  rules = new_zealand()
  facts = traveler(`
    "records": {"from": "2022-04-01", "to": "2025-03-31"}, "before": "abroad",
    "arrivals": ["2023-01-01", "2023-12-01"]
    `)
  day = date("2023-03-31")
  expect status_on(assess_as_at(rules, facts, date("2023-11-30")), day) == :uncertain
  expect status_on(assess_as_at(rules, facts, date("2023-12-01")), day) == :uncertain
  expect status_on(assess(rules, facts), day) == :uncertain
}

test "a departure that later travel shows to be lost leaves its days unknown" {
  facts = traveler(`
    "records": {"from": "2022-04-01", "to": "2025-03-31"}, "before": "abroad",
    "arrivals": ["2022-06-01", "2024-09-12"]
    `)
  expect report_for(new_zealand(), facts, as_at: "2024-07-07") == """
    As at 2024-07-07

    Residence periods
      Dates                     Status        Days  Present  Absent  Unknown  With home
      2022-04-01 to 2022-05-31  non-resident    61        0      61        0          0
      2022-06-01 to 2024-07-07  uncertain      768        1       0      767          0

    Day tests met
      Met on      Count              Window                    Outcome
      2022-12-01  184 present > 183  2021-12-02 to 2022-12-01  resident from 2022-06-01  if present on all unknown days

    Newcomer exemption
      Uncertain: it may have begun on 2022-06-01 or later, depending on missing records.

    Unknown days
      2022-06-02 to 2024-07-07  767 days  a departure is missing

    Days that could still be reclassified
      Any uncertain period could change when the missing records are found.

    Tax years
      Year ending  Dates                     Basis                Days  Standing
      2023-03-31   2022-04-01 to 2022-05-31  non-resident           61  uncertain
                   2022-06-01 to 2023-03-31  uncertain             304
      2024-03-31   2023-04-01 to 2024-03-31  uncertain             366  uncertain
      2025-03-31   2024-04-01 to 2024-07-07  uncertain              98  incomplete
                   2024-07-08 to 2025-03-31  outside the records   267

    """
}

test "so does a lost arrival" {
  facts = traveler(`
    "records": {"from": "2022-04-01", "to": "2025-03-31"}, "before": "resident",
    "had_exemption": true, "exempt_until": "2027-04-30",
    "departures": ["2022-06-01", "2024-09-12"], "homes": [{"from": "2025-03-31"}]
    `)
  expect report_for(new_zealand(), facts, as_at: "2024-07-07") == """
    As at 2024-07-07

    Residence periods
      Dates                     Status     Days  Present  Absent  Unknown  With home
      2022-04-01 to 2022-06-01  resident     62       62       0        0          0
      2022-06-02 to 2024-07-07  uncertain   767        0       0      767          0

    Day tests met
      Met on      Count             Window                    Outcome
      2023-04-23  326 absent > 325  2022-04-24 to 2023-04-23  non-resident from 2022-06-02  if absent on all unknown days

    Newcomer exemption
      Granted before the records, until 2027-04-30 at the latest.

    Unknown days
      2022-06-02 to 2024-07-07  767 days  an arrival is missing

    Days that could still be reclassified
      Any uncertain period could change when the missing records are found.

    Tax years
      Year ending  Dates                     Basis                Days  Standing
      2023-03-31   2022-04-01 to 2022-06-01  resident, exempt       62  uncertain
                   2022-06-02 to 2023-03-31  uncertain             303
      2024-03-31   2023-04-01 to 2024-03-31  uncertain             366  uncertain
      2025-03-31   2024-04-01 to 2024-07-07  uncertain              98  incomplete
                   2024-07-08 to 2025-03-31  outside the records   267

    """
}

test "a night between arrivals on consecutive dates doesn't make the next day present" {
  facts = traveler(`
    "records": {"from": "2023-04-01", "to": "2025-03-31"}, "before": "resident",
    "departures": ["2024-11-01"],
    "arrivals": ["2024-11-23", "2024-11-24"]
    `)
  expect report_for(new_zealand(), facts, as_at: "2024-11-23") == """
    As at 2024-11-23

    Residence periods
      Dates                     Status    Days  Present  Absent  Unknown  With home
      2023-04-01 to 2024-11-23  resident   603      582      21        0          0

    Day tests met
      None.

    Newcomer exemption
      Not granted: no residence has begun after a long enough time as a non-resident.

    Days that could still be reclassified
      2024-11-02 to 2024-11-23  22 days  could become non-resident, as soon as 2025-09-24

    Tax years
      Year ending  Dates                     Basis                Days  Standing
      2024-03-31   2023-04-01 to 2024-03-31  resident              366  final
      2025-03-31   2024-04-01 to 2024-11-23  resident              237  incomplete
                   2024-11-24 to 2025-03-31  outside the records   128

    """
}
