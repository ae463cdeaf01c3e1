// How things stood on an earlier date: first by examples, and then compared with ordinary
// assessments on generated travel. final_years.tests checks that a final year stays as it was.
import time { Date }
import ./report { report }
import ./residence { Assessment, assess, assess_as_at }
import ./rules { Rules }
import ./testing/answers { assess_unless_too_recent, opening_on, report_for, status_on }
import ./testing/losses { Loss, trimmed }
import ./testing/model
import ./testing/samples {
  abroad_in_2024, date, new_zealand, plus, traveler, with_tax_years, without_tax_years,
}
import ./testing/worlds { LongRules, Past, SmallDay, SmallRules, Start, Stay, small_days }
import ./timeline { BeyondCalendar }
import ./traveler as travelers { Contradiction, Home, Traveler }
import ./whereabouts { Gap }

test "days that were later backdated over are still non-resident" {
  facts = traveler(`
    "records": {"from": "2019-04-01", "to": "2025-03-31"}, "before": "abroad",
    "arrivals": ["2019-11-04", "2020-02-01"],
    "departures": ["2019-11-15", "2024-03-31"],
    "homes": [{"from": "2021-01-01", "to": "2024-06-30"}],
    "missing_records": [{"from": "2022-05-01", "to": "2022-05-20"}]
    `)
  expect report_for(new_zealand(), facts, as_at: "2020-07-07") == """
    As at 2020-07-07

    Residence periods
      Dates                     Status        Days  Present  Absent  Unknown  With home
      2019-04-01 to 2020-07-07  non-resident   464      170     294        0          0

    Day tests met
      None.

    Newcomer exemption
      Not granted: no residence has begun after a long enough time as a non-resident.

    Days that could still be reclassified
      2019-11-04 to 2020-07-07  247 days  could become resident, as soon as 2020-07-21

    Tax years
      Year ending  Dates                     Basis                Days  Standing
      2020-03-31   2019-04-01 to 2020-03-31  non-resident          366  open until 2021-03-30
      2021-03-31   2020-04-01 to 2020-07-07  non-resident           98  incomplete
                   2020-07-08 to 2021-03-31  outside the records   267

    """
}

test "exempt_until stays as it's given" {
  facts = traveler(`
    "records": {"from": "2022-04-01", "to": "2025-03-31"}, "before": "resident",
    "had_exemption": true, "exempt_until": "2024-10-31", "arrivals": ["2024-12-01"],
    "departures": ["2023-01-15"]
    `)
  expect report_for(new_zealand(), facts, as_at: "2023-07-07") == """
    As at 2023-07-07

    Residence periods
      Dates                     Status    Days  Present  Absent  Unknown  With home
      2022-04-01 to 2023-07-07  resident   463      290     173        0          0

    Day tests met
      None.

    Newcomer exemption
      Granted before the records, until 2024-10-31 at the latest.

    Days that could still be reclassified
      2023-01-16 to 2023-07-07  173 days  could become non-resident, as soon as 2023-12-07

    Tax years
      Year ending  Dates                     Basis                Days  Standing
      2023-03-31   2022-04-01 to 2023-03-31  resident, exempt      365  open until 2024-03-30
      2024-03-31   2023-04-01 to 2023-07-07  resident, exempt       98  incomplete
                   2023-07-08 to 2024-03-31  outside the records   268

    """
}

test "a home and missing records that run past the date count up to it" {
  facts = traveler(`
    "records": {"from": "2022-04-01", "to": "2025-03-31"}, "before": "abroad",
    "arrivals": ["2022-09-01"], "departures": ["2024-02-10"],
    "homes": [{"from": "2023-02-01", "to": "2024-01-31"}],
    "missing_records": [{"from": "2023-06-01", "to": "2023-08-31"}]
    `)
  expect report_for(new_zealand(), facts, as_at: "2023-07-07") == """
    As at 2023-07-07

    Residence periods
      Dates                     Status        Days  Present  Absent  Unknown  With home
      2022-04-01 to 2022-08-31  non-resident   153        0     153        0          0
      2022-09-01 to 2023-07-07  resident       310      274       0       36        157
      A day with a permanent home is resident, whatever the day tests say.

    Day tests met
      Met on      Count              Window                    Outcome
      2023-03-03  184 present > 183  2022-03-04 to 2023-03-03  resident from 2022-09-01

    Newcomer exemption
      Granted from 2022-09-01 to 2027-02-28.
      It ends sooner if residence does.

    Unknown days
      2023-06-02 to 2023-07-07  36 days  the records are marked as missing

    Days that could still be reclassified
      None.

    Tax years
      Year ending  Dates                     Basis                Days  Standing
      2023-03-31   2022-04-01 to 2022-08-31  non-resident          153  final
                   2022-09-01 to 2023-03-31  resident, exempt      212
      2024-03-31   2023-04-01 to 2023-07-07  resident, exempt       98  incomplete
                   2023-07-08 to 2024-03-31  outside the records   268

    """
}

test "the date may be the records' first day" {
  facts = traveler(`
    "records": {"from": "2023-04-01", "to": "2024-03-31"}, "before": "abroad",
    "arrivals": ["2023-04-01"], "departures": ["2023-12-20"]
    `)
  expect report_for(without_tax_years(), facts, as_at: "2023-04-01") == """
    As at 2023-04-01

    Residence periods
      Dates                     Status        Days  Present  Absent  Unknown  With home
      2023-04-01 to 2023-04-01  non-resident     1        1       0        0          0

    Day tests met
      None.

    Newcomer exemption
      Not granted: no residence has begun after a long enough time as a non-resident.

    Days that could still be reclassified
      2023-04-01 to 2023-04-01  1 day  could become resident, as soon as 2023-10-01

    """
}

test "the date may be the records' last day" {
  facts = traveler(`
    "records": {"from": "2023-04-01", "to": "2024-03-31"}, "before": "abroad",
    "arrivals": ["2023-04-01"], "departures": ["2023-12-20"]
    `)
  expect report_for(new_zealand(), facts, as_at: "2024-03-31") == """
    As at 2024-03-31

    Residence periods
      Dates                     Status    Days  Present  Absent  Unknown  With home
      2023-04-01 to 2024-03-31  resident   366      264     102        0          0

    Day tests met
      Met on      Count              Window                    Outcome
      2023-10-01  184 present > 183  2022-10-02 to 2023-10-01  resident from 2023-04-01

    Newcomer exemption
      Granted from 2023-04-01 to 2027-10-31.
      It ends sooner if residence does.
      Its dates may move if days are reclassified.

    Days that could still be reclassified
      2023-12-21 to 2024-03-31  102 days  could become non-resident, as soon as 2024-11-10

    Tax years
      Year ending  Dates                     Basis             Days  Standing
      2024-03-31   2023-04-01 to 2024-03-31  resident, exempt   366  open until 2025-03-30

    """
}

test "a last_resident that's too recent is still refused" {
  facts = traveler(`
    "records": {"from": "2022-01-01", "to": "2023-12-31"}, "before": "abroad",
    "last_resident": "2021-12-15"
    `)
  day = date("2022-06-30")
  expect assess_as_at(new_zealand(), facts, day) fails Contradiction.recent_last_resident
}

test "a home before the records of someone who was abroad is still refused" {
  facts = traveler(`
    "records": {"from": "2023-01-01", "to": "2023-01-08"}, "before": "abroad",
    "last_resident": "2022-12-30", "homes": [{"from": "2022-12-31"}]
    `)
  day = date("2023-01-08")
  expect assess_as_at(new_zealand(), facts, day) fails Contradiction.home_while_abroad(_)
}

test "only the records up to the date have to fit the calendar" {
  facts = traveler(`"records": {"from": "2022-01-01", "to": "9999-12-31"}, "before": "abroad"`)
  day = date("2022-06-30")
  expect status_on(assess_as_at(new_zealand(), facts, day), day) == :non_resident
  expect assess_as_at(new_zealand(), facts, date("9999-12-31")) fails BeyondCalendar {}
}

test "a lost crossing shows even before the date of the crossing that reveals it" {
  rules = new_zealand()
  facts = traveler(`
    "records": {"from": "2022-04-01", "to": "2025-03-31"}, "before": "abroad",
    "arrivals": ["2023-01-01", "2023-12-01"]
    `)
  day = date("2023-03-31")
  expect status_on(assess_as_at(rules, facts, date("2023-11-30")), day) == :uncertain
  expect status_on(assess_as_at(rules, facts, date("2023-12-01")), day) == :uncertain
  expect status_on(assess(rules, facts), day) == :uncertain
}

test "a departure that later travel shows to be lost leaves its days unknown" {
  facts = traveler(`
    "records": {"from": "2022-04-01", "to": "2025-03-31"}, "before": "abroad",
    "arrivals": ["2022-06-01", "2024-09-12"]
    `)
  expect report_for(new_zealand(), facts, as_at: "2024-07-07") == """
    As at 2024-07-07

    Residence periods
      Dates                     Status        Days  Present  Absent  Unknown  With home
      2022-04-01 to 2022-05-31  non-resident    61        0      61        0          0
      2022-06-01 to 2024-07-07  uncertain      768        1       0      767          0

    Day tests met
      Met on      Count              Window                    Outcome
      2022-12-01  184 present > 183  2021-12-02 to 2022-12-01  resident from 2022-06-01  if present on all unknown days

    Newcomer exemption
      Uncertain: it may have begun on 2022-06-01 or later, depending on missing records.

    Unknown days
      2022-06-02 to 2024-07-07  767 days  a departure is missing

    Days that could still be reclassified
      Any uncertain period could change when the missing records are found.

    Tax years
      Year ending  Dates                     Basis                Days  Standing
      2023-03-31   2022-04-01 to 2022-05-31  non-resident           61  uncertain
                   2022-06-01 to 2023-03-31  uncertain             304
      2024-03-31   2023-04-01 to 2024-03-31  uncertain             366  uncertain
      2025-03-31   2024-04-01 to 2024-07-07  uncertain              98  incomplete
                   2024-07-08 to 2025-03-31  outside the records   267

    """
}

test "an arrival that later travel shows to be lost leaves its days unknown" {
  facts = traveler(`
    "records": {"from": "2022-04-01", "to": "2025-03-31"}, "before": "resident",
    "had_exemption": true, "exempt_until": "2027-04-30",
    "departures": ["2022-06-01", "2024-09-12"], "homes": [{"from": "2025-03-31"}]
    `)
  expect report_for(new_zealand(), facts, as_at: "2024-07-07") == """
    As at 2024-07-07

    Residence periods
      Dates                     Status     Days  Present  Absent  Unknown  With home
      2022-04-01 to 2022-06-01  resident     62       62       0        0          0
      2022-06-02 to 2024-07-07  uncertain   767        0       0      767          0

    Day tests met
      Met on      Count             Window                    Outcome
      2023-04-23  326 absent > 325  2022-04-24 to 2023-04-23  non-resident from 2022-06-02  if absent on all unknown days

    Newcomer exemption
      Granted before the records, until 2027-04-30 at the latest.

    Unknown days
      2022-06-02 to 2024-07-07  767 days  an arrival is missing

    Days that could still be reclassified
      Any uncertain period could change when the missing records are found.

    Tax years
      Year ending  Dates                     Basis                Days  Standing
      2023-03-31   2022-04-01 to 2022-06-01  resident, exempt       62  uncertain
                   2022-06-02 to 2023-03-31  uncertain             303
      2024-03-31   2023-04-01 to 2024-03-31  uncertain             366  uncertain
      2025-03-31   2024-04-01 to 2024-07-07  uncertain              98  incomplete
                   2024-07-08 to 2025-03-31  outside the records   267

    """
}

test "a night between arrivals on consecutive dates doesn't make the next day present" {
  facts = traveler(`
    "records": {"from": "2023-04-01", "to": "2025-03-31"}, "before": "resident",
    "departures": ["2024-11-01"],
    "arrivals": ["2024-11-23", "2024-11-24"]
    `)
  expect report_for(new_zealand(), facts, as_at: "2024-11-23") == """
    As at 2024-11-23

    Residence periods
      Dates                     Status    Days  Present  Absent  Unknown  With home
      2023-04-01 to 2024-11-23  resident   603      582      21        0          0

    Day tests met
      None.

    Newcomer exemption
      Not granted: no residence has begun after a long enough time as a non-resident.

    Days that could still be reclassified
      2024-11-02 to 2024-11-23  22 days  could become non-resident, as soon as 2025-09-24

    Tax years
      Year ending  Dates                     Basis                Days  Standing
      2024-03-31   2023-04-01 to 2024-03-31  resident              366  final
      2025-03-31   2024-04-01 to 2024-11-23  resident              237  incomplete
                   2024-11-24 to 2025-03-31  outside the records   128

    """
}

const half_year = `"records": {"from": "2024-01-01", "to": "2024-06-30"}, "before": "abroad"`

fn expect_same_at_half_year(whole: Str, kept: Str) {
  day = date("2024-06-30")
  expect assess_as_at(new_zealand(), traveler("{abroad_in_2024}, {whole}"), day)
    == assess_as_at(new_zealand(), traveler("{half_year}, {kept}"), day)
}

test "as at a date, its own crossings count and later ones don't" {
  (field, other) = each(("arrivals", "departures"), ("departures", "arrivals"))
  all = `["2024-07-01", "2024-06-30", "2024-02-01", "2024-12-31", "2024-06-30"]`
  kept = `["2024-06-30", "2024-02-01", "2024-06-30"]`
  returns = `["2024-07-01", "2024-07-01"]`  // So no crossing is lost over the date's night.
  expect_same_at_half_year("\"{field}\": {all}, \"{other}\": {returns}", "\"{field}\": {kept}")
}

test "as at a date, homes and missing records count up to and including it" {
  field = each("homes", "missing_records")
  all = `
    [{"from": "2024-07-01", "to": "2024-07-01"}, {"from": "2024-06-30", "to": "2024-12-31"},
    {"from": "2024-02-01", "to": "2024-06-29"}, {"from": "2024-03-01", "to": "2024-07-01"}]
    `
  kept = `
    [{"from": "2024-06-30", "to": "2024-06-30"},
    {"from": "2024-02-01", "to": "2024-06-29"}, {"from": "2024-03-01", "to": "2024-06-30"}]
    `
  expect_same_at_half_year("\"{field}\": {all}", "\"{field}\": {kept}")
}

test "as at a date, a home that hasn't ended counts only if it has begun" {
  facts = `"homes": [{"from": "2024-07-01"}, {"from": "2024-03-01"}]`
  expect_same_at_half_year(facts, `"homes": [{"from": "2024-03-01", "to": "2024-06-30"}]`)
}

test "a contradiction after the as-at date is still refused" {
  facts = each(
    `"arrivals": ["2025-01-01"]`,
    `"departures": ["2025-01-01"]`,
    `"missing_records": [{"from": "2024-05-01", "to": "2025-01-01"}]`,
    `"missing_records": [{"from": "2024-08-01", "to": "2025-01-01"}]`,
  )
  mistaken = traveler("{abroad_in_2024}, {facts}")
  (day, late) = (date("2024-06-30"), date("2025-01-01"))
  expect assess_as_at(new_zealand(), mistaken, day) fails Contradiction.outside_records(late)
}

// As at the last day of `earlier`, `whole` has to get the answer or the refusal that `earlier`
// does.
fn expect_same_answer(rules: Rules, whole: Traveler, earlier: Traveler) {
  date = earlier.records.to
  ordinary = assess(rules, earlier) catch Contradiction(reason) {
    expect assess_as_at(rules, whole, date) fails Contradiction(given) and given == reason
    return
  }

  assessment = assess_as_at(rules, whole, date)
  expect assessment == Assessment { ..ordinary, as_at: date }
  expect report(rules, assessment) == "As at {date}\n\n{report(rules, ordinary)}"
}

test "as at any day, the answer is the one that was given on that day" (
  small: SmallRules,
  past: Past,
  days: [SmallDay; small_days],
) {
  whole = worlds.small_world(past, days).traveler
  for count in 1..=days.size {
    earlier = worlds.small_world(past, days[..count]).traveler
    expect_same_answer(with_tax_years(small.rules()), whole, earlier)
  }
}

test "with lost records, it's the trimmed file's answer, unless that night is in a gap" (
  small: SmallRules,
  past: Past,
  days: [SmallDay; small_days],
  losses: [Loss; 3],
) {
  var whole = worlds.small_world(past, days).traveler
  for loss in losses { loss.apply(edit whole) }
  for date in whole.records.from.through(whole.records.to) {
    if model.is_night_in_gap(whole, date) { continue }
    expect_same_answer(with_tax_years(small.rules()), whole, trimmed(whole, date))
  }
}

// A home that begins on or just before the records' last day. It has no end if it has no `nights`.
data LateHome { days_later: Int where -40 <= it <= 0, nights: Nights? }
type Nights = Int where 0 <= it <= 80

test "as at the last day, the answer is the ordinary one, even with lost records or lasting homes" (
  long: LongRules,
  past: Past,
  start: Start,
  stays: [Stay; 8],
  homes: [LateHome; 2],
  losses: [Loss; 3],
) {
  rules = with_tax_years(long.rules())
  var facts = worlds.long_world(past, start, stays).traveler
  for home in homes {
    from = plus(facts.records.to, home.days_later)
    facts.homes.push(Home { from, to: home.nights.map(nights => plus(from, nights)) })
    expect_same_answer(rules, facts, facts)
  }

  for loss in losses {
    loss.apply(edit facts)
    expect_same_answer(rules, facts, facts)
  }
}

// Which crossing the assessment lists as missing on the day, if any.
fn lost_crossing_on(assessment: Assessment, day: Date) -> Gap? {
  gap = try assessment.unknown_days.first_where(unknown => unknown.span.has(day))?.gap
  if gap is :missing_arrival | :missing_departure { gap } else { none }
}

test "as at any day, nothing is sure that the whole file doubts or contradicts" (
  small: SmallRules,
  past: Past,
  days: [SmallDay; small_days],
  losses: [Loss; 3],
) {
  var whole = worlds.small_world(past, days).traveler
  for loss in losses {
    loss.apply(edit whole)
    ordinary = assess_unless_too_recent(small.rules(), whole) else continue
    for date in whole.records.from.through(whole.records.to) {
      earlier = assess_as_at(small.rules(), whole, date)
      for day in whole.records.from.through(date) {
        expect lost_crossing_on(earlier, day) == lost_crossing_on(ordinary, day)
        if status_on(earlier, day) is not :uncertain and opening_on(earlier, day) is none {
          expect status_on(earlier, day) == status_on(ordinary, day)
        }
      }
    }
  }
}
