import time { Date }
import ./missing_records { Loss, expected_exemption, extreme }
import ./model
import ./residence { assess }
import ./rules { Rules, YearStart }
import ./samples { date, new_zealand, traveler }
import ./worlds {
  LongRules, Past, SmallDay, SmallRules, Start, Stay, World, basis_on, plus, small_days,
}

const february = YearStart { month: 2, day: 1 }

// Each day of the records on which the basis changes, by New Zealand's rules.
fn changes(facts: Traveler, rules: Rules = new_zealand()) -> List<Text> {
  rows = assess(Rules { ..rules, tax_year_begins: february }, facts).tax_years
    .flat_map(year => year.rows.filter(row => row.basis is not :outside_records))
  rows.chunks_by(row => row.basis).map(alike => "{alike[0].span.from} {alike[0].basis.name}")
}

fn facts_of(facts: Str) -> Traveler {
  traveler(`"records": {"from": "2000-01-01", "to": "2026-12-31"}, ` + facts)
}

fn exempt_until(until: Str, facts: Str) -> Traveler {
  Traveler { ..facts_of(facts), had_exemption: true, exempt_until: date(until) }
}

test "a grant is sure until its earliest end, and in doubt until its latest" {
  expect changes(facts_of(`"before": "abroad", "arrivals": ["2021-01-01", "2021-03-01"]`)) == [
    "2000-01-01 non_resident",
    "2021-01-01 exempt",
    "2025-08-01 may_be_exempt",
    "2025-09-01 resident",
  ]
}

test "an uncertain exemption may begin after any whole wait" {
  facts = facts_of(`
    "before": "unknown", "arrivals": ["2002-01-01", "2020-01-01"], "departures": ["2008-12-31"]
    `)
  expect changes(facts) == [
    "2000-01-01 non_resident",
    "2002-01-01 may_be_exempt",
    "2006-08-01 resident",
    "2009-01-01 non_resident",
    "2020-01-01 may_be_exempt",
    "2024-08-01 resident",
  ]
}

test "an uncertain exemption needn't run out within the calendar" {
  endless = ExemptionRule { non_resident_for: :months(120), months: 1 << 56 }
  facts = facts_of(`"before": "unknown", "arrivals": ["2002-01-01"]`)
  expect changes(facts, Rules { ..new_zealand(), exemption: endless })
    == ["2000-01-01 non_resident", "2002-01-01 may_be_exempt"]
}

test "a running exemption includes its last day, and needs the rules to have one" {
  facts = exempt_until("2000-01-01", `"before": "resident"`)
  expect changes(facts) == ["2000-01-01 exempt", "2000-01-02 resident"]
  expect changes(facts, Rules { ..new_zealand(), exemption: none }) == ["2000-01-01 resident"]
  expect changes(Traveler { ..facts, exempt_until: none }) == ["2000-01-01 resident"]
  expect changes(exempt_until("9999-12-31", `"before": "resident"`)) == ["2000-01-01 exempt"]
}

test "a running exemption is in doubt after an uncertain day, and over after a non-resident one" {
  lost = exempt_until("2003-10-31", `"before": "resident", "arrivals": ["2002-01-01"]`)
  expect changes(lost)
    == ["2000-01-01 uncertain", "2002-01-01 may_be_exempt", "2003-11-01 resident"]
  expect changes(Traveler { ..lost, departures: [date("2000-06-30")] })
    == ["2000-01-01 exempt", "2000-07-01 non_resident", "2002-01-01 resident"]
}

test "an unknown past doesn't put a running exemption in doubt" {
  facts = exempt_until("2003-10-31", `"before": "unknown", "homes": [{"from": "2000-01-01"}]`)
  expect changes(facts) == ["2000-01-01 exempt", "2003-11-01 resident"]
}

// Tries each start in turn, and follows that exemption to its end.
fn possibly_exempt(rules: Rules, least: World, surely: [Bool], maybe: [Bool]) -> Set<Date> {
  rule = rules.exemption else panic("the rules have one")
  var dates = Set<Date>()
  for start in 0..least.days.size {
    if not maybe[start] { continue }
    if not model.is_newcomer(rule, least.days, surely, least.last_resident(), start) { continue }

    var last_month: Int? = none
    for day in start..least.days.size {
      today = least.days[day]
      month = today.date.year * 12 + today.date.month
      if not maybe[day] or month > (last_month else month) { break }

      dates.add(today.date)
      if last_month is none
          and day >= least.first
          and model.earns_residence(rules, least.days, day) {
        last_month = month + rule.months
      }
    }
  }

  dates
}

// The basis of each day of the records, from the model's two extremes.
fn expected_bases(rules: Rules, least: World, most: World) -> List<Basis> {
  surely = least.result(rules).is_resident
  maybe = most.result(rules).is_resident
  outcome = expected_exemption(rules, least, most)
  possible = possibly_exempt(rules, least, surely, maybe)
  List<Basis>.filled_by(least.days.size - least.first, at => {
    day = least.first + at
    today = least.days[day].date
    if not maybe[day] { return :non_resident }
    if not surely[day] { return :uncertain }

    if least.traveler.exempt_until is some(until) {
      if today > until or maybe[least.first..day].has(false) { return :resident }
      return if surely[least.first..day].has(false) { :may_be_exempt } else { :exempt }
    }

    match outcome {
      :granted(grant) if grant.from <= today <= grant.earliest_end => :exempt
      :granted(grant) if grant.earliest_end < today <= grant.latest_end => :may_be_exempt
      :uncertain(_) if possible.has(today) => :may_be_exempt
      else => :resident
    }
  })
}

// How many days of the records an earlier exemption lasts beyond the first, modulo their number.
type DaysLeft = Int where 0 <= it < 600

fn expect_same_bases(rules: Rules, world: World, losses: [Loss], days_left: DaysLeft?) {
  var facts = copy world.traveler
  for taken in 0..=losses.size {
    if taken > 0 { losses[taken - 1].apply(edit facts) }
    if days_left is some(days) and facts.before is not :abroad {
      facts.had_exemption = true
      facts.exempt_until = plus(facts.records.from, days % facts.records.days())
    }

    by_year = Rules { ..rules, tax_year_begins: february }
    assessment = worlds.assess_unless_too_recent(by_year, facts) else continue
    expect facts.records.from.through(facts.records.to).map(day => basis_on(assessment, day))
      == expected_bases(rules, extreme(world, facts, :absent), extreme(world, facts, :present))
  }
}

test "each day has the model's basis" (
  small: SmallRules,
  past: Past,
  days: [SmallDay; small_days],
  losses: [Loss; 4],
  days_left: DaysLeft,
) {
  expect_same_bases(small.rules(), worlds.small_world(past, days), losses, none)
  expect_same_bases(small.rules(), worlds.small_world(past, days), losses, days_left)
}

test "each day has the model's basis, by rules in months" (
  long: LongRules,
  past: Past,
  start: Start,
  stays: [Stay; 8],
  losses: [Loss; 3],
  days_left: DaysLeft?,
) {
  expect_same_bases(long.rules(), worlds.long_world(past, start, stays), losses, days_left)
}
