import ./residence { assess }
import ./rules { Rules }
import ./testing/answers { assess_unless_too_recent, basis_on }
import ./testing/losses { Loss, versions_of }
import ./testing/model { World }
import ./testing/samples { date, facts_of, new_zealand, plus, with_tax_years }
import ./testing/worlds {
  Happening, LongRules, Past, SmallDay, SmallRules, Start, Stay, small_days,
}

// Each day of the records on which the basis changes, by New Zealand's rules.
fn changes(facts: Traveler, rules: Rules = new_zealand()) -> List<Text> {
  rows = assess(with_tax_years(rules), facts).tax_years
    .flat_map(year => year.rows.filter(row => row.basis is not :outside_records))
  rows.chunks_by(row => row.basis).map(alike => "{alike[0].span.from} {alike[0].basis.name}")
}

fn exempt_until(until: Str, facts: Str, before: Str) -> Traveler {
  Traveler { ..facts_of(facts, before), had_exemption: true, exempt_until: date(until) }
}

test "a grant is sure until its earliest end, and in doubt until its latest" {
  expect changes(facts_of(`"arrivals": ["2021-01-01", "2021-03-01"]`)) == [
    "2000-01-01 non_resident",
    "2021-01-01 exempt",
    "2025-08-01 may_be_exempt",
    "2025-09-01 resident",
  ]
}

test "an uncertain exemption may begin after any whole wait" {
  facts =
    facts_of(`"arrivals": ["2002-01-01", "2020-01-01"], "departures": ["2008-12-31"]`, "unknown")
  expect changes(facts) == [
    "2000-01-01 non_resident",
    "2002-01-01 may_be_exempt",
    "2006-08-01 resident",
    "2009-01-01 non_resident",
    "2020-01-01 may_be_exempt",
    "2024-08-01 resident",
  ]
}

test "a residence that ended before the wait doesn't keep an uncertain exemption in doubt" {
  facts = facts_of(
    `
      "departures": ["2001-12-31"], "arrivals": ["2020-06-01"],
      "missing_records": [{"from": "2020-05-01", "to": "2020-05-01"}]
      `,
    "resident",
  )
  expect changes(facts)[2..] == [
    "2020-05-01 uncertain",
    "2020-06-01 exempt",
    "2024-12-01 may_be_exempt",
    "2025-01-01 resident",
  ]
}

test "an uncertain exemption needn't run out within the calendar" {
  endless = ExemptionRule { non_resident_for: :months(120), months: 1 << 56 }
  facts = facts_of(`"arrivals": ["2002-01-01"]`, "unknown")
  expect changes(facts, Rules { ..new_zealand(), exemption: endless })
    == ["2000-01-01 non_resident", "2002-01-01 may_be_exempt"]
}

test "a running exemption includes its last day, and needs the rules to have one" {
  facts = exempt_until("2000-01-01", "", "resident")
  expect changes(facts) == ["2000-01-01 exempt", "2000-01-02 resident"]
  expect changes(facts, Rules { ..new_zealand(), exemption: none }) == ["2000-01-01 resident"]
  expect changes(Traveler { ..facts, exempt_until: none }) == ["2000-01-01 resident"]

  endless = ExemptionRule { non_resident_for: :months(120), months: 1 << 56 }
  for_good = exempt_until("9999-12-31", "", "resident")
  expect changes(for_good, Rules { ..new_zealand(), exemption: endless }) == ["2000-01-01 exempt"]
}

test "a running exemption is in doubt after an uncertain day, and over after a non-resident one" {
  lost = exempt_until("2003-10-31", `"arrivals": ["2002-01-01"]`, "resident")
  expect changes(lost)
    == ["2000-01-01 uncertain", "2002-01-01 may_be_exempt", "2003-11-01 resident"]
  expect changes(Traveler { ..lost, departures: [date("2000-06-30")] })
    == ["2000-01-01 exempt", "2000-07-01 non_resident", "2002-01-01 resident"]
}

test "an unknown past doesn't put a running exemption in doubt" {
  facts = exempt_until("2003-10-31", `"homes": [{"from": "2000-01-01"}]`, "unknown")
  expect changes(facts) == ["2000-01-01 exempt", "2003-11-01 resident"]
}

// How many days of the records an earlier exemption lasts beyond the first, modulo their number.
type DaysLeft = Int where 0 <= it < 600

fn expect_same_bases(rules: Rules, world: World, losses: [Loss], days_left: DaysLeft?) {
  for version in versions_of(world.traveler, losses) {
    var facts = copy version
    if days_left is some(days) and facts.before is not :abroad {
      facts.had_exemption = true
      until = plus(facts.records.from, days % facts.records.days())
      facts.exempt_until = min(until, model.latest_exempt_until(rules, facts.records.from))
    }

    assessment = assess_unless_too_recent(with_tax_years(rules), facts) else continue
    if_absent = model.extreme(world, facts, :absent)
    if_present = model.extreme(world, facts, :present)
    expect facts.records.from.through(facts.records.to).map(day => basis_on(assessment, day))
      == model.expected_bases(rules, if_absent, if_present)
  }
}

test "each day has the model's basis" (
  small: SmallRules,
  past: Past,
  days: [SmallDay; small_days],
  losses: [Loss; 4],
  days_left: DaysLeft,
) {
  expect_same_bases(small.rules(), worlds.small_world(past, days), losses, none)
  expect_same_bases(small.rules(), worlds.small_world(past, days), losses, days_left)
}

test "each day has the model's basis, by rules in months" (
  long: LongRules,
  past: Past,
  start: Start,
  stays: [Stay; 8],
  losses: [Loss; 3],
  days_left: DaysLeft?,
) {
  expect_same_bases(long.rules(), worlds.long_world(past, start, stays), losses, days_left)
}

// A first stay, with records missing shortly before it. Other worlds seldom leave just the start of
// an exemption in doubt.
data Newcomer {
  missing_from: Int where 0 <= it <= 2,
  missing_days: Int where 1 <= it <= 5,
  days_away: Int where 0 <= it <= 3,
  stay: Int where 1 <= it <= 10,
  has_home: Bool,
  days_after: Int where 0 <= it <= 5,
}

// The world, with the records that the officer has of it.
fn Newcomer.world(self, past: Past) -> World {
  arrival = @missing_from + @missing_days + @days_away
  days = List.filled_by(arrival + @stay + @days_after, day => Happening {
    crossings: if day == arrival or day == arrival + @stay { 1 } else { 0 },
    has_home: @has_home and day >= arrival,
  })

  var world = worlds.small_world_of(past, days)
  Loss.days(@missing_from, @missing_from + @missing_days - 1).apply(edit world.traveler)
  world
}

test "a newcomer whose first days are in doubt has the model's bases" (
  small: SmallRules,
  past: Past,
  newcomer: Newcomer,
) {
  expect_same_bases(small.rules(), newcomer.world(past), [], none)
}

const most_days_varied = 7

// Tries every way of spending the first few unknown days of the records, with the rest at each
// extreme. This uses no rule for an uncertain exemption, only the one for known days.
fn expect_exempt_however_spent(rules: Rules, world: World, facts: Traveler) {
  assessment = assess_unless_too_recent(with_tax_years(rules), facts) else return
  dates = facts.records.from.through(facts.records.to)
  exempt = dates.filter(day => basis_on(assessment, day) is :exempt)
  if exempt.is_empty() { return }

  unknown = dates.filter(day => model.whereabouts_on(facts, day) is :unknown(_))
  varied = unknown.first_items(most_days_varied)
  for rest in [model.extreme(world, facts, :absent), model.extreme(world, facts, :present)] {
    for choices in 0..1 << varied.size {
      var spent = copy rest
      for edit day in spent.days {
        if varied.find(day.date) is some(at) { day.is_present = (choices >> at) % 2 == 1 }
      }

      expect spent.exemption(rules, spent.result(rules).is_resident) is some((from, to))
        and exempt.all(day => from <= day <= to)
    }
  }
}

test "a day that's called exempt is exempt however the unknown days were spent" (
  small: SmallRules,
  past: Past,
  newcomer: Newcomer,
  days: [SmallDay; small_days],
  losses: [Loss; 3],
) {
  for world in [newcomer.world(past), worlds.small_world(past, days)] {
    for facts in versions_of(world.traveler, losses) {
      expect_exempt_however_spent(small.rules(), world, facts)
    }
  }
}
