// Checks that the officer can trust a year's standing.
import time { Date }
import ./facts { Facts }
import ./residence { Assessment }
import ./rules { Backdate, DayTest, ExemptionRule, Rules, YearStart }
import ./testing/answers { assess_unless_too_recent, basis_on }
import ./testing/losses { Lapse, Loss, shows_its_losses, trimmed, versions_of, with_lapses }
import ./testing/model { World }
import ./testing/samples { plus, with_tax_years }
import ./testing/worlds { Past, SmallDay, SmallRules, Start, Stay, small_days }
import ./traveler { Traveler }

// For each day of the records, the date until which a year that ended on it would be open. Small
// worlds are too short to hold a whole year.
fn open_until(rules: Rules, traveler: Traveler, as_at: Date? = none) -> List<Date?> {
  facts = Facts(rules, traveler, as_at else traveler.records.to)
  readings = facts.readings()
  days = readings.open_until(facts.statuses(readings), facts.has_home)
  days[facts.timeline.first..].map(last => last.map(day => facts.timeline.date(day)))
}

type LastDay = Int where 0 <= it < small_days

test "a year is open until the last test that any future could meet against a day" (
  small: SmallRules,
  past: Past,
  days: [SmallDay; small_days],
  last: LastDay,
  losses: [Loss; 3],
) {
  rules = small.rules()
  world = worlds.small_world(past, days[..last + 1])
  for traveler in versions_of(world.traveler, losses) {
    if_absent = model.extreme(world, traveler, :absent)
    if_present = model.extreme(world, traveler, :present)
    expect open_until(rules, traveler) == model.expected_open_until(rules, if_absent, if_present)
  }
}

type ExemptDays = Int where 0 <= it < 1500

// How the officer's file differs from a world's complete records. No model gives an answer from
// here on, so a mistake that the model shares can't hide.
data File {
  losses: [Loss; 3],
  exempt_days: ExemptDays?,  // What's left of an earlier exemption, for a resident.
}

fn File.complete(self, rules: Rules, world: World) -> Traveler {
  some(days) = @exempt_days else return world.traveler
  if not world.was_resident { return world.traveler }
  from = world.traveler.records.from
  Traveler {
    ..world.traveler,
    had_exemption: true,
    exempt_until: min(plus(from, days), model.latest_exempt_until(rules, from)),
  }
}

// The complete records, and then those after each loss that they would show.
fn File.versions(self, rules: Rules, world: World) -> List<Traveler> {
  var versions: List<Traveler> = [@complete(rules, world)]
  for loss in @losses {
    var poorer = copy versions[versions.size - 1]
    loss.apply(edit poorer)
    if shows_its_losses(poorer, world.traveler) { versions.push(poorer) }
  }

  versions
}

// Each world continues the one before. `check` gets a version of the records and its assessment,
// with the assessments of the complete records from then on.
fn compare_with_truth(
  rules: Rules,
  stages: [World],
  file: File,
  check: fn(Traveler, Assessment, [Assessment]),
) {
  truths = stages.filter_map(world => assess_unless_too_recent(rules, file.complete(rules, world)))
  if truths.is_empty() { return }

  for at, world in stages {
    for traveler in file.versions(rules, world) {
      check(traveler, residence.assess(rules, traveler), truths[at..])
    }
  }
}

// Each day that would leave its year final now has to have the same basis later.
fn expect_bases_kept(now: Assessment, last_tests: [Date?], later: [Assessment]) {
  for at, last_test in last_tests {
    day = plus(now.periods[0].span.from, at)
    basis = basis_on(now, day)
    if last_test is not none or basis is :uncertain | :may_be_exempt { continue }
    for assessment in later { expect basis_on(assessment, day) == basis }
  }
}

test "a day that would leave its year final keeps its basis, whatever is found or follows" (
  small: SmallRules,
  past: Past,
  days: [SmallDay; small_days],
  file: File,
) {
  rules = with_tax_years(small.rules())
  stages = List.filled_by(days.size, last => worlds.small_world(past, days[..last + 1]))
  compare_with_truth(rules, stages, file, (traveler, now, truths) => {
    expect_bases_kept(now, open_until(rules, traveler), truths)
  })
}

// Windows and waits that can be longer than a tax year.
data YearsTest {
  months: Int where 1 <= it <= 30,
  tenths: Int where 0 <= it <= 9,
  backdate_to: Backdate,
}

data YearsRules {
  presence: YearsTest,
  absence: YearsTest,
  away: Int where 1 <= it <= 18,
  months: Int where 0 <= it <= 30,
  month: Int where 1 <= it <= 12,
  day: Int where 1 <= it <= 28,
}

fn YearsTest.rule(self) -> DayTest {
  DayTest { more_than: @months * 3 * @tenths, window: :months(@months), backdate_to: @backdate_to }
}

fn YearsRules.rules(self) -> Rules {
  Rules {
    presence: @presence.rule(),
    absence: @absence.rule(),
    exemption: ExemptionRule { non_resident_for: :months(@away), months: @months },
    tax_year_begins: YearStart { month: @month, day: @day },
  }
}

fn expect_rows_kept(now: Assessment, later: [Assessment]) {
  for at, year in now.tax_years {
    if year.standing is not :final { continue }
    for assessment in later { expect assessment.tax_years[at].rows == year.rows }
  }
}

test "a final year keeps its rows, whatever is found or follows" (
  years: YearsRules,
  past: Past,
  start: Start,
  stays: [Stay; 12],
  file: File,
) {
  stages = [4, 6, 8, 10, 12].map(count => worlds.world_of_stays(past, start, stays[..count], 1))
  compare_with_truth(years.rules(), stages, file, (_, now, truths) => expect_rows_kept(now, truths))
}

test "a day that would leave its year final keeps its basis, even if records stay missing" (
  small: SmallRules,
  past: Past,
  days: [SmallDay; small_days],
  lapses: [Lapse; 2],
  is_past_lost: Bool,
) {
  rules = with_tax_years(small.rules())
  var whole = with_lapses(worlds.small_world(past, days), lapses, 3)
  if is_past_lost { Loss.past.apply(edit whole) }

  stages = whole.records.from.through(whole.records.to).map(last => trimmed(whole, last))
  assessments = stages.filter_map(traveler => assess_unless_too_recent(rules, traveler))
  for at, now in assessments {
    expect_bases_kept(now, open_until(rules, stages[at]), assessments[at + 1..])
  }
}

// The dates on which the records change most: each crossing, its eve, and their last day.
fn turning_points(traveler: Traveler) -> List<Date> {
  dates = (traveler.arrivals + traveler.departures).flat_map(day => [plus(day, -1), day])
  (dates.filter(day => traveler.records.has(day)) + [traveler.records.to]).sorted()
}

test "a final year keeps its rows, even if records stay missing" (
  years: YearsRules,
  past: Past,
  start: Start,
  stays: [Stay; 12],
  lapses: [Lapse; 2],
  is_past_lost: Bool,
) {
  var whole = with_lapses(worlds.world_of_stays(past, start, stays, 1), lapses, 100)
  if is_past_lost { Loss.past.apply(edit whole) }

  assessments = turning_points(whole)
    .filter_map(last => assess_unless_too_recent(years.rules(), trimmed(whole, last)))
  for at, now in assessments { expect_rows_kept(now, assessments[at + 1..]) }
}

test "a day that would leave its year final as at any date has the ordinary report's basis" (
  small: SmallRules,
  past: Past,
  days: [SmallDay; small_days],
  losses: [Loss; 3],
) {
  rules = with_tax_years(small.rules())
  var whole = worlds.small_world(past, days).traveler
  for loss in losses {
    loss.apply(edit whole)
    ordinary = assess_unless_too_recent(rules, whole) else continue
    for date in whole.records.from.through(whole.records.to) {
      earlier = residence.assess_as_at(rules, whole, date)
      expect_bases_kept(earlier, open_until(rules, whole, date), [ordinary])
    }
  }
}

test "a year that's final as at any date has the same rows in the ordinary report" (
  years: YearsRules,
  past: Past,
  start: Start,
  stays: [Stay; 12],
  lapse: Lapse,
  losses: [Loss; 3],
) {
  lapsed = with_lapses(worlds.world_of_stays(past, start, stays, 1), [lapse], 100)
  for whole in versions_of(lapsed, losses) {
    ordinary = assess_unless_too_recent(years.rules(), whole) else continue
    for date in turning_points(whole) {
      expect_rows_kept(residence.assess_as_at(years.rules(), whole, date), [ordinary])
    }
  }
}
