// Checks that the officer can trust a year's standing.
import time { Date }
import ./facts { Facts }
import ./missing_records { Loss, extreme, shows_its_losses }
import ./residence { Assessment }
import ./rules { Backdate, DayTest, ExemptionRule, Rules, YearStart }
import ./traveler { Traveler }
import ./worlds { Past, SmallDay, SmallRules, Start, Stay, World, basis_on, plus, small_days }

// For each day of the records, the date until which a year that ended on it would be open. Small
// worlds are too short to hold a whole year.
fn open_until(rules: Rules, traveler: Traveler) -> List<Date?> {
  facts = Facts(rules, traveler)
  readings = facts.readings()
  days = readings.open_until(facts.statuses(readings), facts.has_home)
  days[facts.timeline.first..].map(last => last.map(day => facts.timeline.date(day)))
}

// The same by the model, which tries every future with both extremes of the unknown days.
fn expected_open_until(rules: Rules, least: World, most: World) -> List<Date?> {
  surely = least.result(rules).is_resident
  maybe = most.result(rules).is_resident
  var latest = List<Date?>.filled(least.days.size, none)
  for world in [least, most] {
    for change in world.future_tests(rules) {
      for day, today in world.days {
        is_reversed = today.date >= change.effective
          and not today.has_home
          and surely[day] == maybe[day]
          and surely[day] != change.makes_resident
        if not is_reversed { continue }

        for edit date in latest[day..] { date = max(change.met_on, date else change.met_on) }
      }
    }
  }

  latest[least.first..]
}

type LastDay = Int where 0 <= it < small_days

test "a year is open until the last test that any future could meet against a day" (
  small: SmallRules,
  past: Past,
  days: [SmallDay; small_days],
  last: LastDay,
  losses: [Loss; 3],
) {
  rules = small.rules()
  world = worlds.small_world(past, days[..last + 1])
  var traveler = copy world.traveler
  for taken in 0..=losses.size {
    if taken > 0 { losses[taken - 1].apply(edit traveler) }
    least = extreme(world, traveler, :absent)
    most = extreme(world, traveler, :present)
    expect open_until(rules, traveler) == expected_open_until(rules, least, most)
  }
}

type ExemptDays = Int where 0 <= it < 1500

// How the officer's file differs from a world's complete records. No model is involved from here
// on, so a mistake that the model shares can't hide.
data File {
  losses: [Loss; 3],
  exempt_days: ExemptDays?,  // What's left of an earlier exemption, for a resident.
}

fn File.complete(self, world: World) -> Traveler {
  some(days) = @exempt_days else return world.traveler
  if not world.was_resident { return world.traveler }
  Traveler {
    ..world.traveler,
    had_exemption: true,
    exempt_until: plus(world.traveler.records.from, days),
  }
}

// The complete records, and then those after each loss that they would show.
fn File.versions(self, world: World) -> List<Traveler> {
  var versions: List<Traveler> = [@complete(world)]
  for loss in @losses {
    var poorer = copy versions[versions.size - 1]
    loss.apply(edit poorer)
    if shows_its_losses(poorer, world.traveler) { versions.push(poorer) }
  }

  versions
}

// Each world continues the one before. `check` gets a version of the records and its assessment,
// with the assessments of the complete records from then on.
fn compare_with_truth(
  rules: Rules,
  stages: [World],
  file: File,
  check: fn(Traveler, Assessment, [Assessment]),
) {
  truths = stages.filter_map(world => worlds.assess_unless_too_recent(rules, file.complete(world)))
  if truths.is_empty() { return }

  for at, world in stages {
    for traveler in file.versions(world) {
      check(traveler, residence.assess(rules, traveler), truths[at..])
    }
  }
}

test "a day that would leave its year final keeps its basis, whatever is found or follows" (
  small: SmallRules,
  past: Past,
  days: [SmallDay; small_days],
  file: File,
) {
  rules = Rules { ..small.rules(), tax_year_begins: YearStart { month: 2, day: 1 } }
  stages = List.filled_by(days.size, last => worlds.small_world(past, days[..last + 1]))
  compare_with_truth(rules, stages, file, (traveler, now, truths) => {
    for at, last_test in open_until(rules, traveler) {
      day = plus(traveler.records.from, at)
      basis = basis_on(now, day)
      if last_test is not none or basis is :uncertain | :may_be_exempt { continue }
      for truth in truths { expect basis_on(truth, day) == basis }
    }
  })
}

// Windows and waits that can be longer than a tax year.
data YearsTest {
  months: Int where 1 <= it <= 30,
  tenths: Int where 0 <= it <= 9,
  backdate_to: Backdate,
}

data YearsRules {
  presence: YearsTest,
  absence: YearsTest,
  away: Int where 1 <= it <= 18,
  months: Int where 0 <= it <= 30,
  month: Int where 1 <= it <= 12,
  day: Int where 1 <= it <= 28,
}

fn YearsTest.rule(self) -> DayTest {
  DayTest { more_than: @months * 3 * @tenths, window: :months(@months), backdate_to: @backdate_to }
}

fn YearsRules.rules(self) -> Rules {
  Rules {
    presence: @presence.rule(),
    absence: @absence.rule(),
    exemption: ExemptionRule { non_resident_for: :months(@away), months: @months },
    tax_year_begins: YearStart { month: @month, day: @day },
  }
}

test "a final year keeps its rows, whatever is found or follows" (
  years: YearsRules,
  past: Past,
  start: Start,
  stays: [Stay; 12],
  file: File,
) {
  stages = [4, 6, 8, 10, 12].map(count => worlds.world_of_stays(past, start, stays[..count], 1))
  compare_with_truth(years.rules(), stages, file, (_, now, truths) => {
    for at, year in now.tax_years {
      if year.standing is not :final { continue }
      for truth in truths { expect truth.tax_years[at].rows == year.rows }
    }
  })
}
