// Compares whole assessments with the model's, on generated rules and travel.
import time { Date }
import ./exemption { Exemption, Grant }
import ./model { Change, Day }
import ./readings { Status }
import ./residence { Assessment, assess }
import ./rules { Backdate, DayTest, ExemptionRule, Rules }
import ./samples { date, new_zealand }
import ./traveler { Before, Home, Span, Traveler }

const longest_window = 5
const small_days = 16

// A threshold of `window` or more is taken modulo the window.
data SmallTest {
  window: Int where 1 <= it <= longest_window,
  threshold: Int where 0 <= it < longest_window,
  backdate_to: Backdate,
}

data SmallRules {
  presence: SmallTest,
  absence: SmallTest,
  away: Int where 1 <= it <= longest_window,
  months: Int where 0 <= it <= 1,
}

fn SmallTest.rule(self) -> DayTest {
  DayTest { more_than: @threshold % @window, window: :days(@window), backdate_to: @backdate_to }
}

fn SmallRules.rules(self) -> Rules {
  exemption = ExemptionRule { non_resident_for: :days(@away), months: @months }
  Rules { presence: @presence.rule(), absence: @absence.rule(), exemption }
}

// What really happened, and the complete records of it.
data World { days: List<Day>, first: Int, was_resident: Bool, ends_here: Bool, traveler: Traveler }

data Happening { crossings: Int where 0 <= it <= 3, has_home: Bool }

fn plus(from: Date, days: Int) -> Date { from.plus_days(days) else panic("that's in the calendar") }

fn world_of(was_resident: Bool, happenings: [Happening], first: Int = longest_window + 1) -> World {
  from = date("2024-01-25")
  var days =
    List.filled_by(first, day => Day { date: plus(from, day - first), is_present: was_resident })
  var is_here = was_resident
  var traveler = Traveler {
    records: Span { from, to: plus(from, happenings.size - 1) },
    before: if was_resident { :resident } else { :abroad },
    had_exemption: false,
  }

  for at, happening in happenings {
    today = plus(from, at)
    days.push(Day {
      date: today,
      is_present: is_here or happening.crossings > 0,
      has_home: happening.has_home,
    })

    if happening.has_home { traveler.homes.insert(0, Home { from: today, to: today }) }
    for _ in 0..happening.crossings {
      if is_here { traveler.departures.insert(0, today) } else { traveler.arrivals.push(today) }
      is_here = not is_here
    }
  }

  World { days, first, was_resident, ends_here: is_here, traveler }
}

// Most days of a small world are quiet, or the traveler would hardly ever be absent.
data SmallDay { crossings: Int where 0 <= it <= 3, is_quiet: Bool, home: Int where 0 <= it <= 7 }

fn small_world(was_resident: Bool, days: [SmallDay]) -> World {
  world_of(was_resident, days.map(day => Happening {
    crossings: if day.is_quiet { 0 } else { day.crossings },
    has_home: day.home == 5,
  }))
}

fn World.result(self, rules: Rules) -> model.Result {
  model.residence(rules, @days, @first, @was_resident)
}

// For each day, the first date on which any future travel reverses its status.
fn World.reversals(self, rules: Rules) -> List<Date?> {
  now = @result(rules).is_resident
  var soonest = List<Date?>.filled(@days.size, none)
  for ahead in reverse 1..=longest_window + 1 {
    for choices in 0..1 << ahead {
      if @ends_here and choices % 2 == 0 { continue }  // The day of leaving is a day present.

      today = @traveler.records.to
      future = List.filled_by(ahead, at => Day {
        date: plus(today, at + 1),
        is_present: (choices >> at) % 2 == 1,
      })

      later = model.residence(rules, @days + future, @first, @was_resident).is_resident
      for day, was in now {
        if later[day] != was { soonest[day] = plus(today, ahead) }
      }
    }
  }

  soonest
}

fn Assessment.status(self, day: Date) -> Status {
  [period] = @periods.filter(each => each.span.has(day)) else panic("a day has one status")
  period.status
}

fn Assessment.opening(self, day: Date) -> Date? {
  @open_days.first_where(open => open.span.has(day))?.as_soon_as
}

fn expect_same_periods(assessment: Assessment, world: World, expected: model.Result) {
  for day in world.first..world.days.size {
    expect assessment.status(world.days[day].date)
      == if expected.is_resident[day] { Status.resident } else { Status.non_resident }
  }

  for at, period in assessment.periods {
    days = world.days.filter(day => period.span.has(day.date))
    expect period.days.present == days.count(day => day.is_present)
    expect period.days.absent == days.count(day => not day.is_present)
    expect period.days.with_home == days.count(day => day.has_home)
    expect at == 0 or assessment.periods[at - 1].status != period.status
  }

  expect assessment.unknown_days.is_empty()
  expect assessment.findings.all(finding => finding.assuming is none)
  expect expected.changes == assessment.findings.map(finding => Change {
    met_on: finding.window.to,
    makes_resident: finding.test is :presence,
    window_from: finding.window.from,
    count: finding.count,
    effective: finding.effective,
  })
}

test "complete records give the model's periods, counts, open days and exemption" (
  small: SmallRules,
  was_resident: Bool,
  days: [SmallDay; small_days],
) {
  rules = small.rules()
  world = small_world(was_resident, days)
  assessment = assess(rules, world.traveler)
  expected = world.result(rules)
  expect_same_periods(assessment, world, expected)

  reversals = world.reversals(rules)
  for day in world.first..world.days.size {
    expect assessment.opening(world.days[day].date) == reversals[day]
  }

  expect assessment.exemption
    == match model.exemption(rules, world.days, world.first, expected.is_resident) {
      some((from, to)) => Exemption.granted(Grant { from, earliest_end: to, latest_end: to })
      none => Exemption.not_eligible
    }
}

data Stay { nights: Int where 0 <= it <= 400, has_home: Bool }

test "years of travel give the model's periods by New Zealand's rules" (
  was_resident: Bool,
  stays: [Stay; 7],
) {
  var happenings = List<Happening>()
  for at, stay in stays {
    has_home = stay.has_home and at % 3 == 0
    happenings.push(Happening { crossings: 1, has_home })
    happenings.grow_by(stay.nights, Happening { crossings: 0, has_home })
  }

  world = world_of(was_resident, happenings, first: 370)
  expect_same_periods(assess(new_zealand(), world.traveler), world, world.result(new_zealand()))
}

type Position = Int where 0 <= it < small_days

// How the officer's records fall short of the truth.
type Loss = past | days(Position, Position) | crossing(Position)

fn Loss.apply(self, edit traveler: Traveler) {
  match self {
    :past => traveler.before = :unknown
    :days(one, other) => {
      from = traveler.records.from
      lost = Span { from: plus(from, min(one, other)), to: plus(from, max(one, other)) }
      traveler.arrivals.retain(day => not lost.has(day))
      traveler.departures.retain(day => not lost.has(day))
      traveler.missing_records.push(lost)
    }
    :crossing(at) => {
      // A lone crossing is lost, and a later one shows that. Otherwise nobody could tell.
      all = (traveler.arrivals + traveler.departures).sorted()
      lone = all.filter(day => all.count(other => other == day) == 1)
      if lone.size < 2 { return }

      lost = lone[at % (lone.size - 1)]
      traveler.arrivals.retain(day => day != lost)
      traveler.departures.retain(day => day != lost)
    }
  }
}

test "whatever is said despite missing records is true" (
  small: SmallRules,
  was_resident: Bool,
  days: [SmallDay; small_days],
  loss: Loss,
) {
  rules = small.rules()
  world = small_world(was_resident, days)
  var traveler = copy world.traveler
  loss.apply(edit traveler)
  assessment = assess(rules, traveler)

  truth = world.result(rules).is_resident
  reversals = world.reversals(rules)
  for day in world.first..world.days.size {
    today = world.days[day].date
    if assessment.status(today) is :uncertain { continue }
    expect (assessment.status(today) is :resident) == truth[day]
    if reversals[day] is some(reversed) {
      expect assessment.opening(today) is some(soonest) and soonest <= reversed
    }
  }

  exempt = model.exemption(rules, world.days, world.first, truth)
  match assessment.exemption else panic("the rules have one") {
    :granted(grant) => expect exempt is some((from, to))
      and from == grant.from
      and grant.earliest_end <= to <= grant.latest_end
    :uncertain(earliest) => if exempt is some((from, _)) { expect earliest <= from }
    :not_eligible => expect exempt is none
    :already_used => panic("the traveler hasn't had it")
  }
}
