// Generated rules and travelers, for the tests that compare assessments with the model.
import time { Date }
import ./model { Day }
import ./readings { Status }
import ./residence { Assessment }
import ./rules { Backdate, DayTest, ExemptionRule, Rules }
import ./samples { date }
import ./traveler { Home, Span, Traveler }

const longest_window = 5
pub const small_days = 16

// A threshold of `window` or more is taken modulo the window.
pub data SmallTest {
  window: Int where 1 <= it <= longest_window,
  threshold: Int where 0 <= it < longest_window,
  backdate_to: Backdate,
}

pub data SmallRules {
  presence: SmallTest,
  absence: SmallTest,
  away: Int where 1 <= it <= longest_window,
  months: Int where 0 <= it <= 1,
}

fn SmallTest.rule(self) -> DayTest {
  DayTest { more_than: @threshold % @window, window: :days(@window), backdate_to: @backdate_to }
}

pub fn SmallRules.rules(self) -> Rules {
  exemption = ExemptionRule { non_resident_for: :days(@away), months: @months }
  Rules { presence: @presence.rule(), absence: @absence.rule(), exemption }
}

// What really happened, and the complete records of it.
pub data World {
  days: List<Day>,
  first: Int,
  was_resident: Bool,
  ends_here: Bool,
  traveler: Traveler,
}

pub data Happening { crossings: Int where 0 <= it <= 3, has_home: Bool }

pub fn plus(from: Date, days: Int) -> Date {
  from.plus_days(days) else panic("that's in the calendar")
}

pub fn world_of(
  was_resident: Bool,
  happenings: [Happening],
  first: Int = longest_window + 1,
) -> World {
  from = date("2024-01-25")
  var days =
    List.filled_by(first, day => Day { date: plus(from, day - first), is_present: was_resident })
  var is_here = was_resident
  var traveler = Traveler {
    records: Span { from, to: plus(from, happenings.size - 1) },
    before: if was_resident { :resident } else { :abroad },
    had_exemption: false,
  }

  for at, happening in happenings {
    today = plus(from, at)
    days.push(Day {
      date: today,
      is_present: is_here or happening.crossings > 0,
      has_home: happening.has_home,
    })

    if happening.has_home { traveler.homes.insert(0, Home { from: today, to: today }) }
    for _ in 0..happening.crossings {
      if is_here { traveler.departures.insert(0, today) } else { traveler.arrivals.push(today) }
      is_here = not is_here
    }
  }

  World { days, first, was_resident, ends_here: is_here, traveler }
}

// Most days of a small world are quiet, or the traveler would hardly ever be absent.
pub data SmallDay {
  crossings: Int where 0 <= it <= 3,
  is_quiet: Bool,
  home: Int where 0 <= it <= 7,
}

pub fn small_world(was_resident: Bool, days: [SmallDay]) -> World {
  world_of(was_resident, days.map(day => Happening {
    crossings: if day.is_quiet { 0 } else { day.crossings },
    has_home: day.home == 5,
  }))
}

pub fn World.result(self, rules: Rules) -> model.Result {
  model.residence(rules, @days, @first, @was_resident)
}

// For each day, the first date on which any future travel reverses its status.
pub fn World.reversals(self, rules: Rules) -> List<Date?> {
  now = @result(rules).is_resident
  var soonest = List<Date?>.filled(@days.size, none)
  for ahead in reverse 1..=longest_window + 1 {
    for choices in 0..1 << ahead {
      if @ends_here and choices % 2 == 0 { continue }  // The day of leaving is a day present.

      today = @traveler.records.to
      future = List.filled_by(ahead, at => Day {
        date: plus(today, at + 1),
        is_present: (choices >> at) % 2 == 1,
      })

      later = model.residence(rules, @days + future, @first, @was_resident).is_resident
      for day, was in now {
        if later[day] != was { soonest[day] = plus(today, ahead) }
      }
    }
  }

  soonest
}

pub fn status_on(assessment: Assessment, day: Date) -> Status {
  [period] =
    assessment.periods.filter(each => each.span.has(day)) else panic("a day has one status")
  period.status
}

pub fn opening_on(assessment: Assessment, day: Date) -> Date? {
  assessment.open_days.first_where(open => open.span.has(day))?.as_soon_as
}
