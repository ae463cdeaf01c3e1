// Generated rules and travelers, for the tests that compare assessments with the model.
import time { Date }
import ../rules { Backdate, DayTest, ExemptionRule, Length, Rules }
import ../traveler { Home, Span, Traveler }
import ./model { Day, World, longest_window }
import ./samples { date, plus }

pub const small_days = 16

// A threshold of `window` or more is taken modulo the window.
pub data SmallTest {
  window: Int where 1 <= it <= longest_window,
  threshold: Int where 0 <= it < longest_window,
  backdate_to: Backdate,
}

pub data SmallRules {
  presence: SmallTest,
  absence: SmallTest,
  away: Int where 1 <= it <= longest_window,
  months: Int where 0 <= it <= 1,
}

fn SmallTest.rule(self) -> DayTest {
  DayTest { more_than: @threshold % @window, window: :days(@window), backdate_to: @backdate_to }
}

pub fn SmallRules.rules(self) -> Rules {
  exemption = ExemptionRule { non_resident_for: :days(@away), months: @months }
  Rules { presence: @presence.rule(), absence: @absence.rule(), exemption }
}

// Rules that are mostly in months, with windows short enough for the model.
pub type LongLength = months(FewMonths) | weeks(FewWeeks)
pub type FewMonths = Int where 1 <= it <= 3
pub type FewWeeks = Int where 3 <= it <= 13

const longest_long_window = 93

fn LongLength.length(self) -> Length {
  match self {
    :months(months) => :months(months)
    :weeks(weeks) => :days(weeks * 7)
  }
}

// The threshold is in tenths of the window. At ten, only a window's longest instance can meet it.
pub data LongTest { window: LongLength, tenths: Int where 0 <= it <= 10, backdate_to: Backdate }

pub data LongRules {
  presence: LongTest,
  absence: LongTest,
  away: LongLength,
  months: Int where 0 <= it <= 4,
}

fn LongTest.rule(self) -> DayTest {
  window = @window.length()
  DayTest { more_than: (window.most_days() - 1) * @tenths / 10, window, backdate_to: @backdate_to }
}

pub fn LongRules.rules(self) -> Rules {
  exemption = ExemptionRule { non_resident_for: @away.length(), months: @months }
  Rules { presence: @presence.rule(), absence: @absence.rule(), exemption }
}

pub data Happening { crossings: Int where 0 <= it <= 3, has_home: Bool }

// How the traveler lived before the records. `left` holds the days since they were last resident,
// and so does `left_home`, for someone whose home until then is recorded.
pub type Past = resident | never_resident | left(DaysAgo) | left_home(DaysAgo)
pub type DaysAgo = Int where 1 <= it <= 4000

// `first` is how many days before the records the model gets.
pub fn world_of(past: Past, from: Date, happenings: [Happening], first: Int) -> World {
  was_resident = past is :resident
  var days =
    List.filled_by(first, day => Day { date: plus(from, day - first), is_present: was_resident })
  var is_here = was_resident
  var traveler = Traveler {
    records: Span { from, to: plus(from, happenings.size - 1) },
    before: if was_resident { :resident } else { :abroad },
    last_resident: if past is :left(ago) | :left_home(ago) { plus(from, -ago) } else { none },
    had_exemption: false,
  }

  if past is :left_home(ago) {
    traveler.homes.push(Home { from: plus(from, -2 * ago), to: plus(from, -ago) })
    for day in max(first - 2 * ago, 0)..=first - ago { days[day].has_home = true }
  }

  for at, happening in happenings {
    today = plus(from, at)
    days.push(Day {
      date: today,
      is_present: is_here or happening.crossings > 0,
      has_home: happening.has_home,
    })

    if happening.has_home { traveler.homes.insert(0, Home { from: today, to: today }) }
    for _ in 0..happening.crossings {
      if is_here { traveler.departures.insert(0, today) } else { traveler.arrivals.push(today) }
      is_here = not is_here
    }
  }

  World { days, first, was_resident, ends_here: is_here, traveler }
}

// A generated Happening. Most days have no crossing, or the traveler would hardly ever be absent.
// Few have a home, or the day counts would hardly ever decide.
pub data SmallDay {
  crossings: Int where 0 <= it <= 3,
  is_quiet: Bool,
  home_draw: Int where 0 <= it <= 7,
}

// One draw in eight gives the day a home. Which one is arbitrary.
const draw_with_home = 5

pub fn small_world(past: Past, days: [SmallDay]) -> World {
  small_world_of(past, days.map(day => Happening {
    crossings: if day.is_quiet { 0 } else { day.crossings },
    has_home: day.home_draw == draw_with_home,
  }))
}

// A world for SmallRules.
pub fn small_world_of(past: Past, happenings: [Happening]) -> World {
  world_of(past, date("2024-01-25"), happenings, longest_window + 1)
}

// A crossing, and the nights until the next.
pub data Stay { nights: Int where 0 <= it <= 400, has_home: Bool }

// The day on which records begin, in a common year or the leap year after it.
pub type Start = Int where 0 <= it <= 730

pub fn world_of_stays(past: Past, start: Start, stays: [Stay], first: Int) -> World {
  var happenings = List<Happening>()
  for at, stay in stays {
    has_home = stay.has_home and at % 3 == 0
    happenings.push(Happening { crossings: 1, has_home })
    happenings.grow_by(stay.nights, Happening { crossings: 0, has_home })
  }

  world_of(past, plus(date("2023-01-01"), start), happenings, first)
}

// A world for LongRules, whose stays are cut down to suit their windows.
pub fn long_world(past: Past, start: Start, stays: [Stay]) -> World {
  shorter = stays.map(stay => Stay { ..stay, nights: stay.nights % 71 })
  world_of_stays(past, start, shorter, longest_long_window + 1)
}
