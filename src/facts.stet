// All that's known of each day, and what the rules could make of it. The claims of
// `assess_as_at` are written in these terms.
import time { Date }
import ./day_counts { TestKind, Tests }
import ./readings {
  Reading, Readings, Status, first_reach_is_first_reversal, is_possible, is_reaching,
  readings_reach_furthest, truth_is_between_readings,
}
import ./rules { Rules }
import ./timeline { Timeline, windows_fit_calendar, windows_move_forward }
import ./traveler { Before, Span, Traveler }
import ./whereabouts { Entry, Whereabouts, locate_until, whereabouts_on, whereabouts_until }

part proofs/facts

pub data Facts {
  timeline: Timeline,
  tests: Tests,
  days: List<Whereabouts>,
  has_home: List<Bool>,
  before: Before,
} where timeline.size == tests.day_count() == days.size == has_home.size

// The facts as they stand at the end of `last`.
pub fn Facts.new(rules: Rules, traveler: Traveler, last: Date) -> Facts {
  proved require traveler.records.has(last), traveler.has_travel_in_records()

  claim succeeds == windows_fit_calendar(rules, Span { from: traveler.records.from, to: last })
  claim if succeeds { result.follow(rules) and result.describe(traveler) }
  claim if succeeds {
    result.tests.presence.moves_forward() and result.tests.absence.moves_forward()
  }

  claim if succeeds {
    result.timeline.day(traveler.records.from) == result.timeline.first
  }

  claim if succeeds { result.timeline.day(last) == result.timeline.end - 1 }

  // A date with any number of crossings is one day present.
  claim if succeeds {
    every date in traveler.arrivals + traveler.departures {
      day = result.timeline.day(date)
      if date <= last {
        result.timeline.first <= day < result.timeline.end and result.days[day] is :present
      }
    }
  }

  // A day is taken as present or absent only if the whole file shows that it was.
  claim if succeeds { are_borne_out(result.days, result.timeline, traveler) }

  timeline = Timeline(rules, Span { from: traveler.records.from, to: last })
  days = daily_whereabouts(timeline, traveler)
  has_home = timeline.home_days(traveler.homes)
  tests = timeline.tests(rules)

  // This is why the test that reaches back furthest is also the first that could be met.
  proof {
    windows_move_forward(timeline, rules.presence, tests.presence)
    windows_move_forward(timeline, rules.absence, tests.absence)
  }

  Facts { timeline, tests, days, has_home, before: traveler.before }
}

fn daily_whereabouts(timeline: Timeline, traveler: Traveler) -> List<Whereabouts> {
  proved require traveler.has_travel_in_records()

  claim result.size == timeline.size
  claim every day, known in result {
    known == whereabouts_until(entries_of(timeline, traveler), timeline.end, day)
  }

  claim are_borne_out(result, timeline, traveler)
  claim every date in traveler.arrivals + traveler.departures {
    day = timeline.day(date)
    if timeline.first <= day < timeline.end { result[day] is :present }
  }

  // As at an early date, the timeline can end before the records do. A crossing beyond it can still
  // show that one was lost by then, so the whole file is located, and the extra days are dropped.
  entries = timeline.reaching(traveler.records.to).entries(traveler)
  var days = locate_until(entries, timeline.end)
  days.truncate(timeline.size)
  days
}

spec fn are_borne_out(days: [Whereabouts], timeline: Timeline, traveler: Traveler) -> Bool {
  opaque

  days.size == timeline.size and every day, known in days {
    known is :unknown(_) or known == whereabouts_on(entries_of(timeline, traveler), day)
  }
}

pub spec fn Facts.follow(self, rules: Rules) -> Bool {
  opaque

  @timeline.lays_out(rules.presence, @tests.presence)
    and @timeline.lays_out(rules.absence, @tests.absence)
    and @timeline.has_room_for(rules.presence.window)
    and @timeline.has_room_for(rules.absence.window)
}

pub spec fn Facts.describe(self, traveler: Traveler) -> Bool {
  opaque

  @before == traveler.before
    and every day, known in @days {
      known == whereabouts_until(entries_of(@timeline, traveler), @timeline.end, day)
    }
    and every day, has_home in @has_home { has_home == @timeline.has_home(traveler.homes, day) }
}

// What the whole file says of each day of the timeline, and of any later day of the records.
spec fn entries_of(timeline: Timeline, traveler: Traveler) -> [Entry] {
  opaque

  claim result.size >= timeline.size

  whole = timeline.reaching(traveler.records.to)
  range_list(0, whole.size).map(day => whole.entry_on(traveler, day))
}

// One way that the traveler might have spent every day, with the verdicts that follow from it.
pub data Course { is_present: List<Bool>, reading: Reading }

// Whether some course that fits the facts gives `day` this residence, as things stand once the
// days before `end` are over.
pub spec fn Facts.could_be(self, is_resident: Bool, day: Int, end: Int) -> Bool {
  opaque

  0 <= day < end <= @timeline.size and any course: Course {
    is_possible(course.reading, course.is_present, @tests, @days, @before)
      and is_resident == (@has_home[day] or course.reading.is_resident(end, day))
  }
}

// A day is resident if every course makes it so, non-resident if none does, and otherwise
// uncertain.
pub spec fn Facts.has_status(self, day: Int, status: Status) -> Bool {
  opaque

  @could_be(true, day, @timeline.end) == (status is not :non_resident)
    and @could_be(false, day, @timeline.end) == (status is not :resident)
}

pub spec fn Facts.has_statuses(self, statuses: [Status]) -> Bool {
  statuses.size == @timeline.end and every day, status in statuses { @has_status(day, status) }
}

pub spec fn Facts.has_readings(self, readings: Readings) -> Bool {
  opaque

  readings.are_of(@tests, @days, @before)
}

pub fn Facts.readings(self) -> Readings {
  claim @has_readings(result)

  Readings(@tests, @days, @before)
}

pub fn Facts.statuses(self, readings: Readings) -> List<Status> {
  proved require @has_readings(readings)

  claim @has_statuses(result)

  statuses = readings.statuses(@has_home, @timeline.end)
  prove every day, status in statuses { @has_status(day, status) } by {
    readings_stand_for_every_course(self, readings, day, @timeline.end)
  }

  statuses
}

pub proof fn a_home_leaves_no_doubt(facts: Facts, traveler: Traveler, day: Int, status: Status) {
  require facts.describe(traveler), facts.has_status(day, status)
  require facts.timeline.has_home(traveler.homes, day)

  claim status is :resident
}

// Whether `day` has a status now that some course reverses by the end of the day `later`.
spec fn Facts.could_reverse(self, day: Int, later: Int) -> Bool {
  (not @could_be(true, day, @timeline.end) and @could_be(true, day, later + 1))
    or (not @could_be(false, day, @timeline.end) and @could_be(false, day, later + 1))
}

// Whether `opening` is the first day on which `day` could be reversed, or none if it never could.
pub spec fn Facts.has_opening(self, day: Int, opening: Int?) -> Bool {
  opaque

  (if opening is some(soonest) { soonest >= @timeline.end and @could_reverse(day, soonest) })
    and every later in @timeline.end..(opening else @timeline.size) {
      not @could_reverse(day, later)
    }
}

pub fn Facts.openings(self, readings: Readings, statuses: [Status]) -> List<Size?> {
  proved require @has_readings(readings), @has_statuses(statuses)
  proved require @tests.presence.moves_forward(), @tests.absence.moves_forward()

  claim result.size == @timeline.end
  claim every day, opening in result { @has_opening(day, opening) }

  openings = readings.openings(statuses, @has_home)
  prove every day, opening in openings { @has_opening(day, opening) } by {
    opening_is_first_reversal(self, readings, day, statuses[day], opening)
  }

  openings
}

// Whether some course meets a test of this kind on `met_on`, that's backdated over `day`.
spec fn Facts.could_meet(self, kind: TestKind, met_on: Int, day: Int) -> Bool {
  opaque

  0 <= met_on < @timeline.size and any course: Course {
    is_possible(course.reading, course.is_present, @tests, @days, @before)
      and is_reaching(course.reading.verdicts[met_on], kind, day)
  }
}

// Whether later travel could meet a test on `met_on` that goes against the day's present status.
spec fn Facts.could_contest(self, day: Int, met_on: Int) -> Bool {
  opaque

  0 <= day < @timeline.end <= met_on
    and not @has_home[day]
    and ((@has_status(day, :non_resident) and @could_meet(:presence, met_on, day))
      or (@has_status(day, :resident) and @could_meet(:absence, met_on, day)))
}

// Whether `last` is the last day on which that could happen to `day` or an earlier one, or none if
// it never could.
pub spec fn Facts.is_open_until(self, day: Int, last: Int?) -> Bool {
  opaque

  (if last is some(met_on) {
    any earlier in 0..=day { @could_contest(earlier, met_on) }
  })
    and every earlier in 0..=day {
      every met_on in 0..@timeline.size {
        if @could_contest(earlier, met_on) { last is some(latest) and met_on <= latest }
      }
    }
}

// Whether no travel could reverse `day` or any earlier one.
pub spec fn Facts.is_settled_through(self, day: Int) -> Bool {
  opaque

  every earlier in 0..=day { @has_opening(earlier, none) }
}

pub spec fn Facts.are_open_until(self, days: [Size?]) -> Bool {
  days.size == @timeline.end and every day, last in days {
    @is_open_until(day, last) and (last is not none or @is_settled_through(day))
  }
}

pub fn Facts.open_until(self, readings: Readings, statuses: [Status]) -> List<Size?> {
  proved require @has_readings(readings), @has_statuses(statuses)
  proved require @tests.presence.moves_forward(), @tests.absence.moves_forward()

  claim @are_open_until(result)

  days = readings.open_until(statuses, @has_home)
  prove every day, last in days { @is_open_until(day, last) } by {
    readings_show_last_contest(self, readings, statuses, day, last)
  }

  prove every day, last in days {
    if last is none { @is_settled_through(day) }
  } by {
    uncontested_days_are_settled(self, readings, statuses, day)
  }

  days
}
