// Numbers the days from 0, and lays the rules and the traveler's facts out along them.
import time { Date, DayNumber }
import ./day_counts { Tests }
import ./rules { DayTest, Length, Rules, no_stretch_exceeds_most_days }
import ./runs { Run }
import ./sliding { SlidingTest }
import ./traveler { Home, Span, Traveler }
import ./whereabouts { Entry }

part proofs/timeline

// The assessed days are `first..end`. They begin with the records, and end with them or on an
// earlier as-at date. Before them is a margin for the first windows to look back over, and after
// them is as much of the future as could reach back into them.
pub data Timeline { origin: DayNumber, first: Size, end: Size, size: Size }
  where 0 < first < end < size and origin + size - 1 <= last_day_number

const last_day_number = 2_932_896  // 9999-12-31

pub data BeyondCalendar {}

pub BeyondCalendar is Shown {
  fn text(self) -> LogLine { "the rules reach outside the years 0 to 9999" }
}

// Whether every window of this length that has an assessed day is wholly on the timeline. Then
// no day before the timeline counts toward a test, and no test after it reaches back to an
// assessed day.
pub spec fn Timeline.has_room_for(self, window: Length) -> Bool {
  opaque

  every from: Date {
    every to: Date {
      if window.lasts(from, to) and @day(from) < @end and @day(to) >= @first {
        0 < @day(from) and @day(to) < @size
      }
    }
  }
}

// Whether the calendar has a whole window before the assessed days, and another after them.
pub spec fn windows_fit_calendar(rules: Rules, assessed: Span) -> Bool {
  longest = max(rules.presence.window.most_days(), rules.absence.window.most_days())
  assessed.from.plus_days(-longest) is not none and assessed.to.plus_days(longest) is not none
}

pub fn Timeline.new(rules: Rules, assessed: Span) -> Timeline {
  claim succeeds == windows_fit_calendar(rules, assessed)
  claim if succeeds { result.day(assessed.from) == result.first }
  claim if succeeds { result.day(assessed.to) == result.end - 1 }
  claim if succeeds {
    result.has_room_for(rules.presence.window) and result.has_room_for(rules.absence.window)
  } by {
    margins_leave_room(result, rules.presence.window)

    // The margin is the longer of the two windows, so it serves both.
    margins_leave_room(result, rules.absence.window)
  }

  margin = max(rules.presence.window.most_days(), rules.absence.window.most_days())
  origin = DayNumber.of(assessed.from.day_number() - margin) else fail BeyondCalendar {}
  if assessed.to.day_number() + margin > last_day_number { fail BeyondCalendar {} }

  end = assessed.to.day_number() + 1 - origin
  Timeline { origin, first: margin, end, size: end + margin }
}

// The same timeline, with as many more days as it takes to have `date`.
pub fn Timeline.reaching(self, date: Date) -> Timeline {
  Timeline { ..self, size: max(@size, @day(date) + 1) }
}

// The date's position, which may be off either end.
pub fn Timeline.day(self, date: Date) -> Int { date.day_number() - @origin }

pub fn Timeline.date(self, day: Int) -> Date {
  require 0 <= day < @size

  claim @day(result) == day

  Date.from_day_number(@origin + day)
}

pub fn Timeline.span(self, run: Run) -> Span {
  claim @day(result.from) == run.first and @day(result.to) == run.end - 1

  Span { from: @date(run.first), to: @date(run.end - 1) }
}

pub fn Timeline.assessed(self) -> Span { @span(Run { first: @first, end: @end }) }

// Whether `test` is the officer's rule, with each window beginning where the calendar says.
pub spec fn Timeline.lays_out(self, rule: DayTest, test: SlidingTest) -> Bool {
  opaque

  test.more_than == rule.more_than
    and test.backdate_to == rule.backdate_to
    and test.window_starts.size == @size
    and every day, start in test.window_starts { @begins_on(rule.window, day, start) }
}

// Whether the window that ends on `day` has just the days from `start` on.
pub spec fn Timeline.begins_on(self, window: Length, day: Int, start: Int) -> Bool {
  require 0 <= day < @size

  every earlier in 0..=day {
    (start <= earlier) == window.lasts(@date(earlier), @date(day))
  }
}

pub fn Timeline.tests(self, rules: Rules) -> Tests {
  claim result.day_count() == @size
  claim @lays_out(rules.presence, result.presence) and @lays_out(rules.absence, result.absence)

  Tests { presence: @sliding(rules.presence), absence: @sliding(rules.absence) }
}

fn Timeline.sliding(self, rule: DayTest) -> SlidingTest {
  claim @lays_out(rule, result) and result.window_starts.size == @size

  window_starts = List<Size>.filled_by(@size, day => @window_start(rule.window, day))
  SlidingTest { more_than: rule.more_than, backdate_to: rule.backdate_to, window_starts }
}

// Only a window that ends in the first margin can be cut short by the timeline's start.
fn Timeline.window_start(self, window: Length, day: Int) -> Size {
  require 0 <= day < @size

  claim @begins_on(window, day, result)

  day_before = window.before(@date(day)) else return 0
  max(@day(day_before) + 1, 0)
}

pub proof fn windows_move_forward(timeline: Timeline, rule: DayTest, test: SlidingTest) {
  require timeline.lays_out(rule, test)

  claim test.moves_forward()

  prove every day, start in test.window_starts {
    every earlier in 0..day { test.window_starts[earlier] <= start }
  } by {
    prove rule.window.lasts(timeline.date(start), timeline.date(day))
  }
}

pub spec fn Timeline.is_within(self, span: Span, day: Int) -> Bool {
  @day(span.from) <= day <= @day(span.to)
}

pub spec fn Timeline.is_in(self, spans: [Span], day: Int) -> Bool {
  any span in spans { @is_within(span, day) }
}

spec fn Timeline.covers(self, spans: [Span], first: Int, end: Int) -> Bool {
  every day in first..end { @is_in(spans, day) }
}

// For each day, whether any of the spans has it.
pub fn Timeline.covered(self, spans: [Span]) -> List<Bool> {
  claim result.size == @size
  claim every day, is_covered in result { is_covered == @is_in(spans, day) }

  // Noting only where each span begins and ends keeps this quick when many long ones overlap.
  var ends = List.filled(@size, 0)
  for at, span in spans {
    invariant every day, end in ends { @covers(spans, day, end) }
    invariant every done in spans[..at] {
      if @day(done.from) < @size { ends[max(@day(done.from), 0)] > @day(done.to) }
    }

    first = max(@day(span.from), 0)
    if first < @size { ends[first] = max(ends[first], @day(span.to) + 1) }
  }

  var covered = List<Bool>(), end = 0
  for day in 0..@size {
    invariant @covers(spans, day, end) and every earlier in 0..day { ends[earlier] <= end }

    end = max(end, ends[day])
    covered.push(day < end)
  }

  covered
}

pub spec fn Timeline.has_home(self, homes: [Home], day: Int) -> Bool {
  any home in homes {
    @day(home.from) <= day and (if home.to is some(last) { day <= @day(last) })
  }
}

// For each day, whether any home is recorded.
pub fn Timeline.home_days(self, homes: [Home]) -> List<Bool> {
  claim result.size == @size
  claim every day, has_home in result { has_home == @has_home(homes, day) }

  for_good = Date.from_day_number(last_day_number)
  @covered(homes.map(home => Span { from: home.from, to: home.to else for_good }))
}

// What the traveler's records say of a day.
pub spec fn Timeline.entry_on(self, traveler: Traveler, day: Int) -> Entry {
  arrivals = traveler.arrivals.count(date => @day(date) == day)
  departures = traveler.departures.count(date => @day(date) == day)
  if day < @first {
    match traveler.before {
      :abroad => :stated(:abroad)
      :resident => :stated(:here)
      :unknown => :unknown_past
    }
  } else if day > @day(traveler.records.to) {
    :future
  } else if @is_in(traveler.missing_records, day) {
    :marked(arrivals + departures > 0)
  } else if arrivals == departures {
    if arrivals == 0 { :quiet } else { :round_trip }
  } else {
    if arrivals > departures { :arrived } else { :departed }
  }
}

pub fn Timeline.entries(self, traveler: Traveler) -> List<Entry> {
  proved require traveler.has_travel_in_records()

  claim result.size == @size
  claim every day, entry in result { entry == @entry_on(traveler, day) }
  claim every date in traveler.arrivals + traveler.departures {
    if @first <= @day(date) < @end { result[@day(date)].has_crossing() }
  }

  earlier: Entry = match traveler.before {
    :abroad => :stated(:abroad)
    :resident => :stated(:here)
    :unknown => :unknown_past
  }

  arrivals = @per_day(traveler.arrivals)
  departures = @per_day(traveler.departures)
  is_missing = @covered(traveler.missing_records)
  last = @day(traveler.records.to)
  List<Entry>.filled_by(@size, day => {
    if day < @first { return earlier }
    if day > last { return :future }
    Entry.of(arrivals[day], departures[day], is_missing[day])
  })
}

fn Timeline.per_day(self, dates: [Date]) -> List<Size> {
  claim result.size == @size
  claim every day, count in result { count == dates.count(date => @day(date) == day) }
  claim every date in dates { result[@day(date)] > 0 }

  var counts = List<Size>.filled(@size, 0)
  for date in dates { counts[@day(date)] += 1 }
  counts
}
