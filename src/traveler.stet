// What the officer knows of one traveler.
import json { Json }
import time { Date }
import ./rules { DayTest, Rules, months_between }

// Both ends are included.
pub data Span { from: Date, to: Date } where from <= to, "ends before it begins"

pub fn Span.has(self, date: Date) -> Bool { @from <= date <= @to }

pub fn Span.days(self) -> Int { time.days_between(@from, @to) + 1 }

// A period with a permanent home in the country. `to` is none if the traveler still has it.
pub data Home { from: Date, to: Date? } where from <= (to else from), "ends before it begins"

spec fn Home.has(self, date: Date) -> Bool {
  @from <= date and (if @to is some(to) { date <= to })
}

// The last day with this home that's before `date`, if any is.
fn Home.last_day_before(self, date: Date) -> Date? {
  claim if result is some(last) { last < date and @has(last) }
  claim every earlier: Date {
    if earlier < date and @has(earlier) { result is some(last) and earlier <= last }
  }

  eve = try date.plus_days(-1)
  if @from > eve { return none }
  if @to is some(last) and last < eve { last } else { eve }
}

// How the traveler lived before the records begin, as far back as any window reaches.
pub type Before =
  | abroad    // Absent, and not resident.
  | resident  // Present, and resident.
  | unknown

// No list has to be in order, and spans may overlap.
pub data Traveler {
  records: Span,  // All the days that the file covers, even if an as-at date assesses fewer.
  before: Before,
  last_resident: Date? = none,  // For someone who was abroad. None means never.
  had_exemption: Bool,          // Before the records. It has no default, lest it be granted twice.
  exempt_until: Date? = none,   // When that exemption runs out. None means that it's already over.
  arrivals: List<Date> = [],
  departures: List<Date> = [],
  homes: List<Home> = [],
  missing_records: List<Span> = [],  // Days on which crossings may have gone unrecorded.
}

pub Traveler is Json

pub spec fn Traveler.has_home_on(self, date: Date) -> Bool {
  any home in @homes { home.has(date) }
}

// Whether `last_resident`, or a home before the records, shows that the date was resident.
pub spec fn Traveler.states_residence_on(self, date: Date) -> Bool {
  @last_resident == date or (date < @records.from and @has_home_on(date))
}

pub fn Traveler.last_stated_residence(self) -> Date? {
  claim if result is some(last) { @states_residence_on(last) }
  claim every date: Date {
    if @states_residence_on(date) { result is some(last) and date <= last }
  }

  var days = @homes.filter_map(home => home.last_day_before(@records.from))
  if @last_resident is some(last) { days.push(last) }
  days.max()
}

// Facts that contradict each other. Each could be a mistyped date, so ignoring it could hide a
// day that matters.
pub type Contradiction =
  | outside_records(Date)
  | home_while_abroad(Date)
  | misplaced_last_resident
  | recent_last_resident
  | misplaced_exempt_until
  | late_exempt_until(latest: Date)
  | home_after_records(Date)

pub Contradiction is Shown {
  fn text(self) -> LogLine {
    match self {
      :outside_records(date) => "{date} is outside the span of the records"
      :home_while_abroad(date) =>
        "the home from {date} means residence before the records, which last_resident doesn't cover"
      :misplaced_last_resident =>
        "last_resident has to be before the records, and is only for a traveler who was abroad"
      :recent_last_resident =>
        "last_resident is too recent: begin the records earlier, or say unknown and leave it out"
      :misplaced_exempt_until =>
        "exempt_until can't be before the records, needs had_exemption, and can't go with abroad"
      :late_exempt_until(latest) =>
        "exempt_until can't be after {latest}, the latest end that the rules could give"
      :home_after_records(date) => "the home from {date} begins after the records"
    }
  }
}

// Each check below finds only some contradictions. `residence.assess_as_at` gives their order.

// Whether every crossing and every span of missing records is within the records.
pub spec fn Traveler.has_travel_in_records(self) -> Bool {
  (every date in @arrivals + @departures { @records.has(date) })
    and every gap in @missing_records { @records.has(gap.from) and @records.has(gap.to) }
}

internal fn Traveler.check_travel_in_records(self) fails Contradiction {
  claim succeeds == @has_travel_in_records()

  gap_ends = @missing_records.flat_map(span => [span.from, span.to])
  for date in @arrivals + @departures + gap_ends { @check_in_records(date) }
}

internal fn Traveler.check_in_records(self, date: Date) fails Contradiction {
  if not @records.has(date) { fail Contradiction.outside_records(date) }
}

// Whether the file's facts about the time before the records agree with each other.
pub spec fn Traveler.has_consistent_past(self) -> Bool {
  (if @last_resident is some(last) { @before is :abroad and last < @records.from })
    and (if @exempt_until is some(until) {
      @had_exemption and @before is not :abroad and @records.from <= until
    })
    and (@before is not :abroad or every home in @homes { not @is_while_abroad(home) })
}

// Whether the home has a day that's before the records, and after any earlier residence.
spec fn Traveler.is_while_abroad(self, home: Home) -> Bool {
  home.from < @records.from
    and (if @last_resident is some(last) {
      time.days_between(last, @records.from) > 1 and (if home.to is some(to) { to > last })
    })
}

internal fn Traveler.check_past(self) fails Contradiction {
  claim succeeds == @has_consistent_past()

  if @last_resident is some(last) and (@before is not :abroad or last >= @records.from) {
    fail Contradiction.misplaced_last_resident
  }

  if @exempt_until is some(until)
      and (until < @records.from or not @had_exemption or @before is :abroad) {
    fail Contradiction.misplaced_exempt_until
  }

  if @before is not :abroad { return }
  for home in @homes {
    last_with_home = home.last_day_before(@records.from) else continue
    is_covered = @last_resident is some(last) and last_with_home <= last
    if not is_covered { fail Contradiction.home_while_abroad(home.from) }
  }
}

// Whether `last_resident` is in the absence test's window that ends on the eve of the records, when
// `abroad` says that the traveler was away. A home or `day_met` lets a residence end after its last
// day present, so with either of those the two can both be true.
pub spec fn Traveler.left_too_recently(self, absence: DayTest) -> Bool {
  @last_resident is some(last)
    and @records.from.plus_days(-1) is some(eve)
    and absence.window.lasts(last, eve)
    and not @has_home_on(last)
    and absence.backdate_to is not :day_met
}

// Someone who left so recently may still have been resident when the records begin.
pub fn Traveler.check_time_abroad(self, absence: DayTest) fails Contradiction {
  claim fails == @left_too_recently(absence)

  last = @last_resident else return
  had_home = @homes.any(home => home.from <= last <= (home.to else last))
  if had_home or absence.backdate_to is :day_met { return }

  eve = @records.from.plus_days(-1) else return
  is_before_window = absence.window.before(eve) is some(day_before) and last <= day_before
  if not is_before_window { fail Contradiction.recent_last_resident }
}

// Whether `exempt_until` is later than the end for someone who qualified one presence window after
// the records' first day. No test that's met later could be backdated to before them.
pub spec fn Traveler.is_exempt_too_long(self, rules: Rules) -> Bool {
  (some(until), some(rule)) = (@exempt_until, rules.exemption) else return false
  match rules.presence.window {
    :months(months) => months_between(@records.from, until) > months + rule.months
    :days(days) => @records.from.plus_days(days) is some(qualified)
      and months_between(qualified, until) > rule.months
  }
}

pub fn Traveler.check_exempt_until(self, rules: Rules) fails Contradiction {
  claim fails == @is_exempt_too_long(rules)

  (some(until), some(rule)) = (@exempt_until, rules.exemption) else return

  // No date is later than an end that's beyond the calendar.
  qualified = rules.presence.window.after(@records.from) else return
  latest = rule.last_day(qualified) else return
  if until > latest { fail Contradiction.late_exempt_until(latest) }
}

pub fn Traveler.check_homes_begun(self) fails Contradiction {
  late = @homes.first_where(home => home.from > @records.to) else return
  fail Contradiction.home_after_records(late.from)
}

// These two are kept for the library's callers. `assess` may still refuse a file that passes them.
pub spec fn Traveler.is_consistent(self) -> Bool {
  @has_travel_in_records() and @has_consistent_past()
}

pub fn Traveler.check(self) fails Contradiction {
  claim succeeds == @is_consistent()

  @check_travel_in_records()
  @check_past()
}
