// The one-time exemption for someone who becomes resident after a long time as a non-resident.
import time { Date }
import ./readings { Reading, Readings, Status }
import ./rules { ExemptionRule }
import ./specs/taxpayer { Taxpayer, could_begin_and_end }
import ./timeline { BeyondCalendar, Timeline }
import ./traveler { Traveler }

// There's room for only one grant, however many times the traveler becomes resident.
pub type Exemption =
  | granted(Grant)
  | uncertain(earliest_start: Date)  // Missing records decide whether it began, or when.
  | granted_before(until: Date)      // It was running when the records begin, and may end sooner.
  | already_used
  | not_eligible

// The two last days differ if missing records could move the end. One that's after the records
// supposes that residence continues until then.
pub data Grant {
  from: Date,
  earliest_end: Date,
  latest_end: Date,
  may_be_withdrawn: Bool = false,  // If this is false, later travel can only move the dates.
}

// The days until the records end, as the exemption needs them.
pub data History {
  timeline: Timeline,
  statuses: [Status],
  openings: [Size?],
  has_home: [Bool],
  readings: read Readings,
} where statuses.size == timeline.end

pub spec fn History.taxpayer(self, traveler: Traveler) -> Taxpayer {
  Taxpayer {
    traveler,
    timeline: @timeline,
    statuses: @statuses,
    has_home: @has_home,
    if_absent: @readings.if_absent,
    if_present: @readings.if_present,
  }
}

// Whether an exemption that's earned on `date`, or before it, ends by the year 9999.
pub spec fn expires_in_calendar(rule: ExemptionRule, date: Date) -> Bool {
  date.year * 12 + date.month + rule.months <= 9999 * 12 + 12
}

// Whether this only tells of an exemption from before the records, with the officer's date for it.
pub spec fn Exemption.is_earlier_one(self, exempt_until: Date?) -> Bool {
  match exempt_until {
    some(until) => self == :granted_before(until)
    none => self is :already_used
  }
}

pub fn exemption(rule: ExemptionRule, traveler: Traveler, history: History) -> Exemption {
  proved require traveler.has_consistent_past()
  proved require history.timeline.day(traveler.records.from) == history.timeline.first

  spec applicant = history.taxpayer(traveler).applicant(rule)

  claim if expires_in_calendar(rule, history.timeline.date(history.timeline.end - 1)) { succeeds }

  // The wait runs from the latest earlier residence.
  claim if succeeds and not traveler.had_exemption { applicant.is_due(result) }

  // Nobody gets it a second time.
  claim if traveler.had_exemption { succeeds and result.is_earlier_one(traveler.exempt_until) }

  // Nor is anyone wrongly told that they've had it.
  claim if succeeds and result is :already_used | :granted_before(_) { traveler.had_exemption }

  // It covers only days of residence.
  claim if succeeds and result is :granted(given) {
    every day in history.timeline.first..history.timeline.end {
      if history.timeline.day(given.from) <= day <= history.timeline.day(given.earliest_end) {
        history.statuses[day] is :resident
      }
    }
  }

  if traveler.exempt_until is some(until) { return :granted_before(until) }
  if traveler.had_exemption { return :already_used }

  chance = history.first_chance(rule, traveler) else return :not_eligible
  start = max(chance.day, history.timeline.first)
  if history.has_sure_wait(rule, chance)
      and history.statuses[chance.day..start + 1].all(status => status is :resident) {
    return :granted(history.grant(rule, start, chance.last_maybe_resident))
  }

  // If it may have been granted here, no later arrival is sure of it either.
  :uncertain(history.timeline.date(start))
}

// A day on which residence may have begun after a whole wait.
data Chance { day: Size, last_maybe_resident: Date? }

fn History.first_chance(self, rule: ExemptionRule, traveler: Traveler) -> Chance? {
  proved require traveler.has_consistent_past(),
    @timeline.day(traveler.records.from) == @timeline.first

  spec applicant = @taxpayer(traveler).applicant(rule)

  claim applicant.has_no_chance_before(result?.day else @timeline.end)
  claim if result is some(chance) {
    applicant.may_qualify(chance.day)
      and applicant.may_last_have_been_resident(chance.last_maybe_resident, chance.day)
  }

  var last_surely_resident = last_known_residence(traveler, @timeline)

  // An unknown past could hide a home on any of its days, which no backdating would undo.
  eve = @timeline.date(@timeline.first - 1)
  var last_maybe_resident = if traveler.before is :unknown { eve } else { last_surely_resident }

  // Backdating can begin or end a residence before the records. One that's over by then wasn't
  // exempt, as `had_exemption` is false.
  first_candidate =
    @statuses[..@timeline.first + 1].find_last_where(status => status is :non_resident) else 0
  for day, status in @statuses {
    invariant applicant.was_last_resident(last_surely_resident, day)
    invariant applicant.has_no_chance_before(day)

    // This is what tells a sure wait from one that's in doubt.
    invariant applicant.may_last_have_been_resident(last_maybe_resident, day)

    if status is :non_resident { continue }

    date = @timeline.date(day)
    if day >= first_candidate and is_newcomer(rule, last_surely_resident, date) {
      return Chance { day, last_maybe_resident }
    }

    last_maybe_resident = later_of(date, last_maybe_resident)
    if status is :resident { last_surely_resident = later_of(date, last_surely_resident) }
  }

  none
}

fn History.has_sure_wait(self, rule: ExemptionRule, chance: Chance) -> Bool {
  is_newcomer(rule, chance.last_maybe_resident, @timeline.date(chance.day))
}

// The last day that was resident, by the officer's facts alone.
fn last_known_residence(traveler: Traveler, timeline: Timeline) -> Date? {
  last_stated = traveler.last_stated_residence()
  if traveler.before is :resident { later_of(timeline.date(0), last_stated) } else { last_stated }
}

fn later_of(date: Date, other: Date?) -> Date { max(date, other else date) }

// Whether residence that begins on `date` follows a long enough time without it.
fn is_newcomer(rule: ExemptionRule, last_resident: Date?, date: Date) -> Bool {
  last = last_resident else return true
  rule.non_resident_for.before(date) is some(since) and last < since
}

// The exemption for a residence whose first assessed day is surely `start`.
fn History.grant(self, rule: ExemptionRule, start: Size, last_resident: Date?) -> Grant {
  require start < @statuses.size, @statuses[start] is :resident

  claim if expires_in_calendar(rule, @timeline.date(@timeline.end - 1)) { succeeds }
  claim if succeeds { @timeline.day(result.from) == start }
  claim if succeeds {
    every day in start..@statuses.size {
      if day <= @timeline.day(result.earliest_end) { @statuses[day] is :resident }
    }
  }

  // More days present would meet the test sooner, but could also make the residence last longer.
  earliest_expiry = @expiry(rule, @readings.if_present, start)
  latest_expiry = @expiry(rule, @readings.if_absent, start)
  may_end = @statuses[start..].find_where(status => status is not :resident)
  must_end = @statuses[start..].find_where(status => status is :non_resident)
  Grant {
    from: @timeline.date(start),
    earliest_end: @cut_short(earliest_expiry, start, may_end),
    latest_end: @cut_short(latest_expiry, start, must_end),
    may_be_withdrawn: @may_withdraw(rule, start, last_resident),
  }
}

// Whether later travel could undo the residence that begins on `start`, or add an earlier one that
// gets no exemption.
fn History.may_withdraw(self, rule: ExemptionRule, start: Size, last_resident: Date?) -> Bool {
  if @openings[start] is not none { return true }

  first_open = @openings[..start].find_where(opening => opening is not none) else return false
  first_open < @timeline.first or not is_newcomer(rule, last_resident, @timeline.date(first_open))
}

// The last day of the exemption's last month, which is counted without backdating.
fn History.expiry(self, rule: ExemptionRule, reading: Reading, start: Size) -> Date {
  claim if expires_in_calendar(rule, @timeline.date(@timeline.end - 1)) { succeeds }

  earned = @first_earned(reading, start) else panic(
    "a residence begins with a home, or with a test that's met on or after its first day"
  )
  rule.last_day(earned) else fail BeyondCalendar {}
}

// The first day from `start` on that the months could be counted from.
fn History.first_earned(self, reading: Reading, start: Size) -> Date? {
  for day in start..@timeline.end {
    if @earns_residence(reading, day) { return @timeline.date(day) }
  }

  none
}

// Whether the day has a home, or meets the presence test.
fn History.earns_residence(self, reading: Reading, day: Int) -> Bool {
  @has_home[day] or reading.verdicts[day]?.kind == :presence
}

// The expiry, or the last day of a residence of `resident_days` from `start` if that comes first.
fn History.cut_short(self, expiry: Date, start: Size, resident_days: Int?) -> Date {
  last = start + (resident_days else return expiry) - 1
  if last < @timeline.day(expiry) { @timeline.date(last) } else { expiry }
}

// What the records have of an exemption that began before them, and runs out on `until`. An end on
// their eve means that they have none of it.
pub fn History.running_grant(self, until: Date) -> Grant {
  start = @timeline.first
  may_end = @statuses[start..].find_where(status => status is not :resident)
  must_end = @statuses[start..].find_where(status => status is :non_resident)
  Grant {
    from: @timeline.date(start),
    earliest_end: @cut_short(until, start, may_end),
    latest_end: @cut_short(until, start, must_end),
  }
}

// For each day, whether it could be in an exemption that began on any day that could be resident
// after a whole wait.
pub fn History.could_be_exempt(self, rule: ExemptionRule, traveler: Traveler) -> List<Bool> {
  proved require traveler.has_consistent_past(),
    @timeline.day(traveler.records.from) == @timeline.first

  spec taxpayer = @taxpayer(traveler)
  spec applicant = taxpayer.applicant(rule)

  claim result.size == @timeline.end
  claim every day, could_be in result { could_be == taxpayer.could_be_exempt(rule, day) }

  var last_surely_resident = last_known_residence(traveler, @timeline)

  // The one that could have begun last would also end last, so it's the only one to follow.
  var has_begun = false, earned_on: Date? = none, days = List<Bool>()
  spec var start = 0
  for day, status in @statuses {
    invariant applicant.was_last_resident(last_surely_resident, day)
    invariant if has_begun { taxpayer.may_run(rule, start, day - 1) }
    invariant every other in 0..day {
      if taxpayer.may_run(rule, other, day - 1) { has_begun and other <= start }
    }

    invariant 0 <= start <= day and taxpayer.is_first_earned(earned_on, start, day)
    invariant every done, could_be in days { could_be == taxpayer.could_be_exempt(rule, done) }

    date = @timeline.date(day)
    if status is :non_resident {
      has_begun = false
    } else if is_newcomer(rule, last_surely_resident, date) {
      has_begun = true
      earned_on = none
      spec start = day
    }

    if earned_on is none and day >= @timeline.first and @earns_residence(@readings.if_absent, day) {
      earned_on = date
    }

    days.push(has_begun and not has_run_out(rule, earned_on, date))
    if status is :resident { last_surely_resident = later_of(date, last_surely_resident) }
  }

  days
}

// Whether the months are over by `date`, if they've begun to count.
fn has_run_out(rule: ExemptionRule, earned_on: Date?, date: Date) -> Bool {
  earned_on is some(earned) and earned.year_month().months_until(date.year_month()) > rule.months
}

// For each day, whether an uncertain exemption covers it, whichever day that began on.
pub fn History.must_be_exempt(self, rule: ExemptionRule, traveler: Traveler) -> List<Bool> {
  proved require traveler.has_consistent_past(),
    @timeline.day(traveler.records.from) == @timeline.first

  spec taxpayer = @taxpayer(traveler)

  claim result.size == @timeline.end
  claim every day, must_be in result { must_be == taxpayer.must_be_exempt(rule, day) }

  no_days = List.filled(@timeline.end, false)
  chance = @first_chance(rule, traveler) else return no_days
  if not @has_sure_wait(rule, chance) { return no_days }

  start = max(chance.day, @timeline.first)
  sure_from = @next_other_than(:uncertain, start)
  sure_until = @next_other_than(:resident, sure_from)
  if @could_end_before(start, sure_from) { return no_days }

  // The months run out soonest if all the unknown days were spent here.
  earned_on = @first_earned(@readings.if_present, start)
  List.filled_by(@timeline.end, day => {
    sure_from <= day < sure_until and not has_run_out(rule, earned_on, @timeline.date(day))
  })
}

// The first day from `start` on that has another status, or the end of the records if none does.
fn History.next_other_than(self, status: Status, start: Size) -> Size {
  start + (@statuses[start..].find_where(other => other != status) else return @timeline.end)
}

// Whether a residence from `start` on could be over before `day`, even by later travel.
fn History.could_end_before(self, start: Size, day: Size) -> Bool {
  claim result == could_begin_and_end(@readings.if_present, @readings.if_absent, start, day)

  days_to_meet =
    @readings.if_present.verdicts[start..].find_where(verdict => verdict?.kind == :presence)
  first_met = start + (days_to_meet else return false)
  @readings.if_absent.verdicts[first_met + 1..].any(verdict => {
    verdict is some(met) and met.kind is :absence and met.outcome.effective < day
  })
}
