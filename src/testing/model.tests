// A slow, plain model of the rules. It goes through the days as an officer would, changing status
// when a test is met, and calls none of the real code.
//
// It starts with days that are all known, and goes on to what a traveler's file shows, what later
// travel could change, and what unknown days leave in doubt.
import time { Date }
import ../bases { Basis }
import ../exemption { Exemption, Grant }
import ../findings { Assumption }
import ../rules { DayTest, ExemptionRule, Length, Rules }
import ../traveler { Span, Traveler }
import ../whereabouts { Whereabouts }
import ./samples { plus }

pub data Day { date: Date, is_present: Bool, has_home: Bool = false }

pub data Change {
  met_on: Date,
  makes_resident: Bool,
  window_from: Date,
  count: Int,
  effective: Date,
}

// `is_resident` has an answer for each day, including those before the records.
pub data Result { is_resident: List<Bool>, changes: List<Change> }

// Whether a stretch of this length that begins on `first` includes `date`.
fn includes(length: Length, first: Date, date: Date) -> Bool {
  match length {
    :days(days) => time.days_between(first, date) < days
    :months(months) =>
      (date.year * 12 + date.month, date.day) < (first.year * 12 + first.month + months, first.day)
  }
}

fn met(rule: DayTest, days: [Day], today: Int, counts_presence: Bool) -> Change? {
  date = days[today].date
  var start = today
  while includes(rule.window, days[start - 1].date, date) { start -= 1 }

  counted = days[start..today + 1].filter(day => day.is_present == counts_presence)
  if counted.size <= rule.more_than { return none }

  effective = match rule.backdate_to {
    :first_counted_day => counted[0].date
    :window_start => days[start].date
    :day_met => date
  }

  Change {
    met_on: date,
    makes_resident: counts_presence,
    window_from: days[start].date,
    count: counted.size,
    effective,
  }
}

// The test that's met today, even if it changes nothing.
pub fn test_met(rules: Rules, days: [Day], today: Int) -> Change? {
  met(rules.presence, days, today, true) else met(rules.absence, days, today, false)
}

// The records begin at `days[first]`, after more than a window of earlier days. The tests start on
// the last of those, which can be known to be a day present even if the rest of the past is lost.
pub fn residence(rules: Rules, days: [Day], first: Int, was_resident: Bool) -> Result {
  var by_counts = List.filled(first - 1, was_resident), changes = List<Change>()
  for today in first - 1..days.size {
    by_counts.push(by_counts[today - 1])
    if test_met(rules, days, today) is some(found) and found.makes_resident != by_counts[today] {
      if today >= first { changes.push(found) }
      for day in 0..=today {
        if days[day].date >= found.effective { by_counts[day] = found.makes_resident }
      }
    }
  }

  Result {
    is_resident: List.filled_by(days.size, day => by_counts[day] or days[day].has_home),
    changes,
  }
}

// Whether a residence that began on `days[start]` would follow a long enough time without any.
// `last_resident` is from before the records.
pub fn is_newcomer(
  rule: ExemptionRule,
  days: [Day],
  is_resident: [Bool],
  last_resident: Date?,
  start: Int,
) -> Bool {
  latest = is_resident[..start].find_last_where(was_resident => was_resident)
  [latest.map(at => days[at].date), last_resident].all(last => {
    away_from = (last else return true).plus_days(1) else panic("that's in the calendar")
    not includes(rule.non_resident_for, away_from, days[start].date)
  })
}

// The first day of the residence that includes `day`, or `day` itself if none does.
pub fn residence_start(is_resident: [Bool], day: Int) -> Int {
  var start = day
  while start > 0 and is_resident[start] and is_resident[start - 1] { start -= 1 }
  start
}

// Whether an exemption's months could be counted from this day.
pub fn earns_residence(rules: Rules, days: [Day], day: Int) -> Bool {
  days[day].has_home or met(rules.presence, days, day, true) is not none
}

// The exemption's first and last days.
pub fn exemption(
  rules: Rules,
  days: [Day],
  first: Int,
  is_resident: [Bool],
  last_resident: Date?,
) -> (Date, Date)? {
  rule = try rules.exemption
  for start in first..days.size {
    if not is_resident[start] { continue }
    began = if start == first { residence_start(is_resident, first) } else { start }
    if not is_newcomer(rule, days, is_resident, last_resident, began) { continue }

    var qualified = start
    while not earns_residence(rules, days, qualified) { qualified += 1 }

    last_month = days[qualified].date.year * 12 + days[qualified].date.month + rule.months
    var last = days[start].date, day = start + 1
    loop {
      next = last.plus_days(1) else panic("that's in the calendar")
      has_left = day < days.size and not is_resident[day]
      if has_left or next.year * 12 + next.month > last_month { return (days[start].date, last) }
      last = next
      day += 1
    }
  }

  none
}

// The last `exempt_until` that's accepted for records that begin on `from`.
pub fn latest_exempt_until(rules: Rules, from: Date) -> Date {
  rule = rules.exemption else panic("the rules have one")
  qualified = match rules.presence.window {
    :days(days) => from.plus_days(days).map(day => day.year_month())
    :months(months) => from.year_month().plus_months(months)
  }

  last_month = qualified?.plus_months(rule.months) else panic("that's in the calendar")
  last_month.last_day()
}

// Whether `last_resident` is too recent for the traveler to be assessed.
pub fn is_too_recent(rules: Rules, traveler: Traveler) -> Bool {
  last = traveler.last_resident else return false
  eve = traveler.records.from.plus_days(-1) else panic("that's in the calendar")
  includes(rules.absence.window, last, eve)
    and traveler.homes.all(home => last < home.from or (home.to is some(to) and to < last))
    and rules.absence.backdate_to is :first_counted_day | :window_start
}

fn is_unrecorded(traveler: Traveler, date: Date) -> Bool {
  if date < traveler.records.from { return traveler.before is :unknown }
  date > traveler.records.to or traveler.missing_records.any(span => span.from <= date <= span.to)
}

// Whether the nearest evidence puts the traveler in the country on `date`. It searches later days
// if `step` is 1, and earlier ones if it's -1, as far as any missing records.
fn seems_here(traveler: Traveler, date: Date, step: Int) -> Bool? {
  var other = date
  loop {
    other = other.plus_days(step) else panic("that's in the calendar")
    if is_unrecorded(traveler, other) { return none }
    if other < traveler.records.from { return traveler.before is :resident }

    arrivals = traveler.arrivals.count(day => day == other)
    departures = traveler.departures.count(day => day == other)
    if arrivals != departures { return (arrivals > departures) == (other < date) }
  }
}

// What the records say of any date, even one that's before or after them.
pub fn whereabouts_on(traveler: Traveler, date: Date) -> Whereabouts {
  if date < traveler.records.from and traveler.before is not :unknown {
    return if traveler.before is :resident { :present } else { :absent }
  }

  if traveler.arrivals.has(date) or traveler.departures.has(date) { return :present }

  earlier = seems_here(traveler, date, -1)
  later = seems_here(traveler, date, 1)
  if is_unrecorded(traveler, date) {
    return if earlier == true or later == true { :present } else { :unknown(:incomplete_records) }
  }

  if earlier == true and later == false { return :unknown(:missing_departure) }
  if earlier == false and later == true { return :unknown(:missing_arrival) }

  is_here = earlier else later else return :unknown(:no_evidence)
  if is_here { :present } else { :absent }
}

// Whether the date's night is between crossings that don't alternate, or before a first one that
// contradicts `before`, with no missing records to hold the lost one.
pub fn is_night_in_gap(traveler: Traveler, date: Date) -> Bool {
  next = date.plus_days(1) else panic("that's in the calendar")
  seems_here(traveler, next, -1) is some(was_here) and seems_here(traveler, date, 1) == not was_here
}

// Every future is tried only for rules whose windows have at most this many days.
pub const longest_window = 5

// What really happened, and the complete records of it.
pub data World {
  days: List<Day>,
  first: Int,
  was_resident: Bool,
  ends_here: Bool,
  traveler: Traveler,
}

pub fn World.result(self, rules: Rules) -> Result { residence(rules, @days, @first, @was_resident) }

// The last day of residence before the records that no backdating can undo.
pub fn World.last_resident(self) -> Date? {
  if @was_resident and @traveler.before is :unknown { return @days[@first - 1].date }

  var dates = @traveler.homes.filter_map(home => home.to)
  if @was_resident { dates.push(@days[0].date) }
  @traveler.last_resident else dates.filter(day => day < @traveler.records.from).max()
}

pub fn World.exemption(self, rules: Rules, is_resident: [Bool]) -> (Date, Date)? {
  exemption(rules, @days, @first, is_resident, @last_resident())
}

// Every way of spending this many days after the records.
fn World.futures(self, ahead: Int) -> List<List<Day>> {
  var futures = List<List<Day>>()
  for choices in 0..1 << ahead {
    if @ends_here and choices % 2 == 0 { continue }  // The day of leaving is a day present.

    futures.push(List.filled_by(ahead, at => Day {
      date: plus(@traveler.records.to, at + 1),
      is_present: (choices >> at) % 2 == 1,
    }))
  }

  futures
}

// For each day, the first date on which any future travel reverses its status.
pub fn World.reversals(self, rules: Rules) -> List<Date?> {
  now = @result(rules).is_resident
  var soonest = List<Date?>.filled(@days.size, none)
  for ahead in reverse 1..=longest_window + 1 {
    for future in @futures(ahead) {
      later = residence(rules, @days + future, @first, @was_resident).is_resident
      for day, was in now {
        if later[day] != was { soonest[day] = plus(@traveler.records.to, ahead) }
      }
    }
  }

  soonest
}

// More than a window of days after the records, for someone who stays or leaves for good.
pub fn World.steady_future(self, stays: Bool) -> List<Day> {
  List.filled_by(@first + 1, at => Day {
    date: plus(@traveler.records.to, at + 1),
    is_present: stays or (at == 0 and @ends_here),
  })
}

// `reversals` for windows that have too many futures to try. It only tries staying for good and
// leaving for good, which small worlds show to be enough.
pub fn World.steady_reversals(self, rules: Rules) -> List<Date?> {
  now = @result(rules).is_resident
  today = @traveler.records.to
  var soonest = List<Date?>.filled(@days.size, none)
  for stays in [true, false] {
    future = @steady_future(stays)
    changes = residence(rules, @days + future, @first, @was_resident).changes
    change =
      changes.first_where(met => met.met_on > today and met.makes_resident == stays) else continue
    for at in @first..@days.size {
      is_reached = @days[at].date >= change.effective and not @days[at].has_home
      if is_reached and now[at] != stays { soonest[at] = change.met_on }
    }
  }

  soonest
}

// Every test that any future travel could meet, until no small window reaches the records.
pub fn World.future_tests(self, rules: Rules) -> List<Change> {
  var tests = List<Change>()
  for ahead in 1..=longest_window + 1 {
    for future in @futures(ahead) {
      days = @days + future
      if test_met(rules, days, days.size - 1) is some(met) { tests.push_unique(met) }
    }
  }

  tests
}

// The world in which all that these records leave unknown was spent in one way.
pub fn extreme(world: World, recorded: Traveler, assuming: Assumption) -> World {
  days = world.days.map(day => Day {
    ..day,
    is_present: match whereabouts_on(recorded, day.date) {
      :present => true
      :absent => false
      :unknown(_) => assuming is :present
    },
  })

  World {
    days,
    first: world.first,
    was_resident: if recorded.before is :unknown {
      assuming is :present
    } else {
      world.was_resident
    },
    ends_here: whereabouts_on(recorded, plus(recorded.records.to, 1)) is :present,
    traveler: recorded,
  }
}

// The first day on which residence could have begun after a whole wait.
fn first_chance(rule: ExemptionRule, if_absent: World, surely: [Bool], maybe: [Bool]) -> Int? {
  for day in residence_start(maybe, if_absent.first)..if_absent.days.size {
    if maybe[day] and is_newcomer(rule, if_absent.days, surely, if_absent.last_resident(), day) {
      return day
    }
  }

  none
}

// It's granted if both extremes grant it from the first day on which it could have begun.
pub fn expected_exemption(rules: Rules, if_absent: World, if_present: World) -> Exemption {
  rule = rules.exemption else panic("the rules have one")
  surely = if_absent.result(rules).is_resident
  maybe = if_present.result(rules).is_resident
  day = first_chance(rule, if_absent, surely, maybe) else return :not_eligible

  from = if_absent.days[max(day, if_absent.first)].date
  starts = [if_absent.exemption(rules, surely), if_present.exemption(rules, maybe)]
  if residence_start(surely, max(day, if_absent.first)) != day
      or not starts.all(dates => dates is some((start, _)) and start == from) {
    return :uncertain(from)
  }

  // It ends soonest with the earliest qualifying day and the shortest residence.
  shortest = exemption(rules, if_present.days, if_present.first, surely, if_absent.last_resident())
  longest = exemption(rules, if_absent.days, if_absent.first, maybe, if_present.last_resident())
  (some((_, earliest_end)), some((_, latest_end))) = (shortest, longest) else panic("both grant it")
  :granted(Grant { from, earliest_end, latest_end })
}

// Tries each start in turn, and follows that exemption to its end.
fn possibly_exempt(rules: Rules, if_absent: World, surely: [Bool], maybe: [Bool]) -> Set<Date> {
  rule = rules.exemption else panic("the rules have one")
  var dates = Set<Date>()
  for start in 0..if_absent.days.size {
    if not maybe[start] { continue }
    if not is_newcomer(rule, if_absent.days, surely, if_absent.last_resident(), start) { continue }

    var last_month: Int? = none
    for day in start..if_absent.days.size {
      today = if_absent.days[day]
      month = today.date.year * 12 + today.date.month
      if not maybe[day] or month > (last_month else month) { break }

      dates.add(today.date)
      if last_month is none
          and day >= if_absent.first
          and earns_residence(rules, if_absent.days, day) {
        last_month = month + rule.months
      }
    }
  }

  dates
}

// Whether an absence could be met after the presence test first could, from `start` on, and be
// backdated to before `resident_on`. Leaving for good is the later travel that favors one most.
fn could_end_first(
  rules: Rules,
  if_absent: World,
  if_present: World,
  start: Int,
  resident_on: Date,
) -> Bool {
  staying = if_present.days + if_present.steady_future(true)
  leaving = if_absent.days + if_absent.steady_future(false)
  var has_begun = false
  for day in start..leaving.size {
    if not has_begun {
      has_begun = test_met(rules, staying, day)?.makes_resident == true
    } else if test_met(rules, leaving, day) is some(met) {
      if not met.makes_resident and met.effective < resident_on { return true }
    }
  }

  false
}

// The days that an uncertain exemption covers all the same.
fn surely_exempt(
  rules: Rules,
  if_absent: World,
  if_present: World,
  surely: [Bool],
  maybe: [Bool],
) -> Span? {
  rule = rules.exemption else panic("the rules have one")
  chance = try first_chance(rule, if_absent, surely, maybe)
  if not is_newcomer(rule, if_present.days, maybe, if_present.last_resident(), chance) {
    return none
  }

  start = max(chance, if_absent.first)
  sure = start + (try surely[start..].find(true))
  from = if_absent.days[sure].date
  if maybe[start..sure].has(false) or could_end_first(rules, if_absent, if_present, start, from) {
    return none
  }

  (_, soonest_end) = if_present.exemption(rules, maybe) else panic("that extreme grants it")
  resident_days = surely[sure..].find(false) else (surely.size - sure)
  to = min(plus(from, resident_days - 1), soonest_end)
  if from <= to { Span { from, to } } else { none }
}

// The basis of each day of the records, from the two extremes.
pub fn expected_bases(rules: Rules, if_absent: World, if_present: World) -> List<Basis> {
  surely = if_absent.result(rules).is_resident
  maybe = if_present.result(rules).is_resident
  outcome = expected_exemption(rules, if_absent, if_present)
  possible = possibly_exempt(rules, if_absent, surely, maybe)
  sure = surely_exempt(rules, if_absent, if_present, surely, maybe)
  List<Basis>.filled_by(if_absent.days.size - if_absent.first, at => {
    day = if_absent.first + at
    today = if_absent.days[day].date
    if not maybe[day] { return :non_resident }
    if not surely[day] { return :uncertain }

    if if_absent.traveler.exempt_until is some(until) {
      if today > until or maybe[if_absent.first..day].has(false) { return :resident }
      return if surely[if_absent.first..day].has(false) { :may_be_exempt } else { :exempt }
    }

    match outcome {
      :granted(grant) if grant.from <= today <= grant.earliest_end => :exempt
      :granted(grant) if grant.earliest_end < today <= grant.latest_end => :may_be_exempt
      :uncertain(_) if sure is some(span) and span.has(today) => :exempt
      :uncertain(_) if possible.has(today) => :may_be_exempt
      else => :resident
    }
  })
}

// For each day of the records, the date until which a year that ended on it would be open. It tries
// every future with both extremes.
pub fn expected_open_until(rules: Rules, if_absent: World, if_present: World) -> List<Date?> {
  surely = if_absent.result(rules).is_resident
  maybe = if_present.result(rules).is_resident
  var latest = List<Date?>.filled(if_absent.days.size, none)
  for world in [if_absent, if_present] {
    for change in world.future_tests(rules) {
      for day, today in world.days {
        is_reversed = today.date >= change.effective
          and not today.has_home
          and surely[day] == maybe[day]
          and surely[day] != change.makes_resident
        if not is_reversed { continue }

        for edit date in latest[day..] { date = max(change.met_on, date else change.met_on) }
      }
    }
  }

  latest[if_absent.first..]
}
