// A slow, plain model of the rules. It goes through the days as an officer would, changing status
// when a test is met, and calls none of the real code.
import time { Date }
import ../rules { DayTest, ExemptionRule, Length, Rules }
import ../traveler { Traveler }
import ../whereabouts { Whereabouts }

pub data Day { date: Date, is_present: Bool, has_home: Bool = false }

pub data Change {
  met_on: Date,
  makes_resident: Bool,
  window_from: Date,
  count: Int,
  effective: Date,
}

// `is_resident` has an answer for each day, including those before the records.
pub data Result { is_resident: List<Bool>, changes: List<Change> }

// Whether a stretch of this length that begins on `first` includes `date`.
fn includes(length: Length, first: Date, date: Date) -> Bool {
  match length {
    :days(days) => time.days_between(first, date) < days
    :months(months) =>
      (date.year * 12 + date.month, date.day) < (first.year * 12 + first.month + months, first.day)
  }
}

fn met(rule: DayTest, days: [Day], today: Int, counts_presence: Bool) -> Change? {
  date = days[today].date
  var start = today
  while includes(rule.window, days[start - 1].date, date) { start -= 1 }

  counted = days[start..today + 1].filter(day => day.is_present == counts_presence)
  if counted.size <= rule.more_than { return none }

  effective = match rule.backdate_to {
    :first_counted_day => counted[0].date
    :window_start => days[start].date
    :day_met => date
  }

  Change {
    met_on: date,
    makes_resident: counts_presence,
    window_from: days[start].date,
    count: counted.size,
    effective,
  }
}

// The test that's met today, even if it changes nothing.
pub fn test_met(rules: Rules, days: [Day], today: Int) -> Change? {
  met(rules.presence, days, today, true) else met(rules.absence, days, today, false)
}

// The records begin at `days[first]`, after more than a window of earlier days. The tests start on
// the last of those, which can be known to be a day present even if the rest of the past is lost.
pub fn residence(rules: Rules, days: [Day], first: Int, was_resident: Bool) -> Result {
  var by_counts = List.filled(first - 1, was_resident), changes = List<Change>()
  for today in first - 1..days.size {
    by_counts.push(by_counts[today - 1])
    if test_met(rules, days, today) is some(found) and found.makes_resident != by_counts[today] {
      if today >= first { changes.push(found) }
      for day in 0..=today {
        if days[day].date >= found.effective { by_counts[day] = found.makes_resident }
      }
    }
  }

  Result {
    is_resident: List.filled_by(days.size, day => by_counts[day] or days[day].has_home),
    changes,
  }
}

// Whether a residence that began on `days[start]` would follow a long enough time without any.
// `last_resident` is from before the records.
pub fn is_newcomer(
  rule: ExemptionRule,
  days: [Day],
  is_resident: [Bool],
  last_resident: Date?,
  start: Int,
) -> Bool {
  latest = is_resident[..start].find_last_where(was_resident => was_resident)
  [latest.map(at => days[at].date), last_resident].all(last => {
    away_from = (last else return true).plus_days(1) else panic("that's in the calendar")
    not includes(rule.non_resident_for, away_from, days[start].date)
  })
}

// The first day of the residence that includes `day`, or `day` itself if none does.
pub fn residence_start(is_resident: [Bool], day: Int) -> Int {
  var start = day
  while start > 0 and is_resident[start] and is_resident[start - 1] { start -= 1 }
  start
}

// Whether an exemption's months could be counted from this day.
pub fn earns_residence(rules: Rules, days: [Day], day: Int) -> Bool {
  days[day].has_home or met(rules.presence, days, day, true) is not none
}

// The exemption's first and last days.
pub fn exemption(
  rules: Rules,
  days: [Day],
  first: Int,
  is_resident: [Bool],
  last_resident: Date?,
) -> (Date, Date)? {
  rule = try rules.exemption
  for start in first..days.size {
    if not is_resident[start] { continue }
    began = if start == first { residence_start(is_resident, first) } else { start }
    if not is_newcomer(rule, days, is_resident, last_resident, began) { continue }

    var qualified = start
    while not earns_residence(rules, days, qualified) { qualified += 1 }

    last_month = days[qualified].date.year * 12 + days[qualified].date.month + rule.months
    var last = days[start].date, day = start + 1
    loop {
      next = last.plus_days(1) else panic("that's in the calendar")
      has_left = day < days.size and not is_resident[day]
      if has_left or next.year * 12 + next.month > last_month { return (days[start].date, last) }
      last = next
      day += 1
    }
  }

  none
}

// The last `exempt_until` that's accepted for records that begin on `from`.
pub fn latest_exempt_until(rules: Rules, from: Date) -> Date {
  rule = rules.exemption else panic("the rules have one")
  qualified = match rules.presence.window {
    :days(days) => from.plus_days(days).map(day => day.year_month())
    :months(months) => from.year_month().plus_months(months)
  }

  last_month = qualified?.plus_months(rule.months) else panic("that's in the calendar")
  last_month.last_day()
}

// Whether `last_resident` is too recent for the traveler to be assessed.
pub fn is_too_recent(rules: Rules, traveler: Traveler) -> Bool {
  last = traveler.last_resident else return false
  eve = traveler.records.from.plus_days(-1) else panic("that's in the calendar")
  includes(rules.absence.window, last, eve)
    and traveler.homes.all(home => last < home.from or (home.to is some(to) and to < last))
    and rules.absence.backdate_to is :first_counted_day | :window_start
}

fn is_unrecorded(traveler: Traveler, date: Date) -> Bool {
  if date < traveler.records.from { return traveler.before is :unknown }
  date > traveler.records.to or traveler.missing_records.any(span => span.from <= date <= span.to)
}

// Whether the nearest evidence puts the traveler in the country on `date`. It searches later days
// if `step` is 1, and earlier ones if it's -1, as far as any missing records.
fn seems_here(traveler: Traveler, date: Date, step: Int) -> Bool? {
  var other = date
  loop {
    other = other.plus_days(step) else panic("that's in the calendar")
    if is_unrecorded(traveler, other) { return none }
    if other < traveler.records.from { return traveler.before is :resident }

    arrivals = traveler.arrivals.count(day => day == other)
    departures = traveler.departures.count(day => day == other)
    if arrivals != departures { return (arrivals > departures) == (other < date) }
  }
}

// What the records say of any date, even one that's before or after them.
pub fn whereabouts_on(traveler: Traveler, date: Date) -> Whereabouts {
  if date < traveler.records.from and traveler.before is not :unknown {
    return if traveler.before is :resident { :present } else { :absent }
  }

  if traveler.arrivals.has(date) or traveler.departures.has(date) { return :present }

  earlier = seems_here(traveler, date, -1)
  later = seems_here(traveler, date, 1)
  if is_unrecorded(traveler, date) {
    return if earlier == true or later == true { :present } else { :unknown(:incomplete_records) }
  }

  if earlier == true and later == false { return :unknown(:missing_departure) }
  if earlier == false and later == true { return :unknown(:missing_arrival) }

  is_here = earlier else later else return :unknown(:no_evidence)
  if is_here { :present } else { :absent }
}

// Whether the date's night is between crossings that don't alternate, or before a first one that
// contradicts `before`, with no missing records to hold the lost one.
pub fn is_night_in_gap(traveler: Traveler, date: Date) -> Bool {
  next = date.plus_days(1) else panic("that's in the calendar")
  seems_here(traveler, next, -1) is some(was_here) and seems_here(traveler, date, 1) == not was_here
}
