// Compares assessments as at a date with ordinary ones, on generated travel.
import time { Date }
import ./report { report }
import ./residence { Assessment, assess, assess_as_at }
import ./rules { Rules }
import ./testing/answers { assess_unless_too_recent, opening_on, status_on }
import ./testing/losses { Loss, trimmed }
import ./testing/model
import ./testing/samples { plus, with_tax_years }
import ./testing/worlds { LongRules, Past, SmallDay, SmallRules, Start, Stay, small_days }
import ./traveler { Contradiction, Home, Traveler }
import ./whereabouts { Gap }

// As at the last day of `earlier`, `whole` has to get the answer or the refusal that `earlier`
// does.
fn expect_same_answer(rules: Rules, whole: Traveler, earlier: Traveler) {
  date = earlier.records.to
  ordinary = assess(rules, earlier) catch Contradiction(reason) {
    expect assess_as_at(rules, whole, date) fails Contradiction(given) and given == reason
    return
  }

  assessment = assess_as_at(rules, whole, date)
  expect assessment == Assessment { ..ordinary, as_at: date }
  expect report(rules, assessment) == "As at {date}\n\n{report(rules, ordinary)}"
}

test "as at any day, the answer is the one that was given on that day" (
  small: SmallRules,
  past: Past,
  days: [SmallDay; small_days],
) {
  whole = worlds.small_world(past, days).traveler
  for count in 1..=days.size {
    earlier = worlds.small_world(past, days[..count]).traveler
    expect_same_answer(with_tax_years(small.rules()), whole, earlier)
  }
}

test "with lost records, it's the trimmed file's answer, unless that night is in a gap" (
  small: SmallRules,
  past: Past,
  days: [SmallDay; small_days],
  losses: [Loss; 3],
) {
  var whole = worlds.small_world(past, days).traveler
  for loss in losses { loss.apply(edit whole) }
  for date in whole.records.from.through(whole.records.to) {
    if model.is_night_in_gap(whole, date) { continue }
    expect_same_answer(with_tax_years(small.rules()), whole, trimmed(whole, date))
  }
}

// A home that begins on or just before the records' last day. It has no end if it has no `nights`.
data LateHome { days_later: Int where -40 <= it <= 0, nights: Nights? }
type Nights = Int where 0 <= it <= 80

test "as at the last day, the answer is the ordinary one, even with lost records or lasting homes" (
  long: LongRules,
  past: Past,
  start: Start,
  stays: [Stay; 8],
  homes: [LateHome; 2],
  losses: [Loss; 3],
) {
  rules = with_tax_years(long.rules())
  var facts = worlds.long_world(past, start, stays).traveler
  for home in homes {
    from = plus(facts.records.to, home.days_later)
    facts.homes.push(Home { from, to: home.nights.map(nights => plus(from, nights)) })
    expect_same_answer(rules, facts, facts)
  }

  for loss in losses {
    loss.apply(edit facts)
    expect_same_answer(rules, facts, facts)
  }
}

// Which crossing the assessment lists as missing on the day, if any.
fn lost_crossing_on(assessment: Assessment, day: Date) -> Gap? {
  gap = try assessment.unknown_days.first_where(unknown => unknown.span.has(day))?.gap
  if gap is :missing_arrival | :missing_departure { gap } else { none }
}

test "as at any day, nothing is sure that the whole file doubts or contradicts" (
  small: SmallRules,
  past: Past,
  days: [SmallDay; small_days],
  losses: [Loss; 3],
) {
  var whole = worlds.small_world(past, days).traveler
  for loss in losses {
    loss.apply(edit whole)
    ordinary = assess_unless_too_recent(small.rules(), whole) else continue
    for date in whole.records.from.through(whole.records.to) {
      earlier = assess_as_at(small.rules(), whole, date)
      for day in whole.records.from.through(date) {
        expect lost_crossing_on(earlier, day) == lost_crossing_on(ordinary, day)
        if status_on(earlier, day) is not :uncertain and opening_on(earlier, day) is none {
          expect status_on(earlier, day) == status_on(ordinary, day)
        }
      }
    }
  }
}
