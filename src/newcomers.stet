// Finds when a traveler could have become resident after a whole wait, which is the time as a
// non-resident that the exemption needs.
import time { Date }
import ./history { History }
import ./rules { ExemptionRule }
import ./timeline { Timeline }
import ./traveler { Traveler }

// A day on which residence may have begun after a whole wait.
pub data Chance { day: Size, last_maybe_resident: Date? }

pub fn first_chance(history: History, rule: ExemptionRule, traveler: Traveler) -> Chance? {
  proved require traveler.has_consistent_past()
  proved require history.timeline.day(traveler.records.from) == history.timeline.first

  spec applicant = history.taxpayer(traveler).applicant(rule)

  claim applicant.has_no_chance_before(result?.day else history.timeline.end)
  claim if result is some(chance) {
    applicant.may_qualify(chance.day)
      and applicant.may_last_have_been_resident(chance.last_maybe_resident, chance.day)
  }

  History { timeline, statuses, .. } = history
  var last_surely_resident = last_known_residence(traveler, timeline)

  // An unknown past could hide a home on any of its days, which no backdating would undo.
  eve = timeline.date(timeline.first - 1)
  var last_maybe_resident = if traveler.before is :unknown { eve } else { last_surely_resident }

  // Backdating can begin or end a residence before the records. One that's over by then wasn't
  // exempt, as `had_exemption` is false.
  first_candidate =
    statuses[..timeline.first + 1].find_last_where(status => status is :non_resident) else 0
  for day, status in statuses {
    invariant applicant.was_last_resident(last_surely_resident, day)
    invariant applicant.has_no_chance_before(day)

    // This is what tells a sure wait from one that's in doubt.
    invariant applicant.may_last_have_been_resident(last_maybe_resident, day)

    if status is :non_resident { continue }

    date = timeline.date(day)
    if day >= first_candidate and is_newcomer(rule, last_surely_resident, date) {
      return Chance { day, last_maybe_resident }
    }

    last_maybe_resident = later_of(date, last_maybe_resident)
    if status is :resident { last_surely_resident = later_of(date, last_surely_resident) }
  }

  none
}

pub fn has_sure_wait(history: History, rule: ExemptionRule, chance: Chance) -> Bool {
  is_newcomer(rule, chance.last_maybe_resident, history.timeline.date(chance.day))
}

// The last day that was resident, by the officer's facts alone.
pub fn last_known_residence(traveler: Traveler, timeline: Timeline) -> Date? {
  last_stated = traveler.last_stated_residence()
  if traveler.before is :resident { later_of(timeline.date(0), last_stated) } else { last_stated }
}

pub fn later_of(date: Date, other: Date?) -> Date { max(date, other else date) }

// Whether residence that begins on `date` follows a long enough time without it.
pub fn is_newcomer(rule: ExemptionRule, last_resident: Date?, date: Date) -> Bool {
  last = last_resident else return true
  rule.non_resident_for.before(date) is some(since) and last < since
}
