// The one-time exemption for someone who becomes resident after a long time as a non-resident.
import time { Date }
import ./history { History }
import ./newcomers { first_chance, has_sure_wait, is_newcomer }
import ./readings { Reading }
import ./rules { ExemptionRule }
import ./timeline { BeyondCalendar }
import ./traveler { Traveler }

// There's room for only one grant, however many times the traveler becomes resident.
pub type Exemption =
  | granted(Grant)
  | uncertain(earliest_start: Date)  // Missing records decide whether it began, or when.
  | granted_before(until: Date)      // It was running when the records begin, and may end sooner.
  | already_used
  | not_eligible

// The two last days differ if missing records could move the end. One that's after the assessed
// days supposes that residence continues until then.
pub data Grant {
  from: Date,
  earliest_end: Date,
  latest_end: Date,
  may_be_withdrawn: Bool = false,  // If this is false, later travel can only move the dates.
}

// Whether an exemption that's earned on `date`, or before it, ends by the year 9999.
pub spec fn expires_in_calendar(rule: ExemptionRule, date: Date) -> Bool {
  date.year * 12 + date.month + rule.months <= 9999 * 12 + 12
}

// Whether this only tells of an exemption from before the records, with the officer's date for it.
pub spec fn Exemption.is_earlier_one(self, exempt_until: Date?) -> Bool {
  match exempt_until {
    some(until) => self == :granted_before(until)
    none => self is :already_used
  }
}

pub fn exemption(rule: ExemptionRule, traveler: Traveler, history: History) -> Exemption {
  proved require traveler.has_consistent_past()
  proved require history.timeline.day(traveler.records.from) == history.timeline.first

  spec applicant = history.taxpayer(traveler).applicant(rule)

  claim if expires_in_calendar(rule, history.timeline.date(history.timeline.end - 1)) { succeeds }

  // The wait runs from the latest earlier residence.
  claim if succeeds and not traveler.had_exemption { applicant.is_due(result) }

  // Nobody gets it a second time.
  claim if traveler.had_exemption { succeeds and result.is_earlier_one(traveler.exempt_until) }

  // Nor is anyone wrongly told that they've had it.
  claim if succeeds and result is :already_used | :granted_before(_) { traveler.had_exemption }

  // It covers only days of residence.
  claim if succeeds and result is :granted(given) {
    every day in history.timeline.first..history.timeline.end {
      if history.timeline.day(given.from) <= day <= history.timeline.day(given.earliest_end) {
        history.statuses[day] is :resident
      }
    }
  }

  if traveler.exempt_until is some(until) { return :granted_before(until) }
  if traveler.had_exemption { return :already_used }

  chance = first_chance(history, rule, traveler) else return :not_eligible
  start = max(chance.day, history.timeline.first)
  if has_sure_wait(history, rule, chance)
      and history.statuses[chance.day..start + 1].all(status => status is :resident) {
    return :granted(grant(history, rule, start, chance.last_maybe_resident))
  }

  // If it may have been granted here, no later arrival is sure of it either.
  :uncertain(history.timeline.date(start))
}

// The exemption for a residence whose first assessed day is surely `start`.
fn grant(history: History, rule: ExemptionRule, start: Size, last_resident: Date?) -> Grant {
  require start < history.statuses.size, history.statuses[start] is :resident

  claim if expires_in_calendar(rule, history.timeline.date(history.timeline.end - 1)) { succeeds }
  claim if succeeds { history.timeline.day(result.from) == start }
  claim if succeeds {
    every day in start..history.statuses.size {
      if day <= history.timeline.day(result.earliest_end) { history.statuses[day] is :resident }
    }
  }

  // More days present would meet the test sooner, but could also make the residence last longer.
  earliest_expiry = expiry(history, rule, history.readings.if_present, start)
  latest_expiry = expiry(history, rule, history.readings.if_absent, start)
  (earliest_end, latest_end) = history.ends(start, earliest_expiry, latest_expiry)
  Grant {
    from: history.timeline.date(start),
    earliest_end,
    latest_end,
    may_be_withdrawn: may_withdraw(history, rule, start, last_resident),
  }
}

// Whether later travel could undo the residence that begins on `start`, or add an earlier one that
// gets no exemption.
fn may_withdraw(history: History, rule: ExemptionRule, start: Size, last_resident: Date?) -> Bool {
  History { timeline, openings, .. } = history
  if openings[start] is not none { return true }

  first_open = openings[..start].find_where(opening => opening is not none) else return false
  first_open < timeline.first or not is_newcomer(rule, last_resident, timeline.date(first_open))
}

// The last day of the exemption's last month, which is counted without backdating.
fn expiry(history: History, rule: ExemptionRule, reading: Reading, start: Size) -> Date {
  claim if expires_in_calendar(rule, history.timeline.date(history.timeline.end - 1)) { succeeds }

  earned = history.first_earned(reading, start) else panic(
    "a residence begins with a home, or with a test that's met on or after its first day"
  )
  rule.last_day(earned) else fail BeyondCalendar {}
}
