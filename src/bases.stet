// How each day is taxed: its status, and for a resident day, whether an exemption covers it.
import time { Date }
import ./exemption { Exemption }
import ./history { History }
import ./newcomers { first_chance, has_sure_wait, is_newcomer, last_known_residence, later_of }
import ./readings { Readings, Status }
import ./rules { ExemptionRule, months_between }
import ./runs { Run }
import ./specs/taxpayer { Taxpayer, could_begin_and_end }
import ./timeline { Timeline }
import ./traveler { Traveler }

// `outside_records` is for any day that isn't assessed, so it includes those after an as-at date.
pub type Basis = outside_records | non_resident | uncertain | resident | exempt | may_be_exempt

// The status of a day that has this basis.
pub spec fn Basis.status(self) -> Status? {
  match self {
    :outside_records => none
    :non_resident => :non_resident
    :uncertain => :uncertain
    :resident | :exempt | :may_be_exempt => :resident
  }
}

// Whether each day from `first` on has a basis that goes with its status.
pub spec fn agree_with(bases: [Basis], statuses: [Status], first: Int) -> Bool {
  bases.size == statuses.size and every day, basis in bases {
    basis.status() == if day < first { none } else { statuses[day] }
  }
}

// Whether each resident day is as exempt as the rules say.
pub spec fn follow_exemption(
  bases: [Basis],
  taxpayer: Taxpayer,
  rule: ExemptionRule?,
  outcome: Exemption?,
) -> Bool {
  opaque

  every day, basis in bases {
    if basis.status() == :resident { basis == taxpayer.basis(rule, outcome, day) }
  }
}

// Whether an exemption covers a day, supposing that the day is resident.
type Cover = covered | in_doubt | uncovered

// The basis of each day of the timeline, through the last one that's assessed.
pub fn bases(
  rule: ExemptionRule?,
  outcome: Exemption?,
  traveler: Traveler,
  history: History,
) -> List<Basis> {
  proved require traveler.has_consistent_past()
  proved require history.timeline.day(traveler.records.from) == history.timeline.first

  claim agree_with(result, history.statuses, history.timeline.first)
  claim follow_exemption(result, history.taxpayer(traveler), rule, outcome)

  History { timeline, statuses, .. } = history
  covers = match (rule, outcome) {
    (_, some(:granted(grant))) =>
      dated_covers(timeline, timeline.day(grant.from), (grant.earliest_end, grant.latest_end))
    (_, some(:granted_before(until))) =>
      dated_covers(timeline, timeline.first, history.ends(timeline.first, until, until))
    (some(terms), some(:uncertain(_))) => uncertain_covers(history, terms, traveler)
    else => List.filled(timeline.end, Cover.uncovered)
  }

  List<Basis>.filled_by(timeline.end, day => {
    if day < timeline.first { :outside_records } else { basis_of(statuses[day], covers[day]) }
  })
}

table basis_of(status: Status, cover: Cover) -> Basis {
  :non_resident | _          => :non_resident
  :uncertain    | _          => :uncertain
  :resident     | :covered   => :exempt
  :resident     | :in_doubt  => :may_be_exempt
  :resident     | :uncovered => :resident
}

// Each day's cover by an exemption that begins on `first`, and has these earliest and latest ends.
fn dated_covers(timeline: Timeline, first: Int, ends: (Date, Date)) -> List<Cover> {
  last_sure = timeline.day(ends.0)
  last = timeline.day(ends.1)
  List<Cover>.filled_by(timeline.end, day => {
    if first <= day <= last_sure { return :covered }
    if first <= day <= last { :in_doubt } else { :uncovered }
  })
}

fn uncertain_covers(history: History, rule: ExemptionRule, traveler: Traveler) -> List<Cover> {
  proved require traveler.has_consistent_past()
  proved require history.timeline.day(traveler.records.from) == history.timeline.first

  var covers = possible_covers(history, rule, traveler)
  sure = surely_covered(history, rule, traveler) else return covers
  for day in sure.first..sure.end { covers[day] = :covered }
  covers
}

// Puts each day in doubt that an exemption could cover, if it began on any day that could be
// resident after a whole wait.
fn possible_covers(history: History, rule: ExemptionRule, traveler: Traveler) -> List<Cover> {
  proved require traveler.has_consistent_past()
  proved require history.timeline.day(traveler.records.from) == history.timeline.first

  spec taxpayer = history.taxpayer(traveler)
  spec applicant = taxpayer.applicant(rule)

  claim result.size == history.timeline.end
  claim every day, cover in result {
    cover is not :covered and (cover is :in_doubt) == taxpayer.could_be_exempt(rule, day)
  }

  History { timeline, statuses, readings, .. } = history
  var last_surely_resident = last_known_residence(traveler, timeline)

  // The one that could have begun last would also end last, so it's the only one to follow.
  var has_begun = false, runs_out: Int? = none, covers = List<Cover>()
  spec var start = 0
  spec var earned_on: Date? = none
  for day, status in statuses {
    invariant applicant.was_last_resident(last_surely_resident, day)
    invariant if has_begun { taxpayer.may_run(rule, start, day - 1) }
    invariant every other in 0..day {
      if taxpayer.may_run(rule, other, day - 1) { has_begun and other <= start }
    }

    invariant 0 <= start <= day and taxpayer.is_first_earned(earned_on, start, day)
    invariant (earned_on is none) == (runs_out is none)
    invariant if earned_on is some(earned) and runs_out is some(end) {
      is_after_months(timeline, rule, earned, end)
    }

    invariant every done, cover in covers {
      cover is not :covered and (cover is :in_doubt) == taxpayer.could_be_exempt(rule, done)
    }

    date = timeline.date(day)
    if status is :non_resident {
      has_begun = false
    } else if is_newcomer(rule, last_surely_resident, date) {
      has_begun = true
      runs_out = none
      spec earned_on = none
      spec start = day
    }

    if runs_out is none
        and day >= timeline.first
        and history.earns_residence(readings.if_absent, day) {
      runs_out = day_after_months(timeline, rule, date)
      spec earned_on = date
    }

    has_run_out = runs_out is some(end) and day >= end
    covers.push(if has_begun and not has_run_out { :in_doubt } else { :uncovered })
    if status is :resident { last_surely_resident = later_of(date, last_surely_resident) }
  }

  covers
}

// The days that an uncertain exemption covers whichever day it began on, if there are any.
fn surely_covered(history: History, rule: ExemptionRule, traveler: Traveler) -> Run? {
  proved require traveler.has_consistent_past()
  proved require history.timeline.day(traveler.records.from) == history.timeline.first

  spec taxpayer = history.taxpayer(traveler)

  claim every day in 0..history.timeline.end {
    (result is some(sure) and sure.first <= day < sure.end) == taxpayer.must_be_exempt(rule, day)
  }

  History { timeline, readings, .. } = history
  chance = try first_chance(history, rule, traveler)
  if not has_sure_wait(history, rule, chance) { return none }

  start = max(chance.day, timeline.first)
  first = history.next_other_than(:uncertain, start)
  if could_end_before(readings, start, first) { return none }

  // The months run out soonest if all the unknown days were spent here.
  var end: Int = history.next_other_than(:resident, first)
  if history.first_earned(readings.if_present, start) is some(earned) {
    end = min(end, day_after_months(timeline, rule, earned))
  }

  if first < end { Run { first, end } } else { none }
}

// Whether a residence from `start` on could be over before `day`, even by later travel.
fn could_end_before(readings: Readings, start: Size, day: Size) -> Bool {
  claim result == could_begin_and_end(readings.if_present, readings.if_absent, start, day)

  days_to_meet =
    readings.if_present.verdicts[start..].find_where(verdict => verdict?.kind == :presence)
  first_met = start + (days_to_meet else return false)
  readings.if_absent.verdicts[first_met + 1..].any(verdict => {
    verdict is some(met) and met.kind is :absence and met.outcome.effective < day
  })
}

// Whether months that are counted from `earned` include just the assessed days before `end`.
spec fn is_after_months(timeline: Timeline, rule: ExemptionRule, earned: Date, end: Int) -> Bool {
  every day in 0..timeline.end {
    (day < end) == (months_between(earned, timeline.date(day)) <= rule.months)
  }
}

// Months that outlast the calendar last for all the assessed days.
fn day_after_months(timeline: Timeline, rule: ExemptionRule, earned: Date) -> Int {
  claim is_after_months(timeline, rule, earned, result)

  last = rule.last_day(earned) else return timeline.end
  timeline.day(last) + 1
}
