// How each day is taxed: its status, and for a resident day, whether an exemption covers it.
import time { Date }
import ./exemption { Exemption, Grant }
import ./history { History }
import ./newcomers { first_chance, has_sure_wait, is_newcomer, last_known_residence, later_of }
import ./readings { Readings, Status }
import ./rules { ExemptionRule }
import ./specs/taxpayer { Taxpayer, could_begin_and_end }
import ./traveler { Traveler }

pub type Basis = outside_records | non_resident | uncertain | resident | exempt | may_be_exempt

// The status of a day that has this basis.
pub spec fn Basis.status(self) -> Status? {
  match self {
    :outside_records => none
    :non_resident => :non_resident
    :uncertain => :uncertain
    :resident | :exempt | :may_be_exempt => :resident
  }
}

// Whether each day from `first` on has a basis that goes with its status.
pub spec fn agree_with(bases: [Basis], statuses: [Status], first: Int) -> Bool {
  bases.size == statuses.size and every day, basis in bases {
    basis.status() == if day < first { none } else { statuses[day] }
  }
}

// Whether each resident day is as exempt as the rules say.
pub spec fn follow_exemption(
  bases: [Basis],
  taxpayer: Taxpayer,
  rule: ExemptionRule?,
  outcome: Exemption?,
) -> Bool {
  opaque

  every day, basis in bases {
    if basis.status() == :resident { basis == taxpayer.basis(rule, outcome, day) }
  }
}

// Whether an exemption covers a day, supposing that the day is resident.
type Cover = covered | in_doubt | uncovered

// The basis of each day until the records end.
pub fn bases(
  rule: ExemptionRule?,
  outcome: Exemption?,
  traveler: Traveler,
  history: History,
) -> List<Basis> {
  proved require traveler.has_consistent_past()
  proved require history.timeline.day(traveler.records.from) == history.timeline.first

  claim agree_with(result, history.statuses, history.timeline.first)
  claim follow_exemption(result, history.taxpayer(traveler), rule, outcome)

  History { timeline, statuses, .. } = history
  covers = match (rule, outcome) {
    (_, some(:granted(grant))) => covers_of(grant, history)
    (_, some(:granted_before(until))) => covers_of(running_grant(history, until), history)
    (some(terms), some(:uncertain(_))) => uncertain_covers(terms, traveler, history)
    else => List.filled(timeline.end, Cover.uncovered)
  }

  List<Basis>.filled_by(timeline.end, day => {
    if day < timeline.first { :outside_records } else { basis_of(statuses[day], covers[day]) }
  })
}

fn covers_of(grant: Grant, history: History) -> List<Cover> {
  timeline = history.timeline
  first = timeline.day(grant.from)
  last_sure = timeline.day(grant.earliest_end)
  last = timeline.day(grant.latest_end)
  List<Cover>.filled_by(timeline.end, day => {
    if first <= day <= last_sure { return :covered }
    if first <= day <= last { :in_doubt } else { :uncovered }
  })
}

fn uncertain_covers(rule: ExemptionRule, traveler: Traveler, history: History) -> List<Cover> {
  proved require traveler.has_consistent_past()
  proved require history.timeline.day(traveler.records.from) == history.timeline.first

  must_be = must_be_exempt(history, rule, traveler)
  could_be = could_be_exempt(history, rule, traveler)
  List<Cover>.filled_by(history.timeline.end, day => {
    if must_be[day] { return :covered }
    if could_be[day] { :in_doubt } else { :uncovered }
  })
}

table basis_of(status: Status, cover: Cover) -> Basis {
  :non_resident | _          => :non_resident
  :uncertain    | _          => :uncertain
  :resident     | :covered   => :exempt
  :resident     | :in_doubt  => :may_be_exempt
  :resident     | :uncovered => :resident
}

// What the records have of an exemption that began before them, and runs out on `until`. An end on
// their eve means that they have none of it.
fn running_grant(history: History, until: Date) -> Grant {
  start = history.timeline.first
  may_end = history.statuses[start..].find_where(status => status is not :resident)
  must_end = history.statuses[start..].find_where(status => status is :non_resident)
  Grant {
    from: history.timeline.date(start),
    earliest_end: history.cut_short(until, start, may_end),
    latest_end: history.cut_short(until, start, must_end),
  }
}

// For each day, whether it could be in an exemption that began on any day that could be resident
// after a whole wait.
fn could_be_exempt(history: History, rule: ExemptionRule, traveler: Traveler) -> List<Bool> {
  proved require traveler.has_consistent_past()
  proved require history.timeline.day(traveler.records.from) == history.timeline.first

  spec taxpayer = history.taxpayer(traveler)
  spec applicant = taxpayer.applicant(rule)

  claim result.size == history.timeline.end
  claim every day, could_be in result { could_be == taxpayer.could_be_exempt(rule, day) }

  History { timeline, statuses, readings, .. } = history
  var last_surely_resident = last_known_residence(traveler, timeline)

  // The one that could have begun last would also end last, so it's the only one to follow.
  var has_begun = false, earned_on: Date? = none, days = List<Bool>()
  spec var start = 0
  for day, status in statuses {
    invariant applicant.was_last_resident(last_surely_resident, day)
    invariant if has_begun { taxpayer.may_run(rule, start, day - 1) }
    invariant every other in 0..day {
      if taxpayer.may_run(rule, other, day - 1) { has_begun and other <= start }
    }

    invariant 0 <= start <= day and taxpayer.is_first_earned(earned_on, start, day)
    invariant every done, could_be in days { could_be == taxpayer.could_be_exempt(rule, done) }

    date = timeline.date(day)
    if status is :non_resident {
      has_begun = false
    } else if is_newcomer(rule, last_surely_resident, date) {
      has_begun = true
      earned_on = none
      spec start = day
    }

    if earned_on is none
        and day >= timeline.first
        and history.earns_residence(readings.if_absent, day) {
      earned_on = date
    }

    days.push(has_begun and not has_run_out(rule, earned_on, date))
    if status is :resident { last_surely_resident = later_of(date, last_surely_resident) }
  }

  days
}

// Whether the months are over by `date`, if they've begun to count.
fn has_run_out(rule: ExemptionRule, earned_on: Date?, date: Date) -> Bool {
  earned_on is some(earned) and earned.year_month().months_until(date.year_month()) > rule.months
}

// For each day, whether an uncertain exemption covers it, whichever day that began on.
fn must_be_exempt(history: History, rule: ExemptionRule, traveler: Traveler) -> List<Bool> {
  proved require traveler.has_consistent_past()
  proved require history.timeline.day(traveler.records.from) == history.timeline.first

  spec taxpayer = history.taxpayer(traveler)

  claim result.size == history.timeline.end
  claim every day, must_be in result { must_be == taxpayer.must_be_exempt(rule, day) }

  History { timeline, readings, .. } = history
  no_days = List.filled(timeline.end, false)
  chance = first_chance(history, rule, traveler) else return no_days
  if not has_sure_wait(history, rule, chance) { return no_days }

  start = max(chance.day, timeline.first)
  sure_from = history.next_other_than(:uncertain, start)
  sure_until = history.next_other_than(:resident, sure_from)
  if could_end_before(readings, start, sure_from) { return no_days }

  // The months run out soonest if all the unknown days were spent here.
  earned_on = history.first_earned(readings.if_present, start)
  List.filled_by(timeline.end, day => {
    sure_from <= day < sure_until and not has_run_out(rule, earned_on, timeline.date(day))
  })
}

// Whether a residence from `start` on could be over before `day`, even by later travel.
fn could_end_before(readings: Readings, start: Size, day: Size) -> Bool {
  claim result == could_begin_and_end(readings.if_present, readings.if_absent, start, day)

  days_to_meet =
    readings.if_present.verdicts[start..].find_where(verdict => verdict?.kind == :presence)
  first_met = start + (days_to_meet else return false)
  readings.if_absent.verdicts[first_met + 1..].any(verdict => {
    verdict is some(met) and met.kind is :absence and met.outcome.effective < day
  })
}
