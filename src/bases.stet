// How each day is taxed: its status, and for a resident day, whether an exemption covers it.
import ./exemption { Exemption, Grant, History }
import ./readings { Status }
import ./rules { ExemptionRule }
import ./specs/taxpayer { Taxpayer }
import ./traveler { Traveler }

pub type Basis = outside_records | non_resident | uncertain | resident | exempt | may_be_exempt

// The status of a day that has this basis.
pub spec fn Basis.status(self) -> Status? {
  match self {
    :outside_records => none
    :non_resident => :non_resident
    :uncertain => :uncertain
    :resident | :exempt | :may_be_exempt => :resident
  }
}

// Whether each day from `first` on has a basis that goes with its status.
pub spec fn agree_with(bases: [Basis], statuses: [Status], first: Int) -> Bool {
  bases.size == statuses.size and every day, basis in bases {
    basis.status() == if day < first { none } else { statuses[day] }
  }
}

// Whether each resident day is as exempt as the rules say.
pub spec fn follow_exemption(
  bases: [Basis],
  taxpayer: Taxpayer,
  rule: ExemptionRule?,
  outcome: Exemption?,
) -> Bool {
  opaque

  every day, basis in bases {
    if basis.status() == :resident { basis == taxpayer.basis(rule, outcome, day) }
  }
}

// Whether an exemption covers a day, supposing that the day is resident.
type Cover = covered | in_doubt | uncovered

// The basis of each day until the records end.
pub fn bases(
  rule: ExemptionRule?,
  outcome: Exemption?,
  traveler: Traveler,
  history: History,
) -> List<Basis> {
  proved require traveler.has_consistent_past()
  proved require history.timeline.day(traveler.records.from) == history.timeline.first

  claim agree_with(result, history.statuses, history.timeline.first)
  claim follow_exemption(result, history.taxpayer(traveler), rule, outcome)

  History { timeline, statuses, .. } = history
  covers = match (rule, outcome) {
    (_, some(:granted(grant))) => covers_of(grant, history)
    (_, some(:granted_before(until))) => covers_of(history.running_grant(until), history)
    (some(terms), some(:uncertain(_))) => uncertain_covers(terms, traveler, history)
    else => List.filled(timeline.end, Cover.uncovered)
  }

  List<Basis>.filled_by(timeline.end, day => {
    if day < timeline.first { :outside_records } else { basis_of(statuses[day], covers[day]) }
  })
}

fn covers_of(grant: Grant, history: History) -> List<Cover> {
  timeline = history.timeline
  first = timeline.day(grant.from)
  last_sure = timeline.day(grant.earliest_end)
  last = timeline.day(grant.latest_end)
  List<Cover>.filled_by(timeline.end, day => {
    if first <= day <= last_sure { return :covered }
    if first <= day <= last { :in_doubt } else { :uncovered }
  })
}

fn uncertain_covers(rule: ExemptionRule, traveler: Traveler, history: History) -> List<Cover> {
  proved require traveler.has_consistent_past()
  proved require history.timeline.day(traveler.records.from) == history.timeline.first

  must_be = history.must_be_exempt(rule, traveler)
  could_be = history.could_be_exempt(rule, traveler)
  List<Cover>.filled_by(history.timeline.end, day => {
    if must_be[day] { return :covered }
    if could_be[day] { :in_doubt } else { :uncovered }
  })
}

table basis_of(status: Status, cover: Cover) -> Basis {
  :non_resident | _          => :non_resident
  :uncertain    | _          => :uncertain
  :resident     | :covered   => :exempt
  :resident     | :in_doubt  => :may_be_exempt
  :resident     | :uncovered => :resident
}
