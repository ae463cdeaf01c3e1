// Specifies which resident days are exempt. Nothing here runs: the claims of `bases` and
// `assess_as_at` are written in these terms.
import time { Date }
import ../bases { Basis }
import ../exemption { Exemption }
import ../readings { Reading, Status, is_reaching }
import ../rules { ExemptionRule, months_between }
import ../timeline { Timeline }
import ../traveler { Traveler }
import ./applicant { Applicant }

pub spec data Taxpayer {
  traveler: Traveler,
  timeline: Timeline,
  statuses: [Status],
  has_home: [Bool],
  if_absent: Reading,
  if_present: Reading,
}

pub spec fn Taxpayer.applicant(self, rule: ExemptionRule) -> Applicant {
  Applicant {
    wait: rule.non_resident_for,
    traveler: @traveler,
    timeline: @timeline,
    statuses: @statuses,
  }
}

// Whether an exemption that began on `start` has months left on `day`. They're counted from its
// first assessed day that has a home, or meets the presence test.
pub spec fn Taxpayer.has_months_left(
  self,
  reading: Reading,
  months: Int,
  start: Int,
  day: Int,
) -> Bool {
  0 <= day < @timeline.end and every earned in max(start, @timeline.first)..=day {
    if @earns_residence(reading, earned) {
      months_between(@timeline.date(earned), @timeline.date(day)) <= months
    }
  }
}

pub spec fn Taxpayer.earns_residence(self, reading: Reading, day: Int) -> Bool {
  @has_home.get(day) == true
    or (reading.verdicts.get(day) is some(some(verdict)) and verdict.kind is :presence)
}

// Whether `first` is the first day that the months could be counted from, in `start..end`.
pub spec fn Taxpayer.is_first_earned(self, first: Date?, start: Int, end: Int) -> Bool {
  from = max(start, @timeline.first)
  until = if first is some(date) { @timeline.day(date) } else { end }
  (first is none or (from <= until < end and @earns_residence(@if_absent, until)))
    and every day in from..until { not @earns_residence(@if_absent, day) }
}

// Whether an exemption could begin on `start`, and last until `day` as far as residence goes.
pub spec fn Taxpayer.may_run(self, rule: ExemptionRule, start: Int, day: Int) -> Bool {
  0 <= start <= day < @statuses.size
    and @applicant(rule).may_have_waited(start)
    and every at in start..=day { @statuses[at] is not :non_resident }
}

pub spec fn Taxpayer.could_be_exempt(self, rule: ExemptionRule, day: Int) -> Bool {
  any start in 0..=day {
    @may_run(rule, start, day) and @has_months_left(@if_absent, rule.months, start, day)
  }
}

// Whether the presence test could be met from `start` on, and the absence test later, backdated to
// before `day`.
pub spec fn could_begin_and_end(
  if_present: Reading,
  if_absent: Reading,
  start: Int,
  day: Int,
) -> Bool {
  opaque

  any begun, verdict in if_present.verdicts {
    start <= begun
      and verdict?.kind == :presence
      and any ended in begun + 1..if_absent.verdicts.size {
        is_reaching(if_absent.verdicts[ended], :absence, day - 1)
      }
  }
}

// Whether only uncertain days lead from `start` to a residence that lasts until `day`, and they
// couldn't hold another whole one.
spec fn Taxpayer.is_in_first_residence(self, start: Int, day: Int) -> Bool {
  any sure_from in start..=day {
    (every at in start..sure_from { @statuses.get(at) == :uncertain })
      and (every at in sure_from..=day { @statuses.get(at) == :resident })
      and not could_begin_and_end(@if_present, @if_absent, start, sure_from)
  }
}

pub spec fn Taxpayer.must_be_exempt(self, rule: ExemptionRule, day: Int) -> Bool {
  applicant = @applicant(rule)
  any chance in 0..=day {
    applicant.has_no_chance_before(chance)
      and applicant.may_qualify(chance)
      and applicant.has_waited(chance)
      and @is_in_first_residence(applicant.start(chance), day)
      and @has_months_left(@if_present, rule.months, chance, day)
  }
}

// The basis of an assessed day that's resident.
pub spec fn Taxpayer.basis(self, rule: ExemptionRule?, outcome: Exemption?, day: Int) -> Basis {
  opaque

  if outcome is some(:granted(grant)) and @timeline.day(grant.from) <= day {
    if day <= @timeline.day(grant.earliest_end) { return :exempt }
    if day <= @timeline.day(grant.latest_end) { return :may_be_exempt }
  }

  if outcome is some(:granted_before(until)) and day <= @timeline.day(until) {
    if every at in @timeline.first..=day { @statuses.get(at) == :resident } { return :exempt }
    if every at in @timeline.first..=day { @statuses.get(at) != :non_resident } {
      return :may_be_exempt
    }
  }

  if outcome is some(:uncertain(_)) and rule is some(terms) {
    if @must_be_exempt(terms, day) { return :exempt }
    if @could_be_exempt(terms, day) { return :may_be_exempt }
  }

  :resident
}
