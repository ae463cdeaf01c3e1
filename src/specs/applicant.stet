// Specifies who qualifies for the newcomer exemption. Nothing here runs: the claims of `exemption`
// and `assess_as_at` are written in these terms.
import time { Date }
import ../exemption { Exemption }
import ../readings { Status }
import ../rules { Length }
import ../timeline { Timeline }
import ../traveler { Traveler }

// `wait` is the time as a non-resident that the exemption needs.
pub spec data Applicant { wait: Length, traveler: Traveler, timeline: Timeline, statuses: [Status] }

// Whether `date` is in the wait that ends on the eve of `began`, or later.
pub spec fn is_too_late(wait: Length, date: Date, began: Date) -> Bool {
  if wait.before(began) is some(since) { since <= date }
}

// Whether the officer's facts, or a status before `day`, show that the date was resident. A
// `resident` past only shows that of days that no test can be backdated to.
pub spec fn Applicant.was_resident(self, date: Date, day: Int) -> Bool {
  at = @timeline.day(date)
  @traveler.states_residence_on(date)
    or (@traveler.before is :resident and at <= 0)
    or (at < day and @statuses.get(at) == :resident)
}

pub spec fn Applicant.may_have_been_resident(self, date: Date, day: Int) -> Bool {
  at = @timeline.day(date)
  @was_resident(date, day)
    or (@traveler.before is :unknown and at < @timeline.first)
    or (at < day and @statuses.get(at) == :uncertain)
}

// The first assessed day of a residence that begins on `day`, and isn't over before the records.
pub spec fn Applicant.start(self, day: Int) -> Int { max(day, @timeline.first) }

// Whether such a residence may begin on `day`, after a wait with no day that's known to be
// resident.
pub spec fn Applicant.may_qualify(self, day: Int) -> Bool {
  0 <= day < @timeline.end == @statuses.size
    and (every at in day..=@start(day) { @statuses[at] is not :non_resident })
    and @may_have_waited(day)
}

// Whether the wait before `day` has no day that's known to be resident.
pub spec fn Applicant.may_have_waited(self, day: Int) -> Bool {
  0 <= day < @timeline.end and every date: Date {
    if @was_resident(date, day) { not is_too_late(@wait, date, @timeline.date(day)) }
  }
}

// Whether one surely begins on `day`, after a wait with no day that could be resident.
pub spec fn Applicant.qualifies(self, day: Int) -> Bool {
  0 <= day < @timeline.end == @statuses.size
    and (every at in day..=@start(day) { @statuses[at] is :resident })
    and @has_waited(day)
}

// Whether the wait before `day` has no day that could be resident.
pub spec fn Applicant.has_waited(self, day: Int) -> Bool {
  0 <= day < @timeline.end and every date: Date {
    if @may_have_been_resident(date, day) { not is_too_late(@wait, date, @timeline.date(day)) }
  }
}

pub spec fn Applicant.has_no_chance_before(self, end: Int) -> Bool {
  every day in 0..end { not @may_qualify(day) }
}

// The first day that may qualify decides, as the exemption is granted at most once.
pub spec fn Applicant.is_decided_on(self, day: Int, outcome: Exemption) -> Bool {
  @has_no_chance_before(day) and @may_qualify(day) and match outcome {
    :granted(grant) => @qualifies(day) and @timeline.day(grant.from) == @start(day)
    :uncertain(earliest) => not @qualifies(day) and @timeline.day(earliest) == @start(day)
    :granted_before(_) | :already_used | :not_eligible => false
  }
}

// Whether this is the right answer for someone who hasn't had the exemption.
pub spec fn Applicant.is_due(self, outcome: Exemption) -> Bool {
  opaque

  if outcome is :not_eligible { return @has_no_chance_before(@timeline.end) }
  any day in 0..@timeline.end { @is_decided_on(day, outcome) }
}

// Whether `last` is the latest date that was resident, as far as is known before `day`.
pub spec fn Applicant.was_last_resident(self, last: Date?, day: Int) -> Bool {
  (if last is some(date) { @was_resident(date, day) }) and every date: Date {
    if @was_resident(date, day) { last is some(latest) and date <= latest }
  }
}

// Whether `last` is the latest that may have been.
pub spec fn Applicant.may_last_have_been_resident(self, last: Date?, day: Int) -> Bool {
  (if last is some(date) { @may_have_been_resident(date, day) }) and every date: Date {
    if @may_have_been_resident(date, day) { last is some(latest) and date <= latest }
  }
}
