// `assess` turns rules and a traveler's facts into periods of residence.
import time { Date }
import ./bases { Basis, agree_with, bases, follow_exemption }
import ./exemption { Exemption, Grant, exemption, expires_in_calendar }
import ./facts { Facts, a_home_leaves_no_doubt }
import ./findings { Finding, findings, list_reversals_until }
import ./history { History }
import ./readings { Status }
import ./rules { ExemptionRule, Length, Rules }
import ./runs { Run, runs }
import ./specs/applicant { Applicant, is_too_late }
import ./specs/taxpayer { Taxpayer }
import ./tax_years { TaxYear, has_doubt, is_tiled, shows, stands_by, tax_years }
import ./timeline { BeyondCalendar, windows_fit_calendar }
import ./traveler { Home, Span, Traveler }
import ./whereabouts { Gap, Whereabouts }
import ./year_spans { are_years_of, years_fit_calendar }

part proofs/residence

pub data Assessment {
  as_at: Date? = none,    // The date that `assess_as_at` was given.
  periods: List<Period>,  // In order. Neighbors have different statuses.
  findings: List<Finding>,
  unknown_before: Date?,  // The records' first day, if travel before it is unknown.
  unknown_days: List<UnknownDays>,
  open_days: List<OpenDays>,
  exemption: Exemption?,     // This is none if the rules have none.
  tax_years: List<TaxYear>,  // In order. This is empty if the rules have no `tax_year_begins`.
}

pub data Period { span: Span, status: Status, days: DayCounts }

// The first three add up to the period's length.
pub data DayCounts { present: Size, absent: Size, unknown: Size, with_home: Size }

pub data UnknownDays { span: Span, gap: Gap }

// Days that have this status now, which a test could reverse on `as_soon_as`.
pub data OpenDays { span: Span, status: Status, as_soon_as: Date }

// Assesses the days that the records cover, as they stand at the end of the last one.
pub fn assess(rules: Rules, traveler: Traveler) -> Assessment {
  spec as_at_last_day = assess_as_at(rules, traveler, traveler.records.to)

  // The answer or the refusal is the one as at the last day, so all that's claimed of that holds.
  claim if as_at_last_day returns answer {
    succeeds and result == Assessment { ..answer, as_at: none }
  }

  claim if as_at_last_day fails reason { fails reason }
  claim if succeeds { are_tiles_of(result.periods, traveler.records) }

  Assessment { ..assess_as_at(rules, traveler, traveler.records.to), as_at: none }
}

// Assesses the days up to and including `date`, as they stand at its end. Later crossings only show
// whether one was lost.
pub fn assess_as_at(rules: Rules, traveler: Traveler, date: Date) -> Assessment {
  // The claims of `Facts.new` tie these to the rules and the records.
  spec given = Facts(rules, traveler, date)
  spec assessed = Span { from: min(traveler.records.from, date), to: date }
  spec is_valid = traveler.records.has(date)
    and traveler.has_travel_in_records()
    and traveler.has_consistent_past()
    and not traveler.left_too_recently(rules.absence)
    and not traveler.is_exempt_too_long(rules)
    and (every home in traveler.homes { home.from <= traveler.records.to })
    and windows_fit_calendar(rules, assessed)
    and (if rules.tax_year_begins is some(begins) { years_fit_calendar(begins, assessed) })

  // Only a date outside the records, a contradiction anywhere in the facts, and what would leave
  // the calendar by that date are refused.
  claim if not is_valid { fails }
  claim if is_valid and (if rules.exemption is some(rule) { expires_in_calendar(rule, date) }) {
    succeeds
  }

  claim if succeeds { result.as_at == date }

  // Each day has exactly one status.
  claim if succeeds { are_tiles_of(result.periods, assessed) }

  // A status is what the rules give however the unknown days were spent, or else it's uncertain.
  claim if succeeds { have_true_statuses(result.periods, given) }

  // The findings are just the tests that reverse the counts, each dated as the rules say.
  claim if succeeds {
    list_reversals_until(
      result.findings,
      given.timeline,
      given.tests,
      given.readings(),
      given.timeline.end,
    )
  }

  // A period counts each of its days once, and the unknown ones are listed with their reasons.
  claim if succeeds { have_true_counts(result.periods, given) }
  claim if succeeds {
    list_unknown_days_until(result.unknown_days, given, given.timeline.end)
  }

  // An unknown past is named too, with the records' first day.
  claim if succeeds {
    (result.unknown_before is not none) == (traveler.before is :unknown)
  }

  claim if succeeds and result.unknown_before is some(first) { first == traveler.records.from }

  // A day is listed as open just if later travel could reverse it, with the first day that could.
  claim if succeeds {
    list_open_days_until(result.open_days, given, given.timeline.end)
  }

  // Residence never ends while a permanent home is recorded.
  claim if succeeds { are_resident_with(result.periods, traveler.homes) }

  // Nobody gets the newcomer exemption a second time.
  claim if succeeds and traveler.had_exemption and result.exemption is some(outcome) {
    outcome.is_earlier_one(traveler.exempt_until)
  }

  // Anyone else gets it just if they qualify, by a wait from their latest earlier residence.
  claim if succeeds { (result.exemption is none) == (rules.exemption is none) }
  claim if succeeds
      and not traveler.had_exemption
      and rules.exemption is some(rule)
      and result.exemption is some(outcome) {
    statuses = given.statuses(given.readings())
    wait = rule.non_resident_for
    Applicant { wait, traveler, timeline: given.timeline, statuses }.is_due(outcome)
  }

  // It's never granted to someone whom a recorded fact shows as resident in the wait before it.
  claim if succeeds
      and rules.exemption is some(rule)
      and result.exemption is some(:granted(grant)) {
    waited_until(grant.from, rule.non_resident_for, traveler, given)
  }

  // Up to its earliest end, it covers no assessed day that might not be resident.
  claim if succeeds and result.exemption is some(:granted(grant)) {
    every day in given.timeline.first..given.timeline.end {
      if given.timeline.day(grant.from) <= day <= given.timeline.day(grant.earliest_end) {
        given.has_status(day, :resident)
      }
    }
  }

  // Each assessed day is in exactly one row of one whole tax year, if the rules have those.
  claim if succeeds and rules.tax_year_begins is none { result.tax_years.is_empty() }
  claim if succeeds and rules.tax_year_begins is some(begins) {
    are_years_of(result.tax_years.map(year => year.span), begins, assessed)
  }

  claim if succeeds {
    every year in result.tax_years { is_tiled(year) }
  }

  // Its basis agrees with its status.
  claim if succeeds {
    every year in result.tax_years { agrees_with_statuses(year, given) }
  }

  // A resident day is exempt, or may be, just as the exemption's rules say.
  claim if succeeds {
    taxpayer = Taxpayer {
      traveler,
      timeline: given.timeline,
      statuses: given.statuses(given.readings()),
      has_home: given.has_home,
      if_absent: given.readings().if_absent,
      if_present: given.readings().if_present,
    }

    every year in result.tax_years {
      has_true_exempt_days(year, taxpayer, rules.exemption, result.exemption)
    }
  }

  // A year has the first standing that applies, and the last date on which a test could reopen it.
  claim if succeeds {
    every year in result.tax_years { has_true_standing(year, given) }
  }

  // No travel or missing record can change a status in a final year, or reverse an earlier one.
  claim if succeeds {
    every year in result.tax_years { is_safe_to_close(year, given) }
  }

  // These are all the refusals, and the first that applies is given. Each check reads the whole
  // file, since a mistyped later date could belong to a day that's assessed.
  traveler.check_in_records(date)
  traveler.check_travel_in_records()
  traveler.check_past()
  assessment = assess_within_calendar(rules, traveler, date)
  traveler.check_time_abroad(rules.absence)
  traveler.check_exempt_until(rules)
  traveler.check_homes_begun()
  assessment
}

// The steps of an assessment. Only taking them shows whether a window, a granted exemption or a tax
// year leaves the calendar.
fn assess_within_calendar(rules: Rules, traveler: Traveler, date: Date) -> Assessment
    fails BeyondCalendar {
  proved require traveler.records.has(date)
  proved require traveler.has_travel_in_records(), traveler.has_consistent_past()

  facts = Facts(rules, traveler, date)
  Facts { timeline, tests, has_home, .. } = facts
  readings = facts.readings()
  statuses = facts.statuses(readings)
  periods = periods_of(facts, statuses)
  proof homes_keep_residence(periods, facts, traveler)

  openings = facts.openings(readings, statuses)
  history = History { timeline, statuses, openings, has_home, readings }
  outcome = rules.exemption.map(rule => exemption(rule, traveler, history))
  proof if rules.exemption is some(rule) and outcome is some(:granted(grant)) {
    a_grant_follows_the_wait(grant, rule.non_resident_for, traveler, facts, statuses)
  }

  Assessment {
    as_at: date,
    periods,
    findings: findings(timeline, tests, readings),
    unknown_before: if traveler.before is :unknown { traveler.records.from } else { none },
    unknown_days: unknown_days(facts),
    open_days: open_days(facts, statuses, openings),
    exemption: outcome,
    tax_years: years_of(rules, traveler, facts, history, outcome),
  }
}

// Whether the periods run from the first day of `whole` to its last, with no gap or overlap.
spec fn are_tiles_of(periods: [Period], whole: Span) -> Bool {
  periods.size > 0
    and periods[0].span.from.day_number() == whole.from.day_number()
    and periods[periods.size - 1].span.to.day_number() == whole.to.day_number()
    and every at in 1..periods.size {
      periods[at - 1].span.to.day_number() + 1 == periods[at].span.from.day_number()
    }
}

spec fn are_resident_with(periods: [Period], homes: [Home]) -> Bool {
  opaque

  every period in periods {
    every home in homes {
      if has_during(home, period.span) { period.status is :resident }
    }
  }
}

spec fn has_during(home: Home, span: Span) -> Bool {
  home.from.day_number() <= span.to.day_number()
    and (if home.to is some(last) { last.day_number() >= span.from.day_number() })
}

// Whether the wait before `from` has no `last_resident`, no home, no unknown past, and no
// assessed day that could be resident.
spec fn waited_until(from: Date, wait: Length, traveler: Traveler, facts: Facts) -> Bool {
  opaque

  every date: Date {
    if date < from and is_too_late(wait, date, from) { is_away_on(date, traveler, facts) }
  }
}

spec fn is_away_on(date: Date, traveler: Traveler, facts: Facts) -> Bool {
  if traveler.last_resident == date or traveler.has_home_on(date) { return false }
  if date < traveler.records.from { return traveler.before is not :unknown }
  facts.has_status(facts.timeline.day(date), :non_resident)
}

spec fn have_true_statuses(periods: [Period], facts: Facts) -> Bool {
  opaque

  every period in periods {
    every day in facts.timeline.day(period.span.from)..=facts.timeline.day(period.span.to) {
      facts.has_status(day, period.status)
    }
  }
}

spec fn agrees_with_statuses(year: TaxYear, facts: Facts) -> Bool {
  opaque

  timeline = facts.timeline
  every row in year.rows {
    every day in timeline.day(row.span.from)..=timeline.day(row.span.to) {
      (row.basis is :outside_records) == (day < timeline.first or day >= timeline.end)
        and (if row.basis.status() is some(status) { facts.has_status(day, status) })
    }
  }
}

spec fn has_true_exempt_days(
  year: TaxYear,
  taxpayer: Taxpayer,
  rule: ExemptionRule?,
  outcome: Exemption?,
) -> Bool {
  opaque

  every row in year.rows {
    every day in taxpayer.timeline.day(row.span.from)..=taxpayer.timeline.day(row.span.to) {
      if row.basis.status() == :resident { row.basis == taxpayer.basis(rule, outcome, day) }
    }
  }
}

spec fn has_true_standing(year: TaxYear, facts: Facts) -> Bool {
  opaque

  if any row in year.rows { row.basis is :outside_records } { return year.standing is :incomplete }
  last = facts.timeline.day(year.span.to)
  match year.standing {
    :incomplete => false
    :open_until(date) => facts.is_open_until(last, facts.timeline.day(date))
    :uncertain => facts.is_open_until(last, none) and has_doubt(year)
    :final => facts.is_open_until(last, none) and not has_doubt(year)
  }
}

spec fn is_safe_to_close(year: TaxYear, facts: Facts) -> Bool {
  opaque

  if year.standing is not :final { return true }
  facts.is_settled_through(facts.timeline.day(year.span.to)) and every row in year.rows {
    every day in facts.timeline.day(row.span.from)..=facts.timeline.day(row.span.to) {
      facts.has_status(day, :resident) or facts.has_status(day, :non_resident)
    }
  }
}

// The tax years that have an assessed day, if the rules have tax years.
fn years_of(
  rules: Rules,
  traveler: Traveler,
  facts: Facts,
  history: History,
  outcome: Exemption?,
) -> List<TaxYear> {
  proved require traveler.has_consistent_past(), history.timeline == facts.timeline
  proved require facts.timeline.day(traveler.records.from) == facts.timeline.first
  proved require facts.has_readings(history.readings), facts.has_statuses(history.statuses)
  proved require facts.tests.presence.moves_forward(), facts.tests.absence.moves_forward()

  spec assessed = facts.timeline.assessed()
  spec taxpayer = history.taxpayer(traveler)

  claim if rules.tax_year_begins is none { succeeds and result.is_empty() }
  claim if rules.tax_year_begins is some(begins) {
    succeeds == years_fit_calendar(begins, assessed)
      and (if succeeds {
        are_years_of(result.map(year => year.span), begins, assessed)
      })
  }

  claim if succeeds {
    every year in result {
      is_tiled(year)
        and agrees_with_statuses(year, facts)
        and has_true_exempt_days(year, taxpayer, rules.exemption, outcome)
        and has_true_standing(year, facts)
        and is_safe_to_close(year, facts)
    }
  }

  begins = rules.tax_year_begins else return []
  daily_bases = bases(rules.exemption, outcome, traveler, history)
  open_until = facts.open_until(history.readings, history.statuses)
  years = tax_years(begins, facts.timeline.assessed(), facts.timeline, daily_bases, open_until)
  prove every year in years { agrees_with_statuses(year, facts) } by {
    rows_keep_statuses(year, daily_bases, facts, history.statuses)
  }

  prove every year in years {
    has_true_exempt_days(year, taxpayer, rules.exemption, outcome)
  } by {
    rows_keep_exempt_days(year, daily_bases, taxpayer, rules.exemption, outcome)
  }

  prove every year in years {
    has_true_standing(year, facts) and is_safe_to_close(year, facts)
  } by {
    standing_follows_facts(year, open_until, facts)
  }

  years
}

spec fn have_true_counts(periods: [Period], facts: Facts) -> Bool {
  opaque

  every period in periods {
    first = facts.timeline.day(period.span.from)
    end = facts.timeline.day(period.span.to) + 1
    0 <= first < end <= facts.timeline.size
      and period.days.are_of(facts.days[first..end], facts.has_home[first..end])
  }
}

spec fn DayCounts.are_of(self, days: [Whereabouts], has_home: [Bool]) -> Bool {
  opaque

  @present == days.count(day => day is :present)
    and @absent == days.count(day => day is :absent)
    and @present + @absent + @unknown == days.size
    and @with_home == has_home.count(has_one => has_one)
}

// Whether the stretches have only assessed days that are unknown, and all of those before `end`.
spec fn list_unknown_days_until(stretches: [UnknownDays], facts: Facts, end: Int) -> Bool {
  opaque

  require end <= facts.timeline.end

  timeline = facts.timeline
  are_all_unknown = every stretch in stretches {
    every day in timeline.day(stretch.span.from)..=timeline.day(stretch.span.to) {
      timeline.first <= day < timeline.end and facts.days[day] == :unknown(stretch.gap)
    }
  }

  are_all_unknown and every day in timeline.first..end {
    if facts.days[day] is :unknown(_) {
      any stretch in stretches { timeline.is_within(stretch.span, day) }
    }
  }
}

fn periods_of(facts: Facts, statuses: [Status]) -> List<Period> {
  proved require facts.has_statuses(statuses)

  spec timeline = facts.timeline

  claim have_true_statuses(result, facts) and have_true_counts(result, facts)
  claim result.size > 0 and timeline.day(result[0].span.from) == timeline.first
  claim timeline.day(result[result.size - 1].span.to) == timeline.end - 1
  claim every at in 1..result.size {
    timeline.day(result[at - 1].span.to) + 1 == timeline.day(result[at].span.from)
  }

  claim every period in result {
    timeline.first <= timeline.day(period.span.from) <= timeline.day(period.span.to) < timeline.end
      and every day in timeline.day(period.span.from)..=timeline.day(period.span.to) {
        statuses[day] == period.status
      }
  }

  runs(statuses, facts.timeline.first).map(run => Period {
    span: facts.timeline.span(run),
    status: statuses[run.first],
    days: count_days(facts.days[run.first..run.end], facts.has_home[run.first..run.end]),
  })
}

fn count_days(days: [Whereabouts], has_home: [Bool]) -> DayCounts {
  claim result.are_of(days, has_home)

  DayCounts {
    present: days.count(day => day is :present),
    absent: days.count(day => day is :absent),
    unknown: days.count(day => day is :unknown(_)),
    with_home: has_home.count(has_one => has_one),
  }
}

fn unknown_days(facts: Facts) -> List<UnknownDays> {
  claim list_unknown_days_until(result, facts, facts.timeline.end)

  Facts { timeline, days, .. } = facts
  var stretches = List<UnknownDays>()
  alike = runs(days[..timeline.end], timeline.first)
  for at, run in alike {
    spec done = if at == 0 { timeline.first } else { alike[at - 1].end }

    invariant list_unknown_days_until(stretches, facts, done)

    :unknown(gap) = days[run.first] else continue
    stretches.push(UnknownDays { span: timeline.span(run), gap })
  }

  stretches
}

// Whether the stretches have only assessed days that are open, and all of those before `end`.
spec fn list_open_days_until(stretches: [OpenDays], facts: Facts, end: Int) -> Bool {
  opaque

  timeline = facts.timeline
  are_all_open = every open in stretches {
    every day in timeline.day(open.span.from)..=timeline.day(open.span.to) {
      timeline.first <= day < timeline.end
        and facts.has_status(day, open.status)
        and facts.has_opening(day, timeline.day(open.as_soon_as))
    }
  }

  are_all_open and every day in timeline.first..end {
    facts.has_opening(day, none) or any open in stretches { timeline.is_within(open.span, day) }
  }
}

fn open_days(facts: Facts, statuses: [Status], openings: [Size?]) -> List<OpenDays> {
  proved require facts.has_statuses(statuses), openings.size == statuses.size
  proved require every day, opening in openings { facts.has_opening(day, opening) }

  claim list_open_days_until(result, facts, facts.timeline.end)

  timeline = facts.timeline
  var stretches = List<OpenDays>()
  alike = runs(List.filled_by(statuses.size, day => (statuses[day], openings[day])), timeline.first)
  for at, run in alike {
    spec done = if at == 0 { timeline.first } else { alike[at - 1].end }

    invariant list_open_days_until(stretches, facts, done)

    opening = openings[run.first] else continue
    stretches.push(OpenDays {
      span: timeline.span(run),
      status: statuses[run.first],
      as_soon_as: timeline.date(opening),
    })
  }

  stretches
}
