// The lemmas behind the claims in residence.stet.
part of residence

proof fn homes_keep_residence(periods: [Period], facts: Facts, traveler: Traveler) {
  require facts.describe(traveler), have_true_statuses(periods, facts)

  claim are_resident_with(periods, traveler.homes)

  prove every period in periods {
    every home in traveler.homes {
      if has_during(home, period.span) { period.status is :resident }
    }
  } by {
    spec day = max(facts.timeline.day(home.from), facts.timeline.day(period.span.from))
    a_home_leaves_no_doubt(facts, traveler, day, period.status)
  }
}

proof fn a_grant_follows_the_wait(
  grant: Grant,
  wait: Length,
  traveler: Traveler,
  facts: Facts,
  statuses: [Status],
) {
  spec timeline = facts.timeline
  spec applicant = Applicant { wait, traveler, timeline, statuses }

  require facts.describe(traveler), facts.has_statuses(statuses), traveler.has_consistent_past()
  require timeline.day(traveler.records.from) == timeline.first, applicant.is_due(:granted(grant))

  claim waited_until(grant.from, wait, traveler, facts)

  prove every day in 0..timeline.end {
    if applicant.is_decided_on(day, :granted(grant)) {
      waited_until(grant.from, wait, traveler, facts)
    }
  } by {
    prove every date: Date {
      if date < grant.from and is_too_late(wait, date, grant.from) {
        is_away_on(date, traveler, facts)
      }
    } by {
      // A residence that's backdated to before the grant has a wait that begins no later.
      prove not applicant.may_have_been_resident(date, day)

      if traveler.records.from <= date and timeline.has_home(traveler.homes, timeline.day(date)) {
        a_home_leaves_no_doubt(facts, traveler, timeline.day(date), :non_resident)
      }
    }
  }
}

proof fn rows_keep_statuses(year: TaxYear, daily: [Basis], facts: Facts, statuses: [Status]) {
  require facts.has_statuses(statuses), agree_with(daily, statuses, facts.timeline.first)
  require shows(year, facts.timeline, daily)

  claim agrees_with_statuses(year, facts)
}

proof fn rows_keep_exempt_days(
  year: TaxYear,
  daily: [Basis],
  taxpayer: Taxpayer,
  rule: ExemptionRule?,
  outcome: Exemption?,
) {
  require follow_exemption(daily, taxpayer, rule, outcome), shows(year, taxpayer.timeline, daily)

  claim has_true_exempt_days(year, taxpayer, rule, outcome)
}

proof fn standing_follows_facts(year: TaxYear, open_until: [Size?], facts: Facts) {
  require facts.are_open_until(open_until), stands_by(year, facts.timeline, open_until)
  require agrees_with_statuses(year, facts)

  claim has_true_standing(year, facts) and is_safe_to_close(year, facts)
}
