// The lemmas behind the claims in residence.stet.
part of residence

proof fn homes_keep_residence(periods: [Period], facts: Facts, traveler: Traveler) {
  require facts.describe(traveler), have_true_statuses(periods, facts)

  claim are_resident_with(periods, traveler.homes)

  prove every period in periods {
    every home in traveler.homes {
      if has_during(home, period.span) { period.status is :resident }
    }
  } by {
    spec day = max(facts.timeline.day(home.from), facts.timeline.day(period.span.from))
    a_home_leaves_no_doubt(facts, traveler, day, period.status)
  }
}
