// A resident leaves before the records begin. The file that says so with `last_resident` has to
// give the statuses that records of the departure would, or else be refused. No model is involved,
// so a mistake that the model shares can't hide here.
import ./residence { assess }
import ./rules { Rules }
import ./samples { new_zealand }
import ./traveler { Contradiction, Span, Traveler }
import ./worlds { SmallDay, SmallRules, Start, Stay, small_days, status_on }

// The same traveler, with records that begin on the day of leaving.
fn with_departure(traveler: Traveler) -> Traveler {
  left = traveler.last_resident else panic("the traveler left")
  Traveler {
    ..traveler,
    records: Span { from: left, to: traveler.records.to },
    before: :resident,
    last_resident: none,
    departures: traveler.departures + [left],
  }
}

fn expect_true_statuses(rules: Rules, traveler: Traveler, may_refuse: Bool) {
  assessment = assess(rules, traveler) catch Contradiction(_) {
    expect may_refuse
    return
  }

  truth = assess(rules, with_departure(traveler))
  for day in traveler.records.from.through(traveler.records.to) {
    expect status_on(assessment, day) == status_on(truth, day)
  }
}

test "a departure before the records gives the statuses that a recorded one would" (
  small: SmallRules,
  days: [SmallDay; small_days],
) {
  // README.md gives these two limits, where `abroad` is taken at its word.
  if small.absence.backdate_to is :day_met { return }
  for ago in 1..=7 {
    if small.absence.window < ago <= small.presence.window { continue }

    traveler = worlds.small_world(:left(ago), days).traveler
    expect_true_statuses(small.rules(), traveler, ago <= small.absence.window)
  }
}

test "a departure before the records gives those statuses by New Zealand's rules" (
  start: Start,
  stays: [Stay; 3],
) {
  for ago in [1, 17, 180, 325, 365, 366, 367, 800] {
    traveler = worlds.world_of_stays(:left(ago), start, stays, 0).traveler
    expect_true_statuses(new_zealand(), traveler, ago <= 366)
  }
}
