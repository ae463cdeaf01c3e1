// A resident leaves before the records begin. The file that says so with `last_resident` has to
// give the statuses that records of the departure would, or else be refused. No model is involved,
// so a mistake that the model shares can't hide here.
import ./report { report }
import ./residence { assess }
import ./rules { Rules }
import ./testing/answers { status_on }
import ./testing/samples { date, visitor, without_tax_years }
import ./testing/worlds { SmallDay, SmallRules, Start, Stay, small_days }
import ./traveler { Contradiction, Span, Traveler }

// The same traveler, with records that begin on the day of leaving.
fn with_departure(traveler: Traveler) -> Traveler {
  left = traveler.last_resident else panic("the traveler left")
  Traveler {
    ..traveler,
    records: Span { from: left, to: traveler.records.to },
    before: :resident,
    last_resident: none,
    departures: traveler.departures + [left],
  }
}

fn expect_true_statuses(rules: Rules, traveler: Traveler, may_refuse: Bool) {
  assessment = assess(rules, traveler) catch Contradiction(_) {
    expect may_refuse
    return
  }

  truth = assess(rules, with_departure(traveler))
  for day in traveler.records.from.through(traveler.records.to) {
    expect status_on(assessment, day) == status_on(truth, day)
  }
}

test "a departure before the records gives the statuses that a recorded one would" (
  small: SmallRules,
  days: [SmallDay; small_days],
) {
  // README.md gives these two limits, where `abroad` is taken at its word.
  if small.absence.backdate_to is :day_met { return }
  for ago in 1..=7 {
    if small.absence.window < ago <= small.presence.window { continue }

    traveler = worlds.small_world(:left(ago), days).traveler
    expect_true_statuses(small.rules(), traveler, ago <= small.absence.window)
  }
}

test "a departure before the records gives those statuses by New Zealand's rules" (
  start: Start,
  stays: [Stay; 3],
) {
  for ago in [1, 17, 180, 325, 365, 366, 367, 800] {
    traveler = worlds.world_of_stays(:left(ago), start, stays, 0).traveler
    expect_true_statuses(without_tax_years(), traveler, ago <= 366)
  }
}

fn expect_never_resident(rules: Rules, traveler: Traveler) {
  expect report(rules, assess(rules, traveler)) == """
    Residence periods
      Dates                     Status        Days  Present  Absent  Unknown  With home
      2022-01-01 to 2023-12-31  non-resident   730      132     598        0          0

    Day tests met
      None.

    Newcomer exemption
      Not granted: no residence has begun after a long enough time as a non-resident.

    Days that could still be reclassified
      None.

    """
}

fn expect_too_recent(rules: Rules, traveler: Traveler) {
  expect assess(rules, traveler) fails Contradiction.recent_last_resident
}

test "last_resident is too recent from the first day of the window that ends before the records" {
  expect_never_resident(without_tax_years(), visitor("2020-12-31"))
  expect_too_recent(without_tax_years(), visitor(each("2021-01-01", "2021-12-15", "2021-12-31")))
}

test "that window follows the calendar" {
  (first_day, too_recent) = each(
    ("2024-02-29", "2023-03-01"),
    ("2024-03-01", "2023-03-01"),
    ("2025-03-01", "2024-02-29"),
    ("0001-01-01", "0000-01-01"),
  )
  traveler = Traveler {
    records: samples.span(first_day, first_day),
    before: :abroad,
    last_resident: date(too_recent),
    had_exemption: false,
  }

  expect_too_recent(without_tax_years(), traveler)
  if date(too_recent).plus_days(-1) is some(last_resident) {
    expect assess(without_tax_years(), Traveler { ..traveler, last_resident }) succeeds
  }
}

test "a recent last_resident is accepted with a home on that very day" {
  from = each("2010-01-01", "2021-12-15")
  home = "\{\"from\": \"{from}\", \"to\": \"2021-12-15\"}"
  expect_never_resident(without_tax_years(), visitor("2021-12-15", home))
  expect assess(without_tax_years(), visitor("2021-12-31", `{"from": "2021-12-31"}`)) succeeds
}

test "a home on other days doesn't excuse it" {
  earlier = `{"from": "2010-01-01", "to": "2020-12-31"}`
  expect_too_recent(without_tax_years(), visitor("2021-01-01", earlier))
  expect_too_recent(without_tax_years(), visitor("2021-12-31", `{"from": "2022-01-01"}`))
}

test "it's accepted if the absence test isn't backdated, whatever the presence test is" {
  var rules = without_tax_years()
  rules.absence.backdate_to = :day_met
  expect_never_resident(rules, visitor("2021-10-15"))

  rules.absence.backdate_to = :window_start
  rules.presence.backdate_to = :day_met
  expect_too_recent(rules, visitor("2021-10-15"))
}
