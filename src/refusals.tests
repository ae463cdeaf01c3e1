// Which reason is given when there are several to refuse an assessment. The tests follow the order
// in `residence.assess_as_at`.
import ./residence { assess, assess_as_at }
import ./rules { DayTest, ExemptionRule, Rules }
import ./testing/samples {
  abroad_in_2024, date, facts_of, new_zealand, traveler, visitor, without_tax_years,
}
import ./timeline { BeyondCalendar }
import ./traveler as travelers { Contradiction, Traveler }

test "an as-at date outside the records is refused, before any other mistake" {
  day = date(each("2023-12-31", "2025-01-01"))
  facts = each(`"arrivals": []`, `"arrivals": ["2042-01-01"]`)
  mistaken = traveler("{abroad_in_2024}, {facts}")
  expect assess_as_at(new_zealand(), mistaken, day) fails Contradiction.outside_records(day)
}

test "travel outside the records comes before contradictions in the past, which have an order" {
  var facts = traveler(`
    "records": {"from": "2024-01-01", "to": "2024-12-31"}, "before": "abroad",
    "arrivals": ["2042-01-03"], "departures": ["2042-01-02"],
    "missing_records": [{"from": "2024-05-01", "to": "2042-01-01"}],
    "last_resident": "2024-01-01", "exempt_until": "2024-06-30", "homes": [{"from": "2023-12-31"}]
    `)
  expect assess(new_zealand(), facts) fails Contradiction.outside_records(date("2042-01-03"))

  facts.arrivals.clear()
  expect assess(new_zealand(), facts) fails Contradiction.outside_records(date("2042-01-02"))

  facts.departures.clear()
  expect assess(new_zealand(), facts) fails Contradiction.outside_records(date("2042-01-01"))

  facts.missing_records.clear()
  expect assess(new_zealand(), facts) fails Contradiction.misplaced_last_resident

  facts.last_resident = none
  expect assess(new_zealand(), facts) fails Contradiction.misplaced_exempt_until

  facts.exempt_until = none
  expect assess(new_zealand(), facts) fails Contradiction.home_while_abroad(date("2023-12-31"))
}

test "a contradiction in the past comes before a window that leaves the calendar" {
  facts = facts_of(`"homes": [{"from": "2023-12-31"}]`, years: (2024, 9999))
  expect assess(new_zealand(), facts) fails Contradiction.home_while_abroad(date("2023-12-31"))
}

test "stray travel, a contradictory past and the calendar come before a too recent last_resident" {
  rules = without_tax_years()
  recent = visitor("2021-12-15")
  mistyped = Traveler { ..recent, arrivals: [date("2024-01-01")] }
  expect assess(rules, mistyped) fails Contradiction.outside_records(_)

  not_abroad = Traveler { ..recent, before: :unknown }
  expect assess(rules, not_abroad) fails Contradiction.misplaced_last_resident

  later_home = visitor("2021-12-15", `{"from": "2021-12-16"}`)
  expect assess(rules, later_home) fails Contradiction.home_while_abroad(_)

  records = samples.span("2022-01-01", "9999-12-31")
  expect assess(rules, Traveler { ..recent, records }) fails BeyondCalendar {}

  endless = ExemptionRule { non_resident_for: :days(1), months: 120_000 }
  newcomer = visitor("2021-12-15", `{"from": "2023-01-01"}`)
  expect assess(Rules { ..rules, exemption: endless }, newcomer) fails BeyondCalendar {}
}

test "a tax year that leaves the calendar is refused, before a last_resident that's too recent" {
  week = DayTest { more_than: 3, window: :days(7), backdate_to: :window_start }
  var rules = Rules { ..new_zealand(), presence: week, absence: week }
  facts = traveler(`
    "records": {"from": "9999-04-01", "to": "9999-04-30"}, "before": "abroad",
    "last_resident": "9999-03-31"
    `)
  expect assess(rules, facts) fails BeyondCalendar {}

  rules.tax_year_begins = none
  expect assess(rules, facts) fails Contradiction.recent_last_resident
}

test "an exemption that leaves the calendar comes before a home that begins too late" {
  facts = traveler(`
    "records": {"from": "9996-01-01", "to": "9997-01-01"}, "before": "abroad",
    "arrivals": ["9996-01-01"], "homes": [{"from": "9997-06-01"}]
    `)
  expect assess(new_zealand(), facts) fails BeyondCalendar {}
}

test "other contradictions come before a late exempt_until, and that before a late home" {
  late_home = traveler(abroad_in_2024 + `, "homes": [{"from": "2025-01-01"}]`)
  both = Traveler {
    ..late_home,
    before: :resident,
    had_exemption: true,
    exempt_until: date("2042-10-31"),
  }

  (facts, expected) = each(
    (
      Traveler { ..late_home, last_resident: date("2023-12-15") },
      Contradiction.recent_last_resident,
    ),
    (Traveler { ..both, had_exemption: false }, Contradiction.misplaced_exempt_until),
    (both, Contradiction.late_exempt_until(date("2029-01-31"))),
  )
  day = date(each("2024-06-30", "2024-12-31"))
  expect assess_as_at(new_zealand(), facts, day) fails Contradiction(given) and given == expected
}

test "an exempt_until that's too late comes before a home that begins too late" {
  late_home = traveler(`
    "records": {"from": "2022-04-01", "to": "2026-03-31"}, "before": "resident",
    "homes": [{"from": "2032-06-01"}]
    `)
  both = Traveler { ..late_home, had_exemption: true, exempt_until: date("2042-10-31") }
  expect assess(new_zealand(), both) fails Contradiction.late_exempt_until(date("2027-04-30"))
}
