import ./residence { assess, assess_as_at }
import ./testing/samples { date, new_zealand, traveler }

test "facts that agree are accepted" {
  traveler(`
    "records": {"from": "2024-01-01", "to": "2024-12-31"}, "before": "resident",
    "departures": ["2024-01-01"], "arrivals": ["2024-12-31"], "homes": [{"from": "2020-01-01"}],
    "missing_records": [{"from": "2024-05-01", "to": "2024-05-01"}]
    `)
    .check()
}

const year = `"records": {"from": "2024-01-01", "to": "2024-12-31"}, "before": "abroad"`

test "dates outside the records are refused" {
  facts = each(
    `"arrivals": ["2025-01-01"]`,
    `"departures": ["2025-01-01"]`,
    `"missing_records": [{"from": "2024-05-01", "to": "2025-01-01"}]`,
  )
  expect traveler("{year}, {facts}").check() fails Contradiction.outside_records(date("2025-01-01"))
}

test "a non-resident can't have had a home" {
  facts = `"homes": [{"from": "2023-12-31"}]`
  expect traveler("{year}, {facts}").check() fails Contradiction.home_while_abroad(
    date("2023-12-31")
  )
}

test "an earlier residence can have had a home, but none that outlasts it" {
  facts = `"homes": [{"from": "2000-01-01", "to": "2005-12-31"}]`
  traveler("{year}, {facts}, \"last_resident\": \"2005-12-31\"").check()
  expect traveler("{year}, {facts}, \"last_resident\": \"2005-12-30\"")
    .check() fails Contradiction.home_while_abroad(date("2000-01-01"))
}

test "a span can't run backward" {
  field = each("homes", "missing_records")
  backward = `[{"from": "2024-05-02", "to": "2024-05-01"}]`
  expect traveler("{year}, \"{field}\": {backward}") fails json.Error { .. }
}

test "the last day of an earlier residence comes before the records" {
  traveler("{year}, \"last_resident\": \"2023-12-31\"").check()
  expect traveler("{year}, \"last_resident\": \"2024-01-01\"")
    .check() fails Contradiction.misplaced_last_resident
  expect traveler("{year.replace("abroad", "resident")}, \"last_resident\": \"2020-01-01\"")
    .check() fails Contradiction.misplaced_last_resident
}

test "exempt_until is for an exemption that can be running when the records begin" {
  running = Traveler {
    ..traveler(year),
    before: each(Before.resident, Before.unknown),
    had_exemption: true,
    exempt_until: date("2024-01-01"),
  }

  running.check()
  mistaken = each(
    Traveler { ..running, exempt_until: date("2023-12-31") },
    Traveler { ..running, had_exemption: false },
    Traveler { ..running, before: :abroad },
  )
  expect mistaken.check() fails Contradiction.misplaced_exempt_until
}

test "a home may end after the records, but not begin after them" {
  lasting = `{"from": "2024-12-31", "to": "2032-06-01"}`
  expect assess(new_zealand(), traveler("{year}, \"homes\": [{lasting}]")) succeeds

  late = each(`{"from": "2025-01-01"}`, `{"from": "2025-01-01", "to": "2025-06-30"}`)
  facts = traveler("{year}, \"homes\": [{lasting}, {late}]")
  expect assess(new_zealand(), facts) fails Contradiction.home_after_records(date("2025-01-01"))
}

test "other contradictions come before a late exempt_until, and that before a late home" {
  late_home = traveler(year + `, "homes": [{"from": "2025-01-01"}]`)
  both = Traveler {
    ..late_home,
    before: :resident,
    had_exemption: true,
    exempt_until: date("2042-10-31"),
  }

  (facts, expected) = each(
    (
      Traveler { ..late_home, last_resident: date("2023-12-15") },
      Contradiction.recent_last_resident,
    ),
    (Traveler { ..both, had_exemption: false }, Contradiction.misplaced_exempt_until),
    (both, Contradiction.late_exempt_until(date("2029-01-31"))),
  )
  day = date(each("2024-06-30", "2024-12-31"))
  expect assess_as_at(new_zealand(), facts, day) fails Contradiction(given) and given == expected
}

test "an as-at date outside the records is refused, before any other mistake" {
  day = date(each("2023-12-31", "2025-01-01"))
  facts = each(`"arrivals": []`, `"arrivals": ["2042-01-01"]`)
  mistaken = traveler("{year}, {facts}")
  expect assess_as_at(new_zealand(), mistaken, day) fails Contradiction.outside_records(day)
}
