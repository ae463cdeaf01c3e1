import ./residence { assess }
import ./testing/samples { abroad_in_2024, date, new_zealand, traveler }

test "facts that agree are accepted" {
  traveler(`
    "records": {"from": "2024-01-01", "to": "2024-12-31"}, "before": "resident",
    "departures": ["2024-01-01"], "arrivals": ["2024-12-31"], "homes": [{"from": "2020-01-01"}],
    "missing_records": [{"from": "2024-05-01", "to": "2024-05-01"}]
    `)
    .check()
}

test "dates outside the records are refused" {
  facts = each(
    `"arrivals": ["2025-01-01"]`,
    `"departures": ["2025-01-01"]`,
    `"missing_records": [{"from": "2024-05-01", "to": "2025-01-01"}]`,
  )
  expect traveler("{abroad_in_2024}, {facts}").check() fails Contradiction.outside_records(
    date("2025-01-01")
  )
}

test "a non-resident can't have had a home" {
  facts = `"homes": [{"from": "2023-12-31"}]`
  expect traveler("{abroad_in_2024}, {facts}").check() fails Contradiction.home_while_abroad(
    date("2023-12-31")
  )
}

test "an earlier residence can have had a home, but none that outlasts it" {
  facts = `"homes": [{"from": "2000-01-01", "to": "2005-12-31"}]`
  traveler("{abroad_in_2024}, {facts}, \"last_resident\": \"2005-12-31\"").check()
  expect traveler("{abroad_in_2024}, {facts}, \"last_resident\": \"2005-12-30\"")
    .check() fails Contradiction.home_while_abroad(date("2000-01-01"))
}

test "a span can't run backward" {
  field = each("homes", "missing_records")
  backward = `[{"from": "2024-05-02", "to": "2024-05-01"}]`
  expect traveler("{abroad_in_2024}, \"{field}\": {backward}") fails json.Error { .. }
}

test "the last day of an earlier residence comes before the records" {
  traveler("{abroad_in_2024}, \"last_resident\": \"2023-12-31\"").check()
  expect traveler("{abroad_in_2024}, \"last_resident\": \"2024-01-01\"")
    .check() fails Contradiction.misplaced_last_resident
  expect traveler(
    "{abroad_in_2024.replace("abroad", "resident")}, \"last_resident\": \"2020-01-01\""
  ).check() fails Contradiction.misplaced_last_resident
}

test "exempt_until is for an exemption that can be running when the records begin" {
  running = Traveler {
    ..traveler(abroad_in_2024),
    before: each(Before.resident, Before.unknown),
    had_exemption: true,
    exempt_until: date("2024-01-01"),
  }

  running.check()
  mistaken = each(
    Traveler { ..running, exempt_until: date("2023-12-31") },
    Traveler { ..running, had_exemption: false },
    Traveler { ..running, before: :abroad },
  )
  expect mistaken.check() fails Contradiction.misplaced_exempt_until
}

test "a home may end after the records, but not begin after them" {
  lasting = `{"from": "2024-12-31", "to": "2032-06-01"}`
  expect assess(new_zealand(), traveler("{abroad_in_2024}, \"homes\": [{lasting}]")) succeeds

  late = each(`{"from": "2025-01-01"}`, `{"from": "2025-01-01", "to": "2025-06-30"}`)
  facts = traveler("{abroad_in_2024}, \"homes\": [{lasting}, {late}]")
  expect assess(new_zealand(), facts) fails Contradiction.home_after_records(date("2025-01-01"))
}
