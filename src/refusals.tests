// Which reason is given when there are several to refuse an assessment.
import ./residence { assess }
import ./testing/samples { date, new_zealand, traveler }
import ./timeline { BeyondCalendar }
import ./traveler as travelers { Contradiction, Traveler }

test "an exemption that leaves the calendar comes before a home that begins too late" {
  facts = traveler(`
    "records": {"from": "9996-01-01", "to": "9997-01-01"}, "before": "abroad",
    "arrivals": ["9996-01-01"], "homes": [{"from": "9997-06-01"}]
    `)
  expect assess(new_zealand(), facts) fails BeyondCalendar {}
}

test "an exempt_until that's too late comes before a home that begins too late" {
  late_home = traveler(`
    "records": {"from": "2022-04-01", "to": "2026-03-31"}, "before": "resident",
    "homes": [{"from": "2032-06-01"}]
    `)
  both = Traveler { ..late_home, had_exemption: true, exempt_until: date("2042-10-31") }
  expect assess(new_zealand(), both) fails Contradiction.late_exempt_until(date("2027-04-30"))
}
