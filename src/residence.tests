import ./findings { Assumption }
import ./testing/samples { date, facts_of, new_zealand, span, traveler }

// Assesses 2020 to 2024 by New Zealand's rules.
fn assessed(facts: Str, before: Str = "abroad") -> Assessment {
  assess(new_zealand(), facts_of(facts, before, years: (2020, 2024)))
}

fn Assessment.changes(self) -> List<Text> {
  @periods.map(period => "{period.span.from} {period.status.name}")
}

test "183 days aren't enough, and the 184th reaches back to the first" {
  expect assessed(`"arrivals": ["2021-01-01"], "departures": ["2021-07-02"]`).changes()
    == ["2020-01-01 non_resident"]
  expect assessed(`"arrivals": ["2021-01-01"], "departures": ["2021-07-03"]`).changes()
    == ["2020-01-01 non_resident", "2021-01-01 resident", "2021-07-04 non_resident"]
}

test "a short visit in the same twelve months begins the residence" {
  expect assessed(`"arrivals": ["2021-02-01", "2021-06-01"], "departures": ["2021-02-10"]`)
      .changes()
    == ["2020-01-01 non_resident", "2021-02-01 resident"]
}

test "325 days away aren't enough, and the 326th reaches back to the first" {
  expect assessed(`"departures": ["2020-12-31"], "arrivals": ["2021-11-22"]`, "resident").changes()
    == ["2020-01-01 resident"]
  expect assessed(`"departures": ["2020-12-31"], "arrivals": ["2021-11-23"]`, "resident").changes()
    == ["2020-01-01 resident", "2021-01-01 non_resident", "2021-11-23 resident"]
}

test "several crossings on one date are one day present" {
  assessment = assessed(`
    "arrivals": ["2021-03-01", "2021-03-01", "2021-03-01"],
    "departures": ["2021-03-01", "2021-03-01", "2021-03-01"]
    `)
  expect assessment.periods.map(period => period.days)
    == [DayCounts { present: 1, absent: 1826, unknown: 0, with_home: 0 }]
}

test "residence lasts until the day after the home ends" {
  left = `"departures": ["2020-12-31"]`
  home = `"homes": [{"from": "2010-01-01", "to": "2023-03-31"}]`
  expect assessed("{left}, {home}", "resident").changes()
    == ["2020-01-01 resident", "2023-04-01 non_resident"]

  kept = `"homes": [{"from": "2010-01-01"}]`
  expect assessed("{left}, {kept}", "resident").changes() == ["2020-01-01 resident"]
}

test "a home alone makes its own days resident" {
  expect assessed(`"homes": [{"from": "2021-01-01", "to": "2021-01-31"}]`).changes()
    == ["2020-01-01 non_resident", "2021-01-01 resident", "2021-02-01 non_resident"]
}

test "a missing departure leaves the days that depend on it uncertain" {
  assessment = assessed(`"arrivals": ["2020-03-01", "2022-06-01"]`)
  expect assessment.changes()
    == ["2020-01-01 non_resident", "2020-03-01 uncertain", "2022-06-01 resident"]
  expect assessment.unknown_days
    == [UnknownDays { span: span("2020-03-02", "2022-05-31"), gap: :missing_departure }]
}

test "a lost departure is taken to be on a day of missing records" {
  assessment = assessed(`
    "arrivals": ["2020-03-01", "2022-06-01"],
    "missing_records": [{"from": "2020-03-10", "to": "2020-03-10"}]
    `)
  expect assessment.changes() == ["2020-01-01 non_resident", "2022-06-01 resident"]
  expect assessment.unknown_days == []
  expect assessment.exemption is some(:granted(grant)) and grant.from == date("2022-06-01")
}

test "missing records hold a lost crossing on its neighbors' own dates, but not beyond them" {
  (marked, present, unknown) = each(
    ("2024-12-20", 3, 9),
    ("2024-12-21", 3, 0),
    ("2024-12-30", 10, 1),  // Nothing then shows where the last day was spent.
    ("2024-12-31", 3, 8),
  )
  missing = `"missing_records": [{"from": "DAY", "to": "DAY"}]`.replace("DAY", marked)
  days = assessed(`"arrivals": ["2024-12-21", "2024-12-30"], ` + missing).periods[0].days
  expect (days.present, days.unknown) == (present, unknown)
}

test "a departure that's listed among missing records leaves only those in doubt" {
  assessment = assessed(`
    "arrivals": ["2020-03-01", "2022-06-01"], "departures": ["2020-04-01"],
    "missing_records": [{"from": "2020-04-01", "to": "2020-04-30"}]
    `)
  expect assessment.changes() == ["2020-01-01 non_resident", "2022-06-01 resident"]
  expect assessment.unknown_days
    == [UnknownDays { span: span("2020-04-02", "2020-04-30"), gap: :incomplete_records }]
}

test "a gap that's too short to matter leaves no doubt" {
  assessment = assessed(`"arrivals": ["2020-03-01", "2020-04-01"], "departures": ["2020-04-10"]`)
  expect assessment.changes() == ["2020-01-01 non_resident"]
  expect assessment.periods[0].days.unknown == 30
}

test "each test is reported on the day that it was first met" {
  expect assessed(`"arrivals": ["2021-01-01"], "departures": ["2022-06-30"]`).findings == [
    Finding {
      test: :presence,
      window: span("2020-07-04", "2021-07-03"),
      count: 184,
      effective: date("2021-01-01"),
      assuming: none,
    },
    Finding {
      test: :absence,
      window: span("2022-05-23", "2023-05-22"),
      count: 326,
      effective: date("2022-07-01"),
      assuming: none,
    },
  ]
}

test "a test that depends on unknown days is reported for both extremes" {
  found = assessed(`"arrivals": ["2020-03-01", "2022-06-01"]`).findings
  expect found.map(finding => (finding.window.to, finding.effective, finding.assuming)) == [
    (date("2020-08-31"), date("2020-03-01"), some(Assumption.present)),
    (date("2022-12-01"), date("2022-06-01"), some(Assumption.absent)),
  ]
}

test "a test that's already met on the eve of the records applies, but isn't listed" {
  var rules = new_zealand()
  rules.presence.more_than = 0

  // Whatever came before, the traveler was here for the night before the records.
  assessment = assess(rules, traveler(`
    "records": {"from": "2020-01-01", "to": "2020-01-31"}, "before": "unknown",
    "departures": ["2020-01-31"]
    `))
  expect assessment.changes() == ["2020-01-01 resident"]
  expect assessment.findings == []
}

test "a recent arrival could still become resident" {
  expect assessed(`"arrivals": ["2024-10-01"]`).open_days == [
    OpenDays {
      span: span("2024-10-01", "2024-12-31"),
      status: :non_resident,
      as_soon_as: date("2025-04-02"),
    },
  ]
}

test "a recent departure could still end residence" {
  expect assessed(`"departures": ["2024-09-30"]`, "resident").open_days == [
    OpenDays {
      span: span("2024-10-01", "2024-12-31"),
      status: :resident,
      as_soon_as: date("2025-08-22"),
    },
  ]
}

test "a holiday is settled once no absence could include it" {
  open = assessed(`"departures": ["2024-11-01"], "arrivals": ["2024-11-24"]`, "resident").open_days
  expect open.map(days => days.span) == [span("2024-11-02", "2024-12-31")]

  // The traveler is here overnight, so tomorrow is a 40th day present, leaving only 325 of 365.
  expect assessed(`"departures": ["2024-11-01"], "arrivals": ["2024-11-23"]`, "resident").open_days
    == []
}
