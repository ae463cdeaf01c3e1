import ./residence { assess }
import ./rules { DayTest, Rules }
import ./testing/samples { date, new_zealand, span, without_tax_years }
import ./traveler { Home, Traveler }

fn abroad(from: Str, to: Str) -> Traveler {
  Traveler { records: span(from, to), before: :abroad, had_exemption: false }
}

test "tax years are listed only if the rules say when they begin" {
  facts = abroad("2024-01-01", "2024-12-31")
  expect assess(new_zealand(), facts).tax_years.map(year => year.span)
    == [span("2023-04-01", "2024-03-31"), span("2024-04-01", "2025-03-31")]
  expect assess(without_tax_years(), facts).tax_years.is_empty()
}

test "a year has a row for each longest run of days with one basis" {
  facts = Traveler { ..abroad("2023-06-01", "2024-02-29"), arrivals: [date("2023-07-01")] }
  [year] = assess(new_zealand(), facts).tax_years else panic("the records are within one year")
  expect year.rows == [
    YearRow { span: span("2023-04-01", "2023-05-31"), basis: :outside_records },
    YearRow { span: span("2023-06-01", "2023-06-30"), basis: :non_resident },
    YearRow { span: span("2023-07-01", "2024-02-29"), basis: :exempt },
    YearRow { span: span("2024-03-01", "2024-03-31"), basis: :outside_records },
  ]
}

fn standings(rules: Rules, facts: Traveler) -> List<Standing> {
  assess(rules, facts).tax_years.map(year => year.standing)
}

test "one day outside the records makes a year incomplete" {
  expect standings(new_zealand(), abroad("2023-04-01", "2024-03-31")) == [:final]
  expect standings(new_zealand(), abroad("2023-04-02", "2024-03-31")) == [:incomplete]
  expect standings(new_zealand(), abroad("2023-04-01", "2024-03-30")) == [:incomplete]
}

test "a year is open through the last day on which a test could reach it" {
  visit = [date("2024-03-31")]
  facts = Traveler { ..abroad("2023-04-01", "2025-03-29"), arrivals: visit, departures: visit }
  expect standings(new_zealand(), facts) == [:final, :incomplete]

  // By the end of 2024-09-28, there's just time for 183 more days present.
  expect standings(new_zealand(), Traveler { ..facts, records: span("2023-04-01", "2024-09-28") })
    == [:open_until(date("2025-03-30")), :incomplete]
  expect standings(new_zealand(), Traveler { ..facts, records: span("2023-04-01", "2024-09-29") })
    == [:final, :incomplete]
}

test "a day before the records keeps a year open, though a home settles its own days" {
  var rules = new_zealand()
  rules.presence = DayTest { more_than: 183, window: :months(24), backdate_to: :window_start }
  facts = Traveler {
    ..abroad("2023-04-01", "2024-03-31"),
    homes: [Home { from: date("2023-04-01"), to: none }],
  }

  expect assess(rules, facts).open_days.is_empty()
  expect standings(rules, facts) == [:open_until(date("2025-03-30"))]

  // A home settles days before the records too.
  longer_home = Traveler {
    ..facts,
    last_resident: date("2023-03-31"),
    homes: [Home { from: date("2022-01-01"), to: none }],
  }

  expect standings(rules, longer_home) == [:final]
}

test "a year with an uncertain day is uncertain, unless it's open" {
  lost = Traveler {
    ..abroad("2020-04-01", "2022-03-31"),
    missing_records: [span("2020-05-01", "2020-12-31")],
  }

  back = Traveler { ..lost, arrivals: [date("2022-03-31")] }
  expect standings(new_zealand(), back) == [:uncertain, :open_until(date("2023-03-30"))]

  // With `day_met`, no presence is backdated over the uncertain days that come before it.
  var rules = new_zealand()
  rules.presence = DayTest { more_than: 30, window: :days(40), backdate_to: :day_met }
  left = Traveler {
    ..abroad("2020-04-01", "2021-03-31"),
    missing_records: [span("2020-05-01", "2020-06-30")],
    arrivals: [date("2020-12-01")],
    departures: [date("2021-02-28")],
  }

  expect assess(rules, left).tax_years[0].rows.any(row => row.basis is :uncertain)
  expect standings(rules, left) == [:open_until(date("2022-03-30"))]
}
