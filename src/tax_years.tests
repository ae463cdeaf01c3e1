import ./residence { assess }
import ./rules { DayTest, Rules }
import ./samples { date, new_zealand, span, traveler }
import ./timeline { BeyondCalendar }
import ./traveler as travelers { Contradiction, Traveler }

fn by_april() -> Rules {
  Rules { ..new_zealand(), tax_year_begins: YearStart { month: 4, day: 1 } }
}

fn abroad(from: Str, to: Str) -> Traveler {
  Traveler { records: span(from, to), before: :abroad, had_exemption: false }
}

test "tax years are listed only if the rules say when they begin" {
  facts = abroad("2024-01-01", "2024-12-31")
  expect assess(by_april(), facts).tax_years.map(year => year.span)
    == [span("2023-04-01", "2024-03-31"), span("2024-04-01", "2025-03-31")]
  expect assess(Rules { ..by_april(), tax_year_begins: none }, facts).tax_years.is_empty()
}

test "a tax year that leaves the calendar is refused, before a last_resident that's too recent" {
  week = DayTest { more_than: 3, window: :days(7), backdate_to: :window_start }
  var rules = Rules { ..by_april(), presence: week, absence: week }
  facts = Traveler { ..abroad("9999-04-01", "9999-04-30"), last_resident: date("9999-03-31") }
  expect assess(rules, facts) fails BeyondCalendar {}

  rules.tax_year_begins = none
  expect assess(rules, facts) fails Contradiction.recent_last_resident
}

test "a year has a row for each longest run of days with one basis" {
  facts = Traveler { ..abroad("2023-06-01", "2024-02-29"), arrivals: [date("2023-07-01")] }
  [year] = assess(by_april(), facts).tax_years else panic("the records are within one year")
  expect year.rows == [
    YearRow { span: span("2023-04-01", "2023-05-31"), basis: :outside_records },
    YearRow { span: span("2023-06-01", "2023-06-30"), basis: :non_resident },
    YearRow { span: span("2023-07-01", "2024-02-29"), basis: :exempt },
    YearRow { span: span("2024-03-01", "2024-03-31"), basis: :outside_records },
  ]
}
