import ./testing/samples { span }

const april = YearStart { month: 4, day: 1 }
const january = YearStart { month: 1, day: 1 }

test "a year is listed whole if it has even one assessed day" {
  year = span("2024-04-01", "2025-03-31")
  expect year_spans(april, year) == [year]
  expect year_spans(april, span("2024-12-25", "2024-12-25")) == [year]
  expect year_spans(april, span("2024-03-31", "2025-04-01"))
    == [span("2023-04-01", "2024-03-31"), year, span("2025-04-01", "2026-03-31")]
}

test "a leap day is in the year that has the day before it" {
  leap_day = span("2024-02-29", "2024-02-29")
  expect year_spans(YearStart { month: 3, day: 1 }, leap_day) == [span("2023-03-01", "2024-02-29")]
  expect year_spans(YearStart { month: 2, day: 28 }, leap_day) == [span("2024-02-28", "2025-02-27")]
}

test "a year may reach either end of the calendar, but not leave it" {
  expect year_spans(january, span("0000-06-01", "0000-06-01")) == [span("0000-01-01", "0000-12-31")]
  expect year_spans(january, span("9999-06-01", "9999-06-01")) == [span("9999-01-01", "9999-12-31")]
  expect year_spans(april, span("0000-04-01", "9999-03-31")).size == 9999
  expect year_spans(april, span("0000-03-31", "2024-01-01")) fails BeyondCalendar {}
  expect year_spans(april, span("2024-01-01", "9999-04-01")) fails BeyondCalendar {}
}
