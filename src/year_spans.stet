// Finds the tax years that the records touch.
import time { Date }
import ./rules { YearStart }
import ./timeline { BeyondCalendar }
import ./traveler { Span }

// Whether each tax year that shares a day with the records lies within the years 0 to 9999.
pub spec fn years_fit_calendar(begins: YearStart, records: Span) -> Bool {
  (begins.month == 1 and begins.day == 1)
    or (Date { year: 0, month: begins.month, day: begins.day } <= records.from
      and records.to < Date { year: 9999, month: begins.month, day: begins.day })
}

// Every whole tax year that shares a day with the records, in order.
pub fn year_spans(begins: YearStart, records: Span) -> List<Span> {
  claim succeeds == years_fit_calendar(begins, records)

  var spans = List<Span>()
  for year in starting_year(begins, records.from)..starting_year(begins, records.to) + 1 {
    spans.push(year_span(begins, year) else fail BeyondCalendar {})
  }

  spans
}

// The calendar year in which the date's tax year begins.
fn starting_year(begins: YearStart, date: Date) -> Int {
  if (date.month, date.day) < (begins.month, begins.day) { date.year - 1 } else { date.year }
}

// The tax year that begins in `year`, or none if it leaves the calendar.
fn year_span(begins: YearStart, year: Int) -> Span? {
  from = try Date.of(year, begins.month, begins.day)

  // The year 9999 is whole, though the calendar has no day after it.
  if begins.month == 1 and begins.day == 1 { return Span { from, to: try Date.of(year, 12, 31) } }

  next = try Date.of(year + 1, begins.month, begins.day)
  Span { from, to: try next.plus_days(-1) }
}
