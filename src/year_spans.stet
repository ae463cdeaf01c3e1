// Finds the tax years that the assessed days touch.
import time { Date }
import ./rules { YearStart }
import ./timeline { BeyondCalendar }
import ./traveler { Span }

// Whether each tax year that has an assessed day lies within the years 0 to 9999.
pub spec fn years_fit_calendar(begins: YearStart, assessed: Span) -> Bool {
  (begins.month, begins.day) == (1, 1)
    or (Date { year: 0, month: begins.month, day: begins.day } <= assessed.from
      and assessed.to < Date { year: 9999, month: begins.month, day: begins.day })
}

// Whether the span is just the tax year that begins in `year`. One that begins in 9999 has no next
// year to end before.
pub spec fn is_tax_year(span: Span, begins: YearStart, year: Int) -> Bool {
  (span.from.year, span.from.month, span.from.day) == (year, begins.month, begins.day)
    and if year == 9999 {
      span.days() == 365
    } else {
      span.to.day_number() + 1 == Date { ..span.from, year: year + 1 }.day_number()
    }
}

// Whether these are whole tax years in a row, from the one with the first assessed day to the one
// with the last.
pub spec fn are_years_of(spans: [Span], begins: YearStart, assessed: Span) -> Bool {
  opaque

  spans.size > 0
    and spans[0].has(assessed.from)
    and spans[spans.size - 1].has(assessed.to)
    and every at, span in spans { is_tax_year(span, begins, spans[0].from.year + at) }
}

// Every whole tax year that has an assessed day, in order.
pub fn year_spans(begins: YearStart, assessed: Span) -> List<Span> {
  claim succeeds == years_fit_calendar(begins, assessed)
  claim if succeeds { are_years_of(result, begins, assessed) }

  first = starting_year(begins, assessed.from)
  var spans = List<Span>()
  for year in first..starting_year(begins, assessed.to) + 1 {
    invariant spans.size == year - first
    invariant every at, span in spans { is_tax_year(span, begins, first + at) }

    spans.push(year_span(begins, year) else fail BeyondCalendar {})
  }

  spans
}

// The calendar year in which the date's tax year begins.
fn starting_year(begins: YearStart, date: Date) -> Int {
  if (date.month, date.day) < (begins.month, begins.day) { date.year - 1 } else { date.year }
}

// The tax year that begins in `year`, or none if it leaves the calendar.
fn year_span(begins: YearStart, year: Int) -> Span? {
  claim (result is not none)
    == (0 <= year < 9999 or (year == 9999 and (begins.month, begins.day) == (1, 1)))
  claim if result is some(span) { is_tax_year(span, begins, year) }

  from = try Date.of(year, begins.month, begins.day)

  // The year 9999 is whole, though the calendar has no day after it.
  if begins.month == 1 and begins.day == 1 { return Span { from, to: try Date.of(year, 12, 31) } }

  next = try Date.of(year + 1, begins.month, begins.day)
  Span { from, to: try next.plus_days(-1) }
}
