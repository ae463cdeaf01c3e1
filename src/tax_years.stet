// Cuts the assessed days into tax years, and says which of them can be closed.
import time { Date }
import ./bases { Basis }
import ./rules { YearStart }
import ./runs { runs }
import ./timeline { Timeline }
import ./traveler { Span }
import ./year_spans { are_years_of, year_spans, years_fit_calendar }

pub data TaxYear {
  span: Span,
  standing: Standing,
  rows: List<YearRow>,  // In order, and covering the year. Neighbors have different bases.
}

pub data YearRow { span: Span, basis: Basis }

// A year has the first of these that applies.
pub type Standing =
  | incomplete        // It has a day that isn't assessed.
  | open_until(Date)  // A test that's met by then could reverse one of its days, or an earlier one.
  | uncertain         // Missing records could change the basis of one of its days.
  | final

// Whether the rows run from the year's first day to its last, with no gap or overlap, and each has
// another basis than the one before.
pub spec fn is_tiled(year: TaxYear) -> Bool {
  opaque

  year.rows.size > 0
    and year.rows[0].span.from.day_number() == year.span.from.day_number()
    and year.rows[year.rows.size - 1].span.to.day_number() == year.span.to.day_number()
    and every at in 1..year.rows.size {
      year.rows[at - 1].span.to.day_number() + 1 == year.rows[at].span.from.day_number()
        and year.rows[at - 1].basis != year.rows[at].basis
    }
}

// Whether each day of each row has the row's basis.
pub spec fn shows(year: TaxYear, timeline: Timeline, bases: [Basis]) -> Bool {
  opaque

  every row in year.rows {
    every day in timeline.day(row.span.from)..=timeline.day(row.span.to) {
      row.basis == (bases.get(day) else :outside_records)
    }
  }
}

pub spec fn has_doubt(year: TaxYear) -> Bool {
  any row in year.rows { row.basis is :uncertain | :may_be_exempt }
}

// Whether the year has the first standing that applies.
pub spec fn stands_by(year: TaxYear, timeline: Timeline, open_until: [Size?]) -> Bool {
  opaque

  if any row in year.rows { row.basis is :outside_records } { return year.standing is :incomplete }
  some(last_test) = open_until.get(timeline.day(year.span.to)) else return false
  match year.standing {
    :incomplete => false
    :open_until(date) => last_test is some(day) and day == timeline.day(date)
    :uncertain => last_test is none and has_doubt(year)
    :final => last_test is none and not has_doubt(year)
  }
}

// `bases` and `open_until` have an answer for each day through the last one that's assessed.
pub fn tax_years(
  begins: YearStart,
  assessed: Span,
  timeline: Timeline,
  bases: [Basis],
  open_until: [Size?],
) -> List<TaxYear> {
  require bases.size == open_until.size

  claim succeeds == years_fit_calendar(begins, assessed)
  claim if succeeds {
    are_years_of(result.map(year => year.span), begins, assessed)
  }

  claim if succeeds {
    every year in result {
      is_tiled(year) and shows(year, timeline, bases) and stands_by(year, timeline, open_until)
    }
  }

  year_spans(begins, assessed).map(span => tax_year(span, timeline, bases, open_until))
}

fn tax_year(span: Span, timeline: Timeline, bases: [Basis], open_until: [Size?]) -> TaxYear {
  require bases.size == open_until.size

  claim result.span == span and is_tiled(result) and shows(result, timeline, bases)
  claim stands_by(result, timeline, open_until)

  // The first and last years can run off the timeline.
  first = timeline.day(span.from)
  days = List<Basis>.filled_by(span.days(), at => bases.get(first + at) else :outside_records)
  rows = rows_of(span, days)
  last_test = open_until.get(timeline.day(span.to)) else none
  TaxYear { span, standing: standing_of(rows, last_test.map(day => timeline.date(day))), rows }
}

fn standing_of(rows: [YearRow], open_until: Date?) -> Standing {
  if rows.any(row => row.basis is :outside_records) { return :incomplete }
  if open_until is some(date) { return :open_until(date) }
  if rows.any(row => row.basis is :uncertain | :may_be_exempt) { :uncertain } else { :final }
}

fn rows_of(year: Span, days: [Basis]) -> List<YearRow> {
  first = year.from.day_number()
  runs(days, 0).map(run => YearRow {
    span: Span {
      from: Date.from_day_number(first + run.first),
      to: Date.from_day_number(first + run.end - 1),
    },
    basis: days[run.first],
  })
}
