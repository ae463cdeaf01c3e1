// Cuts the records into tax years.
import time { Date }
import ./bases { Basis }
import ./rules { YearStart }
import ./runs { runs }
import ./timeline { Timeline }
import ./traveler { Span }
import ./year_spans { year_spans }

pub data TaxYear {
  span: Span,
  rows: List<YearRow>,  // In order, and covering the year. Neighbors have different bases.
}

pub data YearRow { span: Span, basis: Basis }

// `bases` has one for each day until the records end.
pub fn tax_years(
  begins: YearStart,
  records: Span,
  timeline: Timeline,
  bases: [Basis],
) -> List<TaxYear> {
  year_spans(begins, records).map(span => tax_year(span, timeline, bases))
}

fn tax_year(span: Span, timeline: Timeline, bases: [Basis]) -> TaxYear {
  // The first and last years can run off the timeline.
  first = timeline.day(span.from)
  days = List<Basis>.filled_by(span.days(), at => bases.get(first + at) else :outside_records)
  TaxYear { span, rows: rows_of(span, days) }
}

fn rows_of(year: Span, days: [Basis]) -> List<YearRow> {
  first = year.from.day_number()
  runs(days, 0).map(run => YearRow {
    span: Span {
      from: Date.from_day_number(first + run.first),
      to: Date.from_day_number(first + run.end - 1),
    },
    basis: days[run.first],
  })
}
