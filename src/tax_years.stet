// Cuts the records into tax years.
import ./rules { YearStart }
import ./traveler { Span }
import ./year_spans { year_spans }

pub data TaxYear { span: Span }

pub fn tax_years(begins: YearStart, records: Span) -> List<TaxYear> {
  year_spans(begins, records).map(span => TaxYear { span })
}
