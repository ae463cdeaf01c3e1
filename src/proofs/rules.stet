// The lemmas behind the claims in rules.stet.
part of rules

// The first day of a month, where the months are numbered from the start of the year 0.
spec fn month_start(month: Int) -> Int {
  require 0 <= month <= 120_000

  if month == 120_000 {
    return epoch_day(Date { year: 9999, month: 12, day: 31 }) + 1
  }

  epoch_day(Date { year: month / 12, month: month % 12 + 1, day: 1 })
}

proof fn months_are_adjacent(month: Int) {
  require 0 <= month < 120_000

  claim month_start(month + 1) - month_start(month) == time.month_length(month / 12, month % 12 + 1)

  time.year_length(month / 12)
}

proof fn year_has_at_most_366_days(month: Int) {
  require 0 <= month <= 120_000 - 12

  claim month_start(month + 12) - month_start(month) <= 366
}

proof fn whole_months_have_at_most(month: Int, count: Int) {
  decreases count
  require 0 <= month <= month + count <= 120_000

  claim month_start(month + count) - month_start(month) <= count / 12 * 366 + count % 12 * 31

  if count >= 12 {
    year_has_at_most_366_days(month + count - 12)
    whole_months_have_at_most(month, count - 12)
  } else if count > 0 {
    months_are_adjacent(month + count - 1)
    whole_months_have_at_most(month, count - 1)
  }
}

proof fn months_have_at_most(first: Date, last: Date, months: Months) {
  require Length.months(months).lasts(first, last)

  claim epoch_day(last) - epoch_day(first) < months / 12 * 366 + months % 12 * 31

  spec from = first.year * 12 + first.month - 1
  spec count = months_between(first, last)
  if count >= 0 { whole_months_have_at_most(from, min(count + 1, months)) }
}
