// The rules that the officer supplies: thresholds, windows, backdating and the exemption.
import json { Json }
import time { Date, epoch_day }

part proofs/rules

// The calendar has 10,000 years, so nothing in it is longer than these.
pub type Days = Int where 1 <= it <= 3_652_425
pub type Months = Int where 1 <= it <= 120_000

pub type Length = days(Days) | months(Months)

// Whether a stretch of this length that begins on `first` lasts until `last`, or longer.
pub spec fn Length.lasts(self, first: Date, last: Date) -> Bool {
  match self {
    :days(days) => epoch_day(last) - epoch_day(first) < days
    :months(months) => months_between(first, last) < months
      or (months_between(first, last) == months and last.day < first.day)
  }
}

pub spec fn months_between(first: Date, last: Date) -> Int {
  (last.year - first.year) * 12 + last.month - first.month
}

// Returns the date this long before `date`, or none if the calendar doesn't go back that far.
// Where the earlier month is too short for the day, it's that month's last day.
pub fn Length.before(self, date: Date) -> Date? {
  claim every first: Date {
    @lasts(first, date) == (if result is some(eve) { epoch_day(eve) < epoch_day(first) })
  }

  match self {
    :days(days) => date.plus_days(-days)
    :months(months) => date.plus_months(-months)
  }
}

// The same for the date this long after `date`.
pub fn Length.after(self, date: Date) -> Date? {
  match self {
    :days(days) => date.plus_days(days)
    :months(months) => date.plus_months(months)
  }
}

// No stretch of this length has more days, wherever in the calendar it falls.
pub fn Length.most_days(self) -> Size {
  match self {
    :days(days) => days
    :months(months) => months / 12 * 366 + months % 12 * 31
  }
}

pub proof fn no_stretch_exceeds_most_days(length: Length, first: Date, last: Date) {
  require length.lasts(first, last)

  claim epoch_day(last) - epoch_day(first) < length.most_days()

  if length is :months(months) { months_have_at_most(first, last, months) }
}

// The day from which a test's outcome applies.
pub type Backdate =
  | first_counted_day  // The first day in the window that counted toward the test.
  | window_start
  | day_met

// A test is met on a day if more than `more_than` days count in the window that ends on that day.
pub data DayTest { more_than: Size, window: Length, backdate_to: Backdate }
  where more_than < window.most_days(), "can never be met, as more_than fills the whole window"

// A newcomer is exempt from the first day of residence until the end of the month that's `months`
// after the one in which they qualified.
pub data ExemptionRule { non_resident_for: Length, months: Size }

// When it runs out, or none if the calendar does first.
pub fn ExemptionRule.last_day(self, qualified: Date) -> Date? {
  qualified.year_month().plus_months(@months).map(month => month.last_day())
}

// The day on which each tax year begins. The year 1 isn't a leap year, so all others have its days.
pub data YearStart { month: Int, day: Int }
  where Date.of(1, month, day) is not none, "has to be a day that every year has"

pub data Rules {
  presence: DayTest,  // Counts days present, and begins residence.
  absence: DayTest,   // Counts days absent, and ends it.
  exemption: ExemptionRule? = none,
  tax_year_begins: YearStart? = none,
}

pub Rules is Json
