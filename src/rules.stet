// The rules that the officer supplies: thresholds, windows, backdating and the exemption.
import json { Json }
import time { Date }

// The calendar has 10,000 years, so nothing in it is longer than these.
pub type Days = Int where 1 <= it <= 3_652_425
pub type Months = Int where 1 <= it <= 120_000

pub type Length = days(Days) | months(Months)

// Returns the date this long before `date`, or none if the calendar doesn't go back that far.
// Where the earlier month is too short for the day, it's that month's last day.
pub fn Length.before(self, date: Date) -> Date? {
  match self {
    :days(days) => date.plus_days(-days)
    :months(months) => date.plus_months(-months)
  }
}

// No stretch of this length has more days, wherever in the calendar it falls.
pub fn Length.most_days(self) -> Size {
  match self {
    :days(days) => days
    :months(months) => months / 12 * 366 + months % 12 * 31
  }
}

// The day from which a test's outcome applies.
pub type Backdate =
  | first_counted_day  // The first day in the window that counted toward the test.
  | window_start
  | day_met

// A test is met on a day if more than `more_than` days count in the window that ends on that day.
pub data DayTest { more_than: Size, window: Length, backdate_to: Backdate }
  where more_than < window.most_days(), "can never be met, as more_than fills the whole window"

// A newcomer is exempt from the first day of residence until the end of the month that's `months`
// after the one in which they qualified.
pub data ExemptionRule { non_resident_for: Length, months: Size }

pub data Rules {
  presence: DayTest,  // Counts days present, and begins residence.
  absence: DayTest,   // Counts days absent, and ends it.
  exemption: ExemptionRule? = none,
}

pub Rules is Json
