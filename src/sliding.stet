// One sliding day count. Days are positions in a list here, so nothing depends on the calendar.
import ./rules { Backdate }

// The window that ends on day `d` begins on day `window_starts[d]`.
pub data SlidingTest { more_than: Size, backdate_to: Backdate, window_starts: List<Size> }
  where every day, start in window_starts { start <= day }

// A test that's met: how many days counted, and the day from which its outcome applies.
pub data Outcome { count: Size, effective: Size }

pub spec fn SlidingTest.count(self, counts: [Bool], day: Int) -> Int {
  require 0 <= day < @window_starts.size, counts.size == @window_starts.size

  counts[@window_starts[day]..day + 1].count(is_counted => is_counted)
}

pub spec fn SlidingTest.is_met(self, counts: [Bool], day: Int) -> Bool {
  require 0 <= day < @window_starts.size, counts.size == @window_starts.size

  @count(counts, day) > @more_than
}

// Whether `effective` is the day to which the rules backdate a test that's met on `day`.
pub spec fn SlidingTest.backdates_to(self, counts: [Bool], day: Int, effective: Int) -> Bool {
  require 0 <= day < @window_starts.size, counts.size == @window_starts.size

  start = @window_starts[day]
  match @backdate_to {
    :first_counted_day => start <= effective <= day
      and counts[effective]
      and every earlier in start..effective { not counts[earlier] }
    :window_start => effective == start
    :day_met => effective == day
  }
}

// Whether a later window never begins before an earlier one.
pub spec fn SlidingTest.moves_forward(self) -> Bool {
  opaque

  every day, start in @window_starts {
    every earlier in 0..day { @window_starts[earlier] <= start }
  }
}

// Applies the test on every day. `counts` says which days count toward it.
pub fn SlidingTest.outcomes(self, counts: [Bool]) -> List<Outcome?> {
  require counts.size == @window_starts.size

  claim result.size == counts.size
  claim every day, outcome in result { (outcome is not none) == @is_met(counts, day) }
  claim every day, outcome in result {
    if outcome is some(met) {
      met.count == @count(counts, day) and @backdates_to(counts, day, met.effective)
    }
  }

  totals = running_totals(counts)
  next_counted = next_counted_days(counts)
  var outcomes = List<Outcome?>()
  for day, start in @window_starts {
    count = totals[day + 1] - totals[start]
    effective = match @backdate_to {
      :first_counted_day => next_counted[start]
      :window_start => start
      :day_met => day
    }

    outcomes.push(if count > @more_than { Outcome { count, effective } } else { none })
  }

  outcomes
}

// For each day, and for the end of the list, how many days count before it.
fn running_totals(counts: [Bool]) -> List<Size> {
  claim result.size == counts.size + 1
  claim every day, total in result { total == counts[..day].count(is_counted => is_counted) }

  var totals: List<Size> = [0]
  for day, is_counted in counts { totals.push(totals[day] + Int(is_counted)) }
  totals
}

// For each day, the first from there on that counts, or the end of the list if none does.
fn next_counted_days(counts: [Bool]) -> List<Size> {
  claim result.size == counts.size
  claim every day, next in result { is_next_counted(counts, day, next) }

  var days = List<Size>.filled(counts.size, 0), next: Size = counts.size
  for day in reverse 0..counts.size {
    invariant is_next_counted(counts, day, next)

    if counts[day] { next = day }
    days[day] = next
  }

  days
}

spec fn is_next_counted(counts: [Bool], day: Int, next: Int) -> Bool {
  0 <= day <= next <= counts.size
    and (next == counts.size or counts[next])
    and every skipped in day..next { not counts[skipped] }
}
