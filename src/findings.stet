// The evidence for the periods: when each test was first met, and with what count.
import time { Date }
import ./day_counts { TestKind, Tests, Verdict }
import ./readings { Reading, Readings }
import ./timeline { Timeline }
import ./traveler { Span }

// A test that was met on the last day of `window`, and reversed what the counts said until then.
pub data Finding {
  test: TestKind,
  window: Span,
  count: Size,
  effective: Date,
  assuming: Assumption?,  // This is none if the unknown days make no difference to it.
}

// How all the unknown days were taken.
pub type Assumption = present | absent

// In the order that the tests were met.
pub fn findings(timeline: Timeline, tests: Tests, readings: Readings) -> List<Finding> {
  var found = List<Finding>()
  if_present = reversals(readings.most)
  if_absent = reversals(readings.least)
  for day in timeline.first..timeline.end {
    is_agreed = if_present[day] == if_absent[day]
    if if_present[day] is some(verdict) {
      found.push(finding(timeline, tests, day, verdict, if is_agreed { none } else { :present }))
    }

    if not is_agreed and if_absent[day] is some(verdict) {
      found.push(finding(timeline, tests, day, verdict, :absent))
    }
  }

  found
}

// The reading's verdicts, without those that only repeat the one before.
fn reversals(reading: Reading) -> List<Verdict?> {
  var verdicts = copy reading.verdicts, is_resident = reading.was_resident
  for edit slot in verdicts {
    makes_resident = (slot else continue).kind is :presence
    if makes_resident == is_resident { slot = none }
    is_resident = makes_resident
  }

  verdicts
}

fn finding(
  timeline: Timeline,
  tests: Tests,
  day: Size,
  verdict: Verdict,
  assuming: Assumption?,
) -> Finding {
  window_start = match verdict.kind {
    :presence => tests.presence.window_starts[day]
    :absence => tests.absence.window_starts[day]
  }

  Finding {
    test: verdict.kind,
    window: Span { from: timeline.date(window_start), to: timeline.date(day) },
    count: verdict.outcome.count,
    effective: timeline.date(verdict.outcome.effective),
    assuming,
  }
}
