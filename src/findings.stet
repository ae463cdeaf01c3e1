// The evidence for the periods: when each test was first met, and with what count.
import time { Date }
import ./day_counts { TestKind, Tests, Verdict }
import ./readings { Reading, Readings }
import ./timeline { Timeline }
import ./traveler { Span }

// A test that was met on the last day of `window`, and reversed what the counts said until then.
pub data Finding {
  test: TestKind,
  window: Span,
  count: Size,
  effective: Date,
  assuming: Assumption?,  // This is none if the unknown days make no difference to it.
}

// How all the unknown days were taken.
pub type Assumption = present | absent

// What the counts said last, before any test that's met on `day`.
spec fn was_resident_until(reading: Reading, day: Int) -> Bool {
  decreases day

  if not (0 < day <= reading.verdicts.size) { return reading.was_resident }
  if reading.verdicts[day - 1] is some(verdict) { return verdict.kind is :presence }
  was_resident_until(reading, day - 1)
}

// The day's verdict, if it reverses what the counts said until then.
spec fn reversal_on(reading: Reading, day: Int) -> Verdict? {
  verdict = try (reading.verdicts.get(day) else none)
  if (verdict.kind is :presence) == was_resident_until(reading, day) { none } else { verdict }
}

spec fn Finding.reports(self, timeline: Timeline, tests: Tests, reversal: Verdict?) -> Bool {
  test = if @test is :presence { tests.presence } else { tests.absence }
  reversal is some(verdict)
    and @test == verdict.kind
    and @count == verdict.outcome.count
    and timeline.day(@effective) == verdict.outcome.effective
    and test.window_starts.get(timeline.day(@window.to)) is some(start)
    and timeline.day(@window.from) == start
}

spec fn Finding.is_true(self, timeline: Timeline, tests: Tests, readings: Readings) -> Bool {
  day = timeline.day(@window.to)
  if_present = reversal_on(readings.if_present, day)
  if_absent = reversal_on(readings.if_absent, day)
  timeline.first <= day < timeline.end
    and (@assuming is none) == (if_present == if_absent)
    and @reports(timeline, tests, if @assuming == :absent { if_absent } else { if_present })
}

// Whether the findings are all true, and include each reading's reversals before `end`.
pub spec fn list_reversals_until(
  found: [Finding],
  timeline: Timeline,
  tests: Tests,
  readings: Readings,
  end: Int,
) -> Bool {
  opaque

  (every listed in found { listed.is_true(timeline, tests, readings) })
    and every day in timeline.first..end {
      (reversal_on(readings.if_present, day) is none or has_finding(found, timeline, day, :present))
        and (reversal_on(readings.if_absent, day) is none
          or has_finding(found, timeline, day, :absent))
    }
}

spec fn has_finding(found: [Finding], timeline: Timeline, day: Int, assumed: Assumption) -> Bool {
  any listed in found {
    timeline.day(listed.window.to) == day and (listed.assuming else assumed) == assumed
  }
}

// In the order that the tests were met.
pub fn findings(timeline: Timeline, tests: Tests, readings: Readings) -> List<Finding> {
  claim list_reversals_until(result, timeline, tests, readings, timeline.end)

  var found = List<Finding>()
  if_present = reversals(readings.if_present)
  if_absent = reversals(readings.if_absent)
  for day in timeline.first..timeline.end {
    invariant list_reversals_until(found, timeline, tests, readings, day)

    is_agreed = if_present[day] == if_absent[day]
    if if_present[day] is some(verdict) {
      found.push(finding(timeline, tests, day, verdict, if is_agreed { none } else { :present }))
    }

    if not is_agreed and if_absent[day] is some(verdict) {
      found.push(finding(timeline, tests, day, verdict, :absent))
    }
  }

  found
}

// The reading's verdicts, without those that only repeat the one before.
fn reversals(reading: Reading) -> List<Verdict?> {
  claim result.size == reading.verdicts.size
  claim every day, reversal in result { reversal == reversal_on(reading, day) }

  var verdicts = copy reading.verdicts, is_resident = reading.was_resident
  for day, edit slot in verdicts {
    invariant is_resident == was_resident_until(reading, day)

    makes_resident = (slot else continue).kind is :presence
    if makes_resident == is_resident { slot = none }
    is_resident = makes_resident
  }

  verdicts
}

fn finding(
  timeline: Timeline,
  tests: Tests,
  day: Size,
  verdict: Verdict,
  assuming: Assumption?,
) -> Finding {
  claim result.reports(timeline, tests, verdict)
  claim timeline.day(result.window.to) == day and result.assuming == assuming

  window_start = match verdict.kind {
    :presence => tests.presence.window_starts[day]
    :absence => tests.absence.window_starts[day]
  }

  Finding {
    test: verdict.kind,
    window: Span { from: timeline.date(window_start), to: timeline.date(day) },
    count: verdict.outcome.count,
    effective: timeline.date(verdict.outcome.effective),
    assuming,
  }
}
