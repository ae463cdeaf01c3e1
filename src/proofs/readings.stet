// The lemmas behind the claims in readings.stet: chiefly, that a day present never costs residence.
part of readings

// Whether `high` favors residence at least as much as `low` does, for every day that they reach.
spec fn is_ordered(low: Verdict?, high: Verdict?) -> Bool {
  (if low is some(a) and a.kind is :presence {
    high is some(b) and b.kind is :presence and b.outcome.effective <= a.outcome.effective
  })
    and (if high is some(b) and b.kind is :absence {
      low is some(a) and a.kind is :absence and a.outcome.effective <= b.outcome.effective
    })
}

spec fn are_ordered(low: Reading, high: Reading, end: Int) -> Bool {
  0 <= end <= low.verdicts.size == high.verdicts.size
    and (high.was_resident or not low.was_resident)
    and every day in 0..end { is_ordered(low.verdicts[day], high.verdicts[day]) }
}

proof fn verdicts_are_ordered(
  tests: Tests,
  low: Reading,
  few: [Bool],
  high: Reading,
  many: [Bool],
  day: Int,
) {
  require low.follows(tests, few), high.follows(tests, many), 0 <= day < few.size
  require every earlier in 0..=day {
    if few[earlier] { many[earlier] }
  }

  claim is_ordered(low.verdicts[day], high.verdicts[day])
}

proof fn residence_is_ordered(low: Reading, high: Reading, end: Int, day: Int) {
  decreases end
  require are_ordered(low, high, end)

  claim if low.is_resident(end, day) { high.is_resident(end, day) }

  if end > 0 { residence_is_ordered(low, high, end - 1, day) }
}

proof fn lies_between(
  readings: Readings,
  tests: Tests,
  days: [Whereabouts],
  before: Before,
  truth: Reading,
  is_present: [Bool],
) {
  require readings.are_of(tests, days, before), is_possible(truth, is_present, tests, days, before)

  claim are_ordered(readings.if_absent, truth, days.size)
  claim are_ordered(truth, readings.if_present, days.size)

  spec surely = days.map(known => known is :present)
  prove every day in 0..days.size {
    is_ordered(readings.if_absent.verdicts[day], truth.verdicts[day])
  } by {
    verdicts_are_ordered(tests, readings.if_absent, surely, truth, is_present, day)
  }

  spec possibly = days.map(known => known is not :absent)
  prove every day in 0..days.size {
    is_ordered(truth.verdicts[day], readings.if_present.verdicts[day])
  } by {
    verdicts_are_ordered(tests, truth, is_present, readings.if_present, possibly, day)
  }
}

proof fn only_a_test_reverses(reading: Reading, end: Size, later: Int, day: Int) {
  decreases later
  require end <= later <= reading.verdicts.size

  claim if reading.is_resident(later, day) != reading.is_resident(end, day) {
    kind: TestKind = if reading.is_resident(end, day) { :absence } else { :presence }
    any met_on in end..later { is_reaching(reading.verdicts[met_on], kind, day) }
  }

  if later > end { only_a_test_reverses(reading, end, later - 1, day) }
}

proof fn later_tests_go_back_no_further(
  tests: Tests,
  reading: Reading,
  is_present: [Bool],
  earlier: Int,
  later: Int,
) {
  require tests.presence.moves_forward(), tests.absence.moves_forward()
  require reading.follows(tests, is_present), 0 <= earlier < later < is_present.size

  claim if reading.verdicts[earlier] is some(a)
      and reading.verdicts[later] is some(b)
      and a.kind == b.kind {
    a.outcome.effective <= b.outcome.effective
  }

  // The later window begins no earlier, and so neither does its first counted day.
  prove tests.presence.window_starts[earlier] <= tests.presence.window_starts[later]

  // The same goes for the absence test.
  prove tests.absence.window_starts[earlier] <= tests.absence.window_starts[later]
}
