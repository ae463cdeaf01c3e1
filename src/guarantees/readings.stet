// Nothing calls the lemmas in this folder. Each is a guarantee that README.md gives as proved.
part of readings

// With complete records, every day is resident or non-resident.
pub proof fn only_unknown_days_leave_doubt(
  readings: Readings,
  tests: Tests,
  days: [Whereabouts],
  before: Before,
  has_home: [Bool],
  end: Size,
  day: Size,
) {
  require readings.are_of(tests, days, before), day < end <= days.size, has_home.size == days.size
  require before is not :unknown, every earlier in 0..end { days[earlier] is not :unknown(_) }

  claim readings.statuses(has_home, end)[day] is not :uncertain

  prove every earlier in 0..end {
    is_ordered(readings.if_present.verdicts[earlier], readings.if_absent.verdicts[earlier])
  } by {
    verdicts_are_ordered(
      tests,
      readings.if_present,
      days.map(known => known is not :absent),
      readings.if_absent,
      days.map(known => known is :present),
      earlier,
    )
  }

  residence_is_ordered(readings.if_present, readings.if_absent, end, day)
}
