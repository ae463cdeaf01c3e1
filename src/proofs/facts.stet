// The lemmas behind the claims in facts.stet.
part of facts

// The two extreme readings show all that any course could.
proof fn readings_stand_for_every_course(facts: Facts, readings: Readings, day: Int, end: Int) {
  require readings.are_of(facts.tests, facts.days, facts.before)
  require 0 <= day < end <= facts.timeline.size

  claim facts.could_be(true, day, end)
    == (facts.has_home[day] or readings.if_present.is_resident(end, day))
  claim facts.could_be(false, day, end)
    != (facts.has_home[day] or readings.if_absent.is_resident(end, day))
  claim if readings.if_absent.is_resident(end, day) { readings.if_present.is_resident(end, day) }

  spec if_absent = Course {
    is_present: facts.days.map(known => known is :present),
    reading: readings.if_absent,
  }

  spec if_present = Course {
    is_present: facts.days.map(known => known is not :absent),
    reading: readings.if_present,
  }

  // The traveler could really have been absent on every unknown day.
  course_shows_what_could_be(facts, if_absent, day, end)

  // Or present on every one.
  course_shows_what_could_be(facts, if_present, day, end)

  // Every other course lies between those two.
  prove every course: Course {
    if is_possible(course.reading, course.is_present, facts.tests, facts.days, facts.before) {
      readings.enclose(course.reading, end, day)
    }
  } by {
    truth_is_between_readings(
      readings, facts.tests, facts.days, facts.before, course.reading, course.is_present, end, day,
    )
  }
}

proof fn course_shows_what_could_be(facts: Facts, course: Course, day: Int, end: Int) {
  require is_possible(course.reading, course.is_present, facts.tests, facts.days, facts.before)
  require 0 <= day < end <= facts.timeline.size

  claim facts.could_be(facts.has_home[day] or course.reading.is_resident(end, day), day, end)
}

proof fn opening_is_first_reversal(
  facts: Facts,
  readings: Readings,
  day: Int,
  status: Status,
  opening: Size?,
) {
  spec end = facts.timeline.end
  spec reading = if status is :resident { readings.if_absent } else { readings.if_present }
  spec kind = if status is :resident { TestKind.absence } else { TestKind.presence }

  require facts.has_readings(readings), 0 <= day < end, facts.has_status(day, status)
  require facts.tests.presence.moves_forward(), facts.tests.absence.moves_forward()
  require (opening is not none)
    == (status is not :uncertain and not facts.has_home[day] and reading.reaches(kind, end, day))
  require if opening is some(met_on) { reading.first_reaches(kind, end, day, met_on) }

  claim facts.has_opening(day, opening)

  readings_stand_for_every_course(facts, readings, day, end)
  prove every later in end..facts.timeline.size {
    facts.could_reverse(day, later)
      == (status is not :uncertain
        and not facts.has_home[day]
        and reading.is_resident(later + 1, day) != reading.is_resident(end, day))
  } by {
    readings_stand_for_every_course(facts, readings, day, later + 1)
  }

  if status is not :uncertain and not facts.has_home[day] {
    spec is_present = if status is :resident {
      facts.days.map(known => known is :present)
    } else {
      facts.days.map(known => known is not :absent)
    }

    first_reach_is_first_reversal(facts.tests, reading, is_present, kind, end, day, opening)
  }
}

// The extreme that favors a test meets it whenever any course could.
proof fn readings_meet_every_test(
  facts: Facts,
  readings: Readings,
  kind: TestKind,
  met_on: Int,
  day: Int,
) {
  spec reading = if kind is :presence { readings.if_present } else { readings.if_absent }

  require facts.has_readings(readings), 0 <= met_on < facts.timeline.size

  claim facts.could_meet(kind, met_on, day) == is_reaching(reading.verdicts[met_on], kind, day)

  prove every course: Course {
    if is_possible(course.reading, course.is_present, facts.tests, facts.days, facts.before)
        and is_reaching(course.reading.verdicts[met_on], kind, day) {
      is_reaching(reading.verdicts[met_on], kind, day)
    }
  } by {
    readings_reach_furthest(
      readings, facts.tests, facts.days, facts.before, course.reading, course.is_present, met_on,
      day,
    )
  }
}

proof fn readings_show_every_contest(
  facts: Facts,
  readings: Readings,
  statuses: [Status],
  day: Int,
  met_on: Int,
) {
  require facts.has_readings(readings), facts.has_statuses(statuses)
  require 0 <= day < facts.timeline.end, 0 <= met_on < facts.timeline.size

  claim facts.could_contest(day, met_on) == readings.contest(statuses, facts.has_home, day, met_on)

  // Only presence goes against a non-resident day.
  readings_meet_every_test(facts, readings, :presence, met_on, day)

  // And only absence against a resident one.
  readings_meet_every_test(facts, readings, :absence, met_on, day)
}

proof fn readings_show_last_contest(
  facts: Facts,
  readings: Readings,
  statuses: [Status],
  day: Int,
  last: Size?,
) {
  require facts.has_readings(readings), facts.has_statuses(statuses), 0 <= day < facts.timeline.end
  require readings.is_open_until(statuses, facts.has_home, day, last)

  claim facts.is_open_until(day, last)

  prove every earlier in 0..=day {
    every met_on in 0..facts.timeline.size {
      facts.could_contest(earlier, met_on)
        == readings.contest(statuses, facts.has_home, earlier, met_on)
    }
  } by {
    readings_show_every_contest(facts, readings, statuses, earlier, met_on)
  }
}

proof fn uncontested_days_are_settled(
  facts: Facts,
  readings: Readings,
  statuses: [Status],
  day: Int,
) {
  require facts.has_readings(readings), facts.has_statuses(statuses), 0 <= day < facts.timeline.end
  require facts.tests.presence.moves_forward(), facts.tests.absence.moves_forward()
  require readings.is_open_until(statuses, facts.has_home, day, none)

  claim facts.is_settled_through(day)

  prove every earlier in 0..=day { facts.has_opening(earlier, none) } by {
    opening_is_first_reversal(facts, readings, earlier, statuses[earlier], none)
  }
}
