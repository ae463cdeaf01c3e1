// The lemmas behind the claims in facts.stet.
part of facts

// The two extreme readings show all that any course could.
proof fn readings_stand_for_every_course(facts: Facts, readings: Readings, day: Int, end: Int) {
  require readings.are_of(facts.tests, facts.days, facts.before)
  require 0 <= day < end <= facts.timeline.size

  claim facts.could_be(true, day, end)
    == (facts.has_home[day] or readings.most.is_resident(end, day))
  claim facts.could_be(false, day, end)
    != (facts.has_home[day] or readings.least.is_resident(end, day))
  claim if readings.least.is_resident(end, day) { readings.most.is_resident(end, day) }

  spec least = Course {
    is_present: facts.days.map(known => known is :present),
    reading: readings.least,
  }

  spec most = Course {
    is_present: facts.days.map(known => known is not :absent),
    reading: readings.most,
  }

  // The traveler could really have been absent on every unknown day.
  course_shows_what_could_be(facts, least, day, end)

  // Or present on every one.
  course_shows_what_could_be(facts, most, day, end)

  // Every other course lies between those two.
  prove every course: Course {
    if is_possible(course.reading, course.is_present, facts.tests, facts.days, facts.before) {
      readings.enclose(course.reading, end, day)
    }
  } by {
    truth_is_between_readings(
      readings, facts.tests, facts.days, facts.before, course.reading, course.is_present, end, day,
    )
  }
}

proof fn course_shows_what_could_be(facts: Facts, course: Course, day: Int, end: Int) {
  require is_possible(course.reading, course.is_present, facts.tests, facts.days, facts.before)
  require 0 <= day < end <= facts.timeline.size

  claim facts.could_be(facts.has_home[day] or course.reading.is_resident(end, day), day, end)
}

proof fn opening_is_first_reversal(
  facts: Facts,
  readings: Readings,
  day: Int,
  status: Status,
  opening: Size?,
) {
  spec end = facts.timeline.end
  spec reading = if status is :resident { readings.least } else { readings.most }
  spec kind = if status is :resident { TestKind.absence } else { TestKind.presence }

  require facts.has_readings(readings), 0 <= day < end, facts.has_status(day, status)
  require facts.tests.presence.moves_forward(), facts.tests.absence.moves_forward()
  require (opening is not none)
    == (status is not :uncertain and not facts.has_home[day] and reading.reaches(kind, end, day))
  require if opening is some(met_on) { reading.first_reaches(kind, end, day, met_on) }

  claim facts.has_opening(day, opening)

  readings_stand_for_every_course(facts, readings, day, end)
  prove every later in end..facts.timeline.size {
    facts.could_reverse(day, later)
      == (status is not :uncertain
        and not facts.has_home[day]
        and reading.is_resident(later + 1, day) != reading.is_resident(end, day))
  } by {
    readings_stand_for_every_course(facts, readings, day, later + 1)
  }

  if status is not :uncertain and not facts.has_home[day] {
    spec is_present = if status is :resident {
      facts.days.map(known => known is :present)
    } else {
      facts.days.map(known => known is not :absent)
    }

    first_reach_is_first_reversal(facts.tests, reading, is_present, kind, end, day, opening)
  }
}
