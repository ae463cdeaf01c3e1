// Statuses for a traveler whose days aren't all known.
//
// A day present never costs any residence. So every way of filling in the unknown days lies between
// two readings, one that takes them all as absent and one that takes them all as present, and a
// status is certain wherever those two agree.
import ./day_counts { TestKind, Tests, Verdict, is_resident_on, resident_days }
import ./traveler { Before }
import ./whereabouts { Whereabouts }

part guarantees/readings, proofs/readings

pub type Status = resident | non_resident | uncertain

// One way of filling in what's unknown. It has a verdict, or none, for each day.
pub data Reading { was_resident: Bool, verdicts: List<Verdict?> }

// The two extremes: absent on all the unknown days, and present on all of them.
pub data Readings { if_absent: Reading, if_present: Reading }
  where if_absent.verdicts.size == if_present.verdicts.size

// Whether the reading follows the rules for these days present.
pub spec fn Reading.follows(self, tests: Tests, is_present: [Bool]) -> Bool {
  is_present.size == @verdicts.size == tests.day_count()
    and every day, verdict in @verdicts { tests.gives(is_present, day, verdict) }
}

// Whether these days present contradict nothing that's known.
pub spec fn fills_in(is_present: [Bool], days: [Whereabouts]) -> Bool {
  is_present.size == days.size and every day, known in days {
    known is :unknown(_) or is_present[day] == (known is :present)
  }
}

// Whether these are the two extreme readings of the days.
pub spec fn Readings.are_of(self, tests: Tests, days: [Whereabouts], before: Before) -> Bool {
  @if_absent.was_resident == (before is :resident)
    and @if_present.was_resident == (before is not :abroad)
    and @if_absent.follows(tests, days.map(day => day is :present))
    and @if_present.follows(tests, days.map(day => day is not :absent))
}

pub fn Readings.new(tests: Tests, days: [Whereabouts], before: Before) -> Readings {
  require days.size == tests.day_count()

  claim result.are_of(tests, days, before)

  Readings {
    if_absent: Reading {
      was_resident: before is :resident,
      verdicts: tests.verdicts(days.map(day => day is :present)),
    },
    if_present: Reading {
      was_resident: before is not :abroad,
      verdicts: tests.verdicts(days.map(day => day is not :absent)),
    },
  }
}

// The status of each day before `end`, as those days stand.
pub fn Readings.statuses(self, has_home: [Bool], end: Size) -> List<Status> {
  require end <= has_home.size, has_home.size == @if_absent.verdicts.size

  claim result.size == end
  claim every day in 0..end {
    if has_home[day] { result[day] is :resident }
  }

  claim every day, status in result {
    status == status_of(
      has_home[day],
      @if_absent.is_resident(end, day),
      @if_present.is_resident(end, day),
    )
  }

  if_absent = resident_days(@if_absent.verdicts[..end], @if_absent.was_resident)
  if_present = resident_days(@if_present.verdicts[..end], @if_present.was_resident)
  List.filled_by(end, day => status_of(has_home[day], if_absent[day], if_present[day]))
}

table status_of(has_home: Bool, is_surely_resident: Bool, may_be_resident: Bool) -> Status {
  true | _    | _     => :resident
  _    | true | _     => :resident
  _    | _    | true  => :uncertain
  _    | _    | false => :non_resident
}

// For each day that has a status, the first later day on which a test could reverse it, or none if
// no travel could. An uncertain day has no status to reverse.
pub fn Readings.openings(self, statuses: [Status], has_home: [Bool]) -> List<Size?> {
  require statuses.size <= has_home.size, has_home.size == @if_absent.verdicts.size

  claim result.size == statuses.size
  claim every day, opening in result {
    if has_home[day] { opening is none }
  }

  claim every day, opening in result {
    (opening is not none) == match statuses[day] {
      :non_resident => not has_home[day] and @if_present.reaches(:presence, statuses.size, day)
      :resident => not has_home[day] and @if_absent.reaches(:absence, statuses.size, day)
      :uncertain => false
    }
  }

  claim every day, opening in result {
    if opening is some(met_on) {
      if statuses[day] is :resident {
        @if_absent.first_reaches(:absence, statuses.size, day, met_on)
      } else {
        @if_present.first_reaches(:presence, statuses.size, day, met_on)
      }
    }
  }

  by_staying = @if_present.furthest_reach(:presence, statuses.size)
  by_leaving = @if_absent.furthest_reach(:absence, statuses.size)
  List<Size?>.filled_by(statuses.size, day => {
    if has_home[day] { return none }
    reach = try match statuses[day] {
      :non_resident => by_staying
      :resident => by_leaving
      :uncertain => none
    }

    if reach.effective <= day { reach.met_on } else { none }
  })
}

data Reach { met_on: Size, effective: Size }

// Of the verdicts of this kind from `end` on, the first of those that are backdated furthest.
fn Reading.furthest_reach(self, kind: TestKind, end: Size) -> Reach? {
  claim every day in 0..end {
    @reaches(kind, end, day) == (result is some(reach) and reach.effective <= day)
  }

  claim if result is some(reach) { @first_reaches(kind, end, reach.effective, reach.met_on) }

  var furthest: Reach? = none
  for met_on in end..@verdicts.size {
    verdict = @verdicts[met_on] else continue
    effective = verdict.outcome.effective
    if furthest is some(reach) and reach.effective <= effective { continue }
    if verdict.kind == kind { furthest = Reach { met_on, effective } }
  }

  furthest
}

// For each day that has a status, the last day on which a test could be met that reverses it or any
// earlier day, or none if no travel could.
pub fn Readings.open_until(self, statuses: [Status], has_home: [Bool]) -> List<Size?> {
  require statuses.size <= has_home.size, has_home.size == @if_absent.verdicts.size

  claim result.size == statuses.size
  claim every day, last in result { @is_open_until(statuses, has_home, day, last) }

  by_staying = @if_present.last_reaches(:presence, statuses.size)
  by_leaving = @if_absent.last_reaches(:absence, statuses.size)
  var days = List<Size?>(), latest: Size? = none
  for day, status in statuses {
    invariant @is_open_until(statuses, has_home, day - 1, latest)

    last_reach = match status {
      :non_resident => by_staying[day]
      :resident => by_leaving[day]
      :uncertain => none
    }

    if not has_home[day] and last_reach is some(met_on) { latest = max(met_on, latest else met_on) }
    days.push(latest)
  }

  days
}

// Whether the extreme that's worse for the day's status meets a test against it on `met_on`.
pub spec fn Readings.contest(
  self,
  statuses: [Status],
  has_home: [Bool],
  day: Int,
  met_on: Int,
) -> Bool {
  0 <= day < statuses.size <= met_on < @if_absent.verdicts.size == has_home.size
    and not has_home[day]
    and match statuses[day] {
      :non_resident => is_reaching(@if_present.verdicts[met_on], :presence, day)
      :resident => is_reaching(@if_absent.verdicts[met_on], :absence, day)
      :uncertain => false
    }
}

// Whether `last` is the last day on which `day`, or an earlier one, is contested.
pub spec fn Readings.is_open_until(
  self,
  statuses: [Status],
  has_home: [Bool],
  day: Int,
  last: Size?,
) -> Bool {
  (if last is some(met_on) {
    any earlier in 0..=day { @contest(statuses, has_home, earlier, met_on) }
  })
    and every earlier in 0..=day {
      every met_on in 0..has_home.size {
        if @contest(statuses, has_home, earlier, met_on) {
          last is some(latest) and met_on <= latest
        }
      }
    }
}

// For each day before `end`, the last day from `end` on with a verdict of this kind that applies to
// it.
fn Reading.last_reaches(self, kind: TestKind, end: Size) -> List<Size?> {
  claim result.size == end
  claim every day, last in result { @reaches_last(kind, end, day, last) }

  // Working back from the latest verdict decides each day once, however long the window is.
  var days = List<Size?>.filled(end, none), decided_from = end
  for met_on in reverse end..@verdicts.size {
    invariant every day in decided_from..end {
      days[day] is not none and @reaches_last(kind, end, day, days[day])
    }

    invariant every day in 0..decided_from { days[day] is none and not @reaches(kind, met_on, day) }

    verdict = @verdicts[met_on] else continue
    if verdict.kind != kind { continue }

    for day in verdict.outcome.effective..decided_from { days[day] = met_on }
    decided_from = min(decided_from, verdict.outcome.effective)
  }

  days
}

// Whether a test of this kind that's met from `end` on applies to `day`.
pub spec fn Reading.reaches(self, kind: TestKind, end: Size, day: Int) -> Bool {
  any met_on in end..@verdicts.size { is_reaching(@verdicts[met_on], kind, day) }
}

// Whether the test that's met on `met_on` applies to `day`, and goes back further than any of its
// kind since `end`.
pub spec fn Reading.first_reaches(self, kind: TestKind, end: Size, day: Int, met_on: Int) -> Bool {
  end <= met_on < @verdicts.size
    and is_reaching(@verdicts[met_on], kind, day)
    and @verdicts[met_on] is some(verdict)
    and every earlier in end..met_on {
      not is_reaching(@verdicts[earlier], kind, verdict.outcome.effective)
    }
}

// Whether `last` is the last day from `end` on whose test of this kind applies to `day`.
spec fn Reading.reaches_last(self, kind: TestKind, end: Size, day: Int, last: Size?) -> Bool {
  some(met_on) = last else return not @reaches(kind, end, day)
  end <= met_on < @verdicts.size
    and is_reaching(@verdicts[met_on], kind, day)
    and every later in met_on + 1..@verdicts.size { not is_reaching(@verdicts[later], kind, day) }
}

pub spec fn is_reaching(verdict: Verdict?, kind: TestKind, day: Int) -> Bool {
  verdict is some(given) and given.kind == kind and given.outcome.effective <= day
}

// Whether the counts of the days before `end` make `day` a day of residence.
pub spec fn Reading.is_resident(self, end: Int, day: Int) -> Bool {
  require 0 <= end <= @verdicts.size

  is_resident_on(@verdicts[..end], @was_resident, day)
}

// Whether `truth` follows the rules for some way that the traveler could have spent the days.
pub spec fn is_possible(
  truth: Reading,
  is_present: [Bool],
  tests: Tests,
  days: [Whereabouts],
  before: Before,
) -> Bool {
  fills_in(is_present, days)
    and truth.follows(tests, is_present)
    and (before is :unknown or truth.was_resident == (before is :resident))
}

// Whether `truth` gives the day at least the one reading's residence, and at most the other's.
pub spec fn Readings.enclose(self, truth: Reading, end: Int, day: Int) -> Bool {
  require 0 <= end <= truth.verdicts.size, end <= @if_absent.verdicts.size

  if truth.is_resident(end, day) {
    @if_present.is_resident(end, day)
  } else {
    not @if_absent.is_resident(end, day)
  }
}

pub proof fn truth_is_between_readings(
  readings: Readings,
  tests: Tests,
  days: [Whereabouts],
  before: Before,
  truth: Reading,
  is_present: [Bool],
  end: Int,
  day: Int,
) {
  require readings.are_of(tests, days, before), is_possible(truth, is_present, tests, days, before)
  require 0 <= end <= days.size

  claim readings.enclose(truth, end, day)

  lies_between(readings, tests, days, before, truth, is_present)

  // The truth has at least the residence of the reading with the fewest days present.
  residence_is_ordered(readings.if_absent, truth, end, day)

  // It has at most that of the reading with the most.
  residence_is_ordered(truth, readings.if_present, end, day)
}

// No test goes back further than it does in the extreme that favors it.
pub proof fn readings_reach_furthest(
  readings: Readings,
  tests: Tests,
  days: [Whereabouts],
  before: Before,
  truth: Reading,
  is_present: [Bool],
  met_on: Int,
  day: Int,
) {
  require readings.are_of(tests, days, before), is_possible(truth, is_present, tests, days, before)
  require 0 <= met_on < days.size

  claim if is_reaching(truth.verdicts[met_on], :presence, day) {
    is_reaching(readings.if_present.verdicts[met_on], :presence, day)
  }

  claim if is_reaching(truth.verdicts[met_on], :absence, day) {
    is_reaching(readings.if_absent.verdicts[met_on], :absence, day)
  }

  // On each day, the truth's verdict lies between those of the two extremes.
  lies_between(readings, tests, days, before, truth, is_present)
}

// Whether `opening` is the first day from `end` on whose counts reverse `day`, or none if none do.
pub spec fn Reading.first_reverses(self, end: Size, day: Int, opening: Size?) -> Bool {
  require end <= @verdicts.size

  now = @is_resident(end, day)
  until = opening else @verdicts.size
  end <= until <= @verdicts.size
    and (opening is none or (until < @verdicts.size and @is_resident(until + 1, day) != now))
    and every later in end..until { @is_resident(later + 1, day) == now }
}

pub proof fn first_reach_is_first_reversal(
  tests: Tests,
  reading: Reading,
  is_present: [Bool],
  kind: TestKind,
  end: Size,
  day: Int,
  opening: Size?,
) {
  require tests.presence.moves_forward(), tests.absence.moves_forward()
  require reading.follows(tests, is_present), end <= is_present.size
  require reading.is_resident(end, day) == (kind is :absence)
  require match opening {
    some(met_on) => reading.first_reaches(kind, end, day, met_on)
    none => not reading.reaches(kind, end, day)
  }

  claim reading.first_reverses(end, day, opening)

  spec until = opening else reading.verdicts.size

  // An earlier test of this kind would have gone back at least as far, so there's none.
  prove every later in end..until { not is_reaching(reading.verdicts[later], kind, day) } by {
    if opening is some(met_on) {
      // This is where the windows have to move forward.
      later_tests_go_back_no_further(tests, reading, is_present, later, met_on)
    }
  }

  // And nothing else could reverse the day.
  prove every later in end..until {
    reading.is_resident(later + 1, day) == reading.is_resident(end, day)
  } by {
    // A reversal would need one of the tests that were just ruled out.
    only_a_test_reverses(reading, end, later + 1, day)
  }
}
