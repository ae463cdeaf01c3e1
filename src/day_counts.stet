// Residence by the two day counts alone, for a traveler whose every day is known.
import ./sliding { Outcome, SlidingTest }

pub type TestKind = presence | absence

pub data Verdict { kind: TestKind, outcome: Outcome }

pub data Tests { presence: SlidingTest, absence: SlidingTest }
  where presence.window_starts.size == absence.window_starts.size

pub fn Tests.day_count(self) -> Size { @presence.window_starts.size }

// Whether the rules give this verdict on `day`. If both tests are met, presence wins.
pub spec fn Tests.gives(self, is_present: [Bool], day: Int, verdict: Verdict?) -> Bool {
  require 0 <= day < @day_count(), is_present.size == @day_count()

  is_absent = is_present.map(present => not present)
  if @presence.is_met(is_present, day) {
    verdict is some(given)
      and given.kind is :presence
      and given.outcome.count == @presence.count(is_present, day)
      and @presence.backdates_to(is_present, day, given.outcome.effective)
  } else if @absence.is_met(is_absent, day) {
    verdict is some(given)
      and given.kind is :absence
      and given.outcome.count == @absence.count(is_absent, day)
      and @absence.backdates_to(is_absent, day, given.outcome.effective)
  } else {
    verdict is none
  }
}

// For each day, the test that's met on it, if any.
pub fn Tests.verdicts(self, is_present: [Bool]) -> List<Verdict?> {
  require is_present.size == @day_count()

  claim result.size == is_present.size
  claim every day, verdict in result { @gives(is_present, day, verdict) }

  presence = @presence.outcomes(is_present)
  absence = @absence.outcomes(is_present.map(present => not present))
  List.filled_by(is_present.size, day => verdict_of(presence[day], absence[day]))
}

fn verdict_of(presence: Outcome?, absence: Outcome?) -> Verdict? {
  if presence is some(outcome) { return Verdict { kind: :presence, outcome } }
  Verdict { kind: :absence, outcome: try absence }
}

// A day is decided by the latest verdict that took effect on or before it.
pub spec fn is_resident_on(verdicts: [Verdict?], was_resident: Bool, day: Int) -> Bool {
  if verdicts.size == 0 { return was_resident }

  last = verdicts.size - 1
  if verdicts[last] is some(verdict) and verdict.outcome.effective <= day {
    verdict.kind is :presence
  } else {
    is_resident_on(verdicts[..last], was_resident, day)
  }
}

// For each day, whether these verdicts make it a day of residence. `was_resident` is the status
// before any of them.
pub fn resident_days(verdicts: [Verdict?], was_resident: Bool) -> List<Bool> {
  claim result.size == verdicts.size
  claim every day, is_resident in result {
    is_resident == is_resident_on(verdicts, was_resident, day)
  }

  // Working back from the latest verdict decides each day once, however often the status changes.
  var days = List.filled(verdicts.size, was_resident), decided_from = verdicts.size
  for met_on, verdict in reverse verdicts {
    invariant every day in decided_from..days.size {
      days[day] == is_resident_on(verdicts, was_resident, day)
    }

    invariant every day in 0..decided_from {
      days[day] == was_resident
        and is_resident_on(verdicts, was_resident, day)
          == is_resident_on(verdicts[..met_on], was_resident, day)
    }

    some(Verdict { kind, outcome }) = verdict else continue
    for day in outcome.effective..decided_from { days[day] = kind is :presence }
    decided_from = min(decided_from, outcome.effective)
  }

  days
}
