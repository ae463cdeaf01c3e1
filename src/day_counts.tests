import ./rules { Backdate }

fn sliding(more_than: Size, window: Int, days: Int, backdate_to: Backdate) -> SlidingTest {
  window_starts = List<Size>.filled_by(days, day => max(day + 1 - window, 0))
  SlidingTest { more_than, backdate_to, window_starts }
}

// Takes a # for each day present, and returns an R for each day resident.
fn residence(
  travel: Str,
  presence: (Size, Int),
  absence: (Size, Int),
  backdate_to: Backdate = :first_counted_day,
) -> Text {
  tests = Tests {
    presence: sliding(presence.0, presence.1, travel.size, backdate_to),
    absence: sliding(absence.0, absence.1, travel.size, backdate_to),
  }

  verdicts = tests.verdicts(travel.bytes.map(day => day == '#'))
  resident_days(verdicts, false).map(is_resident => if is_resident { "R" } else { "." }).join("")
}

test "reaching the threshold isn't enough" {
  expect residence("..#.##....", (3, 6), (4, 6)) == ".........."
}

test "residence reaches back to the first day present, and its end to the first day absent" {
  expect residence("..#.#####....", (3, 6), (4, 6)) == "..RRRRRRRRRRR"
  expect residence("..#.#####.....", (3, 6), (4, 6)) == "..RRRRRRR....."
  expect residence("..#.#####.....", (3, 6), (4, 6), :day_met) == "......RRRRRRR."
}

test "where the tests overlap, the one that was met later wins" {
  expect residence("###.#....", (3, 6), (4, 6)) == "RRR......"
  expect residence("####...#..###", (3, 6), (4, 6)) == "RRRR...RRRRRR"
}

test "presence wins on a day when both tests are met" {
  expect residence("##..", (1, 4), (1, 4)) == "RRRR"
  expect residence("##...", (1, 4), (1, 4)) == "RR..."
}
