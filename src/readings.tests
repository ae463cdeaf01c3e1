import ./sliding { SlidingTest }

fn in_six_days(more_than: Size, days: Int) -> SlidingTest {
  window_starts = List<Size>.filled_by(days, day => max(day - 5, 0))
  SlidingTest { more_than, backdate_to: :first_counted_day, window_starts }
}

table day_for(letter: u8) -> Whereabouts {
  '#'  => :present
  '.'  => :absent
  else => :unknown(:incomplete_records)
}

table letter_for(status: Status) -> Str {
  :resident     => "R"
  :non_resident => "."
  :uncertain    => "?"
}

// Residence takes more than 3 days present in 6, and ends with more than 4 absent.
fn readings_of(travel: Str, before: Before = :abroad) -> Readings {
  tests = Tests { presence: in_six_days(3, travel.size), absence: in_six_days(4, travel.size) }
  Readings(tests, travel.bytes.map(day_for), before)
}

fn statuses(travel: Str, before: Before = :abroad, homes: Str = "") -> Text {
  has_home = homes.pad_end(travel.size).bytes.map(letter => letter == 'H')
  readings_of(travel, before).statuses(has_home, travel.size).map(letter_for).join("")
}

test "unknown days leave only the statuses that depend on them uncertain" {
  expect statuses("..#??#......") == "..????......"
  expect statuses("..#?#.......") == "............"
  expect statuses("..####??####") == "..RRRRRRRRRR"
}

test "an unknown past leaves doubt until a test is met" {
  expect statuses("#.####", :unknown) == "RRRRRR"
  expect statuses("##.....", :unknown) == "??....."
}

test "a home keeps residence through any absence" {
  expect statuses("####........", homes: "   HHHHH") == "RRRRRRRR...."
  expect statuses("..#??#......", homes: "   H") == "..?R??......"
}

// Marks each day that a test could still reverse with the number of days until it could.
fn openings(travel: Str, before: Before = :abroad, homes: Str = "") -> Text {
  has_home = homes.pad_end(travel.size + 6).bytes.map(letter => letter == 'H')
  readings = readings_of("{travel}??????", before)
  readings.openings(readings.statuses(has_home, travel.size), has_home)
    .map(opening => if opening is some(day) { "{day + 1 - travel.size}" } else { "-" })
    .join("")
}

test "a visit stays open only while a longer stay could reach back to it" {
  expect openings("...#..") == "---333"
  expect openings("..#...") == "------"
}

test "an absence stays open, apart from its days with a home" {
  expect openings("######...", :resident) == "------222"
  expect openings("######...", :resident, homes: "       H") == "------2-2"
}
