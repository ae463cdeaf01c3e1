table entry_for(letter: u8) -> Entry {
  'A'  => :arrived
  'D'  => :departed
  'T'  => :round_trip
  '?'  => :marked(false)
  '!'  => :marked(true)
  'h'  => :stated(:here)
  'o'  => :stated(:abroad)
  else => :quiet
}

table letter_for(day: Whereabouts) -> Str {
  :present                      => "#"
  :absent                       => "."
  :unknown(:missing_arrival)    => "a"
  :unknown(:missing_departure)  => "d"
  :unknown(:incomplete_records) => "i"
  :unknown(:no_evidence)        => "n"
}

fn located(entries: Str) -> Text {
  locate(entries.bytes.map(entry_for)).map(letter_for).join("")
}

test "the days of arrival and departure are days present" {
  expect located("o--A--D--") == "...####.."
  expect located("o-T-A-T-D") == "..#.#####"
}

test "crossings that don't alternate leave the days between them unknown" {
  expect located("oA--A-") == ".#dd##"
  expect located("hD-T-D-") == "##a#a#."
  expect located("o--D-") == ".aa#."
}

test "incomplete records hide only their own days, if crossings place the rest" {
  expect located("oA-???-A") == ".###ii.#"
  expect located("o-???-D") == "..ii###"
  expect located("o-?!?--") == "..i#inn"
}

test "later entries only show that a crossing was lost, and then the next day isn't present" {
  (entries, end, expected) = each(
    ("oA---D", 3, ".###ii"),
    ("oA---A", 3, ".#diii"),
    ("oA---A", 2, ".#iiii"),
    ("oA---A", 5, ".#dddi"),
    ("oA-TTA", 4, ".#d#ii"),
    ("oAA---", 2, ".#iiii"),
    ("oA--?A", 3, ".###ii"),
    ("o----D", 3, ".aaiii"),
    ("o?---D", 3, ".iniii"),
  )
  expect locate_until(entries.bytes.map(entry_for), end).map(letter_for).join("") == expected
}

test "only the balance of a day's crossings matters" {
  expect Entry.of(2, 1, false) == :arrived
  expect Entry.of(0, 2, false) == :departed
  expect Entry.of(3, 3, false) == :round_trip
  expect Entry.of(0, 0, false) == :quiet
  expect Entry.of(1, 0, true) == :marked(true)
}

data TrueDay { crossings: Int where 0 <= it <= 3, is_lost: Bool }

test "losing whole days of records never makes a day wrong" (
  starts_here: Bool,
  days: List<TrueDay>,
) {
  var is_here = starts_here, truth = [starts_here].map(is_present => is_present)
  var entries: List<Entry> = [:stated(if starts_here { :here } else { :abroad })]
  for day in days {
    truth.push(is_here or day.crossings > 0)
    var arrivals = 0, departures = 0
    for _ in 0..day.crossings {
      if is_here { departures += 1 } else { arrivals += 1 }
      is_here = not is_here
    }

    entries.push(
      if day.is_lost { Entry.of(0, 0, true) } else { Entry.of(arrivals, departures, false) }
    )
  }

  for day, found in locate(entries) {
    if found is :unknown(_) {
      expect days.any(other => other.is_lost)
    } else {
      expect (found is :present) == truth[day]
    }
  }
}
