// Nothing calls the lemmas in this folder. Each is a guarantee that README.md gives as proved.
part of whereabouts

// Whether the day surely ends where it began.
pub spec fn Entry.is_level(self) -> Bool { self is :quiet | :round_trip }

// A day with no crossing, between two days of travel with complete records from one to the other,
// is known if they alternate. Between two arrivals, or two departures, it's unknown.
pub proof fn quiet_days_follow_their_crossings(
  entries: [Entry],
  first: Size,
  day: Size,
  last: Size,
) {
  require first < day < last < entries.size, entries[day] is :quiet
  require every between in first + 1..last { entries[between].is_level() }

  claim match (entries[first], entries[last]) {
    (:arrived, :departed) => locate(entries)[day] is :present
    (:departed, :arrived) => locate(entries)[day] is :absent
    (:arrived, :arrived) => locate(entries)[day] is :unknown(:missing_departure)
    (:departed, :departed) => locate(entries)[day] is :unknown(:missing_arrival)
    else => true
  }
}

// Whether the entry is true of a day that began at `morning` and ended at `night`.
pub spec fn Entry.is_true_of(self, morning: Place, night: Place, is_present: Bool) -> Bool {
  was_surely_here = morning is :here or night is :here or @has_crossing()
  match self {
    :marked(_) | :unknown_past | :future => is_present or not was_surely_here
    :arrived => is_present and morning is :abroad and night is :here
    :departed => is_present and morning is :here and night is :abroad
    :quiet | :round_trip => is_present == was_surely_here and morning == night
    :stated(place) => is_present == was_surely_here and morning == place and night == place
  }
}

// If each crossing is recorded, apart from on days that are marked as incomplete, then a day that's
// called present or absent really was. `mornings` has where each day began, and the last ended.
pub proof fn known_days_are_true(
  entries: [Entry],
  mornings: [Place],
  is_present: [Bool],
  day: Size,
) {
  require day < entries.size, mornings.size == entries.size + 1, is_present.size == entries.size
  require every at, entry in entries {
    entry.is_true_of(mornings[at], mornings[at + 1], is_present[at])
  }

  claim match locate(entries)[day] {
    :present => is_present[day]
    :absent => not is_present[day]
    :unknown(gap) => gap is :incomplete_records | :no_evidence
  }

  place_before_is_true(entries, mornings, is_present, day)
  place_after_is_true(entries, mornings, is_present, day)
}
