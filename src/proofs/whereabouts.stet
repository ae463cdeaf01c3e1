// The lemmas behind the claims in whereabouts.stet.
part of whereabouts

proof fn place_before_is_true(entries: [Entry], mornings: [Place], is_present: [Bool], day: Int) {
  decreases day
  require 0 <= day < entries.size,
    mornings.size == entries.size + 1,
    is_present.size == entries.size
  require every at, entry in entries {
    entry.is_true_of(mornings[at], mornings[at + 1], is_present[at])
  }

  claim if place_before(entries, day) is some(place) { place == mornings[day] }

  if day > 0 { place_before_is_true(entries, mornings, is_present, day - 1) }
}

proof fn place_after_is_true(entries: [Entry], mornings: [Place], is_present: [Bool], day: Int) {
  decreases entries.size - day
  require 0 <= day < entries.size,
    mornings.size == entries.size + 1,
    is_present.size == entries.size
  require every at, entry in entries {
    entry.is_true_of(mornings[at], mornings[at + 1], is_present[at])
  }

  claim if place_after(entries, day) is some(place) { place == mornings[day + 1] }

  if day < entries.size - 1 { place_after_is_true(entries, mornings, is_present, day + 1) }
}
