// Works out where the traveler was on each day, and which days the records leave unknown.
part guarantees/whereabouts, proofs/whereabouts

pub type Place = here | abroad

// What the records say of one day. Crossings have no times, so only their balance is kept.
pub type Entry =
  | quiet                       // The records are complete, and have no crossing.
  | arrived                     // More arrivals than departures.
  | departed                    // More departures than arrivals.
  | round_trip                  // As many of each, so the day ends where it began.
  | marked(has_crossing: Bool)  // The day is in `missing_records`, though some may have been kept.
  | stated(Place)               // The officer says where the whole day was spent.
  | unknown_past                // Before the records, if the officer can't say that.
  | future                      // After the records, or after the as-at date.

// Why a day is unknown. `incomplete_records` is for any day that may hide crossings, but only the
// marked ones are ever assessed, and so reported.
pub type Gap = missing_arrival | missing_departure | incomplete_records | no_evidence

pub type Whereabouts = present | absent | unknown(Gap)

pub fn Entry.of(arrivals: Size, departures: Size, is_marked: Bool) -> Entry {
  claim result.has_crossing() == (arrivals + departures > 0)

  if is_marked { return :marked(arrivals > 0 or departures > 0) }
  if arrivals > departures { return :arrived }
  if departures > arrivals { return :departed }
  if arrivals > 0 { :round_trip } else { :quiet }
}

pub spec fn Entry.has_crossing(self) -> Bool {
  self is :arrived | :departed | :round_trip | :marked(true)
}

pub spec fn Entry.may_hide_crossings(self) -> Bool { self is :marked(_) | :unknown_past | :future }

// Where the day ends, given where it began. None stands for a place that isn't known.
fn Entry.night(self, morning: Place?) -> Place? {
  match self {
    :quiet | :round_trip => morning
    :arrived => :here
    :departed => :abroad
    :marked(_) | :unknown_past | :future => none
    :stated(place) => place
  }
}

// Where the day began, given where it ends.
fn Entry.morning(self, night: Place?) -> Place? {
  match self {
    :quiet | :round_trip => night
    :arrived => :abroad
    :departed => :here
    :marked(_) | :unknown_past | :future => none
    :stated(place) => place
  }
}

// `morning` is where earlier records put the day's start, and `night` where later ones put its end.
// Any part of a day in the country makes it a day present.
fn Entry.whereabouts(self, morning: Place?, night: Place?) -> Whereabouts {
  match self {
    :arrived | :departed | :round_trip | :marked(true) | :stated(:here) => :present
    :stated(:abroad) => :absent
    :marked(false) | :unknown_past | :future => if morning == :here or night == :here {
      :present
    } else {
      :unknown(:incomplete_records)
    }
    :quiet => on_quiet_day(morning, night)
  }
}

table on_quiet_day(morning: Place?, night: Place?) -> Whereabouts {
  some(:here)   | some(:abroad) => :unknown(:missing_departure)
  some(:abroad) | some(:here)   => :unknown(:missing_arrival)
  none          | none          => :unknown(:no_evidence)
  some(:here)   | _             => :present
  _             | some(:here)   => :present
  _             | _             => :absent
}

// Where the nearest earlier evidence puts the start of `day`.
pub spec fn place_before(entries: [Entry], day: Int) -> Place? {
  decreases day

  if not (0 < day <= entries.size) { return none }
  match entries[day - 1] {
    :arrived | :stated(:here) => :here
    :departed | :stated(:abroad) => :abroad
    :marked(_) | :unknown_past | :future => none
    :quiet | :round_trip => place_before(entries, day - 1)
  }
}

// Where the nearest later evidence puts the end of `day`.
pub spec fn place_after(entries: [Entry], day: Int) -> Place? {
  decreases entries.size - day

  if not (0 <= day < entries.size - 1) { return none }
  match entries[day + 1] {
    :departed | :stated(:here) => :here
    :arrived | :stated(:abroad) => :abroad
    :marked(_) | :unknown_past | :future => none
    :quiet | :round_trip => place_after(entries, day + 1)
  }
}

// What the entries show of one day.
pub spec fn whereabouts_on(entries: [Entry], day: Int) -> Whereabouts {
  require 0 <= day < entries.size

  entry = entries[day]
  if entry.has_crossing() or entry is :stated(:here) { return :present }
  if entry is :stated(:abroad) { return :absent }

  before = place_before(entries, day)
  after = place_after(entries, day)
  seems_here = before == :here or after == :here
  seems_abroad = before == :abroad or after == :abroad
  if entry.may_hide_crossings() {
    if seems_here { :present } else { :unknown(:incomplete_records) }
  } else if seems_here and seems_abroad {
    :unknown(if before == :here { :missing_departure } else { :missing_arrival })
  } else if seems_here {
    :present
  } else if seems_abroad {
    :absent
  } else {
    :unknown(:no_evidence)
  }
}

// Takes the entries of consecutive days.
pub fn locate(entries: [Entry]) -> List<Whereabouts> {
  claim result.size == entries.size
  claim every day, found in result { found == whereabouts_on(entries, day) }

  // A day with any number of crossings is one day present.
  claim every day, entry in entries {
    if entry.has_crossing() { result[day] is :present }
  }

  // A day whose records may be missing is never taken to be a day absent.
  claim every day, entry in entries {
    if entry.may_hide_crossings() { result[day] is not :absent }
  }

  var nights = List<Place?>.filled(entries.size, none)
  for day in reverse 1..entries.size {
    invariant every later in max(day - 1, 0)..entries.size {
      nights[later] == place_after(entries, later)
    }

    nights[day - 1] = entries[day].morning(nights[day])
  }

  var days = List<Whereabouts>(), morning: Place? = none
  for day, entry in entries {
    invariant morning == place_before(entries, day)

    days.push(entry.whereabouts(morning, nights[day]))
    morning = entry.night(morning)
  }

  days
}

// Whether the nearest evidence on the two sides of the night before `day` disagrees.
spec fn is_gap_before(entries: [Entry], day: Int) -> Bool {
  place_before(entries, day) is some(before)
    and place_after(entries, day - 1) is some(after)
    and before != after
}

// The entries without those from `end` on.
spec fn entries_until(entries: [Entry], end: Int) -> [Entry] {
  range_list(0, entries.size).map(day => if day < end { entries[day] } else { :future })
}

// What's shown of one day once the days before `end` are over. Later entries only show whether a
// crossing was lost.
pub spec fn whereabouts_until(entries: [Entry], end: Int, day: Int) -> Whereabouts {
  require 0 <= day < entries.size

  by_all = whereabouts_on(entries, day)
  if day < end and by_all is :unknown(:missing_arrival | :missing_departure) { return by_all }
  if day == end and is_gap_before(entries, end) { return :unknown(:incomplete_records) }
  whereabouts_on(entries_until(entries, end), day)
}

// Locates each day as things stand once the days before `end` are over.
pub fn locate_until(entries: [Entry], end: Size) -> List<Whereabouts> {
  require 0 < end < entries.size

  claim result.size == entries.size
  claim every day, found in result { found == whereabouts_until(entries, end, day) }

  // Leaving later entries out never makes a day surer, or changes where it was spent.
  claim every day, found in result {
    found is :unknown(_) or found == whereabouts_on(entries, day)
  } by {
    fewer_entries_show_no_more(entries, end, day)
  }

  so_far = List.filled_by(entries.size, day => if day < end { entries[day] } else { :future })
  by_all = locate(entries)
  var days = locate(so_far)
  for day in 0..end {
    if by_all[day] is :unknown(:missing_arrival | :missing_departure) { days[day] = by_all[day] }
  }

  // Earlier entries alone may have the traveler here overnight, which would make the next day
  // present. But the lost crossing could have come first, so it's as unknown as any future day.
  if has_gap_before(entries, end) { days[end] = :unknown(:incomplete_records) }
  days
}

fn has_gap_before(entries: [Entry], end: Size) -> Bool {
  require 0 < end < entries.size

  claim result == is_gap_before(entries, end)

  var by_earlier: Place? = none, by_later: Place? = none
  for day in 0..end {
    invariant by_earlier == place_before(entries, day)

    by_earlier = entries[day].night(by_earlier)
  }

  for day in reverse end..entries.size {
    invariant by_later == place_after(entries, day - 1)

    by_later = entries[day].morning(by_later)
  }

  by_earlier is not none and by_later is not none and by_earlier != by_later
}
