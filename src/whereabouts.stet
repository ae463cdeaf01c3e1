// Works out where the traveler was on each day, and which days the records leave unknown.
pub type Place = here | abroad

// What the records say of one day. Crossings have no times, so only their balance is kept.
pub type Entry =
  | quiet             // The records are complete, and have no crossing.
  | arrived           // More arrivals than departures.
  | departed          // More departures than arrivals.
  | round_trip        // As many of each, so the day ends where it began.
  | incomplete(Bool)  // Records may be missing. It holds whether a crossing is known.
  | stated(Place)     // The officer says where the whole day was spent.

// Why a day is unknown.
pub type Gap = missing_arrival | missing_departure | incomplete_records | no_evidence

pub type Whereabouts = present | absent | unknown(Gap)

pub fn Entry.of(arrivals: Size, departures: Size, is_incomplete: Bool) -> Entry {
  claim result.has_crossing() == (arrivals + departures > 0)

  if is_incomplete { return :incomplete(arrivals > 0 or departures > 0) }
  if arrivals > departures { return :arrived }
  if departures > arrivals { return :departed }
  if arrivals > 0 { :round_trip } else { :quiet }
}

pub spec fn Entry.has_crossing(self) -> Bool {
  self is :arrived | :departed | :round_trip | :incomplete(true)
}

// Where the day ends, given where it began. None stands for a place that isn't known.
fn Entry.night(self, morning: Place?) -> Place? {
  match self {
    :quiet | :round_trip => morning
    :arrived => :here
    :departed => :abroad
    :incomplete(_) => none
    :stated(place) => place
  }
}

// Where the day began, given where it ends.
fn Entry.morning(self, night: Place?) -> Place? {
  match self {
    :quiet | :round_trip => night
    :arrived => :abroad
    :departed => :here
    :incomplete(_) => none
    :stated(place) => place
  }
}

// `morning` is where earlier records put the day's start, and `night` where later ones put its end.
// Any part of a day in the country makes it a day present.
fn Entry.whereabouts(self, morning: Place?, night: Place?) -> Whereabouts {
  match self {
    :arrived | :departed | :round_trip | :incomplete(true) | :stated(:here) => :present
    :stated(:abroad) => :absent
    :incomplete(false) if morning == :here or night == :here => :present
    :incomplete(false) => :unknown(:incomplete_records)
    :quiet => on_quiet_day(morning, night)
  }
}

table on_quiet_day(morning: Place?, night: Place?) -> Whereabouts {
  some(:here)   | some(:abroad) => :unknown(:missing_departure)
  some(:abroad) | some(:here)   => :unknown(:missing_arrival)
  none          | none          => :unknown(:no_evidence)
  some(:here)   | _             => :present
  _             | some(:here)   => :present
  _             | _             => :absent
}

// Takes the entries of consecutive days.
pub fn locate(entries: [Entry]) -> List<Whereabouts> {
  claim result.size == entries.size

  // A day with any number of crossings is one day present.
  claim every day, entry in entries {
    if entry.has_crossing() { result[day] is :present }
  }

  // A day whose records may be missing is never taken to be a day absent.
  claim every day, entry in entries {
    if entry is :incomplete(_) { result[day] is not :absent }
  }

  var nights = List<Place?>.filled(entries.size, none)
  for day in reverse 1..entries.size { nights[day - 1] = entries[day].morning(nights[day]) }

  var days = List<Whereabouts>(), morning: Place? = none
  for day, entry in entries {
    days.push(entry.whereabouts(morning, nights[day]))
    morning = entry.night(morning)
  }

  days
}
