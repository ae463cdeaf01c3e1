// Ways to make a world's complete records fall short of what really happened.
import time { Date }
import ../traveler { Home, Span, Traveler }
import ./model { World }
import ./samples { plus }

// Picks one of the days or crossings, modulo how many there are.
pub type Position = Int where 0 <= it < 600

// One way in which the officer's records fall short of the truth.
pub type Loss =
  | past
  | day(Position)
  | days(Position, Position)
  | arrival(Position)
  | departure(Position)

pub fn Loss.apply(self, edit traveler: Traveler) {
  match self {
    :past => {
      traveler.before = :unknown
      traveler.last_resident = none
    }
    :day(at) => lose_days(edit traveler, at, at)
    :days(one, other) => lose_days(edit traveler, one, other)
    :arrival(at) => lose_crossing(edit traveler.arrivals, at)
    :departure(at) => lose_crossing(edit traveler.departures, at)
  }
}

fn lose_days(edit traveler: Traveler, one: Position, other: Position) {
  ends = [one, other].map(at => plus(traveler.records.from, at % traveler.records.days())).sorted()
  lost = Span { from: ends[0], to: ends[1] }
  traveler.missing_records.push(lost)

  // Every second such loss leaves the arrivals, since a span may be only partly unrecorded.
  if traveler.missing_records.size % 2 == 1 { traveler.arrivals.retain(day => not lost.has(day)) }
  traveler.departures.retain(day => not lost.has(day))
}

fn lose_crossing(edit dates: List<Date>, at: Position) {
  if not dates.is_empty() { dates.remove(at % dates.size) }
}

// The records as they are, and then after each further loss.
pub fn versions_of(traveler: Traveler, losses: [Loss]) -> List<Traveler> {
  var versions: List<Traveler> = [traveler], poorer = copy traveler
  for loss in losses {
    loss.apply(edit poorer)
    versions.push(poorer)
  }

  versions
}

// Whether the records show each loss. A crossing that's lost outside `missing_records` shows only
// if it's the one thing lost or marked between two days that place the traveler. Otherwise the same
// records could come from someone who never made it, or made it on a marked day.
pub fn shows_its_losses(recorded: Traveler, real: Traveler) -> Bool {
  dates = recorded.records.from.through(recorded.records.to)
  moves = dates.filter(date => crossings(recorded, Span { from: date, to: date }) % 2 == 1)
  (real.arrivals + real.departures).all(date => {
    that_day = Span { from: date, to: date }
    if crossings(recorded, that_day) == crossings(real, that_day) { return true }
    if recorded.missing_records.any(span => span.has(date)) { return true }

    previous = moves.last_where(move => move < date)
    next = moves.first_where(move => move > date) else return false
    around = Span { from: previous else recorded.records.from, to: next }
    (previous is not none or recorded.before is not :unknown)
      and crossings(recorded, around) + 1 == crossings(real, around)
      and recorded.missing_records.all(span => span.to < around.from or around.to < span.from)
  })
}

fn crossings(traveler: Traveler, span: Span) -> Int {
  (traveler.arrivals + traveler.departures).count(date => span.has(date))
}

// Records that are missing for good, from some days before one crossing until some days after it.
pub data Lapse {
  crossing: Position,
  days_before: Position,
  days_after: Position,
  keeps_arrivals: Bool,
}

// The world's records, with every crossing outside the lapses. None runs for `reach` days beyond
// its crossing.
pub fn with_lapses(world: World, lapses: [Lapse], reach: Int) -> Traveler {
  var traveler = copy world.traveler
  crossings = world.traveler.arrivals + world.traveler.departures
  if crossings.is_empty() { return traveler }

  for lapse in lapses {
    crossing = crossings[lapse.crossing % crossings.size]
    lost = Span {
      from: max(plus(crossing, -(lapse.days_before % reach)), traveler.records.from),
      to: min(plus(crossing, lapse.days_after % reach), traveler.records.to),
    }

    traveler.missing_records.push(lost)
    traveler.departures.retain(day => not lost.has(day))
    if not lapse.keeps_arrivals { traveler.arrivals.retain(day => not lost.has(day)) }
  }

  traveler
}

// The file that the officer had at the end of `last`.
pub fn trimmed(traveler: Traveler, last: Date) -> Traveler {
  Traveler {
    ..traveler,
    records: Span { from: traveler.records.from, to: last },
    arrivals: traveler.arrivals.filter(day => day <= last),
    departures: traveler.departures.filter(day => day <= last),
    homes: traveler.homes
      .filter(home => home.from <= last)
      .map(home => Home { from: home.from, to: min(home.to else last, last) }),
    missing_records: traveler.missing_records
      .filter(gap => gap.from <= last)
      .map(gap => Span { from: gap.from, to: min(gap.to, last) }),
  }
}
