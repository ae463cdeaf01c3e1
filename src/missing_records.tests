// Loses some of a traveler's records, and compares what's then said with what really happened.
import ./residence { assess }
import ./traveler { Span, Traveler }
import ./worlds { Past, SmallDay, SmallRules, opening_on, plus, small_days, small_world, status_on }

type Position = Int where 0 <= it < small_days

// How the officer's records fall short of the truth.
type Loss = past | days(Position, Position) | crossing(Position)

fn Loss.apply(self, edit traveler: Traveler) {
  match self {
    :past => {
      traveler.before = :unknown
      traveler.last_resident = none
    }
    :days(one, other) => {
      from = traveler.records.from
      lost = Span { from: plus(from, min(one, other)), to: plus(from, max(one, other)) }
      traveler.arrivals.retain(day => not lost.has(day))
      traveler.departures.retain(day => not lost.has(day))
      traveler.missing_records.push(lost)
    }
    :crossing(at) => {
      // A lone crossing is lost, and a later one shows that. Otherwise nobody could tell.
      all = (traveler.arrivals + traveler.departures).sorted()
      lone = all.filter(day => all.count(other => other == day) == 1)
      if lone.size < 2 { return }

      lost = lone[at % (lone.size - 1)]
      traveler.arrivals.retain(day => day != lost)
      traveler.departures.retain(day => day != lost)
    }
  }
}

test "whatever is said despite missing records is true" (
  small: SmallRules,
  past: Past,
  days: [SmallDay; small_days],
  loss: Loss,
) {
  rules = small.rules()
  world = small_world(past, days)
  var traveler = copy world.traveler
  loss.apply(edit traveler)
  assessment = assess(rules, traveler)

  truth = world.result(rules).is_resident
  reversals = world.reversals(rules)
  for day in world.first..world.days.size {
    today = world.days[day].date
    if status_on(assessment, today) is :uncertain { continue }
    expect (status_on(assessment, today) is :resident) == truth[day]
    if reversals[day] is some(reversed) {
      expect opening_on(assessment, today) is some(soonest) and soonest <= reversed
    }
  }

  exempt = world.exemption(rules, truth)
  match assessment.exemption else panic("the rules have one") {
    :granted(grant) => expect exempt is some((from, to))
      and from == grant.from
      and grant.earliest_end <= to <= grant.latest_end
    :uncertain(earliest) => if exempt is some((from, _)) { expect earliest <= from }
    :not_eligible => expect exempt is none
    :already_used => panic("the traveler hasn't had it")
  }
}
