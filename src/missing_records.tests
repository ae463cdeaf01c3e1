// Loses some of a traveler's records. What's then said has to be true of what really happened, and
// has to leave no more in doubt than the unknown days do.
import time { Date }
import ./findings { Assumption }
import ./readings { Status }
import ./report { report }
import ./residence { Assessment, DayCounts, UnknownDays, assess }
import ./rules { Rules }
import ./testing/answers {
  assess_unless_too_recent, change_of, exemption_without_warning, opening_on, status_on,
}
import ./testing/losses { Loss, shows_its_losses }
import ./testing/model { Change, World }
import ./testing/samples { plus }
import ./testing/worlds {
  Happening, LongRules, Past, SmallDay, SmallRules, Start, Stay, small_days,
}
import ./traveler { Span, Traveler }

// Takes the losses that the records would show, and checks the assessment after each.
fn expect_only_truth(rules: Rules, world: World, reversals: [Date?], losses: [Loss]) {
  truth = world.result(rules).is_resident
  exempt = world.exemption(rules, truth)
  var traveler = copy world.traveler
  for loss in losses {
    var poorer = copy traveler
    loss.apply(edit poorer)
    if not shows_its_losses(poorer, world.traveler) { continue }

    traveler = poorer
    assessment = assess_unless_too_recent(rules, traveler) else continue
    for day in world.first..world.days.size {
      today = world.days[day].date
      if status_on(assessment, today) is :uncertain { continue }
      expect (status_on(assessment, today) is :resident) == truth[day]
      if reversals[day] is some(reversed) {
        expect opening_on(assessment, today) is some(soonest) and soonest <= reversed
      }
    }

    for period in assessment.periods {
      known = world.days.filter(day => {
        period.span.has(day.date) and assessment.unknown_days.all(gap => not gap.span.has(day.date))
      })

      expect period.days.present == known.count(day => day.is_present)
      expect period.days.absent == known.count(day => not day.is_present)
    }

    match assessment.exemption else panic("the rules have one") {
      :granted(grant) => expect exempt is some((from, to))
        and from == grant.from
        and grant.earliest_end <= to <= grant.latest_end
      :uncertain(earliest) => if exempt is some((from, _)) { expect earliest <= from }
      :not_eligible => expect exempt is none
      :granted_before(_) | :already_used => panic("the traveler hasn't had it")
    }
  }
}

test "whatever is said despite missing records is true" (
  small: SmallRules,
  past: Past,
  days: [SmallDay; small_days],
  losses: [Loss; 6],
) {
  world = worlds.small_world(past, days)
  expect_only_truth(small.rules(), world, world.reversals(small.rules()), losses)
}

test "whatever is said despite missing records is true, by rules in months" (
  long: LongRules,
  past: Past,
  start: Start,
  stays: [Stay; 8],
  losses: [Loss; 4],
) {
  world = worlds.long_world(past, start, stays)
  expect_only_truth(long.rules(), world, world.steady_reversals(long.rules()), losses)
}

type FewDays = Int where 0 <= it <= 3

// The model only finds the exception, so another mistake that it shares can't hide here.
test "marking records as missing reverses no status, and only a lost crossing's doubt can go" (
  small: SmallRules,
  past: Past,
  days: [SmallDay; small_days],
  losses: [Loss; 3],
  extra_days: FewDays,
) {
  var traveler = worlds.small_world(past, days).traveler
  for loss in losses { loss.apply(edit traveler) }
  unmarked = assess_unless_too_recent(small.rules(), traveler) else return
  records = traveler.records
  for from in records.from.through(plus(records.to, -extra_days)) {
    missing_records = traveler.missing_records + [Span { from, to: plus(from, extra_days) }]
    marked = assess(small.rules(), Traveler { ..traveler, missing_records })
    holds_lost_crossing = plus(from, -1)
      .through(plus(from, extra_days))
      .any(date => model.is_night_in_gap(traveler, date))
    for date in records.from.through(records.to) {
      status = status_on(marked, date)
      was = status_on(unmarked, date)
      expect status is :uncertain or status == was or (holds_lost_crossing and was is :uncertain)

      unknown = unmarked.unknown_days.first_where(gap => gap.span.has(date)) else continue
      if holds_lost_crossing and unknown.gap is :missing_arrival | :missing_departure { continue }
      expect marked.unknown_days.any(gap => gap.span.has(date))
    }
  }
}

// The officer has to be able to tell which records to fetch.
test "the report names every stretch that's unknown, and has no doubt without one" (
  small: SmallRules,
  past: Past,
  days: [SmallDay; small_days],
  losses: [Loss; 3],
) {
  world = worlds.small_world(past, days)
  var traveler = copy world.traveler
  for loss in losses {
    loss.apply(edit traveler)
    assessment = assess_unless_too_recent(small.rules(), traveler) else continue
    text = report(small.rules(), assessment)
    section = (text.cut_text("\nUnknown days\n").1 else "").cut_text("\n\n").0
    if ["uncertain", "Uncertain", "all unknown days", "depending on"].any(s => text.contains(s)) {
      expect not section.is_empty()
    }

    var starts = assessment.unknown_days.map(gap => "  {gap.span.from} to {gap.span.to}")
    if world.days[..world.first].any(
      day => model.whereabouts_on(traveler, day.date) is :unknown(_)
    ) {
      starts.insert(0, "  Travel before {traveler.records.from} is unknown.")
    }

    expect section.lines().size == starts.size
    for at, line in section.lines() { expect line.starts_with(starts[at]) }
  }
}

fn expect_same_days(assessment: Assessment, recorded: Traveler) {
  var unknown = List<UnknownDays>()
  for period in assessment.periods {
    var counts = DayCounts { present: 0, absent: 0, unknown: 0, with_home: 0 }
    for date in period.span.from.through(period.span.to) {
      counts.with_home += Int(recorded.homes.any(home => home.from <= date <= (home.to else date)))
      match model.whereabouts_on(recorded, date) {
        :present => counts.present += 1
        :absent => counts.absent += 1
        :unknown(gap) => {
          counts.unknown += 1
          if unknown.last() is some(last) and last.gap == gap and plus(last.span.to, 1) == date {
            unknown[unknown.size - 1].span.to = date
          } else {
            unknown.push(UnknownDays { span: Span { from: date, to: date }, gap })
          }
        }
      }
    }

    expect period.days == counts
  }

  expect assessment.unknown_days == unknown
}

fn expect_same_statuses(assessment: Assessment, rules: Rules, if_absent: World, if_present: World) {
  surely = if_absent.result(rules).is_resident
  maybe = if_present.result(rules).is_resident
  by_leaving = if_absent.steady_reversals(rules)
  by_staying = if_present.steady_reversals(rules)
  for day in if_absent.first..if_absent.days.size {
    expected: (Status, Date?) = match (surely[day], maybe[day]) {
      (true, true) => (:resident, by_leaving[day])
      (false, false) => (:non_resident, by_staying[day])
      else => (:uncertain, none)
    }

    date = if_absent.days[day].date
    expect (status_on(assessment, date), opening_on(assessment, date)) == expected
  }
}

fn expect_same_findings(assessment: Assessment, if_absent: [Change], if_present: [Change]) {
  var expected = List<(Change, Assumption?)>()
  for change in if_present {
    expected.push((change, if if_absent.has(change) { none } else { :present }))
  }

  for change in if_absent {
    if not if_present.has(change) { expected.push((change, :absent)) }
  }

  expect assessment.findings.map(finding => (change_of(finding), finding.assuming))
    == expected.sorted_by(((change, _)) => change.met_on)
}

// Takes every loss, even one that the records don't show, and checks the assessment after each.
fn expect_exact_doubt(rules: Rules, world: World, losses: [Loss]) {
  var traveler = copy world.traveler
  for loss in losses {
    loss.apply(edit traveler)
    assessment = assess_unless_too_recent(rules, traveler) else continue
    if_absent = model.extreme(world, traveler, :absent)
    if_present = model.extreme(world, traveler, :present)
    expect_same_days(assessment, traveler)
    expect_same_statuses(assessment, rules, if_absent, if_present)
    expect_same_findings(
      assessment,
      if_absent.result(rules).changes,
      if_present.result(rules).changes,
    )
    expect exemption_without_warning(assessment)
      == model.expected_exemption(rules, if_absent, if_present)
  }
}

test "just what the model's two extremes disagree on is in doubt" (
  small: SmallRules,
  past: Past,
  days: [SmallDay; small_days],
  losses: [Loss; 6],
) {
  expect_exact_doubt(small.rules(), worlds.small_world(past, days), losses)
}

test "just what the model's two extremes disagree on is in doubt, by rules in months" (
  long: LongRules,
  past: Past,
  start: Start,
  stays: [Stay; 8],
  losses: [Loss; 4],
) {
  expect_exact_doubt(long.rules(), worlds.long_world(past, start, stays), losses)
}

// Generated losses seldom leave the start of residence sure, but its qualifying month in doubt.
test "losing any few days near the end of a month dates the exemption as the model does" {
  three_of_five = worlds.SmallTest { window: 5, threshold: 2, backdate_to: :first_counted_day }
  rules = SmallRules { presence: three_of_five, absence: three_of_five, away: 1, months: 1 }.rules()
  arrival = each(2..=7)  // Day 6 is January 31.
  days = List.filled_by(small_days + 1, day => Happening {
    crossings: if day == arrival or day == small_days { 1 } else { 0 },
    has_home: false,
  })

  world = worlds.small_world_of(:never_resident, days)
  first_lost = arrival + each(1..=3)
  loss = Loss.days(first_lost, first_lost + each(0..=4))
  expect_exact_doubt(rules, world, [loss])
  expect_only_truth(rules, world, world.steady_reversals(rules), [loss])
}
