// Compares the assessments of complete records with the model's.
import ./exemption { Exemption, Grant }
import ./readings { Status }
import ./residence { Assessment }
import ./rules { DayTest, ExemptionRule, Rules }
import ./testing/answers {
  assess_unless_too_recent, change_of, exemption_without_warning, opening_on, status_on,
}
import ./testing/model { World }
import ./testing/samples { date, new_zealand, plus }
import ./testing/worlds {
  Happening, LongRules, Past, SmallDay, SmallRules, Start, Stay, small_days,
}

fn expect_same_periods(assessment: Assessment, world: World, expected: model.Result) {
  for day in world.first..world.days.size {
    expect status_on(assessment, world.days[day].date)
      == if expected.is_resident[day] { Status.resident } else { Status.non_resident }
  }

  for at, period in assessment.periods {
    days = world.days.filter(day => period.span.has(day.date))
    expect period.days.present == days.count(day => day.is_present)
    expect period.days.absent == days.count(day => not day.is_present)
    expect period.days.with_home == days.count(day => day.has_home)
    expect at == 0 or assessment.periods[at - 1].status != period.status
  }

  expect assessment.unknown_days.is_empty()
  expect assessment.findings.all(finding => finding.assuming is none)
  expect expected.changes == assessment.findings.map(change_of)
}

fn expect_same_assessment(rules: Rules, world: World) {
  assessment = assess_unless_too_recent(rules, world.traveler) else return
  expected = world.result(rules)
  expect_same_periods(assessment, world, expected)

  reversals = world.steady_reversals(rules)
  for day in world.first..world.days.size {
    expect opening_on(assessment, world.days[day].date) == reversals[day]
  }

  expect assessment.open_days.sum(open => open.span.days())
    == reversals.count(reversal => reversal is not none)
  for open in assessment.open_days {
    expect open.span.from.through(open.span.to)
      .all(day => status_on(assessment, day) == open.status)
  }

  expect exemption_without_warning(assessment)
    == match world.exemption(rules, expected.is_resident) {
      some((from, to)) => Exemption.granted(Grant { from, earliest_end: to, latest_end: to })
      none => Exemption.not_eligible
    }
}

test "complete records give the model's periods, counts, open days and exemption" (
  small: SmallRules,
  past: Past,
  days: [SmallDay; small_days],
) {
  rules = small.rules()
  world = worlds.small_world(past, days)
  expect world.steady_reversals(rules) == world.reversals(rules)
  expect_same_assessment(rules, world)
}

test "rules in months give the model's assessment" (
  long: LongRules,
  past: Past,
  start: Start,
  stays: [Stay; 8],
) {
  // The last days are the ones that can be open, so the records end after each stay in turn.
  for count in 1..=stays.size {
    expect_same_assessment(long.rules(), worlds.long_world(past, start, stays[..count]))
  }
}

test "years of travel give the model's assessment by New Zealand's rules" (
  past: Past,
  start: Start,
  stays: [Stay; 7],
) {
  expect_same_assessment(new_zealand(), worlds.world_of_stays(past, start, stays, 370))
}

// Generated dates would seldom land on the very day that decides it.
test "the months since last_resident are counted as the model does, around each end of a month" {
  months = each(1, 12, 120)
  one_day = DayTest { more_than: 0, window: :days(1), backdate_to: :day_met }
  exemption = ExemptionRule { non_resident_for: :months(months), months }
  rules = Rules { presence: one_day, absence: one_day, exemption }
  month_end = date(
    each(
      "2023-02-28",
      "2023-03-31",
      "2023-12-31",
      "2024-02-29",
      "2024-03-31",
      "2025-02-28",
      "2026-02-28",
    )
  )
  for arrival in plus(month_end, -3).through(plus(month_end, 2)) {
    usual_days = months * 1461 / 48
    for ago in usual_days - 4..=usual_days + 4 {
      arrives = Happening { crossings: 1, has_home: false }
      expect_same_assessment(rules, worlds.world_of(:left(ago), arrival, [arrives], 2))
    }
  }
}
