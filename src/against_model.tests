// Compares the assessments of complete records with the model's.
import ./exemption { Exemption, Grant }
import ./model { Change }
import ./readings { Status }
import ./residence { Assessment, assess }
import ./samples { new_zealand }
import ./worlds {
  Happening, SmallDay, SmallRules, World, opening_on, small_days, small_world, status_on, world_of,
}

fn expect_same_periods(assessment: Assessment, world: World, expected: model.Result) {
  for day in world.first..world.days.size {
    expect status_on(assessment, world.days[day].date)
      == if expected.is_resident[day] { Status.resident } else { Status.non_resident }
  }

  for at, period in assessment.periods {
    days = world.days.filter(day => period.span.has(day.date))
    expect period.days.present == days.count(day => day.is_present)
    expect period.days.absent == days.count(day => not day.is_present)
    expect period.days.with_home == days.count(day => day.has_home)
    expect at == 0 or assessment.periods[at - 1].status != period.status
  }

  expect assessment.unknown_days.is_empty()
  expect assessment.findings.all(finding => finding.assuming is none)
  expect expected.changes == assessment.findings.map(finding => Change {
    met_on: finding.window.to,
    makes_resident: finding.test is :presence,
    window_from: finding.window.from,
    count: finding.count,
    effective: finding.effective,
  })
}

test "complete records give the model's periods, counts, open days and exemption" (
  small: SmallRules,
  was_resident: Bool,
  days: [SmallDay; small_days],
) {
  rules = small.rules()
  world = small_world(was_resident, days)
  assessment = assess(rules, world.traveler)
  expected = world.result(rules)
  expect_same_periods(assessment, world, expected)

  reversals = world.reversals(rules)
  for day in world.first..world.days.size {
    expect opening_on(assessment, world.days[day].date) == reversals[day]
  }

  expect assessment.exemption
    == match model.exemption(rules, world.days, world.first, expected.is_resident) {
      some((from, to)) => Exemption.granted(Grant { from, earliest_end: to, latest_end: to })
      none => Exemption.not_eligible
    }
}

data Stay { nights: Int where 0 <= it <= 400, has_home: Bool }

test "years of travel give the model's periods by New Zealand's rules" (
  was_resident: Bool,
  stays: [Stay; 7],
) {
  var happenings = List<Happening>()
  for at, stay in stays {
    has_home = stay.has_home and at % 3 == 0
    happenings.push(Happening { crossings: 1, has_home })
    happenings.grow_by(stay.nights, Happening { crossings: 0, has_home })
  }

  world = world_of(was_resident, happenings, first: 370)
  expect_same_periods(assess(new_zealand(), world.traveler), world, world.result(new_zealand()))
}
