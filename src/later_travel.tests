// Assesses a traveler again after more travel. Nothing may change that the officer wasn't warned
// of. No model is involved, so a mistake that the model shares can't hide here.
import ./report { report }
import ./residence { Assessment }
import ./rules { Rules }
import ./testing/answers { assess_unless_too_recent, opening_on, status_on }
import ./testing/model { World }
import ./testing/worlds { LongRules, Past, SmallDay, SmallRules, Start, Stay, small_days }

fn expect_only_open_days_change(now: Assessment, later: Assessment) {
  later_date = later.periods[later.periods.size - 1].span.to
  for period in now.periods {
    for day in period.span.from.through(period.span.to) {
      if status_on(later, day) == period.status { continue }
      expect opening_on(now, day) is some(soonest) and soonest <= later_date
    }
  }
}

fn expect_exemption_warned(now: Assessment, text: Str, later: Assessment) {
  some(:granted(grant)) = now.exemption else return
  if later.exemption == now.exemption or text.contains("It may be withdrawn") { return }

  expect later.exemption is some(:granted(_))
  if text.contains("Its dates may move") { return }

  expect text.contains("It ends sooner if residence does.")
  expect later.exemption is some(:granted(shorter))
    and shorter.from == grant.from
    and now.periods[now.periods.size - 1].span.to <= shorter.latest_end < grant.latest_end
}

// Each world continues the one before.
fn expect_no_surprise(rules: Rules, stages: [World]) {
  assessments = stages.filter_map(world => assess_unless_too_recent(rules, world.traveler))
  for at, now in assessments {
    text = report(rules, now)
    for later in assessments[at + 1..] {
      expect_only_open_days_change(now, later)
      expect_exemption_warned(now, text, later)
    }
  }
}

test "later travel changes only what the report said it could" (
  small: SmallRules,
  past: Past,
  days: [SmallDay; small_days],
) {
  stages = List.filled_by(days.size, last => worlds.small_world(past, days[..last + 1]))
  expect_no_surprise(small.rules(), stages)
}

test "later travel changes only what the report said it could, by rules in months" (
  long: LongRules,
  past: Past,
  start: Start,
  stays: [Stay; 8],
) {
  stages = List.filled_by(stays.size, last => worlds.long_world(past, start, stays[..last + 1]))
  expect_no_surprise(long.rules(), stages)
}
