import ./report { report }
import ./residence { assess }
import ./rules { DayTest, Length, Rules }
import ./testing/answers { assess_unless_too_recent, exemption_without_warning, report_for }
import ./testing/samples { date, facts_of, new_zealand, plus, span, traveler, without_tax_years }
import ./testing/worlds { Past, SmallDay, SmallRules, small_days }
import ./traveler as travelers { Before, Contradiction }

fn outcome(facts: Str, before: Str = "abroad") -> Exemption? {
  assess(new_zealand(), facts_of(facts, before)).exemption
}

fn granted(from: Str, earliest_end: Str, latest_end: Str? = none) -> Exemption {
  :granted(Grant {
    from: date(from),
    earliest_end: date(earliest_end),
    latest_end: date(latest_end else earliest_end),
  })
}

test "it begins with the backdated residence, and runs 48 months from when the test was met" {
  expect outcome(`"arrivals": ["2021-01-01"]`) == granted("2021-01-01", "2025-07-31")
  expect outcome(`"arrivals": ["2026-01-01"]`) == granted("2026-01-01", "2030-07-31")
}

test "a home that comes before the test starts the months" {
  expect outcome(`"arrivals": ["2021-01-01"], "homes": [{"from": "2021-02-28"}]`)
    == granted("2021-01-01", "2025-02-28")
}

test "it ends with the residence, and a return after ten years doesn't bring it back" {
  expect outcome(`"arrivals": ["2001-01-01", "2020-01-01"], "departures": ["2002-06-30"]`)
    == granted("2001-01-01", "2002-06-30")
}

test "it isn't granted to someone who had it before the records" {
  facts = Traveler { ..facts_of(`"arrivals": ["2021-01-01"]`), had_exemption: true }
  expect assess(new_zealand(), facts).exemption == :already_used
}

test "one that's already running is reported with its date, and changes nothing else" {
  over = Traveler { ..facts_of(`"departures": ["2001-06-30"]`, "resident"), had_exemption: true }
  running = Traveler { ..over, exempt_until: date("2002-10-31") }
  rules = Rules { presence: new_zealand().presence, absence: new_zealand().absence }
  expect assess(rules, running) == assess(rules, over)

  with_one = Rules { ..rules, exemption: new_zealand().exemption }
  expect report(with_one, assess(with_one, running))
    == report(with_one, assess(with_one, over)).replace(
      "Not granted: the traveler has had it before.",
      "Granted before the records, until 2002-10-31 at the latest.",
    )
  expect assess(with_one, running).exemption == :granted_before(date("2002-10-31"))
}

test "it takes ten whole years as a non-resident" {
  expect outcome(`"departures": ["2016-02-29"], "arrivals": ["2026-03-01"]`, "resident")
    == granted("2026-03-01", "2030-08-31")
  expect outcome(`"departures": ["2016-03-01"], "arrivals": ["2026-03-01"]`, "resident")
    == :not_eligible
  expect outcome(`"last_resident": "1994-12-31", "arrivals": ["2005-01-01"]`)
    == granted("2005-01-01", "2009-07-31")
  expect outcome(`"last_resident": "1995-01-01", "arrivals": ["2005-01-01"]`) == :not_eligible
}

test "the ten years follow a test that's backdated to before the records" {
  var rules = new_zealand()
  rules.presence.backdate_to = :window_start
  rules.absence.backdate_to = :window_start

  // Resident from 1999-07-03.
  arrival = `"arrivals": ["2000-01-01"]`
  expect assess(rules, facts_of("{arrival}, \"last_resident\": \"1989-07-03\"")).exemption
    == :not_eligible
  expect assess(rules, facts_of("{arrival}, \"last_resident\": \"1989-07-02\"")).exemption
    == granted("2000-01-01", "2004-07-31")

  // Non-resident from 1999-11-23.
  left = `"departures": ["2000-01-01"], `
  expect assess(rules, facts_of(left + `"homes": [{"from": "2009-11-22"}]`, "resident")).exemption
    == :not_eligible
  expect assess(rules, facts_of(left + `"homes": [{"from": "2009-11-23"}]`, "resident")).exemption
    == granted("2009-11-23", "2013-11-30")

  // An unknown past could have had a home until 1999-12-31.
  expect assess(rules, facts_of(left + `"homes": [{"from": "2009-12-31"}]`, "unknown")).exemption
    == :uncertain(date("2009-12-31"))
}

test "someone who may have been resident earlier isn't sure of it" {
  expect outcome(`"arrivals": ["2001-01-01", "2020-01-01"]`) == :uncertain(date("2001-01-01"))
  expect outcome(`"arrivals": ["2021-01-01"]`, "unknown") == granted("2021-01-01", "2025-07-31")
  expect outcome(`"arrivals": ["2005-01-01"]`, "unknown") == :uncertain(date("2005-01-01"))
}

test "a home before the records was a residence, even if the rest of the past is unknown" {
  home = `"homes": [{"from": "1980-01-01", "to": "1995-01-01"}]`
  expect outcome("{home}, \"arrivals\": [\"2005-01-01\"]", "unknown") == :not_eligible
  expect outcome("{home}, \"arrivals\": [\"2005-01-02\"]", "unknown")
    == :uncertain(date("2005-01-02"))

  // One that lasts into the records doesn't begin a residence there.
  lasting = `"homes": [{"from": "1980-01-01", "to": "2000-06-30"}]`
  expect outcome("{lasting}, \"arrivals\": [\"2021-01-01\"]", "unknown")
    == granted("2021-01-01", "2025-07-31")
}

test "the wait runs from last_resident, and not from an older home" {
  facts = traveler(`
    "records": {"from": "2022-01-01", "to": "2023-12-31"},
    "before": "abroad", "last_resident": "2015-06-30",
    "homes": [{"from": "2000-01-01", "to": "2005-12-31"}], "arrivals": ["2022-03-01"]
    `)
  text = report_for(without_tax_years(), facts)
  expect text == """
    Residence periods
      Dates                     Status        Days  Present  Absent  Unknown  With home
      2022-01-01 to 2022-02-28  non-resident    59        0      59        0          0
      2022-03-01 to 2023-12-31  resident       671      671       0        0          0

    Day tests met
      Met on      Count              Window                    Outcome
      2022-08-31  184 present > 183  2021-09-01 to 2022-08-31  resident from 2022-03-01

    Newcomer exemption
      Not granted: no residence has begun after a long enough time as a non-resident.

    Days that could still be reclassified
      None.

    """
}

test "the wait runs from the latest of several homes before the records" {
  short_wait = ExemptionRule { non_resident_for: :months(3), months: 48 }
  facts = traveler(`
    "records": {"from": "2022-01-01", "to": "2023-12-31"},
    "before": "unknown", "arrivals": ["2022-03-01", "2022-03-11"],
    "homes": [{"from": "2021-01-01", "to": "2021-06-30"}, {"from": "2021-12-01"}]
    `)
  text = report_for(Rules { ..without_tax_years(), exemption: short_wait }, facts)
  expect text == """
    Residence periods
      Dates                     Status    Days  Present  Absent  Unknown  With home
      2022-01-01 to 2023-12-31  resident   730      662      59        9        730
      A day with a permanent home is resident, whatever the day tests say.

    Day tests met
      Met on      Count              Window                    Outcome
      2022-09-09  184 present > 183  2021-09-10 to 2022-09-09  resident from 2022-03-01  if absent on all unknown days

    Newcomer exemption
      Not granted: no residence has begun after a long enough time as a non-resident.

    Unknown days
      Travel before 2022-01-01 is unknown.
      2022-03-02 to 2022-03-10  9 days  a departure is missing

    Days that could still be reclassified
      None.

    """
}

test "missing records can leave just its end in doubt" {
  expect outcome(`"arrivals": ["2021-01-01", "2021-03-01"]`)
    == granted("2021-01-01", "2025-07-31", "2025-08-31")
  expect outcome(
    `"arrivals": ["2021-01-01"], "missing_records": [{"from": "2023-01-01", "to": "2026-12-31"}]`
  ) == granted("2021-01-01", "2023-01-01", "2025-07-31")
}

test "the rules needn't have one" {
  rules = Rules { ..new_zealand(), exemption: none }
  expect assess(rules, facts_of(`"arrivals": ["2021-01-01"]`)).exemption is none
}

test "a contradictory exempt_until is refused even if the rules have none" {
  rules = Rules { ..new_zealand(), exemption: none }
  facts = facts_of(`"exempt_until": "2021-01-01"`)
  expect assess(rules, facts) fails Contradiction.misplaced_exempt_until
}

test "exempt_until may be as late as for someone who qualified a presence window into the records" {
  (from, window, latest) = each(
    ("2022-04-01", Length.months(12), "2027-04-30"),
    ("2024-02-29", Length.months(12), "2029-02-28"),
    ("2022-04-01", Length.days(29), "2026-04-30"),
    ("2022-04-01", Length.days(30), "2026-05-31"),
  )
  presence = DayTest { more_than: 20, window, backdate_to: :day_met }
  rules = Rules { ..new_zealand(), presence }
  var facts = Traveler {
    records: span(from, "2025-12-31"),
    before: each(Before.resident, Before.unknown),
    had_exemption: true,
    exempt_until: date(latest),
  }

  expect assess(rules, facts).exemption == :granted_before(date(latest))

  facts.exempt_until = plus(date(latest), 1)
  expect assess(rules, facts) fails Contradiction.late_exempt_until(date(latest))
  expect assess(Rules { ..rules, exemption: none }, facts).exemption is none
}

test "its end has to be in the calendar" {
  facts = traveler(`
    "records": {"from": "9996-01-01", "to": "9997-01-01"}, "before": "abroad",
    "arrivals": ["9996-01-01"]
    `)
  expect assess(new_zealand(), facts) fails BeyondCalendar {}
}

test "a huge number of months is refused" {
  endless = ExemptionRule { non_resident_for: :months(120_000), months: 1 << 56 }
  rules = Rules { ..new_zealand(), exemption: endless }
  expect assess(rules, facts_of(`"arrivals": ["2021-01-01"]`)) fails BeyondCalendar {}
}

// No model is involved, so a mistake that the model shares can't hide here.
test "who gets it doesn't depend on how early the records begin" (
  small: SmallRules,
  past: Past,
  days: [SmallDay; small_days],
) {
  facts = worlds.small_world(past, days).traveler
  from = facts.records.from
  assessment = assess_unless_too_recent(small.rules(), facts) else return
  found = exemption_without_warning(assessment)
  for earlier in plus(from, -7).through(from) {
    if facts.last_resident is some(last) and earlier <= last { continue }

    var longer = copy facts
    longer.records.from = earlier
    reassessed = assess_unless_too_recent(small.rules(), longer) else continue
    expected = exemption_without_warning(reassessed)
    if expected is some(:granted(grant)) {
      // For one that's over before `from`, the shorter records would have to say `had_exemption`.
      if grant.latest_end < from { continue }
      expect found == :granted(Grant { ..grant, from: max(grant.from, from) })
    } else {
      expect found == expected
    }
  }
}
