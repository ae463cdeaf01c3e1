import ./testing/answers { report_for }
import ./testing/samples { facts_of, span, traveler, without_tax_years }
import ./traveler as travelers { Traveler }

const three_years = (2020, 2022)

test "a section with nothing in it says so" {
  expect report_for(without_tax_years(), facts_of("", years: three_years)) == """
    Residence periods
      Dates                     Status        Days  Present  Absent  Unknown  With home
      2020-01-01 to 2022-12-31  non-resident  1096        0    1096        0          0

    Day tests met
      None.

    Newcomer exemption
      Not granted: no residence has begun after a long enough time as a non-resident.

    Days that could still be reclassified
      None.

    """
}

test "an exemption that's still running says what could change it" {
  facts = facts_of(
    `"arrivals": ["2021-01-01", "2021-03-01"], "departures": ["2022-12-30"]`,
    years: three_years,
  )
  text = report_for(without_tax_years(), facts)
  expect text.ends_with("""
    Newcomer exemption
      Granted from 2021-01-01 to a day between 2025-07-31 and 2025-08-31, depending on missing records.
      It ends sooner if residence does.
      Its dates may move if days are reclassified.

    Unknown days
      2021-01-02 to 2021-02-28  58 days  a departure is missing

    Days that could still be reclassified
      2022-12-31 to 2022-12-31  1 day  could become non-resident, as soon as 2023-11-21

    """)
}

// The lines under the exemption's heading.
fn exemption_text(facts: Str) -> List<Text> {
  text = report_for(without_tax_years(), facts_of(facts, years: three_years))
  rest = text.cut_text("Newcomer exemption\n").1 else panic("the rules have one")
  rest.cut_text("\n\n").0.lines().map(line => "{line.trim()}")
}

const ends_sooner = "It ends sooner if residence does."
const may_move = "Its dates may move if days are reclassified."
const may_go = "It may be withdrawn if days are reclassified."

test "an exemption warns of an early end only if it may outlast the records" {
  // The test is met in December 2021 or January 2022, depending on the unknown days.
  (last_day, is_running) = each(
    ("2025-12-30", true),
    ("2025-12-31", true),
    ("2026-01-30", true),
    ("2026-01-31", false),
    ("2026-02-01", false),
  )
  facts = Traveler {
    ..facts_of(`"arrivals": ["2021-06-20", "2021-07-20"]`),
    records: span("2020-01-01", last_day),
  }

  text = report_for(without_tax_years(), facts)
  expect text.contains("to a day between 2025-12-31 and 2026-01-31")
  expect text.contains(ends_sooner) == is_running
  expect not text.contains(may_move)
}

test "an exemption warns that it may move if the day after it, or any before, is open" {
  home = `"homes": [{"from": "2022-09-01", "to": "2022-09-30"}]`
  granted = "Granted from 2022-09-01 to 2022-09-30."

  // A longer stay would be backdated to the arrival, and so join up with the home.
  arrival = each("2022-08-01", "2022-09-30", "2022-10-01")
  expect exemption_text("{home}, \"arrivals\": [\"{arrival}\"]") == [granted, may_move]

  // One settled day between them ends the exemption for good.
  expect exemption_text("{home}, \"arrivals\": [\"2022-10-02\"]") == [granted]
}

test "one open stretch is enough for the warning, though a later one is too late to matter" {
  expect exemption_text(`
    "homes": [{"from": "2022-09-01", "to": "2022-09-30"}, {"from": "2022-11-01", "to": "2022-11-30"}],
    "arrivals": ["2022-10-01"]
    `)
    == ["Granted from 2022-09-01 to 2022-09-30.", may_move]
}

test "an exemption warns that it may be withdrawn, if backdating could undo the ten years" {
  facts = `"arrivals": ["2022-08-01"], "homes": [{"from": "2022-09-01"}]`
  granted = "Granted from 2022-09-01 to 2026-09-30."
  expect exemption_text("{facts}, \"last_resident\": \"2012-08-01\"")
    == [granted, ends_sooner, may_move, may_go]
  expect exemption_text("{facts}, \"last_resident\": \"2012-07-31\"")
    == [granted, ends_sooner, may_move]
}

test "a second exemption is refused in words" {
  facts = Traveler {
    ..facts_of(`"arrivals": ["2021-01-01"]`, years: three_years),
    had_exemption: true,
  }

  expect report_for(without_tax_years(), facts)
    .contains("  Not granted: the traveler has had it before.\n")
}

test "each kind of unknown day is explained" {
  no_arrival = facts_of(`"departures": ["2020-01-02"]`, years: three_years)
  expect report_for(without_tax_years(), no_arrival)
    .contains("2020-01-01 to 2020-01-01  1 day  an arrival is missing")
  expect report_for(without_tax_years(), facts_of("", "unknown", years: three_years))
    .contains("1,096 days  no crossing shows where the traveler was")
}

test "an unknown past is named, though every day of the records is known" {
  facts = traveler(`
    "records": {"from": "2022-01-01", "to": "2023-12-31"}, "before": "unknown",
    "departures": ["2022-03-01"]
    `)
  expect report_for(without_tax_years(), facts) == """
    Residence periods
      Dates                     Status        Days  Present  Absent  Unknown  With home
      2022-01-01 to 2022-03-01  uncertain       60       60       0        0          0
      2022-03-02 to 2023-12-31  non-resident   670        0     670        0          0

    Day tests met
      Met on      Count             Window                    Outcome
      2023-01-21  326 absent > 325  2022-01-22 to 2023-01-21  non-resident from 2022-03-02  if present on all unknown days

    Newcomer exemption
      Uncertain: it may have begun on 2022-01-01 or later, depending on missing records.

    Unknown days
      Travel before 2022-01-01 is unknown.

    Days that could still be reclassified
      Any uncertain period could change when the missing records are found.

    """
}
