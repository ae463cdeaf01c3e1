import ./residence { assess }
import ./samples { new_zealand, traveler }
import ./traveler as travelers { Traveler }

fn facts_of(facts: Str) -> Traveler {
  traveler(`"records": {"from": "2020-01-01", "to": "2022-12-31"}, ` + facts)
}

fn report_for(facts: Traveler) -> Text { report(new_zealand(), assess(new_zealand(), facts)) }

test "a section with nothing in it says so" {
  expect report_for(facts_of(`"before": "abroad"`)) == """
    Residence periods
      Dates                     Status        Days  Present  Absent  Unknown  With home
      2020-01-01 to 2022-12-31  non-resident  1096        0    1096        0          0

    Day tests met
      None.

    Newcomer exemption
      Not granted: no residence has begun after a long enough time as a non-resident.

    Days that could still be reclassified
      None.

    """
}

test "an exemption that's still running says what could change it" {
  text = report_for(facts_of(`
    "before": "abroad", "arrivals": ["2021-01-01", "2021-03-01"], "departures": ["2022-12-30"]
    `))
  expect text.ends_with("""
    Newcomer exemption
      Granted from 2021-01-01 to a day between 2025-07-31 and 2025-08-31, depending on missing records.
      It ends sooner if residence does.
      Its dates may move if days are reclassified.

    Unknown days
      2021-01-02 to 2021-02-28  58 days  a departure is missing

    Days that could still be reclassified
      2022-12-31 to 2022-12-31  1 day  could become non-resident, as soon as 2023-11-21

    """)
}

test "a second exemption is refused in words" {
  facts = Traveler {
    ..facts_of(`"before": "abroad", "arrivals": ["2021-01-01"]`),
    had_exemption: true,
  }

  expect report_for(facts).contains("  Not granted: the traveler has had it before.\n")
}

test "each kind of unknown day is explained" {
  expect report_for(facts_of(`"before": "abroad", "departures": ["2020-01-02"]`))
    .contains("2020-01-01 to 2020-01-01  1 day  an arrival is missing")
  expect report_for(facts_of(`"before": "unknown"`))
    .contains("1,096 days  no crossing shows where the traveler was")
}
