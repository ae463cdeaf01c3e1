// These tests run the real main on a simulated machine.
import server/scenarios { CommandResult, run_command, start_command, write_file }
import ./testing/samples { new_zealand_json }

const consultant: [u8] = embed "../examples/consultant.json"
const consultant_report: [u8] = embed "../examples/consultant.txt"
const lost_passport: [u8] = embed "../examples/lost-passport.json"
const lost_passport_report: [u8] = embed "../examples/lost-passport.txt"

fn with_traveler(facts: [u8], scene: fn()) {
  scenarios.run(main, autostart: false, () => {
    write_file("rules", new_zealand_json)
    write_file("traveler", facts)
    scene()
  })
}

fn expect_report(facts: [u8], expected: [u8]) {
  with_traveler(facts, () => {
    expect run_command("rules traveler") == CommandResult { stdout: expected.utf8_lossy() }
  })
}

fn expect_refusal(facts: [u8], message: Str, option: Str = "", rules: [u8] = new_zealand_json) {
  with_traveler(facts, () => {
    write_file("rules", rules)
    expect run_command("rules traveler {option}")
      == CommandResult { exit_code: 1, stderr: "residence: {message}\n" }
  })
}

test "the consultant's report" with scenarios { expect_report(consultant, consultant_report) }

test "the lost passport's report" with scenarios {
  expect_report(lost_passport, lost_passport_report)
}

test "a mistake in the facts is explained, and nothing is assessed" with scenarios {
  (correct, mistaken, message) = each(
    (
      `"arrivals"`,
      `"arivals"`,
      "in the traveler file: line 5: arivals isn't allowed here. Did you mean arrivals?",
    ),
    (
      "2019-11-04",
      "2019-11-31",
      `in the traveler file: "arrivals[0]": must be a date, such as 2026-01-02`,
    ),
    ("2019-11-04", "2091-11-04", `"2091-11-04" is outside the span of the records`),
    (`"had_exemption": false,`, "", `in the traveler file: "had_exemption": is needed`),
    ("2026-12-31", "2016-12-31", `in the traveler file: "records": ends before it begins`),
    ("2026-12-31", "9999-12-31", "the rules reach outside the years 0 to 9999"),
  )
  expect_refusal(consultant.replace(correct, mistaken), message)
}

test "someone who had only just left isn't assessed as abroad" with scenarios {
  facts = `
    {"records": {"from": "2022-01-01", "to": "2023-12-31"}, "before": "abroad",
    "had_exemption": false, "last_resident": "2021-12-15",
    "arrivals": ["2022-01-20", "2022-10-01"], "departures": ["2022-03-31", "2022-11-30"]}
    `
  message =
    "last_resident is too recent: begin the records earlier, or say unknown and leave it out"
  expect_refusal(facts, message)
}

test "an exempt_until for someone who hasn't had the exemption is refused" with scenarios {
  facts = `
    {"records": {"from": "2021-04-01", "to": "2025-03-31"}, "before": "resident",
    "had_exemption": false, "exempt_until": "2024-10-31"}
    `
  message =
    "exempt_until can't be before the records, needs had_exemption, and can't go with abroad"
  expect_refusal(facts, message)
}

test "an exempt_until that's later than the rules could give is refused" with scenarios {
  facts = `
    {"records": {"from": "2022-04-01", "to": "2028-03-31"}, "before": "resident",
    "had_exemption": true, "exempt_until": "2027-05-01"}
    `
  option = each("", "--as-at 2022-04-01")
  message = `exempt_until can't be after 2027-04-30, the latest end that the rules could give`
  expect_refusal(facts, message, option)
}

test "a home that begins after the records is refused" with scenarios {
  facts = `
    {"records": {"from": "2022-04-01", "to": "2026-03-31"}, "before": "abroad",
    "had_exemption": false, "homes": [{"from": "2026-04-01"}]}
    `
  option = each("", "--as-at 2024-03-31")
  message = `the home from 2026-04-01 begins after the records`
  expect_refusal(facts, message, option)
}

test "a tax_year_begins that some year lacks is refused" with scenarios {
  (month, day) = each((2, 29), (4, 31), (1, 32), (1, 0), (0, 1), (13, 1), (-4, 1))
  rules = `
    {"presence": {"more_than": 183, "window": {"months": 12}, "backdate_to": "first_counted_day"},
    "absence": {"more_than": 325, "window": {"months": 12}, "backdate_to": "first_counted_day"},
    "exemption": {"non_resident_for": {"months": 120}, "months": 48},
    "tax_year_begins": {"month": MONTH, "day": DAY}}
    `
  facts = `
    {"records": {"from": "2024-01-01", "to": "2024-12-31"}, "before": "abroad",
    "had_exemption": false}
    `
  message = `in the rules file: "tax_year_begins": has to be a day that every year has`
  mistaken = rules.replace("MONTH", "{month}").replace("DAY", "{day}")
  expect_refusal(facts, message, rules: mistaken)
}

const one_year = `
  {"records": {"from": "2023-04-01", "to": "2024-03-31"}, "before": "abroad",
  "had_exemption": false, "arrivals": ["2023-04-01"], "departures": ["2023-12-20"]}
  `

test "--as-at gives the report for a file that's trimmed by hand, under a heading" with scenarios {
  with_traveler(one_year, () => {
    write_file("trimmed", one_year.replace("2024-03-31", "2023-07-07").replace(`"2023-12-20"`, ""))
    by_hand = run_command("rules trimmed").stdout
    expect run_command("rules traveler --as-at 2023-07-07")
      == CommandResult { stdout: "As at 2023-07-07\n\n{by_hand}" }
  })
}

test "as at the records' last day, the report is the ordinary one" with scenarios {
  with_traveler(consultant, () => {
    expect run_command("rules traveler --as-at 2026-12-31")
      == CommandResult { stdout: "As at 2026-12-31\n\n{consultant_report.utf8_lossy()}" }
  })
}

test "an as-at date outside the records is refused" with scenarios {
  day = each("2023-03-31", "2024-04-01", "0000-01-01", "9999-12-31")
  message = "\"{day}\" is outside the span of the records"
  expect_refusal(one_year, message, "--as-at {day}")
}

test "a mistake that's after the as-at date is still explained" with scenarios {
  message = `"2042-01-05" is outside the span of the records`
  mistaken = one_year.replace(`["2023-04-01"]`, `["2023-04-01", "2042-01-05"]`)
  expect_refusal(mistaken, message, "--as-at 2023-07-07")
}

test "an --as-at that isn't a date is a wrong command line" with scenarios {
  word = each("2023-06-31", "2023-07", "yesterday", "")
  with_traveler(one_year, () => {
    outcome = run_command("rules traveler --as-at {word}")
    expect outcome.exit_code == 2 and outcome.stdout == "" and outcome.stderr.contains("--as-at")
  })
}

test "a file that can't be read is named" with scenarios {
  with_traveler(consultant, () => {
    expect run_command("rules x")
      == CommandResult { exit_code: 2, stderr: "residence: \"x\": no such file or folder\n" }
  })
}

test "a reader that goes away ends the tool with 141" with scenarios {
  with_traveler(consultant, () => {
    process = start_command("rules traveler")
    process.close_output()
    expect process.wait_for_exit(1m) == 141
  })
}
