// Values that the tests of several modules share.
import json
import time { Date }
import ../rules { Rules, YearStart }
import ../traveler { Span, Traveler }

pub const new_zealand_json: [u8] = embed "../../examples/new-zealand.json"

pub fn new_zealand() -> Rules { json.decode_strict<Rules>(new_zealand_json) }

// For tests of the sections that come before the tax years.
pub fn without_tax_years() -> Rules { Rules { ..new_zealand(), tax_year_begins: none } }

// Adds tax years to generated rules. One begins in February, partway through each small world.
pub fn with_tax_years(rules: Rules) -> Rules {
  Rules { ..rules, tax_year_begins: YearStart { month: 2, day: 1 } }
}

pub fn date(text: Str) -> Date { Date.parse(text) else panic("a test's date is valid") }

pub fn span(from: Str, to: Str) -> Span { Span { from: date(from), to: date(to) } }

pub const abroad_in_2024 =
  `"records": {"from": "2024-01-01", "to": "2024-12-31"}, "before": "abroad"`

// Takes the members of a traveler file. `had_exemption` is false unless it's among them.
pub fn traveler(members: Str) -> Traveler {
  first = if members.contains("had_exemption") { "" } else { `"had_exemption": false, ` }
  json.decode_strict<Traveler>("\{{first}{members}}")
}

// The same, for a test that gives only the members that it's about.
pub fn facts_of(
  members: Str,
  before: Str = "abroad",
  years: (Int, Int) = (2000, 2026),
) -> Traveler {
  records = "\"records\": \{\"from\": \"{years.0}-01-01\", \"to\": \"{years.1}-12-31\"}"
  others = if members.is_empty() { "" } else { ", {members}" }
  traveler("{records}, \"before\": \"{before}\"{others}")
}

pub fn plus(from: Date, days: Int) -> Date {
  from.plus_days(days) else panic("that's in the calendar")
}

// A former resident, whose records for 2022 and 2023 show two short visits.
pub fn visitor(last_resident: Str, homes: Str = "") -> Traveler {
  traveler("""
    "records": \{"from": "2022-01-01", "to": "2023-12-31"}, "before": "abroad",
    "last_resident": "{last_resident}", "homes": [{homes}],
    "arrivals": ["2022-01-20", "2022-10-01"], "departures": ["2022-03-31", "2022-11-30"]
    """)
}
