// Values that the tests of several modules share.
import json
import time { Date }
import ../rules { Rules }
import ../traveler { Span, Traveler }

pub const new_zealand_json: [u8] = embed "../../examples/new-zealand.json"

pub fn new_zealand() -> Rules { json.decode_strict<Rules>(new_zealand_json) }

// For tests of the sections that come before the tax years.
pub fn without_tax_years() -> Rules { Rules { ..new_zealand(), tax_year_begins: none } }

pub fn date(text: Str) -> Date { Date.parse(text) else panic("a test's date is valid") }

pub fn span(from: Str, to: Str) -> Span { Span { from: date(from), to: date(to) } }

// Takes the other members of the JSON object for someone who hasn't had the exemption.
pub fn traveler(members: Str) -> Traveler {
  json.decode_strict<Traveler>("\{\"had_exemption\": false, {members}}")
}

pub fn plus(from: Date, days: Int) -> Date {
  from.plus_days(days) else panic("that's in the calendar")
}
