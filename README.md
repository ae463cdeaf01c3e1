# Tax residence from travel

A library, and a small command, that turn arrivals and departures into periods of tax residence.
It finds when each sliding day count was first met, backdates the change, and says which days are
uncertain and which could still be reclassified.

    stet build
    tmp/main examples/new-zealand.json examples/consultant.json

    Residence periods
      Dates                     Status        Days  Present  Absent  Unknown  With home
      2019-01-01 to 2019-11-03  non-resident   307        0     307        0          0
      2019-11-04 to 2024-06-30  resident      1701     1267     200      234       1277
      2024-07-01 to 2026-12-31  non-resident   914      122     792        0          0
      A day with a permanent home is resident, whatever the day tests say.

    Day tests met
      Met on      Count              Window                    Outcome
      2020-07-21  184 present > 183  2019-07-22 to 2020-07-21  resident from 2019-11-04
      2025-02-20  326 absent > 325   2024-02-21 to 2025-02-20  non-resident from 2024-04-01

    Newcomer exemption
      Granted from 2019-11-04 to 2024-06-30.

    Unknown days
      2022-01-21 to 2022-09-11  234 days  a departure is missing

    Days that could still be reclassified
      2026-09-01 to 2026-12-31  122 days  could become resident, as soon as 2027-03-03

The command exits with 1 for a mistake in a file, 2 for a file that can't be read or a wrong command
line, and 3 if it can't write the report.

## The rules file
```json
{
  "presence": { "more_than": 183, "window": { "months": 12 }, "backdate_to": "first_counted_day" },
  "absence": { "more_than": 325, "window": { "months": 12 }, "backdate_to": "first_counted_day" },
  "exemption": { "non_resident_for": { "months": 120 }, "months": 48 }
}
```
- A test is met on a day if more than `more_than` days count in the window that ends on that day.
  `presence` counts days present and begins residence. `absence` counts days absent and ends it.
- A length is `{ "months": N }` or `{ "days": N }`.
- `backdate_to` is `first_counted_day` (the window's first day that counted), `window_start` or
  `day_met`.
- `exemption` is optional. It goes to someone who becomes resident after `non_resident_for` without
  residence, and lasts to the end of the month that's `months` after the one they qualified in.

## The traveler file
```json
{
  "records": { "from": "2019-01-01", "to": "2026-12-31" },
  "before": "abroad",
  "had_exemption": false,
  "arrivals": ["2019-11-04", "2020-02-01", "2022-01-20", "2022-09-12", "2026-09-01"],
  "departures": ["2019-11-15", "2021-12-18", "2024-03-31"],
  "homes": [{ "from": "2021-01-01", "to": "2024-06-30" }]
}
```
| Field | Meaning |
|-|-|
| `records` | The days to assess. The report shows how things stand at the end of the last one. |
| `before` | How the traveler lived before that: `abroad` (and non-resident), `resident` (and present) or `unknown`. |
| `last_resident` | Optional, with `abroad`: the last day of an earlier residence. Leaving it out means never. |
| `had_exemption` | Whether the exemption was granted before the records begin. |
| `arrivals`, `departures` | Dates, in any order, with one for each crossing. Any part of a day in the country is a day present. |
| `homes` | Periods with a permanent home. Leave out `to` if it hasn't ended. |
| `missing_records` | Spans (`from`, `to`) in which crossings may have gone unrecorded. |

Two arrivals with no departure between them, or the reverse, make the days between them unknown.
Nothing shows that a whole trip or the very last crossing is missing, so list such times in
`missing_records`. examples/lost-passport.json does.

## The library
`residence.assess` takes `Rules` and a `Traveler`, which you can build or read from JSON, and
returns an `Assessment`. `report.report` writes that as text. From a file in src/:
```stet
import json
import ./residence { assess }
import ./rules { Rules }
import ./traveler { Traveler }

pub fn resident_days(rules_json: Str, traveler_json: Str) -> Int {
  rules = json.decode_strict<Rules>(rules_json)
  traveler = json.decode_strict<Traveler>(traveler_json)
  periods = assess(rules, traveler).periods
  periods.filter(period => period.status is :resident).sum(period => period.span.days())
}
```

## What's proved, and what's only tested
Proved of every assessment that `assess` returns:
- The periods cover the records with no gap or overlap, so each day has exactly one status.
- Every period that shares a day with a permanent home is resident.
- Someone who had the exemption before isn't granted it. An assessment has room for only one grant.

Proved of the steps that `assess` is made of, which work on numbered days:
- A date with any number of crossings is one day present.
- Given where each window begins, a test is met exactly when its count is over the threshold, and is
  backdated as the rules say. Each day follows the latest test that applies to it.
- However the unknown days were really spent, a day that's called resident or non-resident is so.
  If the past is stated and no day is unknown, none is uncertain.
- Such a day keeps its status unless it's marked as open to reclassification, whatever travel
  follows in the next window's length.
- Up to its earliest end, a granted exemption covers no assessed day that isn't resident.

Only tested, by examples and against a plain model on generated rules and travel:
- How those steps are joined, and how their days become the listed dates and counts.
- Where calendar windows begin, and so that nothing later than a window's length reaches back.
- Which days the crossings make present, absent or unknown.
- That each day listed as open really could change, and how soon.
- Who qualifies for the exemption, and its dates.

Which files are accepted, and the report's wording, are tested by examples alone. Ranges and indexes
that aren't proved are checked at run time. Records of 10,000 years with three million crossings
take about half a second and 420 MB.
