# Tax residence from travel

This program is for a New Zealand tax officer who needs to know when a frequent traveler became or
stopped being resident. You give it the rules and the traveler's arrivals, departures and permanent
homes. It prints the periods of residence, the day counts behind them, any newcomer exemption, and
which tax years can be closed. Where records are missing, it says what's uncertain.

It's a command, and also a library for Stet programs. Read [Limits](#limits) before you rely on a
report.

## How residence is decided
Any part of a day in the country is a day present. A day with a permanent home is always resident.
Two tests decide the other days, and each counts the days in a sliding *window*. The numbers here
are New Zealand's, but you supply your own.

- The *presence test* begins residence once more than 183 days in 12 months are days present.
- The *absence test* ends it once more than 325 days in 12 months are days absent.

The change is *backdated*: it applies from the first day that counted toward the test, and not just
from the day on which the test was met. So later travel can still reclassify recent days.

A newcomer can get an exemption, but only once. It goes to someone who becomes resident after ten
years without residence, and those years are called *the wait*. It begins with the residence. It
lasts to the end of the 48th month after the one in which the test was met or the home began, or
until the residence ends if that's sooner.

## Assessing a traveler
You need two JSON files. The rules are in examples/new-zealand.json:
```json
{
  "presence": { "more_than": 183, "window": { "months": 12 }, "backdate_to": "first_counted_day" },
  "absence": { "more_than": 325, "window": { "months": 12 }, "backdate_to": "first_counted_day" },
  "exemption": { "non_resident_for": { "months": 120 }, "months": 48 },
  "tax_year_begins": { "month": 4, "day": 1 }
}
```
One traveler's facts are in examples/consultant.json:
```json
{
  "records": { "from": "2019-01-01", "to": "2026-12-31" },
  "before": "abroad",
  "had_exemption": false,
  "arrivals": ["2019-11-04", "2020-02-01", "2022-01-20", "2022-09-12", "2026-09-01"],
  "departures": ["2019-11-15", "2021-12-18", "2024-03-31"],
  "homes": [{ "from": "2021-01-01", "to": "2024-06-30" }]
}
```
From this folder, build the command and run it on them:
```sh
stet build
tmp/main examples/new-zealand.json examples/consultant.json
```
It prints this report:
```text
Residence periods
  Dates                     Status        Days  Present  Absent  Unknown  With home
  2019-01-01 to 2019-11-03  non-resident   307        0     307        0          0
  2019-11-04 to 2024-06-30  resident      1701     1267     200      234       1277
  2024-07-01 to 2026-12-31  non-resident   914      122     792        0          0
  A day with a permanent home is resident, whatever the day tests say.

Day tests met
  Met on      Count              Window                    Outcome
  2020-07-21  184 present > 183  2019-07-22 to 2020-07-21  resident from 2019-11-04
  2025-02-20  326 absent > 325   2024-02-21 to 2025-02-20  non-resident from 2024-04-01

Newcomer exemption
  Granted from 2019-11-04 to 2024-06-30.

Unknown days
  2022-01-21 to 2022-09-11  234 days  a departure is missing

Days that could still be reclassified
  2026-09-01 to 2026-12-31  122 days  could become resident, as soon as 2027-03-03

Tax years
  Year ending  Dates                     Basis                Days  Standing
  2019-03-31   2018-04-01 to 2018-12-31  outside the records   275  incomplete
               2019-01-01 to 2019-03-31  non-resident           90
  2020-03-31   2019-04-01 to 2019-11-03  non-resident          217  final
               2019-11-04 to 2020-03-31  resident, exempt      149
  2021-03-31   2020-04-01 to 2021-03-31  resident, exempt      365  final
  2022-03-31   2021-04-01 to 2022-03-31  resident, exempt      365  final
  2023-03-31   2022-04-01 to 2023-03-31  resident, exempt      365  final
  2024-03-31   2023-04-01 to 2024-03-31  resident, exempt      366  final
  2025-03-31   2024-04-01 to 2024-06-30  resident, exempt       91  final
               2024-07-01 to 2025-03-31  non-resident          274
  2026-03-31   2025-04-01 to 2026-03-31  non-resident          365  final
  2027-03-31   2026-04-01 to 2026-12-31  non-resident          275  incomplete
               2027-01-01 to 2027-03-31  outside the records    90
```
If it refuses a file or a date, it explains why and exits with 1. It exits with 2 for a wrong
command line or a file that can't be read, and with 3 if it can't write the report.

## Reading the report
**Residence periods** give each day one status. A day is `uncertain` if its status depends on travel
that isn't known.

**Day tests met** are the evidence. The consultant's 184th day present was 2020-07-21, and residence
was backdated to a short visit that began on 2019-11-04. The absence test would have ended it from
2024-04-01, but a home kept it going through June.

**Newcomer exemption** says whether it's granted, and warns if its dates could move or it could be
withdrawn.

**Unknown days** tell you which records to look for. The consultant arrived twice in 2022 with no
departure between, but the home makes those days resident anyway. An unknown past is listed here
too. A test that's met "if present on all unknown days", or absent, counts that past as well.

**Days that could still be reclassified** are those that later travel could reverse, with the first
date on which it could.

**Tax years** show each year that touches the records, with a row for each run of days that are
taxed on one basis. A day is `resident, may be exempt` if unknown travel leaves its exemption in
doubt. Even an uncertain exemption can make days `resident, exempt`, if it covers them whenever it
began. A year's standing is the first of these that applies.
1. It's `incomplete` if it has a day outside the records.
2. It's `open until DATE` if later travel could reclassify one of its days or any earlier day, even
   one before the records. DATE is the last day on which such a test could be met, so look again
   then.
3. It's `uncertain` if it has a day that's `uncertain` or `resident, may be exempt`.
4. Otherwise it's `final`. Every day keeps its basis, whatever travel follows and however the
   unknown days were spent.

## Writing the files
### The rules file
| Field | Meaning |
|-|-|
| `presence`, `absence` | A test is met on a day if more than `more_than` days count in the `window` that ends on it. A length is `{ "months": N }` or `{ "days": N }`. `backdate_to` is `first_counted_day`, `window_start` or `day_met`. |
| `exemption` | This is optional. `non_resident_for` is the length of the wait, and `months` is how long the exemption lasts. |
| `tax_year_begins` | This is optional, and has to be a day that every year has. Without it, the report has no tax years. |

### The traveler file
Only the first three fields are required.

| Field | Meaning |
|-|-|
| `records` | These are the days to assess. The report shows how things stand at the end of the last one. |
| `before` | This is how the traveler spent every day of a whole window before the records: `abroad` (and non-resident), `resident` (and present) or `unknown`. |
| `had_exemption` | This says whether the exemption was granted before the records. |
| `arrivals`, `departures` | List a date for each crossing of the border, in any order. |
| `homes` | List the periods with a permanent home, and leave out `to` if one hasn't ended. A home may end after the records, but can't begin after them. |
| `missing_records` | List the spans (`from`, `to`) in which crossings may have gone unrecorded, as examples/lost-passport.json does. |
| `last_resident` | With `abroad`, this is the last day of an earlier residence. Leaving it out means that there was none. If it's refused as too recent, begin the records earlier, or say `unknown` and leave it out. |
| `exempt_until` | With `had_exemption`, this says that the exemption is still running when the records begin, and when it runs out. Without it, the exemption is taken to be over. |

A crossing has been lost if two don't alternate, or if the first contradicts `before`. It's taken to
be in any `missing_records` between them, their own dates included. With no such span, all the days
between them are unknown.

## How things stood on an earlier date
Add `--as-at` with any day of the records:

    tmp/main examples/new-zealand.json examples/consultant.json --as-at 2020-07-07

Under the heading "As at 2020-07-07" is the report for records that end on that date. The consultant
had only 170 days present by then, and so was still non-resident.

Later crossings count only to show that an earlier one was lost, and the days that it leaves unknown
stay unknown. So a year that's `final` as at any date has the same rows in the ordinary report. A
contradiction is refused even if it's after the date.

## Limits
The first five of these can give a wrong answer with no warning, even in a `final` year.
- **The file is taken at its word.** If a crossing, a home or another fact is wrong, so may the
  answer be. `had_exemption` is accepted even for someone who was never resident.
- **`before` covers a whole window.** If the traveler came and went in that time, begin the records
  earlier or say `unknown`.
- **Someone who left just before the records can wrongly be called non-resident.** A `last_resident`
  in the absence window before the records is usually refused. But it's accepted if a recorded home
  includes that date, or if the absence test's `backdate_to` is `day_met`. So is a date that only a
  longer presence window reaches.
- **Nothing shows that a whole trip, or the very last crossing, is missing.** List such times in
  `missing_records`.
- **Marking a span can remove doubt, if it could hold a lost crossing.** Should the crossing really
  have been elsewhere, days can get the wrong status. Mark every day on which it could have been.
- **A second exemption can stay in doubt,** though nobody is granted two. If missing records hide
  the day on which the first began, a return after another wait is `resident, may be exempt`, and
  those years aren't `final`.
- **Opting out of the exemption isn't modeled.**
- **Some tests that can never be met are accepted,** such as more than 184 days in 6 months.
- **Windows, granted exemptions and tax years have to stay within the years 0 to 9999.** Records of
  10,000 years with three million crossings take about a second and 450 MB.

## What's proved, and what's only tested
A proof covers every possible input, while a test tries only some. The proofs suppose that the
file's facts are right, and that a day which is counted as present or absent really was. The second
of those is itself proved if `before` is right and every crossing outside `missing_records` is
recorded. It's only tested where a lost crossing shows as two arrivals or two departures with no
span between them.

The proofs don't rule out a crash. Some ranges and indexes are checked on every run, and so is that
a granted exemption has a home or a test to count its months from.

### Proved
These hold of the days that are assessed, with or without `--as-at`.
- A date with any number of crossings is one day present. Other days follow the nearest evidence on
  each side, and a day whose records are missing is never counted as absent.
- Each day has exactly one status, and is counted once. A day with a home is resident. Any other
  follows the latest test that's backdated to it or earlier, or `before` if there's none.
- A day is uncertain just if its status depends on unknown days or an unknown past, so complete
  records leave no doubt.
- The lists of tests met, unknown days and days that could be reclassified have all that they should
  and nothing else, with the right counts, reasons and dates.
- The exemption is granted at most once. It's decided by the first day on which residence could have
  begun after a whole wait, and is granted just if neither that residence nor the wait is in doubt.
  Every assessed day from its start to its earliest end is resident.
- Each day is in one row of one whole tax year, with a basis that agrees with its status. It's
  exempt, or may be, as NOTES.md says, given a granted exemption's ends. Each year has the right
  standing.
- In a `final` year, no unknown day or later travel can change whether a day is resident.
- As at a date, a day is taken as present or absent only if the whole file shows that it was. As at
  the last day, the assessment is the ordinary one.
- Once the files are read, every contradiction that NOTES.md lists is refused, and so is an as-at
  date outside the records. Everything else is assessed, unless it could leave the years 0 to 9999.

### Only tested
These are tested by examples, on generated travel, or against a slow, plain model of the rules.
- The files and the command line are read correctly, and the report is written correctly.
- A refusal gives the right reason.
- Lists are in order with nothing repeated, and neighboring periods that are alike are joined.
- A granted exemption has the right ends, and later moves or is withdrawn only after a warning. Who
  gets it doesn't depend on how early the records begin.
- A day that's called exempt is exempt however the unknown days of the records were spent.
- A `final` year's days stay exempt, or not exempt. It keeps its rows as travel follows, whether or
  not missing records are found, and from an as-at report to the ordinary one.
- Marking records as missing removes no doubt, unless they could hold a lost crossing.
- Apart from the limits above, a departure before the records is refused, or gives the statuses that
  a recorded one would.
- A report as at a date is that of a file that's cut off there, unless a lost crossing spans that
  night.

## For programmers
Add this folder to your project with `stet add DIR nz/tax_residence`. `assess` takes `Rules` and a
`Traveler`, which you can build or read from JSON, and returns an `Assessment`. `assess_as_at` also
takes a `time.Date`, and `report` writes an assessment as text. tax_residence.stet lists the types.
```stet
import json
import nz/tax_residence { Rules, Traveler, assess }

pub fn resident_days(rules_json: Str, traveler_json: Str) -> Int {
  rules = json.decode_strict<Rules>(rules_json)
  traveler = json.decode_strict<Traveler>(traveler_json)
  periods = assess(rules, traveler).periods
  periods.filter(period => period.status is :resident).sum(period => period.span.days())
}
```
To change the program, start with `assess_as_at` in src/residence.stet, which has the main claims
and the order of refusals. NOTES.md has the rules that must hold, and the finer ones that this page
leaves out. Check a change with `stet prove --thorough` and `stet test --thorough --scripts`.

| Folder | What it holds |
|-|-|
| src/specs | The specification of the exemption, which claims refer to. |
| src/guarantees | Proved statements that stand alone, so nothing calls them. |
| src/proofs | The lemmas that other proofs use. |
| src/testing | The slow model, the generated travelers and the helpers that tests share. |
