# Tax residence from travel

A library, and a small command, that turn arrivals and departures into periods of tax residence.
It finds when each sliding day count was first met, backdates the change, and says which days are
uncertain and which could still be reclassified. It can also show each tax year, and whether it's
final.

    stet build
    tmp/main examples/new-zealand.json examples/consultant.json

    Residence periods
      Dates                     Status        Days  Present  Absent  Unknown  With home
      2019-01-01 to 2019-11-03  non-resident   307        0     307        0          0
      2019-11-04 to 2024-06-30  resident      1701     1267     200      234       1277
      2024-07-01 to 2026-12-31  non-resident   914      122     792        0          0
      A day with a permanent home is resident, whatever the day tests say.

    Day tests met
      Met on      Count              Window                    Outcome
      2020-07-21  184 present > 183  2019-07-22 to 2020-07-21  resident from 2019-11-04
      2025-02-20  326 absent > 325   2024-02-21 to 2025-02-20  non-resident from 2024-04-01

    Newcomer exemption
      Granted from 2019-11-04 to 2024-06-30.

    Unknown days
      2022-01-21 to 2022-09-11  234 days  a departure is missing

    Days that could still be reclassified
      2026-09-01 to 2026-12-31  122 days  could become resident, as soon as 2027-03-03

    Tax years
      Year ending  Dates                     Basis                Days  Standing
      2019-03-31   2018-04-01 to 2018-12-31  outside the records   275  incomplete
                   2019-01-01 to 2019-03-31  non-resident           90
      2020-03-31   2019-04-01 to 2019-11-03  non-resident          217  final
                   2019-11-04 to 2020-03-31  resident, exempt      149
      2021-03-31   2020-04-01 to 2021-03-31  resident, exempt      365  final
      2022-03-31   2021-04-01 to 2022-03-31  resident, exempt      365  final
      2023-03-31   2022-04-01 to 2023-03-31  resident, exempt      365  final
      2024-03-31   2023-04-01 to 2024-03-31  resident, exempt      366  final
      2025-03-31   2024-04-01 to 2024-06-30  resident, exempt       91  final
                   2024-07-01 to 2025-03-31  non-resident          274
      2026-03-31   2025-04-01 to 2026-03-31  non-resident          365  final
      2027-03-31   2026-04-01 to 2026-12-31  non-resident          275  incomplete
                   2027-01-01 to 2027-03-31  outside the records    90

The command exits with 1 for a mistake in a file or an `--as-at` date outside the records, 2 for a
file that can't be read or a wrong command line, and 3 if it can't write the report.

## How things stood on an earlier date

    tmp/main examples/new-zealand.json examples/consultant.json --as-at 2020-07-07

    As at 2020-07-07

    Residence periods
      Dates                     Status        Days  Present  Absent  Unknown  With home
      2019-01-01 to 2020-07-07  non-resident   554      170     384        0          0
    ...

Under the heading is the report for records that end on that date, with all its usual sections. The
date may be any day of the records, including the first and the last.
- Crossings after it are left out, except as below. Those on it count.
- A home or a span of missing records counts up to and including it.
- `exempt_until` stays as it's given.
- Contradictory facts are still refused, even if they're after it.

Later crossings count for one thing: showing that a crossing was lost. Days up to the date that the
ordinary report lists as "a departure is missing" or "an arrival is missing" stay unknown. If the
date's night is in such a gap, the next day isn't taken as present. So a year that's `final` as at any
date has the same rows in the ordinary report.

## The rules file
```json
{
  "presence": { "more_than": 183, "window": { "months": 12 }, "backdate_to": "first_counted_day" },
  "absence": { "more_than": 325, "window": { "months": 12 }, "backdate_to": "first_counted_day" },
  "exemption": { "non_resident_for": { "months": 120 }, "months": 48 },
  "tax_year_begins": { "month": 4, "day": 1 }
}
```
- A test is met on a day if more than `more_than` days count in the window that ends on that day.
  `presence` counts days present and begins residence. `absence` counts days absent and ends it.
- A length is `{ "months": N }` or `{ "days": N }`.
- `backdate_to` is `first_counted_day` (the window's first day that counted), `window_start` or
  `day_met`.
- `exemption` is optional. It goes to someone who becomes resident after `non_resident_for` without
  residence, and lasts to the end of the month that's `months` after the one they qualified in.
- `tax_year_begins` is optional, and has to be a day that every year has. With it, the report ends
  with "Tax years".

## The traveler file
```json
{
  "records": { "from": "2019-01-01", "to": "2026-12-31" },
  "before": "abroad",
  "had_exemption": false,
  "arrivals": ["2019-11-04", "2020-02-01", "2022-01-20", "2022-09-12", "2026-09-01"],
  "departures": ["2019-11-15", "2021-12-18", "2024-03-31"],
  "homes": [{ "from": "2021-01-01", "to": "2024-06-30" }]
}
```
| Field | Meaning |
|-|-|
| `records` | The days to assess. The report shows how things stand at the end of the last one. |
| `before` | How the traveler spent every day of a whole window before that: `abroad` (and non-resident), `resident` (and present) or `unknown`. If they traveled then, begin the records earlier or say `unknown`. |
| `last_resident` | Optional, with `abroad`: the last day of an earlier residence. Leaving it out means never. It's refused if it's too recent (see below). |
| `had_exemption` | Whether the exemption was granted before the records begin. |
| `exempt_until` | Optional: the date on which that exemption runs out. It means that the exemption is still running when the records begin, even with an `unknown` past. Without it, an earlier exemption is taken to be over by then. It's refused if it's before the records or too late (see below), if `had_exemption` is false or if `before` is `abroad`. It changes no status, and has no effect if the rules have no exemption. |
| `arrivals`, `departures` | Dates, in any order, with one for each crossing. Any part of a day in the country is a day present. |
| `homes` | Periods with a permanent home. Leave out `to` if it hasn't ended. One may end after the records, but is refused if it begins after them. |
| `missing_records` | Spans (`from`, `to`) in which crossings may have gone unrecorded. |

`last_resident` is too recent if it's in the absence test's window that ends on the day before the
records, since the file can't show when that residence really ended. By New Zealand's rules, and with
records from 2022-01-01, that's 2021-01-01 or later. Begin the records earlier, or say `unknown` and
leave `last_resident` out.

It's still accepted if a recorded home includes that date, or if the absence test's `backdate_to` is
`day_met`. There `abroad` is taken at its word, so someone who had only just left can wrongly be
called non-resident. The same goes for a date that only a longer presence window reaches.

`exempt_until` is too late if it's after the end for someone who qualified one presence window after
the records' first day. By New Zealand's rules, and with records from 2022-04-01, the last date that's
accepted is 2027-04-30. Rules with no exemption set no limit.

If `before` is `unknown`, the report's "Unknown days" begin with a line such as "Travel before
2022-01-01 is unknown.", and the assessment has that date in `unknown_before`. A test that's met "if
present on all unknown days", or absent, counts those days too.

A crossing has been lost if two don't alternate, or the first contradicts `before`. It's taken to be
in any `missing_records` between them, their own dates included, and other days follow the nearest
evidence. With no such span, all the days between are unknown.

So here alone, marking a span may remove doubt. If the crossing was really lost outside that span,
days can get the wrong status, even in a `final` year. Mark every day on which it could have been.

Nothing shows that a whole trip or the very last crossing is missing, so list such times in
`missing_records`. examples/lost-passport.json does.

## Tax years
Every tax year that shares a day with the records is listed whole, with a row for each longest run of
days with one basis. A day's basis is `outside the records`, `non-resident` or `uncertain` if the day
is. A resident day's is `resident`, except as follows.

| The exemption | `resident, exempt` | `resident, may be exempt` |
|-|-|-|
| Granted | From its first day to its earliest end. | From there to its latest end. |
| Uncertain | From the first resident day after its first possible day, while days stay resident, until the earliest date on which its months could run out. See the conditions below. | Otherwise, if one could cover the day. It may begin on any day that could be resident after a whole wait. It ends before the next non-resident day, or when its months run out, counted with all unknown days absent. |
| Granted before the records | Through `exempt_until`, until the records' first day that isn't resident. | From their first uncertain day through `exempt_until`, until their first non-resident day. |

An uncertain exemption makes days exempt only if the wait before its first possible day isn't in
doubt, and only uncertain days lie between that day and the resident one. Nor does it where a residence
could have begun and ended first: the absence test could be met after the presence test first could,
even by later travel, and be backdated to before the resident day. The report still calls the
exemption "Uncertain", as its first day is.

An uncertain exemption may begin after any whole wait, even if an earlier one must have been used. So
if missing records hide only the day on which a first exemption began, a return after another wait is
`resident, may be exempt` too, and its years aren't `final`, though nobody is granted it twice.

A year's standing is the first of these that applies.
1. `incomplete`: it has a day outside the records.
2. `open until DATE`: later travel could reclassify one of its days, or any earlier day, even one
   before the records. DATE is the last day on which a test could be met that's backdated over such a
   day, against its present status. Look again then.
3. `uncertain`: it has a day that's `uncertain` or `resident, may be exempt`.
4. `final`: every day keeps its basis, whatever travel follows and however the unknown days were
   spent. That supposes that the recorded crossings and homes are right.

## The library
Add this folder to your project with `stet add DIR nz/tax_residence`. `assess` takes `Rules` and a
`Traveler`, which you can build or read from JSON, and returns an `Assessment`. `report` writes that
as text. Its `tax_years` have each year's span, standing and rows, and are empty without
`tax_year_begins`. `assess_as_at(rules, traveler, date)` gives the assessment as at a `time.Date`. It
has that date in `as_at`, so `report` writes the heading. tax_residence.stet lists the types.
```stet
import json
import nz/tax_residence { Rules, Traveler, assess }

pub fn resident_days(rules_json: Str, traveler_json: Str) -> Int {
  rules = json.decode_strict<Rules>(rules_json)
  traveler = json.decode_strict<Traveler>(traveler_json)
  periods = assess(rules, traveler).periods
  periods.filter(period => period.status is :resident).sum(period => period.span.days())
}
```

## What's proved, and what's only tested
### What the proofs suppose
The proofs take the traveler's file at its word. If `before`, a home or another stated fact is wrong,
so may the answer be, even in a `final` year. That includes `abroad` for someone who had only just
left (see "The traveler file").

They also suppose that a day which is counted as present or absent really was. That's proved if
`before` is right and every crossing outside `missing_records` is recorded. It's only tested where a
lost crossing shows as two arrivals or two departures, with no missing records between them. It can be
false if nothing shows the loss, as with a whole trip or the last crossing, or if a span of missing
records is wrongly taken to hold it.

They don't rule out a crash. Some ranges and indexes are checked at run time, and so is that a
granted exemption has a home or a test to count its months from.

### Proved of every assessment
These are the claims of `residence.assess_as_at` and `Facts.new`. `assess` just calls the first with
the records' last day.

Days present and absent:
- A date with any number of crossings is one day present, and a period counts each of its days once.
- A day with no crossing follows the nearest evidence on its two sides, without looking past missing
  records. It's unknown if there's none, or if the two disagree, as between two arrivals.
- A day whose records are missing is never absent.
- Every unknown day of the records is listed with its reason, and no other day is. An `unknown` past
  is named too, in `unknown_before`.

Residence:
- The periods cover the records with no gap or overlap, so each day has exactly one status.
- A day with a permanent home is resident.
- A test is met when the count in its window is over the threshold. A day without a home follows the
  latest test that's backdated to it or earlier, or `before` if there's none.
- A day is uncertain just if its status depends on the unknown days, or on an `unknown` past.
- A test is listed just if it's met within the records and reverses what the counts said until then,
  with all unknown days taken as present or all as absent. Its window, count, backdated day and
  assumption are right.
- A resident or non-resident day is listed as one that could be reclassified just if later travel
  could reverse it, and with the first date on which it could.

The exemption:
- It's granted at most once. Someone who had it before the records is told so, with any
  `exempt_until`.
- For anyone else, it's decided by the first day on which residence could have begun after a whole
  wait (`non_resident_for`). It's granted if neither that residence nor the wait is in doubt,
  uncertain if one is, and not granted if there's no such day.
- The wait runs from the latest earlier residence, whether `last_resident`, a home or the day counts
  show it. A `resident` past counts too, but not on days that an absence is backdated over.
- The wait before a granted exemption has no `last_resident`, no day with a home, no day of an
  `unknown` past, and no day of the records that's resident or uncertain.
- It's dated no earlier than the records, and doesn't go to a residence that's over before them.
- From its first day to its earliest end, every day of the records is resident. Finding its earliest
  and latest ends is only tested.

Tax years:
- The years are whole, in order, and just those that share a day with the records.
- Each day of the records is in exactly one row, with a basis that agrees with its status.
  Neighboring rows of a year differ.
- A resident day is exempt, or may be, just as the table in "Tax years" says, given those two ends.
- Each year has the first standing that applies, with the right date if it's open.
- In a `final` year, no unknown day or later travel can change whether a day is resident. Nor can
  travel reverse an earlier day, though it may settle one that's uncertain. That the year's days also
  stay exempt, or not exempt, is only tested.

### Proved of refusals
`assess` refuses these contradictions:
- A crossing or a span of missing records that's outside the records.
- A `last_resident` that isn't before the records, or doesn't go with `abroad`, or is too recent.
- With `abroad`, a home before the records on days that `last_resident` doesn't cover.
- An `exempt_until` that's before the records, or without `had_exemption`, or with `abroad`.
- An `exempt_until` that's too late.
- A home that begins after the records.

It refuses no others. So it accepts `had_exemption` for someone who was never resident.

It also refuses a listed tax year that leaves the years 0 to 9999, and may refuse a window or an
exemption that could leave them. For that, a window of months may be taken as a few days longer than
it is. Everything else is assessed. Which reason a refusal gives is only tested.

### Proved of an assessment as at a date
- The rules above hold of the days up to the date. They're placed by the crossings and missing records
  up to and including it, except that a gap which the whole file shows stays unknown, as described.
- A day is taken as present or absent only if the whole file shows that it was. That includes the
  day after the date.
- A date outside the records is refused, and so are the contradictions above, anywhere in the file.
  Nothing else is, unless the days up to the date could leave the years 0 to 9999 as above.

### Only tested
Reading the files and the command line, and writing the report, are tested mostly by examples.

These are tested against a plain model, on generated rules in days and in months, with complete
records and with several lost at once:
- When the exemption ends.
- The tests and unknown days are listed in order, and nothing is listed twice.
- Neighboring periods with one status are joined, as are unknown days with one reason.

These are tested on generated travel:
- A granted exemption later moves or is withdrawn only if the report warned of that.
- A day that's called exempt is exempt however the unknown days of the records were spent.
- Who gets the exemption doesn't depend on how early the records begin.
- Marking records as missing removes no doubt, unless they could hold a lost crossing.
- A departure before the records is refused, or gives the statuses that a recorded one would, apart
  from the cases in "The traveler file".
- A `final` year keeps its rows as more travel follows, whether or not its missing records are found.
- A year that's `final` as at a date has the same rows in the ordinary report.
- Unless its night is in a lost crossing's gap, the report as at a date is that of a trimmed file.

Records of 10,000 years with three million crossings take about a second and 450 MB, with or without
`--as-at`.
