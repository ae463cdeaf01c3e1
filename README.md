# Tax residence from travel

A library, and a small command, that turn arrivals and departures into periods of tax residence.
It finds when each sliding day count was first met, backdates the change, and says which days are
uncertain and which could still be reclassified. It can also show each tax year, and whether it's
final.

    stet build
    tmp/main examples/new-zealand.json examples/consultant.json

    Residence periods
      Dates                     Status        Days  Present  Absent  Unknown  With home
      2019-01-01 to 2019-11-03  non-resident   307        0     307        0          0
      2019-11-04 to 2024-06-30  resident      1701     1267     200      234       1277
      2024-07-01 to 2026-12-31  non-resident   914      122     792        0          0
      A day with a permanent home is resident, whatever the day tests say.

    Day tests met
      Met on      Count              Window                    Outcome
      2020-07-21  184 present > 183  2019-07-22 to 2020-07-21  resident from 2019-11-04
      2025-02-20  326 absent > 325   2024-02-21 to 2025-02-20  non-resident from 2024-04-01

    Newcomer exemption
      Granted from 2019-11-04 to 2024-06-30.

    Unknown days
      2022-01-21 to 2022-09-11  234 days  a departure is missing

    Days that could still be reclassified
      2026-09-01 to 2026-12-31  122 days  could become resident, as soon as 2027-03-03

    Tax years
      Year ending  Dates                     Basis                Days  Standing
      2019-03-31   2018-04-01 to 2018-12-31  outside the records   275  incomplete
                   2019-01-01 to 2019-03-31  non-resident           90
      2020-03-31   2019-04-01 to 2019-11-03  non-resident          217  final
                   2019-11-04 to 2020-03-31  resident, exempt      149
      2021-03-31   2020-04-01 to 2021-03-31  resident, exempt      365  final
      2022-03-31   2021-04-01 to 2022-03-31  resident, exempt      365  final
      2023-03-31   2022-04-01 to 2023-03-31  resident, exempt      365  final
      2024-03-31   2023-04-01 to 2024-03-31  resident, exempt      366  final
      2025-03-31   2024-04-01 to 2024-06-30  resident, exempt       91  final
                   2024-07-01 to 2025-03-31  non-resident          274
      2026-03-31   2025-04-01 to 2026-03-31  non-resident          365  final
      2027-03-31   2026-04-01 to 2026-12-31  non-resident          275  incomplete
                   2027-01-01 to 2027-03-31  outside the records    90

The command exits with 1 for a mistake in a file or an `--as-at` date outside the records, 2 for a
file that can't be read or a wrong command line, and 3 if it can't write the report.

## How things stood on an earlier date

    tmp/main examples/new-zealand.json examples/consultant.json --as-at 2020-07-07

    As at 2020-07-07

    Residence periods
      Dates                     Status        Days  Present  Absent  Unknown  With home
      2019-01-01 to 2020-07-07  non-resident   554      170     384        0          0
    ...

Under the heading is the report for records that end on that date, with all its usual sections. The
date may be any day of the records, including the first and the last.
- Crossings after it are left out. Those on it count.
- A home or a span of missing records counts up to and including it.
- `exempt_until` stays as it's given.
- Contradictory facts are still refused, even if they're after it.

What later crossings show of earlier days is left out with them. If only a second arrival after the
date shows that a departure was lost, the days since the first arrival count as present, where the
ordinary report calls them unknown. So go by the ordinary report to close a tax year.

## The rules file
```json
{
  "presence": { "more_than": 183, "window": { "months": 12 }, "backdate_to": "first_counted_day" },
  "absence": { "more_than": 325, "window": { "months": 12 }, "backdate_to": "first_counted_day" },
  "exemption": { "non_resident_for": { "months": 120 }, "months": 48 },
  "tax_year_begins": { "month": 4, "day": 1 }
}
```
- A test is met on a day if more than `more_than` days count in the window that ends on that day.
  `presence` counts days present and begins residence. `absence` counts days absent and ends it.
- A length is `{ "months": N }` or `{ "days": N }`.
- `backdate_to` is `first_counted_day` (the window's first day that counted), `window_start` or
  `day_met`.
- `exemption` is optional. It goes to someone who becomes resident after `non_resident_for` without
  residence, and lasts to the end of the month that's `months` after the one they qualified in.
- `tax_year_begins` is optional, and has to be a day that every year has. With it, the report ends
  with "Tax years".

## The traveler file
```json
{
  "records": { "from": "2019-01-01", "to": "2026-12-31" },
  "before": "abroad",
  "had_exemption": false,
  "arrivals": ["2019-11-04", "2020-02-01", "2022-01-20", "2022-09-12", "2026-09-01"],
  "departures": ["2019-11-15", "2021-12-18", "2024-03-31"],
  "homes": [{ "from": "2021-01-01", "to": "2024-06-30" }]
}
```
| Field | Meaning |
|-|-|
| `records` | The days to assess. The report shows how things stand at the end of the last one. |
| `before` | How the traveler spent every day of a whole window before that: `abroad` (and non-resident), `resident` (and present) or `unknown`. If they traveled then, begin the records earlier or say `unknown`. |
| `last_resident` | Optional, with `abroad`: the last day of an earlier residence. Leaving it out means never. It's refused if it's too recent (see below). |
| `had_exemption` | Whether the exemption was granted before the records begin. |
| `exempt_until` | Optional: the date on which that exemption runs out. Without it, an earlier exemption is taken to be over when the records begin. It's refused if it's before the records, if `had_exemption` is false or if `before` is `abroad`. It changes no status, and has no effect if the rules have no exemption. |
| `arrivals`, `departures` | Dates, in any order, with one for each crossing. Any part of a day in the country is a day present. |
| `homes` | Periods with a permanent home. Leave out `to` if it hasn't ended. |
| `missing_records` | Spans (`from`, `to`) in which crossings may have gone unrecorded. |

`last_resident` is too recent if it's in the absence test's window that ends on the day before the
records, since the file can't show when that residence really ended. By New Zealand's rules, and with
records from 2022-01-01, that's 2021-01-01 or later. Begin the records earlier, or say `unknown` and
leave `last_resident` out.

It's still accepted if a recorded home includes that date, or if the absence test's `backdate_to` is
`day_met`. There `abroad` is taken at its word, so someone who had only just left can wrongly be
called non-resident. The same goes for a date that only a longer presence window reaches.

If `before` is `unknown`, the report's "Unknown days" begin with a line such as "Travel before
2022-01-01 is unknown.", and the assessment has that date in `unknown_before`. A test that's met "if
present on all unknown days", or absent, counts those days too.

Two arrivals with no departure between them, or the reverse, make all the days between them unknown,
even if a span of `missing_records` lies there. If you know that the lost crossing was in that span,
list it on its likeliest date there, which then counts as a day present.
Nothing shows that a whole trip or the very last crossing is missing, so list such times in
`missing_records`. examples/lost-passport.json does.

## Tax years
Every tax year that shares a day with the records is listed whole, with a row for each longest run of
days with one basis. A day's basis is `outside the records`, `non-resident` or `uncertain` if the day
is. A resident day's is `resident`, except as follows.

| The exemption | `resident, exempt` | `resident, may be exempt` |
|-|-|-|
| Granted | From its first day to its earliest end. | From there to its latest end. |
| Uncertain | Never. | If one could cover the day. It may begin on any day that could be resident after a whole wait. It ends before the next non-resident day, or when its months run out, counted with all unknown days absent. |
| Granted before the records | Through `exempt_until`, until the records' first day that isn't resident. | From their first uncertain day through `exempt_until`, until their first non-resident day. |

An uncertain exemption may begin after any whole wait, even if an earlier one must have been used. So
if missing records hide only the day on which a first exemption began, a return after another wait is
`resident, may be exempt` too, and its years aren't `final`, though nobody is granted it twice.

A year's standing is the first of these that applies.
1. `incomplete`: it has a day outside the records.
2. `open until DATE`: later travel could reclassify one of its days, or any earlier day, even one
   before the records. DATE is the last day on which a test could be met that's backdated over such a
   day, against its present status. Look again then.
3. `uncertain`: it has a day that's `uncertain` or `resident, may be exempt`.
4. `final`: every day keeps its basis, whatever travel follows and however the unknown days were
   spent. That supposes that the recorded crossings and homes are right.

## The library
Add this folder to your project with `stet add DIR nz/tax_residence`. `assess` takes `Rules` and a
`Traveler`, which you can build or read from JSON, and returns an `Assessment`. `report` writes that
as text. Its `tax_years` have each year's span, standing and rows, and are empty without
`tax_year_begins`. `assess_as_at(rules, traveler, date)` gives the assessment as at a `time.Date`. It
has that date in `as_at`, so `report` writes the heading. tax_residence.stet lists the types.
```stet
import json
import nz/tax_residence { Rules, Traveler, assess }

pub fn resident_days(rules_json: Str, traveler_json: Str) -> Int {
  rules = json.decode_strict<Rules>(rules_json)
  traveler = json.decode_strict<Traveler>(traveler_json)
  periods = assess(rules, traveler).periods
  periods.filter(period => period.status is :resident).sum(period => period.span.days())
}
```

## What's proved, and what's only tested
Proved of every assessment that `assess` returns (the claims of `residence.assess` and `Facts.new`):
- The periods cover the records with no gap or overlap, so each day has exactly one status.
- A day is resident if the rules make it so however the unknown days were spent, non-resident if
  they never do, and uncertain only otherwise. By the rules, a test is met when the count in its
  calendar window is over the threshold, and a day without a home follows the latest test that's
  backdated to it or earlier.
- Every period that shares a day with a permanent home is resident.
- A date with any number of crossings is one day present, and a period counts each of its days once.
- A day with no crossing is unknown if the nearest evidence on its two sides disagrees, as between
  two arrivals, whatever is marked as missing. Otherwise it's placed by the evidence that no missing
  records cut it off from, and is unknown if there's none. A day whose records are missing is never
  absent.
- The listed unknown days are just the records' unknown ones, with their reasons. `unknown_before` is
  the records' first day if the past is `unknown`, and otherwise none.
- The listed tests are just those that reverse the counts, with all unknown days taken as present or
  all as absent. Each has its true window, count and backdated day, and the right assumption.
- A resident or non-resident day is listed as open just if travel in the next window's length could
  reverse it, and with the first date on which it could. No later window reaches the records.
- Someone who had the exemption before isn't granted it again, and is told of it with any
  `exempt_until`. An assessment has room for only one grant. Up to its earliest end, a grant covers
  no assessed day that isn't resident.
- For anyone else, the wait runs from the latest earlier residence, whether `last_resident`, a home or
  the day counts show it. A `resident` past counts too, but not on days that an absence is backdated
  over. The exemption is decided by the first day on which residence could have begun after a whole
  wait, leaving out one that's over before the records, and it's dated no earlier than they are. It's
  granted if neither that day's residence nor the wait is in doubt, uncertain if one is, and not
  granted if there's no such day.
- The wait before a granted exemption has no `last_resident`, no day with a home, no day of an
  `unknown` past, and no assessed day that's resident or uncertain.
- The tax years are whole, in order, and just those that share a day with the records. A year's rows
  cover it with no gap or overlap, and neighbors differ, so each day of the records is in exactly one
  row. Its basis agrees with its status.
- A resident day is exempt, or may be, just as the table above says. For a granted exemption, that's
  by the grant's two ends, and finding those is only tested.
- Each year has the first standing that applies, with the right date if it's open.
- In a final year, every day is resident or non-resident however the unknown days were spent, and no
  travel can reverse one of them or any earlier day. That its days also stay exempt, or not exempt,
  is only tested.

It's also proved that contradictory facts, a `last_resident` that's too recent and a listed tax year
that leaves the calendar are refused, and that nothing else is unless a window or an exemption could
leave it. For the calendar, a window's length is `Length.most_days`, which is proved to be long
enough, but can be a few days over. Which reason is given is only tested.

Proved of `assess_as_at` (its claims, and those of `Traveler.as_at`):
- It returns what `assess` does for records that end on the date, so all of the above holds of those
  records. They have just the crossings, days with a home and days of missing records up to and
  including the date, and the other facts as they're given.
- Each day up to the date has exactly one status, and is resident if the whole file gives it a home.
- A date outside the records, contradictory facts anywhere in the file and a `last_resident` that's
  too recent are refused. Nothing else is, unless a window, an exemption or a tax year of the shorter
  records could leave the calendar.
- On the records' last day, it's the ordinary assessment if every home has ended by then. That a
  home's days after the records make no difference is only tested.

The proofs stop at the records. They suppose that a day which the records place was really spent
there. That's proved to hold if every crossing outside `missing_records` is recorded, and only tested
where a lost crossing shows as two arrivals or two departures. They also suppose that the recorded
homes are right. They don't rule out a panic: ranges and indexes that aren't proved are checked at
run time, and so is that a residence has a day on which it was earned.

Only tested, by examples and against a plain model, on generated rules in days and in months, with
complete records and with several lost at once:
- When the exemption ends.
- That the tests and unknown days are listed in order, that nothing is listed twice, and that
  neighboring periods, or unknown days with one reason, are joined.

Reading the files and writing the report are only tested, mostly by examples. Generated travel also
tests that a granted exemption later moves or is withdrawn only if the report warned of that, that
who gets it doesn't depend on how early the records begin, that marking records as missing removes no
doubt, and that a departure before the records is refused or gives the statuses that a recorded one
would, within the limits above. It tests too that a final year keeps its rows when the lost records
are found and more travel follows. Records of 10,000 years with three million crossings take about a
second and 430 MB, or up to 500 MB with `--as-at`.
