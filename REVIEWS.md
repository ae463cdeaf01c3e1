# Reviews

## 2027-01-08, of 518dae4
**No bug found.**

### What was tried
- About 15,000 generated lives, each assessed as at up to five dates, against a separate day-by-day
  model. They mixed New Zealand's rules with others, and had every kind of backdating, several
  crossings on a date, homes, missing records, a lost crossing and unknown pasts. Complete records
  gave the model's bases, tests and exemption. Incomplete ones said nothing false. Final years and
  days that weren't open survived later travel, and `--as-at` matched a trimmed file. Two lives
  differed, both because the model lacked NOTES.md's rule on a home before the records.
- `--as-at` on and beside each end of the records, twice, and with malformed dates.
- Files that were cut short, doubled, nested, swapped, linked or piped, or had a byte order mark,
  repeated or misspelled fields, nulls or huge numbers. A full disk for the report.
- Another project that calls the library with values built by hand, across a leap day.
- Records of 10,000 years. With 900,000 spans of missing records they take 2 s. With rules that change
  the status every day they take 8 s and 2.5 GB. Time grows about in step with the input.

### Gaps for the owner to decide
Each was seen, and none goes against the tickets. The rules are New Zealand's, and the traveler was
`abroad` and hasn't had the exemption, unless it says otherwise.

1. **An as-at report hides a lost crossing that the file shows** (NOTES.md's open question). Take
   records from 2022-04-01 to 2024-03-31, arrivals on 2023-01-01 and 2023-12-01, and no departure. The
   ordinary report calls the exemption and both years uncertain. As at 2023-09-01, the traveler is
   resident, the exemption is granted and the year to 2023-03-31 is `final`, with no warning. Should
   a report that's used in a dispute say that later records put it in doubt?
2. **Someone who gave up a home and left just before the records can be called non-resident.** Take
   records for 2022 and 2023, `last_resident` 2021-12-15, a home until that day, and visits from
   2022-01-20 to 2022-03-31 and 2022-10-01 to 2022-11-30. Every day is non-resident, and the year to
   2023-03-31 is `final`. With a `resident` past and records from 2021 that show the departure, 334
   of those days are resident. With no home, it's 659 days if the absence test has `day_met`. With a
   presence window of 36 months, a departure on 2020-12-15 and no visits, it's 166. An earlier ticket
   accepted this, but giving up a home on leaving is the usual case. Should the report warn of it?
3. **A mistyped `exempt_until` is believed, however far off it is.** With a `resident` past,
   `had_exemption`, records from 2022-04-01 to 2028-03-31 and 2042-10-31 for 2024-10-31, all six years
   are `resident, exempt` and `final`, though the rules give 48 months. Should a date that the rules
   couldn't give be refused?
4. **`had_exemption` is accepted for someone who was never resident.** With `abroad` and no
   `last_resident`, which means never, a newcomer on 2022-06-01 is told "Not granted: the traveler
   has had it before." One of the two facts is wrong. Should that be refused?
5. **A lost last crossing gives no warning.** With records for 2022 to 2025 and only an arrival on
   2022-06-01, a visitor whose departure was lost is resident for 1,310 days, with three `final`
   years. The file can't show the loss. Should the report say where it takes the traveler to be when
   the records end?
6. **A test that can never be met is accepted.** With more than 184 days in 6 months, that same
   traveler is non-resident after 1,310 days present. Should those rules be refused?
7. **A second exemption stays in doubt after the first must have been used.** Take records from
   2000-04-01 to 2018-03-31, missing from 2000-06-01 to 2000-06-10, with arrivals on 2000-06-10 and
   2014-06-01 and a departure on 2002-06-01. The return is `resident, may be exempt`, so none of its
   four years is `final`. The last ticket accepted this.

## 2027-01-08, a second review, of c1fa105
**One bug found.** The rules below are New Zealand's, and the traveler was `abroad` and hasn't had the
exemption, unless it says otherwise.

### Bug: an ordinary return undoes final years, if the departure is in `missing_records`
A traveler arrives in 2020, and leaves during ten days of 2024 whose records are marked as missing.
Every fact in the file is true, and every crossing outside those days is recorded.

```json
{
  "records": { "from": "2020-04-01", "to": "2024-08-31" },
  "before": "abroad",
  "had_exemption": false,
  "arrivals": ["2020-06-01"],
  "missing_records": [{ "from": "2024-06-01", "to": "2024-06-10" }]
}
```
The four years to 2024-03-31 are `final`, and `resident, exempt` from 2020-06-01. Only days from
2024-06-02 could be reclassified, and nothing says that the exemption may be withdrawn.

The traveler comes back the next day. So end the records on 2024-09-01, and add an arrival on it.

- **The right answer:** those four years keep their rows. The tax years ticket, README.md and NOTES.md's
  rule 9 all say that in a final year every day keeps its basis, whatever travel follows. Rule 6 says
  so of statuses too. With the departure on any of the ten days, all four years are still `final`.
- **What the program did:** 1,552 days become unknown, every day from 2020-06-01 is `uncertain`, and so
  are all four years and the exemption.

The second report does follow the rule that all days between two arrivals are unknown, even with a span
of missing records there. But if that rule stands, the first report can't call those years `final`.
The two rules conflict, and the owner has accepted both. Unlike gap 1 above, this needs no `--as-at`,
and the officer has marked the loss just as README.md asks.

### What was tried
- 12,000 generated lives, continued with 315,000 futures: every future for windows of up to five days,
  and six each for twelve months. Missing records stayed missing. Each later report was compared with
  the earlier one's final years, open days and warnings. 113 lives changed without warning as in the
  bug, 14 of them in a final year, and 10 as in gap 8. No day that wasn't open went from resident to
  non-resident, or back.
- About 3,000 `as soon as` dates. With complete records, the days changed on that date, and not on its eve.
- About 22,000 files that begin partway through a life, with the earlier facts carried over. None that
  was accepted contradicted the whole file. Splitting spans, and doubling or shuffling every list,
  changed no report.
- Odd spellings of numbers, dates, lengths and names, UTF-16, deep nesting, odd file names, a slow pipe,
  both ends of the calendar, and windows of 3,000 years with 200,000 homes (1.5 s). Nothing went wrong.

### More gaps for the owner to decide
Each was seen, and none goes against the tickets.

8. **One missing day can put a sure exemption in doubt for four years.** Take records from 2022-04-01 to
   2028-03-31, missing on 2022-05-01, with an arrival and a home from 2022-06-01. However that day was
   spent, the exemption runs to 2026-06-30. Yet it's all `resident, may be exempt`, and five years are
   `uncertain`. As at 2022-07-01 it's granted, with a warning only that its dates may move or end
   sooner. Should days that are exempt either way be called exempt?
9. **A guessed crossing can make a wrong year final.** README.md says to list a lost crossing on its
   likeliest date. Take records from 2021-04-01 to a departure on 2028-03-31, missing for March and
   April 2022, and guess the arrival as 2022-03-01. The year to 2022-03-31 is `final`, with 31 resident
   days. If the arrival was on 2022-04-20, it has none. Should the advice warn of that?
10. **A departure on the records' first day is accepted for someone who was `abroad`.** Take records
    from 2022-04-01 to 2025-03-31, a departure on 2022-04-01, and a visit from 2022-10-01 to 2022-11-30.
    Every year is non-resident and `final`, with no word of a missing arrival. If `before` should have
    been `resident`, 244 days are wrong. Should the report mention the mismatch?
11. **One day between two homes can end the exemption for good.** Take records from 2022-04-01 to
    2026-03-31, a stay from 2022-06-01 to 2022-09-30, and homes from 2022-06-01 to 2022-08-30 and from
    2022-09-01. The traveler is present but non-resident on 2022-08-31, so the next 1,308 days aren't
    exempt, in `final` years. Should residence by a home last until the absence test is met?
12. **`exempt_until` outlasts an `unknown` past that may have ended it.** Take that past, `had_exemption`,
    `exempt_until` 2024-10-31, and records from an arrival on 2022-04-01 to 2026-03-31. 945 days are
    exempt, in `final` years. If earlier records show only a stay from 2020-04-15 to 2021-01-01, none
    is. Should they be `resident, may be exempt`?
13. **A longer presence window holds off the absence test.** With a presence window of 36 months, a
    `resident` who leaves for good on the records' first day, 2020-04-01, stays resident for 548 more
    days, since presence wins when both tests are met. The absence test is shown as met on 2022-10-01,
    though the 326th day absent was 2021-02-21. Should the report say why?
14. **A home that begins after the records is ignored without a word.** With records from 2022-04-01 to
    2026-03-31, no travel, and 2032-06-01 typed for 2022-06-01, all four years are non-resident and
    `final`. A crossing on that date would be refused. Should the home be too?
