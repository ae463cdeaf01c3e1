# Reviews

## 2027-01-08, of 518dae4
**No bug found.**

### What was tried
- About 15,000 generated lives, each assessed as at up to five dates, against a separate day-by-day
  model. They mixed New Zealand's rules with others, and had every kind of backdating, several
  crossings on a date, homes, missing records, a lost crossing and unknown pasts. Complete records
  gave the model's bases, tests and exemption. Incomplete ones said nothing false. Final years and
  days that weren't open survived later travel, and `--as-at` matched a trimmed file. Two lives
  differed, both because the model lacked NOTES.md's rule on a home before the records.
- `--as-at` on and beside each end of the records, twice, and with malformed dates.
- Files that were cut short, doubled, nested, swapped, linked or piped, or had a byte order mark,
  repeated or misspelled fields, nulls or huge numbers. A full disk for the report.
- Another project that calls the library with values built by hand, across a leap day.
- Records of 10,000 years. With 900,000 spans of missing records they take 2 s. With rules that change
  the status every day they take 8 s and 2.5 GB. Time grows about in step with the input.

### Gaps for the owner to decide
Each was seen, and none goes against the tickets. The rules are New Zealand's, and the traveler was
`abroad` and hasn't had the exemption, unless it says otherwise.

1. **An as-at report hides a lost crossing that the file shows** (NOTES.md's open question). Take
   records from 2022-04-01 to 2024-03-31, arrivals on 2023-01-01 and 2023-12-01, and no departure. The
   ordinary report calls the exemption and both years uncertain. As at 2023-09-01, the traveler is
   resident, the exemption is granted and the year to 2023-03-31 is `final`, with no warning. Should
   a report that's used in a dispute say that later records put it in doubt?
2. **Someone who gave up a home and left just before the records can be called non-resident.** Take
   records for 2022 and 2023, `last_resident` 2021-12-15, a home until that day, and visits from
   2022-01-20 to 2022-03-31 and 2022-10-01 to 2022-11-30. Every day is non-resident, and the year to
   2023-03-31 is `final`. With a `resident` past and records from 2021 that show the departure, 334
   of those days are resident. With no home, it's 659 days if the absence test has `day_met`. With a
   presence window of 36 months, a departure on 2020-12-15 and no visits, it's 166. An earlier ticket
   accepted this, but giving up a home on leaving is the usual case. Should the report warn of it?
3. **A mistyped `exempt_until` is believed, however far off it is.** With a `resident` past,
   `had_exemption`, records from 2022-04-01 to 2028-03-31 and 2042-10-31 for 2024-10-31, all six years
   are `resident, exempt` and `final`, though the rules give 48 months. Should a date that the rules
   couldn't give be refused?
4. **`had_exemption` is accepted for someone who was never resident.** With `abroad` and no
   `last_resident`, which means never, a newcomer on 2022-06-01 is told "Not granted: the traveler
   has had it before." One of the two facts is wrong. Should that be refused?
5. **A lost last crossing gives no warning.** With records for 2022 to 2025 and only an arrival on
   2022-06-01, a visitor whose departure was lost is resident for 1,310 days, with three `final`
   years. The file can't show the loss. Should the report say where it takes the traveler to be when
   the records end?
6. **A test that can never be met is accepted.** With more than 184 days in 6 months, that same
   traveler is non-resident after 1,310 days present. Should those rules be refused?
7. **A second exemption stays in doubt after the first must have been used.** Take records from
   2000-04-01 to 2018-03-31, missing from 2000-06-01 to 2000-06-10, with arrivals on 2000-06-10 and
   2014-06-01 and a departure on 2002-06-01. The return is `resident, may be exempt`, so none of its
   four years is `final`. The last ticket accepted this.
