# Notes

## Open questions
None.

## Rules that must always hold
1. Each day has exactly one status.
2. Several crossings on one date count as one day present.
3. Residence never ends while a permanent home is recorded.
4. A change of residence is dated by the officer's rules, from the day its test was first met.
5. A day is called resident or non-resident only if no missing record could make it otherwise.
6. A day that isn't listed as open to reclassification keeps its status, whatever travel follows.
7. The newcomer exemption is granted at most once.
8. The exemption is never granted to someone whom any recorded fact shows to have been resident
   during the wait before it.
9. In a tax year that's called final, every day keeps its basis, whatever travel follows and however
   the unknown days were spent. If every crossing outside `missing_records` is recorded, later
   reports keep its rows, even if those records are never found.
10. Each day of the records is in exactly one row of one tax year, with a basis that agrees with its
    status.
11. A report as at a date is the report for records that end on that date, under a heading, except
    that a crossing which the whole file shows to be lost stays lost. Rules 5, 6 and 9 hold of the
    whole file, so a year that's final as at any date has the same rows in the ordinary report. As
    at the records' last day, it's the ordinary report.
12. Contradictory facts are refused as at any date, even if they're after it.
13. A day that's called exempt is exempt however the unknown days of the records were spent.

## Other rules that a user would notice
### Days
- Crossings have no order within a date. With as many arrivals as departures, the day ends where it
  began. Otherwise it ends where the more numerous ones lead.
- A day with no crossing follows the nearest evidence on its two sides, without looking past missing
  records. It's unknown if there's none, or if the two disagree. So if several spans could hold a
  lost crossing, the days between them are unknown too.
- A day is present if the traveler is known to have begun or ended it in the country, even if its
  own records are missing. That includes the day after the last one assessed, unless that night lies
  between the two crossings that show one to be lost, even on consecutive dates.

### Tests and statuses
- A window of months that ends on a date begins the day after that date's match in the earlier
  month, or after that month's last day if it's too short. The twelve months that end on 2025-02-28
  begin on 2024-02-29.
- If the rules let both tests be met on one day, which New Zealand's numbers don't, presence wins.
- Residence outlasts a permanent home only if the day counts also make the traveler resident.
  Someone who never met the presence test stops being resident when the home ends.
- A test is listed only if it's met on an assessed day and reverses what the day counts said until
  then, even if a home or a later test overrides it. If unknown days affect it, it's listed for each
  extreme in which it's met: present on all of them, and absent on all of them.
- If a test is backdated to before the records, its row shows that date, but the period and any
  exemption begin with the records.
- An uncertain day has no status to reverse, so it isn't listed as one that could be reclassified,
  and doesn't make a tax year open.

### The exemption
- The wait runs from the latest earlier residence, and is measured to and from backdated days, even
  before the records. `last_resident`, the day counts and a home all show residence, the last even
  if the rest of the past is `unknown`. So does a `resident` past, but not on days that an absence
  is backdated over. A residence that's over before the records gets no exemption.
- A granted exemption's resident days are exempt until its earliest end, and may be exempt from
  there to its latest. It warns that it may be withdrawn if later travel could reclassify its first
  day, or an earlier day on which the traveler might not qualify. The warning errs toward caution.
- The exemption is uncertain if the first residence that could have earned it is in doubt, or the
  wait is. Then no later residence is granted it. Its months are counted from a test or a home
  within the records.
  - A resident day may be exempt if an exemption could cover it. That may begin on any day that
    could be resident after a whole wait. It ends before the next non-resident day, or when its
    months run out, counted with all unknown days absent.
  - Days are exempt from the first resident day after its first possible day, while they stay
    resident, until the earliest date on which its months could run out. That needs a wait that
    isn't in doubt, and only uncertain days between those two days. It doesn't apply if a residence
    could have begun and ended first: the presence test could be met from the first possible day on,
    and then the absence test, even by later travel, backdated to before the resident day.
- With `exempt_until`, days through that date are exempt until the first day of the records that
  isn't resident, and may be exempt until the first that's non-resident. An `unknown` past doesn't
  end it or put it in doubt, and nor does an absence that's backdated to before the records. The
  date stays as it's given in an as-at report, changes no status, and has no effect if the rules
  have no exemption.

### Refusals
The first of these that applies is given.
1. A file is malformed. That includes an unknown field, a span that ends before it begins, and a
   threshold that fills its window, with 366 days to a year and 31 to any other month.
2. The as-at date is outside the records.
3. An arrival, a departure or a span of missing records is outside the records.
4. `last_resident` isn't before the records, or `before` isn't `abroad`.
5. `exempt_until` is before the records, or is for someone who was abroad or hasn't had the
   exemption. That's refused even if the rules have no exemption.
6. Someone who was abroad has a home before the records, on days that `last_resident` doesn't cover.
7. A window, a granted exemption or a listed tax year leaves the years 0 to 9999, judged by the days
   up to any as-at date. A window's months are counted as in 1. An uncertain exemption isn't
   refused, as no date is given for its end.
8. `last_resident` is in the absence test's window that ends on the day before the records, apart
   from the cases in README.md's "Limits". By New Zealand's rules, with records from 2022-01-01,
   that's 2021-01-01 or later.
9. `exempt_until` is after the end for someone who qualified one whole presence window after the
   records' first day, whatever its `backdate_to`. By New Zealand's rules, with records from
   2022-04-01, the last date that's accepted is 2027-04-30. Twelve months after 2024-02-29 is
   2025-02-28. Rules with no exemption set no limit.
10. A home begins after the records. The first that's listed is named.
