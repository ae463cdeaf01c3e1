# Notes

## Open questions
None.

## Rules that must always hold
1. Each day has exactly one status.
2. Several crossings on one date count as one day present.
3. Residence never ends while a permanent home is recorded.
4. A change of residence is dated by the officer's rules, from the day its test was first met.
5. A day is called resident or non-resident only if no missing record could make it otherwise.
6. A day that isn't listed as open to reclassification keeps its status, whatever travel follows.
7. The newcomer exemption is granted at most once.
8. The exemption is never granted to someone whom any recorded fact shows to have been resident
   during the wait before it.
9. In a tax year that's called final, every day keeps its basis, whatever travel follows and however
   the unknown days were spent. If every crossing outside `missing_records` is recorded, later reports
   keep its rows, even if those records are never found.
10. Each day of the records is in exactly one row of one tax year, with a basis that agrees with its
    status.
11. A report as at a date is the report for records that end on that date, under a heading, except
    that a crossing which the whole file shows to be lost stays lost. Rules 5, 6 and 9 hold of the
    whole file, so a year that's final as at any date has the same rows in the ordinary report. As at
    the records' last day, it's the ordinary report.
12. Contradictory facts are refused as at any date, even if they're after it.
13. A day that's called exempt is exempt however the unknown days of the records were spent.

## Other rules that a user would notice
- Where the two tests reach back over the same days, the one that was met later wins. If the rules
  let both be met on one day, which New Zealand's numbers don't, presence wins.
- Residence outlasts a permanent home only if the day counts also make the traveler resident. Someone
  who never met the presence test stops being resident when the home ends, with no need to meet the
  absence test.
- The exemption begins with the backdated residence, but its months are counted from the month in
  which the test was met or the home began. It ends early if residence does. Opting out of it isn't
  modeled.
- If several spans of missing records could hold a lost crossing, it may be in any of them, so the
  days between the spans are unknown too.
- A threshold is refused only if it fills its window, with 366 days to a year and 31 to any other
  month. So more than 184 days in 6 months is accepted, and never met.
- A window of months that ends on a date begins the day after that date's match in the earlier
  month, or after that month's last day if it's too short. The twelve months that end on 2025-02-28
  begin on 2024-02-29.
- Crossings have no order within a date. With as many arrivals as departures, the day ends where it
  began. Otherwise it ends where the more numerous ones lead.
- A day is present if the traveler is known to have begun or ended it in the country, even if its
  own records are missing. That includes the day after the records, for someone who hasn't left.
- Days before the records aren't assessed, and a test that's met on one isn't listed. If a test is
  backdated to one, its row shows that date, but the period and any exemption begin with the records.
  The exemption's time as a non-resident is still measured to or from the backdated day.
- A test is listed only when it reverses what the day counts said until then, even if a home or a
  later test overrides it. If unknown days affect it, it's listed for each extreme in which it's met:
  present on all of them, and absent on all of them.
- Uncertain days aren't in the list of days that could be reclassified, as they have no status yet.
  That list supposes that the recorded crossings and homes are right.
- A home before the records counts as earlier residence for the exemption, even if the rest of the
  past is `unknown`.
- A `resident` past doesn't count against the exemption on days that an absence is backdated over.
  With `window_start`, a resident who leaves on the records' first day, 2000-01-01, is non-resident
  from 1999-11-23, and so has waited ten years on 2009-11-23.
- If missing records could have begun the exemption on some day, it's uncertain, and no later
  residence is granted it.
- A granted exemption warns that it may be withdrawn if later travel could reclassify its first day,
  or an earlier day on which the traveler might not qualify. The warning errs toward caution.
- An uncertain exemption's months are counted from a test or a home within the records. Months that
  would run past the year 9999 aren't refused there, as no date is given for their end.
- An uncertain exemption may begin after any whole wait, even if an earlier one must have been used.
- In asking whether a residence could have begun and ended before an uncertain exemption's first
  resident day, only a presence test from its first possible day on counts. An earlier residence that
  the wait follows doesn't.
- An `exempt_until` that contradicts the traveler's other facts is refused even if the rules have no
  exemption.
- The limit on `exempt_until` allows a whole presence window, whatever its `backdate_to`. Twelve months
  after 2024-02-29 is 2025-02-28.
- Only a day of the records can end an exemption that has `exempt_until`, or put it in doubt. An
  `unknown` past doesn't, and nor does an absence that's backdated to before the records.
- An uncertain day doesn't make a tax year open, as it has no status for later travel to reverse.
- The date in `open until` counts every day on which the test could be met, and not just the first.
- Only the absence test's window makes `last_resident` too recent, even if the presence test's is
  longer.
- These are refused: an unknown field, a threshold that fills its whole window, a `tax_year_begins`
  that some year lacks, a crossing or a span of missing records that's outside the records, a home
  before the records of someone who was abroad, unless `last_resident` covers those days, an
  `exempt_until` that's before the records or is for someone who was abroad or hasn't had the
  exemption, and a window, a granted exemption or a listed tax year that leaves the years 0 to 9999.
  Each of them comes before the refusal of a `last_resident` that's too recent. After that comes an
  `exempt_until` that's too late, and then the first listed home that begins after the records.
- An as-at date that's outside the records is refused before any contradiction in the facts. Whether
  a window, an exemption or a tax year leaves the calendar is judged by the records up to that date.
- An as-at date's night is in a lost crossing's gap whenever it lies between the two crossings, even
  if they're on consecutive dates and so leave no day unknown.
