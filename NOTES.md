# Notes

## Open questions
SPEC.md is a brief, so these were decided here. The owner should confirm them.

1. **Which test wins when the two reach back over the same days?** The one that was met later. If
   the rules let both be met on one day, which New Zealand's numbers don't, presence wins.
2. **Does residence outlast a permanent home?** Only if the day counts also make the traveler
   resident. Someone who never met the presence test stops being resident when the home ends, with
   no need to meet the absence test.
3. **How is the newcomer exemption dated?** It begins with the backdated residence, but its months
   are counted from the month in which the test was met or the home began. It ends early if
   residence does. Opting out of it isn't modeled.

## Rules that must always hold
1. Each day has exactly one status.
2. Several crossings on one date count as one day present.
3. Residence never ends while a permanent home is recorded.
4. A change of residence is dated by the officer's rules, from the day its test was first met.
5. A day is called resident or non-resident only if no missing record could make it otherwise.
6. A day that isn't listed as open to reclassification keeps its status, whatever travel follows.
7. The newcomer exemption is granted at most once.
