# Notes

## Open questions about the spec
- **Is a day at sea a started day, or 24 hours?** It's 24 hours here, charged by the minute.
- **Should unknown time cost anything?** It's free here, so a member who reports less pays less. The
  statement shows the unknown time, for the mutual to follow up.
- **Is a boat in harbor between two reports from the same harbor?** By its top speed it could have
  slipped out, so those minutes are unknown, unless the chart says how long a silence to trust.
- **Are periods in Norwegian time?** They're whole days in UTC here.
- **Is the insured area the same for every boat?** Here each boat has its own list of zones.

## Rules that must always hold
1. A boat is never charged for outer waters on possibility alone.
2. Moving between berths inside a harbor never starts a voyage.
3. Harbor, sea and unknown minutes add up exactly to the statement period.
4. If the reports are true, a boat's real time in any waters is at least its certain hours there, and
   at most its possible hours.
5. A track never has a step that the boat couldn't have sailed, and no report is dropped without a
   word.
6. No minute is charged twice, or lost, when a period is split into two statements.
