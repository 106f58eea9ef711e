# Notes

## Open questions about the spec
- **Is a report from just outside a harbor's outline a voyage?** It is here, even if it's only
  rounding to the metre that puts a berth on a slanted quay outside. The voyage and its crossings
  are listed, and within 3 m they cost nothing. Farther out, or in a harbor that the chart lacks, a
  moored boat is charged as at sea. The alternative is a margin around each harbor.
- **Is a day at sea a started day, or 24 hours?** It's 24 hours here, charged by the minute.
- **Should unknown time cost anything?** It's free here, so a member who reports less pays less. The
  statement shows the unknown time, for the mutual to follow up.
- **Is a boat in harbor between two reports from the same harbor?** By its top speed it could have
  slipped out, so those minutes are unknown, unless the chart says how long a silence to trust.
  The possible hours then leave out any trip that fits in such a silence (rule 4).
- **How exact is a report?** It's taken as true to the metre and the microsecond. If members round
  their times to the minute, a boat near its top speed may be charged for minutes that were only
  possible, or have true reports set aside. On a run along a border, dropping 50 seconds from one
  report turns 6 charged minutes into 62. Listing a top speed with some room in it makes that less
  likely. The alternative is to allow each report a minute either way, which lowers every bill.
- **Are periods in Norwegian time?** They're whole days in UTC here.
- **Is the insured area the same for every boat?** Here each boat has its own list of zones.

## Rules that must always hold
1. A boat is never charged for outer waters on possibility alone.
2. Moving between berths inside a harbor never starts a voyage.
3. Harbor, sea and unknown minutes add up exactly to the statement period.
4. If the reports that are kept and the top speed are true, a boat's real time in any waters is at
   least its certain hours there. Its real time there outside trusted silences is at most its
   possible hours. A trusted silence counts as time in harbor, so a boat that slips out and back
   during one isn't seen, and isn't charged.
5. A report is used if, and only if, it clashes with no other, so a track never has a step that the
   boat couldn't have sailed. No report is dropped without a word: one that's set aside is listed in
   every period that its silence reaches into.
6. No minute is charged twice, or lost, when a period is split into two statements.

## Other rules that a user would notice
- A minute is in harbor or at sea only if it certainly is, all through. Any other is unknown.
- A zone's hours leave out its harbors, and time in any harbor is never time in outer waters.
- A point on an outline is inside it. A boat within 3 m of a border may be on either side.
- Top speed also bounds a boat before its first report and after its last, so one last seen far out
  is charged until it could have got back.
- Reports are ordered by time, then by x, then by y. Two are too far apart if the boat's top speed
  leaves it more than 2 m short.
- Each report that's set aside is paired with the one nearest in time that it clashes with, the
  earlier in order on a tie. Each pair is listed once, by its earlier report and then its later one,
  unless a report that's used lies between it and the period.
- A silence in harbor isn't trusted if any report was set aside during it, wherever that came from.
- A report that's sent twice counts once.
- A row that can't be read, or names an unknown boat or zone, stops the whole run.
- A boat has to be insured for at least one zone. One with no reports has only unknown time.
- A chart is refused if it has no harbor, two harbors overlap, an outline touches itself, a zone is
  wholly hidden, or two places share a name.
- Two reports in a row from different harbors are a voyage, even if those harbors touch. Two from
  the same harbor never are, however long the silence.
- A voyage or a crossing is listed in every period that it could reach into. A voyage's hours are
  just those in the period.
- A crossing goes from one certain place to the next, which needn't be its neighbor. A stay in outer
  waters, or out of them, with no certain place is listed as "Outer waters" or "Covered waters".
  One with no report and no whole certain minute, as across a narrow strip, isn't listed.
- Each charge is rounded down to the øre.
