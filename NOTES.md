# Notes

## Open questions about the spec
None.

## Rules that must always hold
1. A boat is never charged for outer waters on possibility alone.
2. Moving between berths inside a harbor never starts a voyage, however the harbors are listed.
3. Harbor, sea and unknown minutes add up exactly to the statement period.
4. If the reports that are kept and the top speed are true, a boat's real time in any waters is at
   least its certain hours there. Its real time there outside trusted silences is at most its
   possible hours. A trusted silence counts as time in harbor, so a boat that slips out and back
   during one isn't seen, and isn't charged.
5. A report is used if, and only if, it clashes with no other, so a track never has a step that the
   boat couldn't have sailed. No report is dropped without a word: one that's set aside is listed in
   every period that its silence reaches into.
6. No minute is charged twice, or lost, when a period is split into two statements. Splitting never
   changes which minutes are charged as overdue, or what a voyage is topped up by.
7. Leaving the seconds off true reports, by cutting or rounding, never gets one set aside, and never
   gets a boat charged for a minute in waters that it wasn't in.
8. A boat that truly reports within `report_minutes` of each departure, and of each report from sea,
   never pays for overdue time, with or without seconds. Two reports that count as one are one here.
9. The charged minutes that `silences` lists add up to the statement's.
10. `least_voyage_minutes` changes no figure in any command, except the top-up's line and the total.
11. A top-up never lowers a bill.
12. No report or excuse that's handed in is dropped without a word.
13. Whatever order is guessed for reports with the same time, a boat never pays for waters that it
    wasn't in, or for overdue time if it kept the duty.
14. A top-up belongs to the period with the voyage's last certain minute at sea.

## Other rules that a user would notice
- A day at sea is 24 hours, charged by the minute. Unknown time is free, unless it's overdue.
- Periods are whole days in UTC. Each boat has its own cover.
- A report from outside a harbor's outline is from sea, even if only rounding put it there, or the
  chart lacks that harbor.
- A minute is in harbor or at sea only if it certainly is, all through. Any other is unknown.
- A zone's hours leave out its harbors, and time in any harbor is never time in outer waters.
- A point on an outline is inside it. A boat within 3 m of a border may be on either side.
- Top speed also bounds a boat before its first report and after its last, so one last seen far out
  is charged until it could have got back.
- Reports are ordered by time, then by x, then by y, to decide which are set aside, how they're listed
  and which silences they fall in. Only then are used ones with the same time taken nearest first.
- Two reports are too far apart if the boat's top speed leaves it more than 2 m short, given one more
  minute for each that has no seconds.
- A silence runs between the written times, and is bounded by the reports at its two ends. The
  written times also decide the order, what's printed, and whether a silence is short enough to trust.
- Reports whose order is lost still make voyages and crossings. So a boat that reports several times
  a minute as it crosses a border, and leaves the seconds off, may be listed as going back and forth,
  or as making an extra voyage, as long as the silence beside it. That's never charged for.
- The window of a departure, an arrival or a crossing may reach a minute past a time without seconds.
- Each report that's set aside is paired with the one nearest in time that it clashes with, the
  earlier in order on a tie. Each pair is listed once, by its earlier report and then its later one,
  unless a report that's used lies between it and the period.
- A silence in harbor isn't trusted if any report was set aside during it, wherever that came from.
- A report that's sent twice counts once. `08:00` and `08:00:00` from one position are one report,
  and it's exact. The duty's clock runs from 08:00:00, even if the first was really sent later.
- A row that can't be read, or names an unknown boat or zone, stops the whole run.
- A boat has to be insured for at least one zone. One with no reports has only unknown time.
- A chart is refused if it has no harbor, two harbors overlap, an outline touches itself, a zone is
  wholly hidden, or two places share a name.
- Two reports in a row from harbors with none in common are a voyage, even if those harbors touch. Two
  with a harbor in common never are, however long the silence.
- A report on an outline that harbors share is from all of them. Where either name would be true, the
  first listed is shown. A departure's or an arrival's window allows for a way through any of them.
- Moves between berths make a crossing only once no one harbor has them all, as from Vik to its edge
  with Nes and on into Nes. It's listed for the move that settles that.
- A voyage or a crossing is listed in every period that it could reach into. A voyage's hours are
  just those in the period.
- A crossing goes from one certain place to the next, which needn't be its neighbor. A stay in outer
  waters, or out of them, with no certain place is listed as "Outer waters" or "Covered waters".
  One with no report and no whole certain minute, as across a narrow strip, isn't listed.
- Each charge is rounded down to the øre.
- With a duty, the next report is due `report_minutes` after a report from sea, or after the end of
  a departure's window. Nothing is due before a boat's first used report, or without a departure.
- A minute is overdue if all of it lies after the due time and before the next used report, if any.
  Missing seconds start the clock a minute later at sea, and stop it a minute earlier anywhere.
- Only a silence's first `max_charged_minutes` overdue minutes can be charged, in whichever periods.
- A silence is in doubt, and isn't charged as overdue, if a report in it was set aside, or if it
  begins with a report from sea that may really have been sent before the preceding one from harbor.
  That's the last used one from any harbor, even if other reports from sea lie between.
- A silence is also in doubt if, for want of seconds, another report may really have begun or ended
  it, and would leave no minute overdue. That may be one from a harbor next door, one from harbor that
  was set aside or wasn't the preceding one, or one that's written the same as an exact time.
- An overdue minute that's even partly inside an excuse is free, and still counts toward the limit.
- A top-up goes by the certain minutes at sea of the whole voyage, in whichever periods.
- A voyage is topped up even if reports in it were set aside, and that's why it has too few minutes.
