# Notes

## Open questions about the spec
None.

## Rules that must always hold
1. A boat is never charged for outer waters on possibility alone.
2. Moving between berths inside a harbor never starts a voyage, however the harbors are listed.
3. Harbor, sea and unknown minutes add up exactly to the statement period.
4. If the reports that are kept and the top speed are true, a boat's real time in any waters is at
   least its certain hours there. Its real time there outside trusted silences is at most its
   possible hours. A trusted silence counts as time in harbor, so a boat that slips out and back
   during one isn't seen, and isn't charged.
5. No report or excuse that's handed in is dropped without a word. A report is used if, and only if,
   it clashes with no other, so a track never has a step that the boat couldn't have sailed. One
   that's set aside is listed in every period that its silence reaches into.
6. No minute is charged twice, or lost, when a period is split into two statements. Splitting never
   changes which minutes are charged as overdue, or what a voyage is topped up by.
7. Leaving the seconds off true reports, by cutting or rounding, never gets one set aside. Neither
   that, nor the order that's guessed for reports with the same time, ever gets a boat charged for a
   minute in waters that it wasn't in.
8. A boat that truly reports within `report_minutes` of each departure, and of each report from sea,
   never pays for overdue time, with or without seconds, and whatever order is guessed. Two reports
   that count as one are one here.
9. The charged minutes that `silences` lists add up to the statement's.
10. `least_voyage_minutes` never lowers a bill, and changes no figure in any command except the
    top-up's line and the total.
11. A top-up belongs to the period with the voyage's last certain minute at sea.

## Other rules that a user would notice
### Input
- A row that can't be read, or names an unknown boat or zone, stops the whole run.
- A boat has to be insured for at least one zone.
- A chart is refused if it has no harbor, two harbors overlap, an outline touches itself, a zone is
  wholly hidden, or two places share a name.

### Places and hours
- A point on an outline is inside it. A boat within 3 m of a border may be on either side, but a report
  from outside every harbor is from sea, even if only rounding put it there.
- A zone's hours leave out its harbors, and time in any harbor is never time in outer waters.
- Top speed also bounds a boat before its first report and after its last, so one last seen far out
  is charged until it could have got back. One with no reports has only unknown time.

### Reports
- `08:00` and `08:00:00` from one position are one report, and it's exact. The duty's clock runs from
  08:00:00, even if the first was really sent later.
- A silence runs between the written times, and is bounded by the reports at its two ends. The
  written times also decide the order, what's printed, and whether a silence is short enough to trust.
- Two reports are too far apart if the boat's top speed leaves it more than 2 m short, given one more
  minute for each that has no seconds.
- Reports are ordered by time, then by x, then by y, to decide which are set aside, how they're listed
  and which silences they fall in.
- Each report that's set aside is paired with the one nearest in time that it clashes with, the
  earlier in order on a tie. Each pair is listed once, by its earlier report and then its later one.

### Voyages and crossings
- A voyage or a crossing is listed in every period that it could reach into. A voyage's hours are
  just those in the period.
- A window may reach a minute past a time without seconds. At a berth that harbors share, a
  departure's or an arrival's window allows for a way through any of them.
- A crossing goes from one certain place to the next, which needn't be its neighbor. A stay in outer
  waters, or out of them, with no certain place is listed as "Outer waters" or "Covered waters".
  One with no report and no whole certain minute, as across a narrow strip, isn't listed.
- Moves between berths make a crossing only once no one harbor has them all, as from Vik to its edge
  with Nes and on into Nes. It's listed for the move that settles that.
- A boat that reports several times a minute as it crosses a border, and leaves the seconds off, may
  be listed as going back and forth. Neither that nor any voyage that it adds is charged for.

### The duty and top-ups
- No report is due before a boat's first used one, or without a departure.
- Missing seconds start the duty's clock a minute later at sea, and stop it a minute earlier anywhere.
- Missing seconds put a silence in doubt in two cases. In the first, it begins with a report from sea
  that may really have been sent before the last used one from any harbor, even if others lie between.
  In the second, any other report, even one that was set aside, may really have begun or ended it, and
  would leave no minute overdue.
- A voyage is topped up even if reports in it were set aside, and that's why it has too few minutes.
