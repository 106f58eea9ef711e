# Reviews

## 2027-01-08, at 81f7ba3
One small bug was found, which changes no charge. The cases for the owner, below it, matter more.

### What was tried
- About 5,400 random boats on random charts, through the built program, with exact, cut and rounded
  times. A separate model checked certain hours against the real course, that time at sea is neither
  too high nor too low, overdue minutes, rule 8, and top-ups against `voyages` and across midnight.
  Nothing differed.
- Thirty ways to write a time, odd and extreme numbers and names, the whole calendar, odd CSV and JSON,
  the same reports twice, a link, a pipe, a file cut short and a full disk. Nothing panicked.
- Up to 525,600 reports from one boat, at top speed, with a stuck clock, with runs of strays, and with
  two boats under one name, and a chart of 205,000 corners. No statement took over 3 seconds.
- The gaps that README.md and NOTES.md name.

Unless a case says otherwise, it's a `statement` for 2027-01-04, for Måken, on example/chart.json.
Times are that day's, in UTC, without seconds. "The duty" and "the top-up" are README.md's examples.

### Bug: a berth on the edge that two harbors share starts a voyage
- **Input:** add a last harbor, which touches Myre:
  `{"name": "Nes", "outline": [[700, -500], [1700, -500], [1700, 400], [700, 400]]}`.

      boat,time,x,y
      Måken,2027-01-04T00:00Z,1200,0
      Måken,2027-01-04T08:00Z,700,0
      Måken,2027-01-04T16:00Z,1200,0
      Måken,2027-01-05T00:00Z,1200,0

- **Right answer:** "No voyages.", and 24:00 in harbor. By NOTES.md, harbors may touch and a point on
  an outline is inside it, so all four reports are from Nes. By SPEC.md, moving between berths inside
  a harbor never starts a voyage. README.md lets the order of the list decide only between zones.
- **What it did:** `voyages` lists Nes to Myre, and Myre to Nes. The statement has 8:00 in harbor, 16:00
  unknown, and 10:48 possible in outer waters. With Nes listed first, the answer is right.

### For the owner to decide
None of these breaks a written rule, but each can hurt a member or the mutual. The exit code is 0,
with no warning, unless it's given. README.md and NOTES.md don't warn of 1, 2, 3 or 7.

**A member can pay too much.**
1. **Of two `--excuses` files, only the last is read,** though reports may come in several files. On
   README.md's duty example, Havørn's statement comes to 1,979.16. Add a second `--excuses`, with only
   a header, and it's 2,477.49. The first file needn't even exist.
2. **A stray can cause a top-up on a statement that doesn't list it.** With the top-up, and y = 0, x is
   0 at 16:00, -15000 at 17:00, -20000 at 18:00, 20:00 and 22:00, -15000 at 23:30, and 0 at 01:00 on the
   5th. The 5th costs 6.66. Add a stray at 19:00 [-200000, 0], and it costs 63.99. Only the 4th lists the
   stray and exits 1, so an office that mends it and redoes just that day leaves 57.33 overcharged.
3. **A file that's cut inside its last number is taken as true.** With the duty and the top-up,
   06:00 [0, 0], 08:00 [9000, 28000], 10:00 [20000, 55000] costs 159.99. Lose the last digit: 1,295.66.
4. **One wrong report that clashes with nothing can cost a moored boat a great deal.**
   - She reports from [0, 0] at 00:00 on 2026-12-01 and 12-31, with [-1500000, 0] on 12-16. December
     costs 30,152.33.
   - With the duty, 00:00 [0, 0], 06:00 [-601, 0], 20:00 [0, 0] costs 1,196.66. The middle one is 1 m
     outside Myre, and no minute is certainly at sea.
   - With the top-up, 06:00 [0, 0], 07:00 [-1200, 0], 08:00 [0, 0] costs 159.99, for 0:02 at sea.
5. **A stuck receiver is believed if the true report is in the middle.** 06:00 [0, 0], with [-150000, 0]
   at 05:58, 05:59, 06:01 and 06:02, costs 2,351.83 (exit code 1).
6. **A report from a harbor that she only sails through makes two voyages.** With the top-up,
   06:00 [20000, 55000], 09:30 [1500, 4000], 10:00 [-1000, -3000], 12:00 [-10000, -33000], 14:10 [0, 0]
   costs 159.99. One more true report, 09:45 [300, 300], makes it 319.99, for the same 7:31 at sea.

**The mutual can get too little.**

7. **How she reports her departure can make a long silence nearly free.** With the duty, take
   06:00 [-500, 0], 06:02 [-700, 0], 21:00 [-40000, 0]. `silences` charges 12:00 before 21:00. With the
   second report at 06:01, that silence is in doubt, and free. Without it, she pays for 0:19.
8. **A trip can go unseen.** Reports from [0, 0] every 12 hours cost nothing, and show 24:00 in harbor,
   whatever she did in between. 06:00 [0, 0], 06:05 and 08:00 [-700, 0], 08:05 [0, 0] keeps the duty,
   and has no certain minute, so it isn't topped up.
9. **A top-up is lost if the arrival is reported after the statement is made.** With the top-up,
   20:00 [0, 0], 21:00 [-15000, 0], 23:00 [-10000, 0] has none. Add [0, 0] at 00:30 on the 5th, and the
   5th has none either. The 105.33 is charged only if the 4th is made again, which nothing prompts.
10. **Strays can clear a bill** (exit code 1). With the duty, 06:00 [0, 0], 07:00 [-15000, 0],
    21:00 [0, 0] has 11:58 charged as overdue, but none with both [0, 0] and [5000, 0] added at 12:00.
    Two strays in a row from [9000000, 0] set aside all of a day's true reports, and it costs nothing.

## 2027-01-08, a second review, at 85d0501
Two new bugs were found. Neither changes a charge. The code is as it was for the first review, so
that one's findings still stand, and cases are written in the same way.

### What was tried
- About 4,900 random boats on charts whose outlines share corners and edges, with reports exactly on
  them. Certain and possible hours, 18,700 crossings, and 5,100 departures and arrivals were checked
  against the real course. Each chart was also mirrored, or turned and moved to the grid's corner,
  with its edges cut into 20, and all four commands had to print the same. Nothing differed.
- Charts of up to 3,000 zones that touch, and a year of long silences among 200,000 corners.
- Two reports in one minute at a harbor's mouth, and the same reports with and without seconds.
- Extra and repeated columns, stray quotes, decimal commas, odd line ends, files joined end to end,
  repeated JSON keys, and odd dates and options. Only case 11 came of these.

### Bug 1: a year's statements take minutes on a chart with many zones and harbors
- **Input:** example/chart.json's settings, with the duty and the top-up, and these in place of the rest:
  - 600 harbors, each 1 km square, centered on [0, 2000 k] for k from -300 to 299.
  - 1,000 zones without rates, each 25 km square, which tile x from -495000 to 5000, and y from
    -625000 to 625000.
  - 50 boats of 9 knots, insured for the 50 easternmost zones. On each day of 2026, each reports at
    every hour h from 06:00 to 16:00, from [-8000 (5 - |h - 11|), 0]. The period is all of 2026.
- **Right answer:** the statements in seconds. `voyages`, `crossings` and `silences` take 3 to 6
  seconds on these files. With the same waters drawn as two zones, `statement` takes 3.
- **What it did:** it took 7 minutes 49 seconds, for the same total of 298,083.33 a boat. README.md
  warns that many places cost more, but its figure is 0.7 seconds a boat, and this is 9. With only 100
  harbors, 10 km apart, it took 42 seconds. With 700 harbors and 1,500 zones of 20 km, a year of daily
  reports took 90 seconds for one boat.

### Bug 2: two reports in one minute can put a departure days too early
- **Input:** `voyages` for 01-04 to 01-07. She comes home at 14:00 on the 4th, reporting at 14:00:10
  just outside Myre, and at 14:00:50 inside it. She lies there until about 07:00 on the 7th.

      boat,time,x,y
      Måken,2027-01-04T10:00Z,0,0
      Måken,2027-01-04T12:00Z,15000,0
      Måken,2027-01-04T14:00Z,750,0
      Måken,2027-01-04T14:00Z,590,0
      Måken,2027-01-07T08:00Z,15000,0
      Måken,2027-01-07T10:00Z,0,0

- **Right answer:** the second departure's window runs to 07:10 on the 7th, as it does if those two
  times have their seconds, or if every x is negated. By README.md, a window is when the departure
  "must have happened". NOTES.md lets a lost order add "an extra voyage of a minute or two", and
  README.md lets one be listed that went the other way. Neither lets a real departure go missing.
- **What it did:** it lists two voyages, and the second "Left Myre between 2027-01-04 13:59 and 14:01",
  which is 65 hours early. `crossings` says the same, and has no way out of Myre on the 7th. Both exit
  0 with no warning, though with the duty `silences` calls that silence in doubt.
- **On the way out, the extra voyage can be all night long.** Take [0, 0] at 18:00 on the 3rd, then
  06:00 [-550, 0], 06:00 [-650, 0], 09:00 [-40000, 0], 15:00 [0, 0]. For 01-03 to 01-04, her night at
  the berth is listed as a voyage, with 12:02 possible at sea and 9:33 possible in outer waters.

### The first review's bug can change a charge
It takes a bent harbor, and a move that's too quick to have gone round the bend. With the top-up, add a
last harbor, Nes: `[[700, -500], [1000, -500], [1000, 1500], [2700, 1500], [2700, -500], [3000, -500],
[3000, 1800], [700, 1800]]`. 08:00:00 [700, 0] and 08:10:00 [2850, 0] are both in Nes, and should cost
nothing, as they do with Nes listed first. They cost 160.00.

### For the owner to decide
These go on from the first review's ten. None breaks a written rule, and README.md and NOTES.md don't
warn of them. The exit code is 0 unless it's given.

11. **Ditto marks in an extra column swallow reports.** Take 06:00 [0, 0], 07:00 [-15000, 0] and
    08:00 [0, 0], with a last column, `note`, of `torsk`, `"` and `"`. That's valid CSV, in which the
    third row is part of the second's note. With the duty, 33.33 becomes 1,233.33.
12. **Near a border between two waters that both have a rate, she pays neither.** Insured for Coast and
    Bank, she reports hourly, midnight to midnight, from [-45000, 1000], and pays 1,080.00. Make the part
    of Bank north of y = 0 a zone of its own, insured and at the same rate, and she pays 520.00. It's also
    520.00 on the plain chart at [-69000, 0], where she's either in Bank or in the dearer open sea.
13. **A gap under a metre wide between two zones is open sea.** Insured for both, she reports hourly from
    [-19000, 10000], and outer waters are possible for 0:00. Give Bank one more corner on its edge with
    Coast, [-19167, 10000], which is the nearest whole metre, and it's 24:00. The chart is accepted.
14. **A lone stray that comes twice, once without seconds, counts as two in a row** (exit code 1). She
    reports from [-45000, 0] at 20 seconds past each hour, 01-01 to 01-07. With [9000000, 0] at 12:30:20,
    3 reports are set aside, and the day costs 4,633.33. Add it again as 12:30, as a second file might,
    and all 170 are set aside, and the day is free.
