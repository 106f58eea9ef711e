# Reviews

## 2027-01-08, at 81f7ba3
One small bug was found, which changes no charge. The cases for the owner, below it, matter more.

### What was tried
- About 5,400 random boats on random charts, through the built program, with exact, cut and rounded
  times. A separate model checked certain hours against the real course, that time at sea is neither
  too high nor too low, overdue minutes, rule 8, and top-ups against `voyages` and across midnight.
  Nothing differed.
- Thirty ways to write a time, odd and extreme numbers and names, the whole calendar, odd CSV and JSON,
  the same reports twice, a link, a pipe, a file cut short and a full disk. Nothing panicked.
- Up to 525,600 reports from one boat, at top speed, with a stuck clock, with runs of strays, and with
  two boats under one name, and a chart of 205,000 corners. No statement took over 3 seconds.
- The gaps that README.md and NOTES.md name.

Unless a case says otherwise, it's a `statement` for 2027-01-04, for Måken, on example/chart.json.
Times are that day's, in UTC, without seconds. "The duty" and "the top-up" are README.md's examples.

### Bug: a berth on the edge that two harbors share starts a voyage
- **Input:** add a last harbor, which touches Myre:
  `{"name": "Nes", "outline": [[700, -500], [1700, -500], [1700, 400], [700, 400]]}`.

      boat,time,x,y
      Måken,2027-01-04T00:00Z,1200,0
      Måken,2027-01-04T08:00Z,700,0
      Måken,2027-01-04T16:00Z,1200,0
      Måken,2027-01-05T00:00Z,1200,0

- **Right answer:** "No voyages.", and 24:00 in harbor. By NOTES.md, harbors may touch and a point on
  an outline is inside it, so all four reports are from Nes. By SPEC.md, moving between berths inside
  a harbor never starts a voyage. README.md lets the order of the list decide only between zones.
- **What it did:** `voyages` lists Nes to Myre, and Myre to Nes. The statement has 8:00 in harbor, 16:00
  unknown, and 10:48 possible in outer waters. With Nes listed first, the answer is right.

### For the owner to decide
None of these breaks a written rule, but each can hurt a member or the mutual. The exit code is 0,
with no warning, unless it's given. README.md and NOTES.md don't warn of 1, 2, 3 or 7.

**A member can pay too much.**
1. **Of two `--excuses` files, only the last is read,** though reports may come in several files. On
   README.md's duty example, Havørn's statement comes to 1,979.16. Add a second `--excuses`, with only
   a header, and it's 2,477.49. The first file needn't even exist.
2. **A stray can cause a top-up on a statement that doesn't list it.** With the top-up, and y = 0, x is
   0 at 16:00, -15000 at 17:00, -20000 at 18:00, 20:00 and 22:00, -15000 at 23:30, and 0 at 01:00 on the
   5th. The 5th costs 6.66. Add a stray at 19:00 [-200000, 0], and it costs 63.99. Only the 4th lists the
   stray and exits 1, so an office that mends it and redoes just that day leaves 57.33 overcharged.
3. **A file that's cut inside its last number is taken as true.** With the duty and the top-up,
   06:00 [0, 0], 08:00 [9000, 28000], 10:00 [20000, 55000] costs 159.99. Lose the last digit: 1,295.66.
4. **One wrong report that clashes with nothing can cost a moored boat a great deal.**
   - She reports from [0, 0] at 00:00 on 2026-12-01 and 12-31, with [-1500000, 0] on 12-16. December
     costs 30,152.33.
   - With the duty, 00:00 [0, 0], 06:00 [-601, 0], 20:00 [0, 0] costs 1,196.66. The middle one is 1 m
     outside Myre, and no minute is certainly at sea.
   - With the top-up, 06:00 [0, 0], 07:00 [-1200, 0], 08:00 [0, 0] costs 159.99, for 0:02 at sea.
5. **A stuck receiver is believed if the true report is in the middle.** 06:00 [0, 0], with [-150000, 0]
   at 05:58, 05:59, 06:01 and 06:02, costs 2,351.83 (exit code 1).
6. **A report from a harbor that she only sails through makes two voyages.** With the top-up,
   06:00 [20000, 55000], 09:30 [1500, 4000], 10:00 [-1000, -3000], 12:00 [-10000, -33000], 14:10 [0, 0]
   costs 159.99. One more true report, 09:45 [300, 300], makes it 319.99, for the same 7:31 at sea.

**The mutual can get too little.**

7. **How she reports her departure can make a long silence nearly free.** With the duty, take
   06:00 [-500, 0], 06:02 [-700, 0], 21:00 [-40000, 0]. `silences` charges 12:00 before 21:00. With the
   second report at 06:01, that silence is in doubt, and free. Without it, she pays for 0:19.
8. **A trip can go unseen.** Reports from [0, 0] every 12 hours cost nothing, and show 24:00 in harbor,
   whatever she did in between. 06:00 [0, 0], 06:05 and 08:00 [-700, 0], 08:05 [0, 0] keeps the duty,
   and has no certain minute, so it isn't topped up.
9. **A top-up is lost if the arrival is reported after the statement is made.** With the top-up,
   20:00 [0, 0], 21:00 [-15000, 0], 23:00 [-10000, 0] has none. Add [0, 0] at 00:30 on the 5th, and the
   5th has none either. The 105.33 is charged only if the 4th is made again, which nothing prompts.
10. **Strays can clear a bill** (exit code 1). With the duty, 06:00 [0, 0], 07:00 [-15000, 0],
    21:00 [0, 0] has 11:58 charged as overdue, but none with both [0, 0] and [5000, 0] added at 12:00.
    Two strays in a row from [9000000, 0] set aside all of a day's true reports, and it costs nothing.
