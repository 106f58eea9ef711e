#!/usr/bin/env python3
"""Times the built program on one boat's year of overdue reports, with and without excuses."""
import re

from program import MINUTES_A_YEAR, duty, minutes_of, run, stamp
from program import write_boats, write_chart, write_excuses, write_reports

MAX_SECONDS = 60  # Each takes a few. Trying each excuse on each silence would take minutes.


def charged(name, reports, excuses=()):
    """Returns the number of silences that are listed, and their charged minutes."""
    write_reports(("Terna", *report) for report in reports)
    write_excuses(("Terna", stamp(start), stamp(end)) for start, end in excuses)
    bill = run("statement", "--excuses", "excuses.csv", max_seconds=MAX_SECONDS)
    listing = run("silences", "--excuses", "excuses.csv", max_seconds=MAX_SECONDS)
    print(f"{name}: statement {bill.seconds:.1f} s, silences {listing.seconds:.1f} s")

    total = minutes_of(re.search(r"Overdue reports +(\d+:\d\d)", bill.stdout)[1])
    rows = re.findall(r"^2026-.* \d+:\d\d +(\d+:\d\d) +\d+:\d\d", listing.stdout, re.MULTILINE)
    assert sum(map(minutes_of, rows)) == total
    return len(rows), total


write_chart(duty=duty(report_minutes=1))
write_boats([("Terna", 9, "Coast")])

silences = MINUTES_A_YEAR // 2
late = [(stamp(2 * n, has_seconds=True), 19_900, 0) for n in range(silences + 1)]
assert charged("always a minute late", late) == (silences, silences)

every_other = [(minute, minute + 2) for minute in range(0, MINUTES_A_YEAR, 4)]
assert charged("many excuses", late, every_other) == (silences, silences // 2)

nested = [(minute, MINUTES_A_YEAR - minute) for minute in range(silences)]
assert charged("nested excuses", late, nested) == (silences, 0)

# Any of these may have been the last that the boat sent before it left.
stuck_clock = [(stamp(0), x, y) for x in range(200) for y in range(200)]
assert charged("stuck clock", stuck_clock + [(stamp(MINUTES_A_YEAR), 400_000, 0)]) == (1, 720)
