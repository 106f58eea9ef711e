#!/usr/bin/env python3
"""Times the built program on one boat's year of short voyages, each of which is topped up."""
import re

from program import MINUTES_A_YEAR, minutes_of, run, stamp, write_boats, write_chart, write_reports

VOYAGES = MINUTES_A_YEAR // 4
MAX_SECONDS = 60  # It takes about one. Going through the whole year for each voyage would take more.


def top_up(least):
    """Returns the minutes and the øre on the top-up's line."""
    write_chart(day_rate=1_000_000, least_voyage_minutes=least)
    bill = run("statement", max_seconds=MAX_SECONDS)
    print(f"{least} minutes: {bill.seconds:.1f} s")
    hours, kroner = re.search(r"a voyage +(\d+:\d\d) .* (\S+)\n", bill.stdout).groups()
    return minutes_of(hours), int(re.sub("[,.]", "", kroner))


write_boats([("Terna", 9, "Coast")])

# Each voyage takes four minutes, and the middle two are certainly at sea.
write_reports(
    ("Terna", stamp(2 * n, has_seconds=True), 950 if n % 2 else 450, 0)
    for n in range(2 * VOYAGES + 1)
)

for least in [480, 2**63 - 1]:
    minutes = VOYAGES * (least - 2)
    assert top_up(least) == (minutes, minutes * 100_000_000 // 1440)
