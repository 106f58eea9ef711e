#!/usr/bin/env python3
"""Times the built program on a year of reports, one a minute, with each kind of wrong report."""
import random
import re

from program import MINUTES_A_YEAR, run, stamp, write_boats, write_chart, write_reports

MAX_SECONDS = 30  # Each takes a second at most. Trying every pair would take many minutes.
FAR = (0, 7_000_000)  # At 9 knots, that takes 25,197 minutes from the harbor.
EXACT_TIMES = [stamp(minute, has_seconds=True) for minute in range(MINUTES_A_YEAR)]


def trips(minute):
    """Each day the boat goes out for five hours at 8.7 knots, and comes back."""
    return 270 * max(0, 300 - abs(minute % 1440 - 720)), 0


def full_speed(minute):
    """The boat never turns or slows, so each report is only just within reach of every other."""
    metres = 277.8 * (minute - MINUTES_A_YEAR / 2)
    return round(0.6 * metres), round(0.8 * metres)


def with_wrong(minutes, position):
    return lambda minute: position() if minute in minutes else trips(minute)


def scattered():
    return random.randint(-200_000, 200_000), random.randint(200_000, 400_000)


def set_aside(name, position_at, times=EXACT_TIMES):
    write_reports(("Terna", time, *position_at(minute)) for minute, time in enumerate(times))
    outcome = run("statement", max_seconds=MAX_SECONDS, check=False)
    count = int(re.search(r"(\d+) reports", outcome.stderr)[1]) if outcome.exit_code else 0
    print(f"{name}: {outcome.seconds:.1f} s, {count} set aside")
    return count


write_chart()
write_boats([("Terna", 9, "Coast")])

random.seed(1)
middle = MINUTES_A_YEAR // 2
lone, week = range(50, MINUTES_A_YEAR, 100), range(middle, middle + 7 * 1440)
assert set_aside("true reports", trips) == 0
assert set_aside("full speed", full_speed) == 0
assert set_aside("no seconds", full_speed, map(stamp, range(MINUTES_A_YEAR))) == 0
assert set_aside("lone strays", with_wrong(lone, lambda: FAR)) == 3 * len(lone)
assert set_aside("two strays", with_wrong([middle, middle + 1], lambda: FAR)) == 2 + 2 * 25_197
assert set_aside("stuck for a week", with_wrong(week, lambda: FAR)) == len(week) + 2 * 25_197
assert len(week) < set_aside("noise for a week", with_wrong(week, scattered)) < len(week) + 2 * 1900
assert set_aside("stuck clock", full_speed, EXACT_TIMES[:1] * MINUTES_A_YEAR) == MINUTES_A_YEAR
