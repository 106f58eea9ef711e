#!/usr/bin/env python3
"""Times the built program on a year of reports, one a minute, with each kind of wrong report."""
import datetime
import json
import os
import random
import re
import subprocess
import time

MINUTES = 365 * 1440
MAX_SECONDS = 30  # Each takes a second at most. Trying every pair would take many minutes.
FAR = (0, 7_000_000)  # At 9 knots, that takes 25,197 minutes from the harbor.
START = datetime.datetime(2026, 1, 1)
STAMPS = [f"{START + datetime.timedelta(minutes=n):%Y-%m-%dT%H:%M:%SZ}" for n in range(MINUTES)]


def square(half):
    return [[-half, -half], [half, -half], [half, half], [-half, half]]


def trips(minute):
    """Each day the boat goes out for five hours at 8.7 knots, and comes back."""
    return 270 * max(0, 300 - abs(minute % 1440 - 720)), 0


def full_speed(minute):
    """The boat never turns or slows, so each report is only just within reach of every other."""
    metres = 277.8 * (minute - MINUTES / 2)
    return round(0.6 * metres), round(0.8 * metres)


def with_wrong(minutes, position):
    return lambda minute: position() if minute in minutes else trips(minute)


def scattered():
    return random.randint(-200_000, 200_000), random.randint(200_000, 400_000)


def set_aside(name, position_at, stamps=STAMPS):
    with open("reports.csv", "w") as out:
        out.write("boat,time,x,y\n")
        for minute, stamp in enumerate(stamps):
            out.write("Terna,%s,%d,%d\n" % (stamp, *position_at(minute)))

    started = time.monotonic()
    outcome = subprocess.run(
        [os.environ["PROGRAM"], "statement", "reports.csv", "--chart", "chart.json"]
        + ["--boats", "boats.csv", "--from", "2026-01-01", "--to", "2026-12-31"],
        capture_output=True, text=True, timeout=MAX_SECONDS,
    )
    count = int(re.search(r"(\d+) reports", outcome.stderr)[1]) if outcome.returncode else 0
    print(f"{name}: {time.monotonic() - started:.1f} s, {count} set aside")
    return count


with open("chart.json", "w") as out:
    harbors = [{"name": "Vik", "outline": square(500)}]
    zones = [{"name": "Coast", "outline": square(20_000)}]
    json.dump({"day_rate": 480, "outer_hour_rate": 150, "harbors": harbors, "zones": zones}, out)
with open("boats.csv", "w") as out:
    out.write("boat,top_speed_knots,insured_zones\nTerna,9,Coast\n")

random.seed(1)
middle = MINUTES // 2
lone, week = range(50, MINUTES, 100), range(middle, middle + 7 * 1440)
assert set_aside("true reports", trips) == 0
assert set_aside("full speed", full_speed) == 0
assert set_aside("no seconds", full_speed, [stamp[:-4] + "Z" for stamp in STAMPS]) == 0
assert set_aside("lone strays", with_wrong(lone, lambda: FAR)) == 3 * len(lone)
assert set_aside("two strays", with_wrong([middle, middle + 1], lambda: FAR)) == 2 + 2 * 25_197
assert set_aside("stuck for a week", with_wrong(week, lambda: FAR)) == len(week) + 2 * 25_197
assert len(week) < set_aside("noise for a week", with_wrong(week, scattered)) < len(week) + 2 * 1900
assert set_aside("stuck clock", full_speed, STAMPS[:1] * MINUTES) == MINUTES
