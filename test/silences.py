#!/usr/bin/env python3
"""Times the built program on one boat's year of overdue reports, with and without excuses."""
import datetime
import json
import os
import re
import subprocess
import time

MINUTES = 365 * 1440
MAX_SECONDS = 60  # Each takes a few. Trying each excuse on each silence would take minutes.
START = datetime.datetime(2026, 1, 1)
STAMPS = [f"{START + datetime.timedelta(minutes=n):%Y-%m-%dT%H:%M}" for n in range(MINUTES + 1)]


def square(half):
    return [[-half, -half], [half, -half], [half, half], [-half, half]]


def run(command):
    return subprocess.run(
        [os.environ["PROGRAM"], command, "reports.csv", "--chart", "chart.json"]
        + ["--boats", "boats.csv", "--excuses", "excuses.csv"]
        + ["--from", "2026-01-01", "--to", "2026-12-31"],
        check=True, stdout=subprocess.PIPE, text=True, timeout=MAX_SECONDS,
    ).stdout


def charged(name, reports, excuses=()):
    """Returns the number of silences that are listed, and their charged minutes."""
    with open("reports.csv", "w") as out:
        out.write("boat,time,x,y\n")
        out.writelines(f"Terna,{stamp}Z,{x},{y}\n" for stamp, x, y in reports)
    with open("excuses.csv", "w") as out:
        out.write("boat,from,to\n")
        out.writelines(f"Terna,{STAMPS[start]}Z,{STAMPS[end]}Z\n" for start, end in excuses)

    started = time.monotonic()
    hours, minutes = re.search(r"Overdue reports +(\d+):(\d\d)", run("statement")).groups()
    billed = time.monotonic()
    rows = re.findall(r"^2026-.* \d+:\d\d +(\d+):(\d\d) +\d+:\d\d", run("silences"), re.MULTILINE)
    print(f"{name}: statement {billed - started:.1f} s, silences {time.monotonic() - billed:.1f} s")
    total = int(hours) * 60 + int(minutes)
    assert sum(int(hours) * 60 + int(minutes) for hours, minutes in rows) == total
    return len(rows), total


with open("chart.json", "w") as out:
    json.dump({
        "day_rate": 480,
        "outer_hour_rate": 150,
        "duty": {"report_minutes": 1, "hour_rate": 100, "max_charged_minutes": 720},
        "harbors": [{"name": "Vik", "outline": square(500)}],
        "zones": [{"name": "Coast", "outline": square(20_000)}],
    }, out)
with open("boats.csv", "w") as out:
    out.write("boat,top_speed_knots,insured_zones\nTerna,9,Coast\n")

silences = MINUTES // 2
late = [(stamp + ":00", 19_900, 0) for stamp in STAMPS[::2]]
assert charged("always a minute late", late) == (silences, silences)

every_other = [(minute, minute + 2) for minute in range(0, MINUTES, 4)]
assert charged("many excuses", late, every_other) == (silences, silences // 2)

nested = [(minute, MINUTES - minute) for minute in range(silences)]
assert charged("nested excuses", late, nested) == (silences, 0)

# Any of these may have been the last that the boat sent before it left.
stuck_clock = [(STAMPS[0], x, y) for x in range(200) for y in range(200)]
assert charged("stuck clock", stuck_clock + [(STAMPS[-1], 400_000, 0)]) == (1, 720)
