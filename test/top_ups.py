#!/usr/bin/env python3
"""Times the built program on one boat's year of short voyages, each of which is topped up."""
import datetime
import json
import os
import re
import subprocess
import time

VOYAGES = 365 * 1440 // 4
MAX_SECONDS = 60  # It takes about one. Going through the whole year for each voyage would take more.
START = datetime.datetime(2026, 1, 1)


def square(half):
    return [[-half, -half], [half, -half], [half, half], [-half, half]]


def top_up(least):
    """Returns the minutes and the øre on the top-up's line."""
    with open("chart.json", "w") as out:
        json.dump({
            "day_rate": 1_000_000,
            "outer_hour_rate": 150,
            "least_voyage_minutes": least,
            "harbors": [{"name": "Vik", "outline": square(500)}],
            "zones": [{"name": "Coast", "outline": square(20_000)}],
        }, out)

    started = time.monotonic()
    output = subprocess.run(
        [os.environ["PROGRAM"], "statement", "reports.csv", "--chart", "chart.json"]
        + ["--boats", "boats.csv", "--from", "2026-01-01", "--to", "2026-12-31"],
        check=True, stdout=subprocess.PIPE, text=True, timeout=MAX_SECONDS,
    ).stdout
    print(f"{least} minutes: {time.monotonic() - started:.1f} s")
    hours, minutes, kroner = re.search(r"a voyage +(\d+):(\d\d) .* (\S+)\n", output).groups()
    return int(hours) * 60 + int(minutes), int(re.sub("[,.]", "", kroner))


with open("boats.csv", "w") as out:
    out.write("boat,top_speed_knots,insured_zones\nTerna,9,Coast\n")

# Each voyage takes four minutes, and the middle two are certainly at sea.
with open("reports.csv", "w") as out:
    out.write("boat,time,x,y\n")
    for n in range(2 * VOYAGES + 1):
        stamp = START + datetime.timedelta(minutes=2 * n)
        out.write(f"Terna,{stamp:%Y-%m-%dT%H:%M:%SZ},{950 if n % 2 else 450},0\n")

for least in [480, 2**63 - 1]:
    minutes = VOYAGES * (least - 2)
    assert top_up(least) == (minutes, minutes * 100_000_000 // 1440)
