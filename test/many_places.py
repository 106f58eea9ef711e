#!/usr/bin/env python3
"""Compares the time that each command takes for a year, on charts of many harbors and zones."""
import datetime
import json
import os
import subprocess
import sys

BOATS = int(sys.argv[1]) if len(sys.argv) > 1 else 2
DAYS = [datetime.date(2026, 1, 1) + datetime.timedelta(days=n) for n in range(365)]
DAY_TRIP = [(hour, -8000 * (5 - abs(hour - 11))) for hour in range(6, 17)]


def square(left, bottom, side):
    return [[left, bottom], [left + side, bottom], [left + side, bottom + side], [left, bottom + side]]


def write_inputs(harbors, zones, insured, each_day):
    """The zones are in columns of 50, from east to west, and the first ones are insured."""
    with open("chart.json", "w") as out:
        json.dump({
            "day_rate": 480,
            "outer_hour_rate": 150,
            "trusted_harbor_minutes": 720,
            "duty": {"report_minutes": 120, "hour_rate": 100, "max_charged_minutes": 720},
            "least_voyage_minutes": 480,
            "harbors": [
                {"name": f"H{n}", "outline": square(-500, 2000 * (n - harbors // 2) - 500, 1000)}
                for n in range(harbors)
            ],
            "zones": [
                {"name": f"Z{n}", "outline": square(-20_000 - 25_000 * x, 25_000 * (y - 25), 25_000)}
                for n in range(zones) for x, y in [divmod(n, 50)]
            ],
        }, out)

    with open("boats.csv", "w") as boats, open("reports.csv", "w") as reports:
        boats.write("boat,top_speed_knots,insured_zones\n")
        reports.write("boat,time,x,y\n")
        for boat in range(BOATS):
            boats.write(f"Boat {boat},9,{';'.join(f'Z{n}' for n in range(insured))}\n")
            for day in DAYS:
                reports.writelines(f"Boat {boat},{day}T{hour:02}:00Z,{x},0\n" for hour, x in each_day)


def run(command):
    """Returns the output, and the seconds of processor time, which other scripts don't add to."""
    before = os.times().children_user
    output = subprocess.run(
        [os.environ["PROGRAM"], command, "reports.csv", "--chart", "chart.json"]
        + ["--boats", "boats.csv", "--from", "2026-01-01", "--to", "2026-12-31"],
        check=True, stdout=subprocess.PIPE, text=True,
    ).stdout
    return output, os.times().children_user - before


def statements(name, **inputs):
    write_inputs(**inputs)
    runs = {command: run(command) for command in ["statement", "voyages", "crossings", "silences"]}
    seconds = {command: round(taken, 1) for command, (_, taken) in runs.items()}
    print(name, seconds)
    assert max(seconds.values()) <= 3 * min(seconds.values()) + 1, seconds
    return runs["statement"][0]


bills = statements("day trips", harbors=600, zones=1000, insured=50, each_day=DAY_TRIP)
assert bills.count(" 298,083.33\n") == BOATS

# In a day's silence, hundreds of places come within reach.
statements("daily reports", harbors=700, zones=1500, insured=50, each_day=[(12, -30_000)])
statements("a wide cover", harbors=1, zones=1500, insured=1500, each_day=[(12, -500_000)])
