#!/usr/bin/env python3
"""Runs each command of the built program on a year of reports from a fleet, on a detailed chart."""
import datetime
import json
import math
import os
import re
import subprocess
import sys
import time

BOATS = int(sys.argv[1]) if len(sys.argv) > 1 else 50
HARBORS = 100
ZONE_CORNERS = 2000
DAYS = 365


def ring(x, y, radius, corners):
    """A wavy circle, which stays within 3% of its radius."""
    points = []
    for corner in range(corners):
        angle = 2 * math.pi * corner / corners
        reach = radius * (1 + 0.03 * math.sin(41 * angle))
        points.append([round(x + reach * math.cos(angle)), round(y + reach * math.sin(angle))])
    return points


def position(harbor, metres_out):
    angle = 2 * math.pi * harbor / HARBORS
    radius = 200_000 + metres_out
    return round(radius * math.cos(angle)), round(radius * math.sin(angle))


def write_inputs():
    harbors = [
        {"name": f"Harbor {n}", "outline": ring(*position(n, 0), 1000, 30)} for n in range(HARBORS)
    ]
    zones = [
        {"name": name, "hour_rate": 10, "outline": ring(0, 0, radius, ZONE_CORNERS)}
        for name, radius in [("Coast", 230_000), ("Bank", 290_000), ("Deep", 400_000)]
    ]
    with open("chart.json", "w") as out:
        duty = {"report_minutes": 30, "hour_rate": 100, "max_charged_minutes": 720}
        rates = {"day_rate": 480, "outer_hour_rate": 150, "duty": duty}
        json.dump({**rates, "harbors": harbors, "zones": zones}, out)

    start = datetime.datetime(2026, 1, 1)
    hours = [f"{start + datetime.timedelta(hours=n):%Y-%m-%dT%H:%MZ}" for n in range(DAYS * 24)]
    with open("boats.csv", "w") as boats, open("reports.csv", "w") as reports:
        boats.write("boat,top_speed_knots,insured_zones\n")
        reports.write("boat,time,x,y\n")
        for boat in range(BOATS):
            boats.write(f"Boat {boat},10,Coast\n")
            for hour, stamp in enumerate(hours):
                # Each week a boat goes out 120 km and back, and is then silent for two days.
                hour_of_week = hour % 168
                if hour_of_week < 120:
                    x, y = position(boat, max(0, 120_000 - 2500 * abs(hour_of_week - 60)))
                    reports.write(f"Boat {boat},{stamp},{x},{y}\n")


def run(command):
    started = time.monotonic()
    output = subprocess.run(
        [os.environ["PROGRAM"], command, "reports.csv", "--chart", "chart.json"]
        + ["--boats", "boats.csv", "--from", "2026-01-01", "--to", "2026-12-31"],
        check=True, stdout=subprocess.PIPE, text=True,
    ).stdout
    print(f"{command}: {time.monotonic() - started:.1f} s")
    return output


write_inputs()

times = re.findall(r"^(?:In harbor|At sea|Unknown) +(\d+):(\d\d)$", run("statement"), re.MULTILINE)
assert len(times) == 3 * BOATS
for at in range(0, len(times), 3):
    assert sum(int(hours) * 60 + int(minutes) for hours, minutes in times[at:at + 3]) == DAYS * 1440

# The year has 52 whole trips, and ends 11 hours into another, 27.5 km from the harbor.
voyages = run("voyages")
assert voyages.count("Left Harbor") == 53 * BOATS
assert voyages.count("Reached Harbor") == 52 * BOATS
assert run("crossings").count("out of outer waters") == 52 * BOATS

# The boats only report hourly, so each report from sea begins an overdue silence. A whole trip has
# 95 of them, and the last has 11.
assert run("silences").count("\n2026-") == (52 * 95 + 11) * BOATS
