#!/usr/bin/env python3
"""Runs each command of the built program on a year of reports from a fleet, on a detailed chart."""
import math
import re
import sys

from program import MINUTES_A_YEAR, area, duty, minutes_of, ring, run, stamp
from program import write_boats, write_chart, write_reports

BOATS = int(sys.argv[1]) if len(sys.argv) > 1 else 50
HARBORS = 100
ZONES = [("Coast", 230_000), ("Bank", 290_000), ("Deep", 400_000)]
ZONE_CORNERS = 2000
HOURS = [stamp(minute) for minute in range(0, MINUTES_A_YEAR, 60)]


def position(harbor, metres_out):
    angle = 2 * math.pi * harbor / HARBORS
    radius = 200_000 + metres_out
    return round(radius * math.cos(angle)), round(radius * math.sin(angle))


def reports():
    """Each week a boat goes out 120 km and back, and is then silent for two days."""
    for boat in range(BOATS):
        for hour, time in enumerate(HOURS):
            hour_of_week = hour % 168
            if hour_of_week < 120:
                x, y = position(boat, max(0, 120_000 - 2500 * abs(hour_of_week - 60)))
                yield f"Boat {boat}", time, x, y


def printed(command):
    outcome = run(command)
    print(f"{command}: {outcome.seconds:.1f} s")
    return outcome.stdout


write_chart(
    [area(f"Harbor {n}", ring(1000, 30, middle=position(n, 0))) for n in range(HARBORS)],
    [area(name, ring(radius, ZONE_CORNERS), hour_rate=10) for name, radius in ZONES],
    duty=duty(report_minutes=30),
)
write_boats((f"Boat {boat}", 10, "Coast") for boat in range(BOATS))
write_reports(reports())

bills = printed("statement")
times = re.findall(r"^(?:In harbor|At sea|Unknown) +(\d+:\d\d)$", bills, re.MULTILINE)
assert len(times) == 3 * BOATS
for at in range(0, len(times), 3):
    assert sum(map(minutes_of, times[at:at + 3])) == MINUTES_A_YEAR

# The year has 52 whole trips, and ends 11 hours into another, 27.5 km from the harbor.
voyages = printed("voyages")
assert voyages.count("Left Harbor") == 53 * BOATS
assert voyages.count("Reached Harbor") == 52 * BOATS
assert printed("crossings").count("out of outer waters") == 52 * BOATS

# The boats only report hourly, so each report from sea begins an overdue silence. A whole trip has
# 95 of them, and the last has 11.
assert printed("silences").count("\n2026-") == (52 * 95 + 11) * BOATS
