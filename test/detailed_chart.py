#!/usr/bin/env python3
"""Checks that the built program reads a very detailed chart in seconds."""
import json
import math
import os
import subprocess
import time

CORNERS = 100_000
MAX_SECONDS = 40


def ring(radius, corners):
    """A wavy circle, which stays within 3% of its radius."""
    points = []
    for corner in range(corners):
        angle = 2 * math.pi * corner / corners
        reach = radius * (1 + 0.03 * math.sin(41 * angle))
        points.append([round(reach * math.cos(angle)), round(reach * math.sin(angle))])
    return points


def check(title, outlines):
    """A boat sails east from a harbor in the middle of the first zone, to the last zone."""
    harbors = [{"name": "Vik", "outline": ring(1000, 30)}]
    zones = [{"name": f"Z{n}", "outline": outline} for n, outline in enumerate(outlines)]
    with open("chart.json", "w") as out:
        json.dump({"day_rate": 480, "outer_hour_rate": 150, "harbors": harbors, "zones": zones}, out)
    with open("boats.csv", "w") as out:
        out.write("boat,top_speed_knots,insured_zones\nTerna,15,Z0\n")
    with open("reports.csv", "w") as out:
        out.write("boat,time,x,y\nTerna,2027-01-04T00:00Z,0,0\nTerna,2027-01-04T22:00Z,599900,0\n")

    started = time.monotonic()
    output = subprocess.run(
        [os.environ["PROGRAM"], "crossings", "reports.csv", "--chart", "chart.json"]
        + ["--boats", "boats.csv", "--from", "2027-01-04", "--to", "2027-01-04"],
        check=True, stdout=subprocess.PIPE, text=True, timeout=MAX_SECONDS,
    ).stdout
    print(f"{title}: {time.monotonic() - started:.1f} s")
    crossings = [line.split()[:2] for line in output.splitlines() if " between " in line]
    assert crossings == [["Vik", "Z0"], ["Z0", zones[-1]["name"]]], output


check("one zone inside another", [ring(500_000, CORNERS), ring(600_000, CORNERS)])
check("one long outline", [ring(500_000, 2 * CORNERS), ring(600_000, 100)])

coast = ring(500_000, CORNERS)
east_coast = coast[-CORNERS // 4:] + coast[:CORNERS // 4]
bank = east_coast + [[0, 700_000], [700_000, 700_000], [700_000, -700_000], [0, -700_000]]
check("a shared border", [coast, bank])

grounds = [
    [[x - 600_000 - n % 40 * 5000, y + n // 40 * 5000] for x, y in ring(2000, 100)]
    for n in range(CORNERS // 100)
]
check("many small zones", [coast] + grounds + [bank])
