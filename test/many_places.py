#!/usr/bin/env python3
"""Compares the time that each command takes for a year, on charts of many harbors and zones."""
import sys

from program import area, duty, run, square, stamp, write_boats, write_chart, write_reports

BOATS = int(sys.argv[1]) if len(sys.argv) > 1 else 2
DAY_TRIP = [(hour, -8000 * (5 - abs(hour - 11))) for hour in range(6, 17)]


def harbor(n, count):
    """The harbors are in a line from south to north."""
    return area(f"H{n}", square(-500, 2000 * (n - count // 2) - 500, 1000))


def zone(n):
    """The zones are in columns of 50, from east to west."""
    column, row = divmod(n, 50)
    return area(f"Z{n}", square(-20_000 - 25_000 * column, 25_000 * (row - 25), 25_000))


def statements(name, harbors, zones, insured, each_day):
    """The boats are insured for the first zones, and `each_day` has their hours and their x."""
    write_chart(
        [harbor(n, harbors) for n in range(harbors)], [zone(n) for n in range(zones)],
        trusted_harbor_minutes=720, duty=duty(report_minutes=120), least_voyage_minutes=480,
    )
    boats = [f"Boat {n}" for n in range(BOATS)]
    write_boats((boat, 9, ";".join(f"Z{n}" for n in range(insured))) for boat in boats)
    write_reports(
        (boat, stamp(1440 * day + 60 * hour), x, 0)
        for boat in boats for day in range(365) for hour, x in each_day
    )

    runs = {command: run(command) for command in ["statement", "voyages", "crossings", "silences"]}
    seconds = {command: round(outcome.processor_seconds, 1) for command, outcome in runs.items()}
    print(name, seconds)
    assert max(seconds.values()) <= 3 * min(seconds.values()) + 1, seconds
    return runs["statement"].stdout


bills = statements("day trips", harbors=600, zones=1000, insured=50, each_day=DAY_TRIP)
assert bills.count(" 298,083.33\n") == BOATS

# In a day's silence, hundreds of places come within reach.
statements("daily reports", harbors=700, zones=1500, insured=50, each_day=[(12, -30_000)])
statements("a wide cover", harbors=1, zones=1500, insured=1500, each_day=[(12, -500_000)])
