"""Writes the built program's inputs, runs it and times it, for the scripts in this folder."""
import collections
import datetime
import json
import math
import os
import subprocess
import time

YEAR = ("2026-01-01", "2026-12-31")
MINUTES_A_YEAR = 365 * 1440

# Scripts that run side by side add to each other's seconds, but not to their processor_seconds.
Outcome = collections.namedtuple("Outcome", "exit_code stdout stderr seconds processor_seconds")


def square(left, bottom, side):
    right, top = left + side, bottom + side
    return [[left, bottom], [right, bottom], [right, top], [left, top]]


def ring(radius, corners, middle=(0, 0)):
    """A wavy circle, which stays within 3% of its radius."""
    x, y = middle
    points = []
    for corner in range(corners):
        angle = 2 * math.pi * corner / corners
        reach = radius * (1 + 0.03 * math.sin(41 * angle))
        points.append([round(x + reach * math.cos(angle)), round(y + reach * math.sin(angle))])
    return points


def area(name, outline, **settings):
    return {"name": name, "outline": outline, **settings}


def duty(report_minutes):
    return {"report_minutes": report_minutes, "hour_rate": 100, "max_charged_minutes": 720}


def stamp(minute, has_seconds=False):
    """Writes the time that's this many minutes into the year."""
    moment = datetime.datetime(2026, 1, 1) + datetime.timedelta(minutes=minute)
    return moment.isoformat(timespec="seconds" if has_seconds else "minutes") + "Z"


def minutes_of(printed):
    hours, minutes = printed.split(":")
    return int(hours) * 60 + int(minutes)


VIK = area("Vik", square(-500, -500, 1000))
COAST = area("Coast", square(-20_000, -20_000, 40_000))


def write_chart(harbors=(VIK,), zones=(COAST,), **settings):
    chart = {"day_rate": 480, "outer_hour_rate": 150, "harbors": harbors, "zones": zones}
    with open("chart.json", "w") as out:
        json.dump({**chart, **settings}, out)


def write_csv(name, header, rows):
    with open(name, "w") as out:
        out.write(header + "\n")
        out.writelines(",".join(map(str, row)) + "\n" for row in rows)


def write_boats(rows):
    write_csv("boats.csv", "boat,top_speed_knots,insured_zones", rows)


def write_reports(rows):
    write_csv("reports.csv", "boat,time,x,y", rows)


def write_excuses(rows):
    write_csv("excuses.csv", "boat,from,to", rows)


def run(command, *options, period=YEAR, max_seconds=None, check=True):
    """Runs a command on the files that were written. With `check`, it has to exit with 0."""
    inputs = ["reports.csv", "--chart", "chart.json", "--boats", "boats.csv"]
    started, processor_before = time.monotonic(), os.times().children_user
    ended = subprocess.run(
        [os.environ["PROGRAM"], command, *inputs, *options, "--from", period[0], "--to", period[1]],
        capture_output=True, text=True, timeout=max_seconds,
    )
    assert ended.returncode == 0 or not check, f"exit code {ended.returncode}: {ended.stderr}"
    return Outcome(
        ended.returncode, ended.stdout, ended.stderr,
        time.monotonic() - started, os.times().children_user - processor_before,
    )
