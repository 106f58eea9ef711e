#!/usr/bin/env python3
"""Checks that the built program reads a very detailed chart in seconds."""
from program import area, ring, run, write_boats, write_chart, write_reports

CORNERS = 100_000
MAX_SECONDS = 40
DAY = "2027-01-04"


def check(title, outlines):
    """A boat sails east from a harbor in the middle of the first zone, to the last zone."""
    zones = [area(f"Z{n}", outline) for n, outline in enumerate(outlines)]
    write_chart([area("Vik", ring(1000, 30))], zones)
    write_boats([("Terna", 15, "Z0")])
    write_reports([("Terna", f"{DAY}T00:00Z", 0, 0), ("Terna", f"{DAY}T22:00Z", 599_900, 0)])

    outcome = run("crossings", period=(DAY, DAY), max_seconds=MAX_SECONDS)
    print(f"{title}: {outcome.seconds:.1f} s")
    crossings = [line.split()[:2] for line in outcome.stdout.splitlines() if " between " in line]
    assert crossings == [["Vik", "Z0"], ["Z0", zones[-1]["name"]]], outcome.stdout


check("one zone inside another", [ring(500_000, CORNERS), ring(600_000, CORNERS)])
check("one long outline", [ring(500_000, 2 * CORNERS), ring(600_000, 100)])

coast = ring(500_000, CORNERS)
east_coast = coast[-CORNERS // 4:] + coast[:CORNERS // 4]
bank = east_coast + [[0, 700_000], [700_000, 700_000], [700_000, -700_000], [0, -700_000]]
check("a shared border", [coast, bank])

grounds = [
    [[x - 600_000 - n % 40 * 5000, y + n // 40 * 5000] for x, y in ring(2000, 100)]
    for n in range(CORNERS // 100)
]
check("many small zones", [coast] + grounds + [bank])
