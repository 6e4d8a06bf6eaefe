#!/usr/bin/env python3
"""Runs the built program on a mine whose arrival times add up to more than 2^63."""
from mines import run

LOADERS, SECTIONS, METRES = 3000, 150, 2**32 - 1

line = ["face"] + [f"J{i}" for i in range(SECTIONS - 1)] + ["tip"]
mine = {
    "stations": ["face", "tip"],
    "junctions": line[1:-1],
    "sections": [{"from": a, "to": b, "metres": METRES} for a, b in zip(line, line[1:])],
    "loaders": [{"name": f"L{i}", "from": "face", "to": "tip", "kmh": 1} for i in range(LOADERS)],
}

# In the old plan, each loader leaves a second after the one before it has arrived.
trip = SECTIONS * (METRES * 18 // 5)
arrivals = [count * (trip + 1) - 1 for count in range(1, LOADERS + 1)]
assert sum(arrivals) > 2**63

text = run(mine, branches=0)
last = arrivals[-1]
clock = f"{last // 3600}:{last // 60 % 60:02}:{last % 60:02}"
assert text.splitlines()[-2] == f"The last load arrives at {clock}, the same as in the old plan."
