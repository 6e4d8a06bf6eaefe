#!/usr/bin/env python3
"""Checks that trips which meet nobody add little time, and change no report."""
import hashlib
import random
import resource

from mines import main_drift, run


def timed(mine, branches=None, first=None):
    """Returns the report, and the seconds of processor time that it took."""
    before = sum(resource.getrusage(resource.RUSAGE_CHILDREN)[:2])
    report = run(mine, branches, first)
    return report, sum(resource.getrusage(resource.RUSAGE_CHILDREN)[:2]) - before


def convoy(count, start, gap):
    return [{"name": f"Q{i}", "from": "tipA", "to": "tipB", "kmh": 9, "ready": start + gap * i}
            for i in range(count)]


# 30 busy trips, and 1,000 later ones. Each digest is of the report that a search of every trip
# gives. same_reports.py says what to do if a plan is meant to change.
for gap, digest in [(180, "43e8598c40af0a6a240b7c0ec318d05cca04fd5a2398af2a2b474342900d81d8"),
                    (5000, "7fccb2c21b7b978431aed5b6744219d027f39b956270e8cb193c0e41b1c30b2d")]:
    mine = main_drift(1, stops=40, loaders=30, longest=300)
    mine["loaders"] += convoy(1000, 30_000, gap)
    report, seconds = timed(mine)
    assert seconds < 10, (gap, seconds)
    found = hashlib.sha256(report.encode()).hexdigest()
    assert found == digest, (gap, found)

# Wherever the quiet trips are, in the day and in the file, the whole costs about what its parts do.
# With few busy trips most of the search is in the full tree, and with many it's in the groups.
for seed in range(6):
    rng = random.Random(seed)
    mine = main_drift(seed, stops=40, loaders=[9, 20, 30][seed % 3], longest=300)
    gap, earlier = rng.choice([180, 1000, 5000]), rng.choice([0, 300, 600])
    busy, quiet = mine["loaders"], convoy(600, 0, gap)
    for loader in busy:
        loader["ready"] += earlier * gap + 30_000
    for loader in quiet[earlier:]:
        loader["ready"] += 60_000
    together = rng.sample(busy + quiet, len(busy + quiet))
    first = "L1" if seed % 2 else None
    parts = (timed({**mine, "loaders": busy}, 50_000, first)[1]
             + timed({**mine, "loaders": quiet}, 50_000, first and "Q1")[1])
    whole = timed({**mine, "loaders": together}, 50_000, first)[1]
    assert whole < 3 * parts + 2, (seed, whole, parts)
