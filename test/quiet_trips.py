#!/usr/bin/env python3
"""Checks that trips which meet nobody add little time, and change no report."""
import hashlib
import resource

from mines import main_drift, run


def timed(mine, branches=None, first=None):
    """Returns the report, and the seconds of processor time that it took."""
    before = sum(resource.getrusage(resource.RUSAGE_CHILDREN)[:2])
    report = run(mine, branches, first)
    return report, sum(resource.getrusage(resource.RUSAGE_CHILDREN)[:2]) - before


def convoy(count, start, gap):
    return [{"name": f"Q{i}", "from": "tipA", "to": "tipB", "kmh": 9, "ready": start + gap * i}
            for i in range(count)]


# 30 busy trips, and 1,000 later ones. The digests are from the last build that left no trip out.
for gap, digest in [(180, "43e8598c40af0a6a240b7c0ec318d05cca04fd5a2398af2a2b474342900d81d8"),
                    (5000, "7fccb2c21b7b978431aed5b6744219d027f39b956270e8cb193c0e41b1c30b2d")]:
    mine = main_drift(1, stops=40, loaders=30, longest=300)
    mine["loaders"] += convoy(1000, 30_000, gap)
    report, seconds = timed(mine)
    assert seconds < 10, (gap, seconds)
    assert hashlib.sha256(report.encode()).hexdigest() == digest, gap
