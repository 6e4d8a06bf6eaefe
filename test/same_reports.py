#!/usr/bin/env python3
"""Checks that no report changes by accident, in runs without --first.

A search that stops at its limit could print any of many safe plans. Which one depends on the order
of its choices, its random draws and what each step costs in branches. The other tests accept them
all, but a user expects the same file to get the same plan. So this keeps a digest of the reports on
each family of drawn mines, for each limit on branches.

If it fails and you didn't mean to change a plan or the report's words, mend the code. If you did
mean to, compare some reports from both builds, and see that the new ones are no worse. Then put in
the digests that this prints, do the same in quiet_trips.py, and say why in the commit. A change to
how mines.py draws its mines changes the digests too, so give that a commit of its own.
"""
import hashlib
import random
import sys

from mines import dead_end_drift, main_drift, run, with_shifts


def busy_trips():
    """Single trips that are all ready at about the same time, on two layouts."""
    for seed in range(30):
        yield main_drift(seed, 4 + seed % 9, 2 + seed % 11, longest=[12, 300][seed % 2])
        yield dead_end_drift(seed, 1 + seed % 8)


def shifts():
    """Shifts of up to twelve loads, with a few single trips among them."""
    for seed in range(30):
        longest = [12, 300][seed % 2]
        mine = main_drift(seed, 4 + seed % 9, 1 + seed % 7, longest)
        yield with_shifts(mine, seed, 1 + seed % 12, longest)


def spread_trips():
    """Single trips over a whole day, so that some meet nobody unless another is delayed.

    The search leaves those out until then, and that mustn't change its plan.
    """
    for seed in range(60):
        rng, longest = random.Random(seed), [12, 300][seed % 2]
        mine = main_drift(seed, 4 + seed % 9, 4 + seed % 23, longest)
        for loader in mine["loaders"][seed % 7:]:
            loader["ready"] = rng.randint(0, longest * len(mine["loaders"]) * (1 + seed % 3))
        yield mine


DIGESTS = {
    busy_trips: {
        0: "4cb4bfaf55aac88277aa8912249aab6da02019a56765e45674f8ead80c8c900c",
        20: "7667d9ad13ec34532ed16c1cf66e6d60179920a0183f55f77f3f1efb776393ec",
        500: "51572d83aa032453d6b82698405f16435c9e7e883b861d1a9a9ca7bab3fc9e16",
        10_000: "a8f1103d21c93225424493b78196d54a27484eba8cf6b36aa6e9a8e72115c611",
    },
    shifts: {
        0: "bb4fe85b3dde84a36fe45e8fb66ec0e7c8e43e18da29d101be705c52e678cc88",
        20: "6a30db741aa6eaae28f0ae2bbf563eef6aa45b5c066dac35157237490131579a",
        500: "05714154d9591d3f6aeff9d48e53806a0b85b96c2b305eb3e246880a1bbb4147",
        10_000: "811b808e61fc999389c815ec88a0d44e08d61a9961be1fd501bb6f2d974aa9f1",
    },
    spread_trips: {
        20: "485bac11c49c3d677d2a6ff62ad45add234bb2240bf7ae989c3d45f547a6179f",
        500: "303abb65e0768963f8a68c239cceaf5fd5e0aa3235a01878a99e90594e29e8ac",
        10_000: "8671a89b01f448687b5cee2c9894f2450ab240f8d9188eb3f682ed0cf72a3742",
    },
}

changes = []
for family, digests in DIGESTS.items():
    for branches, expected in digests.items():
        reports = "".join(run(mine, branches) for mine in family())
        digest = hashlib.sha256(reports.encode()).hexdigest()
        if digest != expected:
            changes.append(f"{family.__name__} with {branches} branches now gives {digest}")

if changes:
    sys.exit("\n".join(changes))
