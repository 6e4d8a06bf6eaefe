#!/usr/bin/env python3
"""Checks that without --first, mines get the very reports that earlier builds gave them."""
import hashlib
import random

from mines import dead_end_drift, main_drift, run, with_shifts

# The last build without shifts gave these, for each limit on branches.
DIGESTS = {
    0: "4cb4bfaf55aac88277aa8912249aab6da02019a56765e45674f8ead80c8c900c",
    20: "7667d9ad13ec34532ed16c1cf66e6d60179920a0183f55f77f3f1efb776393ec",
    500: "51572d83aa032453d6b82698405f16435c9e7e883b861d1a9a9ca7bab3fc9e16",
    10_000: "a8f1103d21c93225424493b78196d54a27484eba8cf6b36aa6e9a8e72115c611",
}

for branches, expected in DIGESTS.items():
    digest = hashlib.sha256()
    for seed in range(30):
        two_tips = main_drift(seed, 4 + seed % 9, 2 + seed % 11, longest=[12, 300][seed % 2])
        digest.update(run(two_tips, branches).encode())
        digest.update(run(dead_end_drift(seed, 1 + seed % 8), branches).encode())
    assert digest.hexdigest() == expected, (branches, digest.hexdigest())

# The last build without --first gave these, for mines with shifts.
SHIFT_DIGESTS = {
    0: "bb4fe85b3dde84a36fe45e8fb66ec0e7c8e43e18da29d101be705c52e678cc88",
    20: "6a30db741aa6eaae28f0ae2bbf563eef6aa45b5c066dac35157237490131579a",
    500: "05714154d9591d3f6aeff9d48e53806a0b85b96c2b305eb3e246880a1bbb4147",
    10_000: "811b808e61fc999389c815ec88a0d44e08d61a9961be1fd501bb6f2d974aa9f1",
}

for branches, expected in SHIFT_DIGESTS.items():
    digest = hashlib.sha256()
    for seed in range(30):
        longest = [12, 300][seed % 2]
        mine = main_drift(seed, 4 + seed % 9, 1 + seed % 7, longest)
        digest.update(run(with_shifts(mine, seed, 1 + seed % 12, longest), branches).encode())
    assert digest.hexdigest() == expected, (branches, digest.hexdigest())

# The last build that left no trip out of the search gave these. The trips are spread over the day,
# so that some meet nobody unless another is delayed.
SPREAD_DIGESTS = {
    20: "485bac11c49c3d677d2a6ff62ad45add234bb2240bf7ae989c3d45f547a6179f",
    500: "303abb65e0768963f8a68c239cceaf5fd5e0aa3235a01878a99e90594e29e8ac",
    10_000: "8671a89b01f448687b5cee2c9894f2450ab240f8d9188eb3f682ed0cf72a3742",
}

for branches, expected in SPREAD_DIGESTS.items():
    digest = hashlib.sha256()
    for seed in range(60):
        rng, longest = random.Random(seed), [12, 300][seed % 2]
        mine = main_drift(seed, 4 + seed % 9, 4 + seed % 23, longest)
        for loader in mine["loaders"][seed % 7:]:
            loader["ready"] = rng.randint(0, longest * len(mine["loaders"]) * (1 + seed % 3))
        digest.update(run(mine, branches).encode())
    assert digest.hexdigest() == expected, (branches, digest.hexdigest())
