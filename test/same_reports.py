#!/usr/bin/env python3
"""Checks that mines without shifts get the very reports that they got before there were shifts."""
import hashlib

from mines import dead_end_drift, main_drift, run

# The last build without shifts gave these, for each limit on branches.
DIGESTS = {
    0: "4cb4bfaf55aac88277aa8912249aab6da02019a56765e45674f8ead80c8c900c",
    20: "7667d9ad13ec34532ed16c1cf66e6d60179920a0183f55f77f3f1efb776393ec",
    500: "51572d83aa032453d6b82698405f16435c9e7e883b861d1a9a9ca7bab3fc9e16",
    10_000: "a8f1103d21c93225424493b78196d54a27484eba8cf6b36aa6e9a8e72115c611",
}

for branches, expected in DIGESTS.items():
    digest = hashlib.sha256()
    for seed in range(30):
        two_tips = main_drift(seed, 4 + seed % 9, 2 + seed % 11, longest=[12, 300][seed % 2])
        digest.update(run(two_tips, branches).encode())
        digest.update(run(dead_end_drift(seed, 1 + seed % 8), branches).encode())
    assert digest.hexdigest() == expected, (branches, digest.hexdigest())
