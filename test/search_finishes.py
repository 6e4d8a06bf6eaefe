#!/usr/bin/env python3
"""Checks that the search finishes as often as README.md says: by its table, and on a quiet day."""
from mines import dead_end_drift, main_drift, run

# For each number of loaders, how many of 20 mines it finishes with one tip, and with two.
TABLE = {5: (20, 20), 6: (16, 20), 7: (8, 17), 8: (1, 14)}


def finished(mines):
    return sum(run(mine).endswith("No plan on these routes finishes sooner.\n") for mine in mines)


for loaders, (least_with_one, least_with_two) in TABLE.items():
    one_tip = finished(dead_end_drift(seed, loaders) for seed in range(20))
    two_tips = finished(main_drift(seed, 12, loaders, longest=300) for seed in range(20))
    print(loaders, one_tip, two_tips)
    assert one_tip >= least_with_one and two_tips >= least_with_two

# Of these 400 trips, only the first two are in the mine together, and they meet head on.
quiet = main_drift(1, 12, 400, longest=300)
for index, loader in enumerate(quiet["loaders"]):
    loader["ready"] = index * 3000
quiet["loaders"][0].update({"from": "tipA", "to": "tipB", "ready": 0})
quiet["loaders"][1].update({"from": "tipB", "to": "tipA", "ready": 0})
assert finished([quiet]) == 1
