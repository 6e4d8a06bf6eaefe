#!/usr/bin/env python3
"""Checks that the search finishes at least as often as the table in README.md says."""
from mines import dead_end_drift, main_drift, run

# For each number of loaders, how many of 20 mines it finishes with one tip, and with two.
TABLE = {5: (20, 20), 6: (16, 20), 7: (8, 17), 8: (1, 14)}


def finished(mines):
    return sum(run(mine).endswith("No plan on these routes finishes sooner.\n") for mine in mines)


for loaders, (least_with_one, least_with_two) in TABLE.items():
    one_tip = finished(dead_end_drift(seed, loaders) for seed in range(20))
    two_tips = finished(main_drift(seed, 12, loaders, longest=300) for seed in range(20))
    print(loaders, one_tip, two_tips)
    assert one_tip >= least_with_one and two_tips >= least_with_two
