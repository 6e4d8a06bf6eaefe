#!/usr/bin/env python3
"""Runs the built program on many mines, and has checker.py go through each report.

Each scenario makes its own mines, so they can run in any order.
"""
import time

from checker import check_every_kind_was_seen, check_report, seconds, waits
from mines import example, main_drift, one_tunnel, run, with_shifts

SCENARIOS = []


def scenario(function):
    SCENARIOS.append(function)
    return function


def check(mine, branches=None, first=None):
    """Returns the old plan and the new one."""
    return check_report(mine, run(mine, branches, first), first)


def check_within_ten_seconds(mine, first=None):
    started = time.monotonic()
    plans = check(mine, first=first)
    assert time.monotonic() - started < 10
    return plans


def real_shift(**changes):
    """The example shift, with these fields changed in every loader."""
    mine = example("level-940-shift.json")
    for loader in mine["loaders"]:
        loader.update(changes)
    return mine


@scenario
def single_trips_with_many_ties():
    for seed in range(60):
        check(main_drift(seed, stops=4 + seed % 9, loaders=2 + seed % 11, longest=12), 2_000)


@scenario
def the_examples_with_single_trips():
    for name in ["one-bay.json", "level-940.json"]:
        check(example(name), 200_000)


@scenario
def thirty_trips_end_four_times_as_soon():
    old, new = check(main_drift(1, stops=40, loaders=30, longest=300), 200_000)
    assert new.last * 4 < old.last, (old.last, new.last)


@scenario
def two_hundred_trips_gain_and_one_can_have_a_clear_way():
    mine = main_drift(1, stops=100, loaders=200, longest=300)
    old, new = check(mine, 20_000)
    assert new.last < old.last, (old.last, new.last)
    _, new = check(mine, 2_000, "L198")
    assert not waits(new.journeys["L198"])


@scenario
def the_longest_trips_do_not_overflow():
    check(main_drift(1, stops=12, loaders=6, longest=2**32 - 1), 2_000)


@scenario
def shifts_among_single_trips():
    """Some load where others tip."""
    for seed in range(60):
        mine = main_drift(seed, stops=4 + seed % 9, loaders=2 + seed % 7, longest=12)
        check(with_shifts(mine, seed, most_loads=4, longest=12), [1, 2_000][seed % 2])


@scenario
def the_real_shift_ends_within_eight_hours():
    old, new = check_within_ten_seconds(real_shift())
    assert old.last == seconds("22:16:16") and new.last <= seconds("8:00:00"), (old.last, new.last)


@scenario
def the_most_loads_that_a_file_may_ask_for():
    mine = real_shift(loads=500)
    old, new = check(mine)
    assert new.last * 3 < old.last, (old.last, new.last)
    _, new = check(mine, first="L1")
    assert not waits(new.journeys["L1"]) and new.last * 2 < old.last, (old.last, new.last)


@scenario
def the_longest_shifts_do_not_overflow():
    most = 2**32 - 1
    mine = real_shift(loads=500, kmh=1, empty_kmh=1, ready=most, load_seconds=most,
                      tip_seconds=most)
    for section in mine["sections"]:
        section["metres"] = most
    check(mine, 2_000)
    check(mine, 2_000, "L3")


@scenario
def one_loader_first_in_single_trips_and_in_shifts():
    for seed in range(120):
        mine = main_drift(seed, stops=1 + seed % 9, loaders=2 + seed % 7, longest=12)
        if seed % 2:
            mine = with_shifts(mine, seed, most_loads=8, longest=12)
        check(mine, [0, 1, 2_000, 2_000, 2_000][seed % 5], f"L{seed % len(mine['loaders'])}")


@scenario
def one_of_several_equal_loaders_gains_hours_and_the_tunnel_stays_busy():
    for mine, first, target, end in [(one_tunnel(6, 30, 90, 30), "L6", "4:58:02", "9:54:05"),
                                     (one_tunnel(4, 30, 45, 20), "L1", "3:16:25", "6:35:48")]:
        _, new = check_within_ten_seconds(mine, first)
        own = new.journeys[first].arrival
        assert own <= seconds(target) and new.last == seconds(end), (own, new.last)


@scenario
def the_real_shift_with_one_loader_first_ends_within_nine_hours():
    _, new = check_within_ten_seconds(real_shift(), "L3")
    own = new.journeys["L3"]
    assert not waits(own) and own.arrival == seconds("5:32:01"), own.arrival
    assert new.last <= seconds("9:00:00"), new.last


@scenario
def a_parked_loader_is_not_the_last_load_however_late_it_is_ready():
    for ready in [0, 10_000]:
        mine = main_drift(1, stops=8, loaders=4, longest=300)
        mine["loaders"][1].update({"from": "F0", "to": "F0", "ready": ready})
        check(mine, 2_000)


@scenario
def a_parked_loader_adds_its_three_rows_and_changes_nothing_else():
    with_spare = real_shift()
    with_spare["loaders"].append(
        {"name": "spare", "from": "ore pass", "to": "ore pass", "kmh": 9, "ready": 86400})
    for first in [None, "L3"]:
        lines = run(with_spare, first=first).splitlines()
        others = [line.split() for line in lines if not line.startswith("spare")]
        assert others == [line.split() for line in run(real_shift(), first=first).splitlines()]
        assert len(lines) == len(others) + 3


@scenario
def a_search_that_is_cut_short_makes_the_same_draws_in_every_run():
    mine = main_drift(2, stops=20, loaders=15, longest=300)
    assert run(mine, 3_000) == run(mine, 3_000)
    mine = with_shifts(mine, 2, most_loads=4, longest=60)
    assert run(mine, 3_000) == run(mine, 3_000)
    assert run(mine, 3_000, "L7") == run(mine, 3_000, "L7")


for each in SCENARIOS:
    each()
check_every_kind_was_seen()
