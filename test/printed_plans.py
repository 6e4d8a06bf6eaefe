#!/usr/bin/env python3
"""Runs the built program, and checks the rules again from nothing but the text that it prints."""
import collections
import json
import pathlib
import re

from mines import main_drift, run

# How often each kind of line has been checked.
seen = collections.Counter()


def seconds(clock):
    hours, minutes, rest = map(int, re.fullmatch(r"(\d+):([0-5]\d):([0-5]\d)", clock).groups())
    return hours * 3600 + minutes * 60 + rest


def clock(total):
    return f"{total // 3600}:{total // 60 % 60:02}:{total % 60:02}"


# `route` lists places, and `leaves` has the second in which the loader drives on from each.
Trip = collections.namedtuple("Trip", "route leaves arrival")


def read_timetable(table):
    heading, *lines = table.splitlines()
    assert heading.split() == ["Loader", "From", "Until", "Movement"]
    rows = collections.defaultdict(list)
    for line in lines:
        label, start, end, words = re.fullmatch(r"(\S*) +(\S+) +(\S+)  (\D.*)", line).groups()
        name = label or name
        rows[name].append((seconds(start), seconds(end), words))
    return rows


def check_timetable(mine, rows):
    """Returns each loader's Trip, by name."""
    assert list(rows) == [loader["name"] for loader in mine["loaders"]]
    metres = {frozenset([s["from"], s["to"]]): s["metres"] for s in mine["sections"]}
    holds = {bay["name"]: bay["holds"] for bay in mine["bays"]}
    visits, trips, bay_waits = collections.defaultdict(set), {}, []
    for loader in mine["loaders"]:
        name, route, leaves, now = loader["name"], [loader["from"]], [], loader.get("ready", 0)
        if loader["from"] == loader["to"]:
            assert rows[name] == [(now, now, f"is already at {loader['to']}")]
            trips[name] = Trip(route, leaves, now)
            continue

        for start, end, words in rows[name]:
            here = route[-1]
            assert start == now < end, (name, words)
            if words.startswith(f"drives {here} -> "):
                there = words.split(" -> ")[1]
                section = frozenset([here, there])
                assert end - start == -(-metres[section] * 18 // (loader["kmh"] * 5))
                visits[section, 1].add((start, end, name))
                for place, second in [(here, start), (there, end)]:
                    if place not in mine["stations"]:
                        visits[("mouth", place), 1].add((second, second, name))
                route.append(there)
                leaves.append(start)
            elif here in holds:
                bay_waits.append((here, start, end, words))
                visits[here, holds[here]].add((start, end, name))
            else:
                assert words == f"waits at {here}" and here in mine["stations"]
            now = end
        assert route[-1] == loader["to"], name
        trips[name] = Trip(route, leaves, now)

    for (spot, room), spans in visits.items():
        present = []
        for start, end, _ in sorted(spans):
            present = [until for until in present if until >= start] + [end]
            assert len(present) <= room, (spot, start)

    check_passers(trips, bay_waits)
    return trips


def check_passers(trips, bay_waits):
    """A wait names everyone else who drives on from that bay during it."""
    leaves = {name: dict(zip(trip.route, trip.leaves)) for name, trip in trips.items()}
    for bay, start, end, words in bay_waits:
        passers = [name for name in trips if start < leaves[name].get(bay, start) < end]
        passed_by = f", passed by {', '.join(passers)}" if passers else ""
        assert words == f"waits in {bay}{passed_by}", (words, passers)
        seen[f"waits passed by {min(len(passers), 2)}"] += 1


def check_old_rule(mine, rows, trips):
    """Each loader leaves as soon as nobody who went before it holds a part of its route."""
    ready = {loader["name"]: loader.get("ready", 0) for loader in mine["loaders"]}
    parts = {name: set(map(frozenset, zip(trip.route, trip.route[1:])))
             | (set(trip.route) - set(mine["stations"])) for name, trip in trips.items()}
    for name, trip in trips.items():
        if not trip.leaves:
            continue
        assert all(words.startswith("drives") for _, _, words in rows[name][1:]), name
        earlier = [other.arrival + 1 for rival, other in trips.items()
                   if rival != name and parts[name] & parts[rival]
                   and other.leaves[0] <= trip.leaves[0]]
        assert trip.leaves[0] == max([ready[name], *earlier]), name


def check_arrivals(table, old, new):
    heading, *lines = table.splitlines()
    assert re.split("  +", heading) == ["Loader", "Old plan", "New plan"]
    assert [line.split() for line in lines] == [
        [name, clock(old[name].arrival), clock(new[name].arrival)] for name in old]


def check_verdict(verdict, old_last, new_last):
    gain = f"{clock(old_last - new_last)} sooner than the old plan's {clock(old_last)}"
    if new_last == old_last:
        gain = "the same as in the old plan"
    seen["gains" if new_last < old_last else "ties"] += 1
    comparison, outlook = verdict.splitlines()
    assert comparison == f"The last load arrives at {clock(new_last)}, {gain}.", comparison
    assert outlook in [
        "No plan on these routes finishes sooner.",
        "The search stopped at its limit. A higher --branches may find a better plan."]


def check(mine, branches):
    """Returns the old plan's last arrival, and the new one's."""
    _, old_table, _, new_table, _, arrivals, verdict = run(mine, branches).split("\n\n")
    old_rows = read_timetable(old_table)
    old = check_timetable(mine, old_rows)
    new = check_timetable(mine, read_timetable(new_table))
    check_old_rule(mine, old_rows, old)
    check_arrivals(arrivals, old, new)

    old_last, new_last = (max(trip.arrival for trip in plan.values()) for plan in [old, new])
    assert all(new[name].route == old[name].route for name in old) and new_last <= old_last
    check_verdict(verdict, old_last, new_last)
    return old_last, new_last


# Short sections make ties common.
for seed in range(60):
    check(main_drift(seed, stops=4 + seed % 9, loaders=2 + seed % 11, longest=12), 2_000)

# A loader with nowhere to go may be the last to arrive.
for ready in [0, 10_000]:
    mine = main_drift(1, stops=8, loaders=4, longest=300)
    mine["loaders"][1].update({"from": "F0", "to": "F0", "ready": ready})
    check(mine, 2_000)

examples = pathlib.Path(__file__).resolve().parents[1] / "examples"
for name in ["one-bay.json", "level-940.json"]:
    check(json.loads((examples / name).read_text()), 200_000)

old, new = check(main_drift(1, stops=40, loaders=30, longest=300), 200_000)
assert new * 4 < old, (old, new)

old, new = check(main_drift(1, stops=100, loaders=200, longest=300), 20_000)
assert new < old, (old, new)

# Times far in the future don't overflow.
check(main_drift(1, stops=12, loaders=6, longest=2**32 - 1), 2_000)

# A search that's cut short depends on its draws, and they're the same in every run.
mine = main_drift(2, stops=20, loaders=15, longest=300)
assert run(mine, 3_000) == run(mine, 3_000)

# The mines above reach each kind of line that's checked.
assert set(seen) == {"gains", "ties", *(f"waits passed by {count}" for count in range(3))}, seen
