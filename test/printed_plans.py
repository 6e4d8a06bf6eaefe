#!/usr/bin/env python3
"""Runs the built program, and checks the rules again from nothing but the text that it prints."""
import bisect
import collections
import json
import pathlib
import re
import time

from mines import main_drift, one_tunnel, run, with_shifts

# How often each kind of line has been checked.
seen = collections.Counter()


def seconds(clock):
    hours, minutes, rest = map(int, re.fullmatch(r"(\d+):([0-5]\d):([0-5]\d)", clock).groups())
    return hours * 3600 + minutes * 60 + rest


def clock(total):
    return f"{total // 3600}:{total // 60 % 60:02}:{total % 60:02}"


# `route` lists places, and `leaves` has the second in which the loader drives on from each.
Journey = collections.namedtuple("Journey", "route leaves stages arrival")

# A trip, a loading or a tipping. `parts` is what it holds in the old plan.
Stage = collections.namedtuple("Stage", "begins ready ends parts has_stop")


def read_timetable(table):
    heading, *lines = table.splitlines()
    assert heading.split() == ["Loader", "From", "Until", "Movement"]
    rows = collections.defaultdict(list)
    for line in lines:
        label, start, end, words = re.fullmatch(r"(\S*) +(\S+) +(\S+)  (\D.*)", line).groups()
        name = label or name
        rows[name].append((seconds(start), seconds(end), words))
    return rows


def work_of(loader):
    """Lists each loading and tipping in order, as its words, its station and its seconds."""
    count = loader.get("loads", 0)
    return [(f"{verb}s at {loader[end]} ({load} of {count})", loader[end],
             loader[f"{verb}_seconds"])
            for load in range(1, count + 1) for verb, end in [("load", "from"), ("tip", "to")]]


def check_timetable(mine, rows):
    """Returns each loader's Journey, by name."""
    assert list(rows) == [loader["name"] for loader in mine["loaders"]]
    metres = {frozenset([s["from"], s["to"]]): s["metres"] for s in mine["sections"]}
    holds = {bay["name"]: bay["holds"] for bay in mine["bays"]}
    visits, journeys, bay_waits = collections.defaultdict(set), {}, []
    for loader in mine["loaders"]:
        name, now = loader["name"], loader.get("ready", 0)
        route, leaves, stages = [loader.get("start", loader["from"])], [], []
        if loader["from"] == loader["to"]:
            assert rows[name] == [(now, now, f"is already at {loader['to']}")]
            journeys[name] = Journey(route, leaves, stages, now)
            continue

        work, ready, is_on_trip = collections.deque(work_of(loader)), now, False
        for start, end, words in rows[name]:
            here = route[-1]
            assert start == now < end, (name, words)
            if words.startswith(f"drives {here} -> "):
                there = words.split(" -> ")[1]
                section = frozenset([here, there])
                is_empty = work and work[0][0].startswith("loads")
                kmh = loader.get("empty_kmh", loader["kmh"]) if is_empty else loader["kmh"]
                assert end - start == -(-metres[section] * 18 // (kmh * 5))
                visits[section, 1].add((start, end, name))
                for place, second in [(here, start), (there, end)]:
                    if place not in mine["stations"]:
                        visits[("mouth", place), 1].add((second, second, name))
                route.append(there)
                leaves.append(start)
                trip = stages.pop() if is_on_trip else Stage(start, ready, start, set(), False)
                parts = trip.parts | {section} | ({there} - set(mine["stations"]))
                stages.append(Stage(trip.begins, trip.ready, end, parts,
                                    trip.has_stop or trip.ends < start))
                ready, is_on_trip = end, True
            elif words.startswith(("loads", "tips")):
                assert (words, here, end - start) == work.popleft(), (name, words)
                visits[here, 1].add((start, end, name))
                stages.append(Stage(start, ready, end, {here}, False))
                ready, is_on_trip = end, False
            elif here in holds:
                bay_waits.append((here, start, end, words))
                visits[here, holds[here]].add((start, end, name))
            else:
                assert words == f"waits at {here}" and here in mine["stations"]
            now = end
        assert route[-1] == loader["to"] and not work, name
        assert words.startswith("tips" if "loads" in loader else "drives"), name
        journeys[name] = Journey(route, leaves, stages, now)

    for (spot, room), spans in visits.items():
        present = []
        for start, end, _ in sorted(spans):
            present = [until for until in present if until >= start] + [end]
            assert len(present) <= room, (spot, start)

    check_passers(journeys, bay_waits)
    return journeys


def check_passers(journeys, bay_waits):
    """A wait names everyone else who drives on from that bay during it, and names them once."""
    leaves = collections.defaultdict(list)
    for name, journey in journeys.items():
        for place, second in zip(journey.route, journey.leaves):
            leaves[name, place].append(second)

    for bay, start, end, words in bay_waits:
        passes = {name: bisect.bisect_left(leaves[name, bay], end)
                  - bisect.bisect_right(leaves[name, bay], start) for name in journeys}
        passers = [name for name in journeys if passes[name]]
        passed_by = f", passed by {', '.join(passers)}" if passers else ""
        assert words == f"waits in {bay}{passed_by}", (words, passers)
        seen[f"waits passed by {min(len(passers), 2)}"] += 1
        if max(passes.values()) > 1:
            seen["passed twice"] += 1


def check_old_rule(journeys):
    """Each stage begins as soon as nobody who went before it holds a part of it."""
    stages = [stage for journey in journeys.values() for stage in journey.stages]
    clear_from = collections.defaultdict(int)
    for stage in sorted(stages, key=lambda stage: stage.begins):
        assert not stage.has_stop, stage
        assert stage.begins == max(stage.ready, *(clear_from[part] for part in stage.parts)), stage
        clear_from.update(dict.fromkeys(stage.parts, stage.ends + 1))


def check_arrivals(table, old, new):
    heading, *lines = table.splitlines()
    assert re.split("  +", heading) == ["Loader", "Old plan", "New plan"]
    assert [line.split() for line in lines] == [
        [name, clock(old[name].arrival), clock(new[name].arrival)] for name in old]


def check_gain(line, who, old, new):
    assert new <= old, line
    gain = f"{clock(old - new)} sooner than the old plan's {clock(old)}"
    if new == old:
        gain = "the same as in the old plan"
    seen["gains" if new < old else "ties"] += 1
    assert line == f"{who} arrives at {clock(new)}, {gain}.", line


def check_report(mine, branches, first):
    """Returns the new plan's journeys, the old plan's last arrival, and the new one's."""
    _, old_table, _, new_table, _, arrivals, verdict = run(mine, branches, first).split("\n\n")
    old = check_timetable(mine, read_timetable(old_table))
    new = check_timetable(mine, read_timetable(new_table))
    check_old_rule(old)
    check_arrivals(arrivals, old, new)

    old_last, new_last = (max(each.arrival for each in plan.values() if each.stages)
                          for plan in [old, new])
    assert all(new[name].route == old[name].route for name in old)
    lines, is_best = verdict.splitlines(), "No plan on these routes finishes sooner."
    if first is not None:
        check_gain(lines.pop(0), first, old[first].arrival, new[first].arrival)
        is_best = f"No plan on these routes does better with {first} first."
    comparison, outlook = lines
    check_gain(comparison, "The last load", old_last, new_last)
    assert outlook in [
        is_best, "The search stopped at its limit. A higher --branches may find a better plan."]
    return new, old_last, new_last


def check(mine, branches):
    """Returns the old plan's last arrival, and the new one's."""
    return check_report(mine, branches, None)[1:]


def check_first(mine, branches, first):
    """Returns whether that loader waits in the new plan, its arrival, and the last arrival."""
    new, _, last = check_report(mine, branches, first)
    stages = new[first].stages
    waits = any(stage.has_stop or stage.begins > stage.ready for stage in stages)
    seen["first waits" if waits else "first has a clear way"] += 1
    return waits, new[first].arrival, last


# Short sections make ties common.
for seed in range(60):
    check(main_drift(seed, stops=4 + seed % 9, loaders=2 + seed % 11, longest=12), 2_000)

# A loader with nowhere to go isn't the last load, however late it's ready.
for ready in [0, 10_000]:
    mine = main_drift(1, stops=8, loaders=4, longest=300)
    mine["loaders"][1].update({"from": "F0", "to": "F0", "ready": ready})
    check(mine, 2_000)

examples = pathlib.Path(__file__).resolve().parents[1] / "examples"
for name in ["one-bay.json", "level-940.json"]:
    check(json.loads((examples / name).read_text()), 200_000)

old, new = check(main_drift(1, stops=40, loaders=30, longest=300), 200_000)
assert new * 4 < old, (old, new)

old, new = check(main_drift(1, stops=100, loaders=200, longest=300), 20_000)
assert new < old, (old, new)
waits, _, _ = check_first(main_drift(1, stops=100, loaders=200, longest=300), 2_000, "L198")
assert not waits

# Times far in the future don't overflow.
check(main_drift(1, stops=12, loaders=6, longest=2**32 - 1), 2_000)

# Shifts, among loaders that make one trip. Some load where others tip.
for seed in range(60):
    mine = main_drift(seed, stops=4 + seed % 9, loaders=2 + seed % 7, longest=12)
    check(with_shifts(mine, seed, most_loads=4, longest=12), [1, 2_000][seed % 2])

# With one loader first, in single trips and in shifts.
for seed in range(120):
    mine = main_drift(seed, stops=1 + seed % 9, loaders=2 + seed % 7, longest=12)
    if seed % 2:
        mine = with_shifts(mine, seed, most_loads=8, longest=12)
    check_first(mine, [0, 1, 2_000, 2_000, 2_000][seed % 5], f"L{seed % len(mine['loaders'])}")

# Equal loaders keep their tunnel busy throughout, and one of them can still be in hours sooner.
for mine, first, target, end in [(one_tunnel(6, 30, 90, 30), "L6", "4:58:02", "9:54:05"),
                                 (one_tunnel(4, 30, 45, 20), "L1", "3:16:25", "6:35:48")]:
    started = time.monotonic()
    _, own, last = check_first(mine, None, first)
    assert time.monotonic() - started < 10
    assert own <= seconds(target) and last == seconds(end), (own, last)

# The real shift, with default options.
mine = json.loads((examples / "level-940-shift.json").read_text())
started = time.monotonic()
old, new = check(mine, None)
assert time.monotonic() - started < 10
assert old == seconds("22:16:16") and new <= seconds("8:00:00"), (old, new)

started = time.monotonic()
waits, own, last = check_first(mine, None, "L3")
assert time.monotonic() - started < 10
assert not waits and own == seconds("5:32:01") and last <= seconds("9:00:00"), (own, last)

# A spare that never moves adds its three rows, and changes nothing else.
spare = {"name": "spare", "from": "ore pass", "to": "ore pass", "kmh": 9, "ready": 86400}
for first in [None, "L3"]:
    lines = run({**mine, "loaders": mine["loaders"] + [spare]}, None, first).splitlines()
    others = [line.split() for line in lines if not line.startswith("spare")]
    assert others == [line.split() for line in run(mine, None, first).splitlines()]
    assert len(lines) == len(others) + 3

# The most loads that a file may ask for, and then with the longest times too.
for loader in mine["loaders"]:
    loader["loads"] = 500
old, new = check(mine, None)
assert new * 3 < old, (old, new)
waits, _, last = check_first(mine, None, "L1")
assert not waits and last * 2 < old, (old, last)

most = 2**32 - 1
for section in mine["sections"]:
    section["metres"] = most
for loader in mine["loaders"]:
    loader.update(kmh=1, empty_kmh=1, ready=most, load_seconds=most, tip_seconds=most)
check(mine, 2_000)
check_first(mine, 2_000, "L3")

# A search that's cut short depends on its draws, and they're the same in every run.
mine = main_drift(2, stops=20, loaders=15, longest=300)
assert run(mine, 3_000) == run(mine, 3_000)
mine = with_shifts(mine, 2, most_loads=4, longest=60)
assert run(mine, 3_000) == run(mine, 3_000)
assert run(mine, 3_000, "L7") == run(mine, 3_000, "L7")

# The mines above reach each kind of line that's checked.
passed_by = [f"waits passed by {count}" for count in range(3)]
firsts = ["first waits", "first has a clear way"]
assert set(seen) == {"gains", "ties", "passed twice", *passed_by, *firsts}, seen
