#!/usr/bin/env python3
"""Runs the built program, and checks the rules again from nothing but the text that it prints."""
import collections
import json
import os
import random
import re
import subprocess


def main_drift(seed, stops, loaders, longest):
    """A long tunnel between two tips, with a bay at every other stop and faces off to the side."""
    rng = random.Random(seed)
    line = ["tipA"] + [f"P{i}" for i in range(stops)] + ["tipB"]
    faces = {f"F{i}": f"P{i}" for i in range(0, stops, 4)}
    ends = list(zip(line, line[1:])) + list(faces.items())
    trips = [rng.sample([rng.choice(list(faces)), rng.choice(["tipA", "tipB"])], 2)
             for _ in range(loaders)]
    return {
        "stations": ["tipA", "tipB", *faces],
        "junctions": line[1:-1:2],
        "bays": [{"name": name, "holds": rng.choice([1, 1, 2])} for name in line[2:-1:2]],
        "sections": [{"from": a, "to": b, "metres": rng.randint(1, longest)} for a, b in ends],
        "loaders": [{"name": f"L{i}", "from": a, "to": b, "kmh": rng.choice([9, 12, 15]),
                     "ready": rng.randint(0, longest)} for i, (a, b) in enumerate(trips)],
    }


def seconds(clock):
    hours, minutes, rest = map(int, clock.split(":"))
    return hours * 3600 + minutes * 60 + rest


def read_timetable(table):
    rows = collections.defaultdict(list)
    for line in table.splitlines()[1:]:
        label, start, end, words = re.fullmatch(r"(\S*) +(\S+) +(\S+)  (\D.*)", line).groups()
        name = label or name
        rows[name].append((seconds(start), seconds(end), words))
    return rows


def check_timetable(mine, rows):
    """Returns each loader's route, and the last arrival."""
    metres = {frozenset([s["from"], s["to"]]): s["metres"] for s in mine["sections"]}
    holds = {bay["name"]: bay["holds"] for bay in mine["bays"]}
    visits, routes, last = collections.defaultdict(set), [], 0
    for loader in mine["loaders"]:
        name, route, now = loader["name"], [loader["from"]], loader["ready"]
        for start, end, words in rows[name]:
            here = route[-1]
            assert start == now < end, (name, words)
            if words.startswith(f"drives {here} -> "):
                there = words.split(" -> ")[1]
                section = frozenset([here, there])
                assert end - start == -(-metres[section] * 18 // (loader["kmh"] * 5))
                visits[section, 1].add((start, end, name))
                for place, second in [(here, start), (there, end)]:
                    if place not in mine["stations"]:
                        visits[("mouth", place), 1].add((second, second, name))
                route.append(there)
            elif here in holds:
                assert words.split(",")[0] == f"waits in {here}"
                visits[here, holds[here]].add((start, end, name))
            else:
                assert words == f"waits at {here}" and here in mine["stations"]
            now = end
        assert route[-1] == loader["to"], name
        routes.append(route)
        last = max(last, now)

    for (spot, room), spans in visits.items():
        present = []
        for start, end, _ in sorted(spans):
            present = [until for until in present if until >= start] + [end]
            assert len(present) <= room, (spot, start)
    return routes, last


def check(mine, branches):
    """Returns the old plan's last arrival, and the new one's."""
    with open("mine.json", "w") as file:
        json.dump(mine, file)
    command = [os.environ["PROGRAM"], "--branches", str(branches), "mine.json"]
    parts = subprocess.check_output(command, text=True).split("\n\n")
    old_routes, old_last = check_timetable(mine, read_timetable(parts[1]))
    new_routes, new_last = check_timetable(mine, read_timetable(parts[3]))
    assert new_routes == old_routes and new_last <= old_last
    assert seconds(re.match(r"The last load arrives at (\S+),", parts[6])[1]) == new_last
    return old_last, new_last


# Short sections make ties common.
for seed in range(60):
    check(main_drift(seed, stops=4 + seed % 9, loaders=2 + seed % 11, longest=12), 2_000)

old, new = check(main_drift(1, stops=40, loaders=30, longest=300), 200_000)
assert new * 4 < old, (old, new)

old, new = check(main_drift(1, stops=100, loaders=200, longest=300), 20_000)
assert new < old, (old, new)

# Times far in the future don't overflow.
check(main_drift(1, stops=12, loaders=6, longest=2**32 - 1), 2_000)
