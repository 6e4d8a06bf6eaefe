"""Draws mines for the scripts, and runs the built program on them."""
import json
import os
import pathlib
import random
import subprocess

EXAMPLES = pathlib.Path(__file__).resolve().parents[1] / "examples"


def example(name):
    return json.loads((EXAMPLES / name).read_text())


def main_drift(seed, stops, loaders, longest):
    """A long tunnel between two tips, with a bay at every other stop and faces off to the side."""
    rng = random.Random(seed)
    line = ["tipA"] + [f"P{i}" for i in range(stops)] + ["tipB"]
    faces = {f"F{i}": f"P{i}" for i in range(0, stops, 4)}
    ends = list(zip(line, line[1:])) + list(faces.items())
    trips = [rng.sample([rng.choice(list(faces)), rng.choice(["tipA", "tipB"])], 2)
             for _ in range(loaders)]
    return {
        "stations": ["tipA", "tipB", *faces],
        "junctions": line[1:-1:2],
        "bays": [{"name": name, "holds": rng.choice([1, 1, 2])} for name in line[2:-1:2]],
        "sections": [{"from": a, "to": b, "metres": rng.randint(1, longest)} for a, b in ends],
        "loaders": [{"name": f"L{i}", "from": a, "to": b, "kmh": rng.choice([9, 12, 15]),
                     "ready": rng.randint(0, longest)} for i, (a, b) in enumerate(trips)],
    }


def dead_end_drift(seed, loaders):
    """One tip, at the end of a tunnel that has five bays for one loader each, and five faces."""
    rng = random.Random(seed)
    line = ["tip"] + [place for i in range(5) for place in [f"B{i}", f"J{i}"]]
    ends = list(zip(line, line[1:])) + [(f"J{i}", f"F{i}") for i in range(5)]
    trips = [rng.sample(["tip", f"F{rng.randrange(5)}"], 2) for _ in range(loaders)]
    return {
        "stations": ["tip", *(f"F{i}" for i in range(5))],
        "junctions": line[2::2],
        "bays": [{"name": name, "holds": 1} for name in line[1::2]],
        "sections": [{"from": a, "to": b, "metres": rng.randint(50, 300)} for a, b in ends],
        "loaders": [{"name": f"L{i}", "from": a, "to": b, "kmh": rng.choice([9, 12, 15]),
                     "ready": rng.randint(0, 60)} for i, (a, b) in enumerate(trips)],
    }


def one_tunnel(loaders, loads, load_seconds, tip_seconds):
    """Equal loaders haul through 300 metres of tunnel with no bay."""
    return {
        "stations": ["face", "tip"],
        "bays": [],
        "sections": [{"from": "face", "to": "tip", "metres": 300}],
        "loaders": [{"name": f"L{i + 1}", "from": "face", "to": "tip", "kmh": 9, "empty_kmh": 14,
                     "loads": loads, "load_seconds": load_seconds, "tip_seconds": tip_seconds}
                    for i in range(loaders)],
    }


def with_shifts(mine, seed, most_loads, longest):
    """Gives most of the mine's loaders a shift, and some of those the optional fields."""
    rng = random.Random(seed)
    for loader in mine["loaders"]:
        if rng.random() < 0.8:
            loader.update(loads=rng.randint(1, most_loads), load_seconds=rng.randint(1, longest),
                          tip_seconds=rng.randint(1, longest))
            if rng.random() < 0.7:
                loader["empty_kmh"] = rng.choice([5, 14, 20])
            if rng.random() < 0.3:
                loader["start"] = rng.choice(mine["stations"])
    return mine


def run(mine, branches=None, first=None):
    with open("mine.json", "w") as file:
        json.dump(mine, file)
    options = [] if branches is None else ["--branches", str(branches)]
    options += [] if first is None else ["--first", first]
    return subprocess.check_output([os.environ["PROGRAM"], *options, "mine.json"], text=True)
