"""Checks the rules again, from nothing but a mine and the report that was printed for it.

It's written apart from the program, so that a slip there isn't repeated here.
"""
import bisect
import collections
import re

# How often each kind of line has been checked.
seen = collections.Counter()

# A row of a timetable. Its `kind` is "drive", "work" or "wait", and only a drive changes place.
Row = collections.namedtuple("Row", "kind here there start end words")

# A trip, a loading or a tipping. `parts` is what it holds in the old plan.
Stage = collections.namedtuple("Stage", "begins ready ends parts has_stop")

# All that one loader does in a plan. A parked loader has no rows and no stages.
Journey = collections.namedtuple("Journey", "rows stages arrival")

# Each plan has every loader's Journey, by name, and the second in which its last load arrives.
Plan = collections.namedtuple("Plan", "journeys last")


def seconds(clock):
    hours, minutes, rest = map(int, re.fullmatch(r"(\d+):([0-5]\d):([0-5]\d)", clock).groups())
    return hours * 3600 + minutes * 60 + rest


def clock(total):
    return f"{total // 3600}:{total // 60 % 60:02}:{total % 60:02}"


def check_report(mine, report, first=None):
    """Returns the old Plan and the new one."""
    _, old_table, _, new_table, _, arrivals, verdict = report.split("\n\n")
    old, new = check_timetable(mine, old_table), check_timetable(mine, new_table)
    check_old_rule(old.journeys)
    check_same_routes(old.journeys, new.journeys)
    check_arrivals(arrivals, old.journeys, new.journeys)
    check_verdict(verdict, old, new, first)
    return old, new


def check_timetable(mine, table):
    """Returns its Plan."""
    lines = read_timetable(table)
    assert list(lines) == [loader["name"] for loader in mine["loaders"]]
    journeys = {loader["name"]: check_journey(mine, loader, lines[loader["name"]])
                for loader in mine["loaders"]}
    check_room(mine, journeys)
    check_waits(mine, journeys)
    return Plan(journeys, max(journey.arrival for journey in journeys.values() if journey.stages))


def read_timetable(table):
    """Returns each loader's lines, by name, as their start, end and words."""
    heading, *texts = table.splitlines()
    assert heading.split() == ["Loader", "From", "Until", "Movement"]
    lines = collections.defaultdict(list)
    for text in texts:
        label, start, end, words = re.fullmatch(r"(\S*) +(\S+) +(\S+)  (\D.*)", text).groups()
        name = label or name
        lines[name].append((seconds(start), seconds(end), words))
    return lines


def check_journey(mine, loader, lines):
    """Looks at one loader alone, and returns its Journey."""
    if loader["from"] == loader["to"]:
        ready = loader.get("ready", 0)
        assert lines == [(ready, ready, f"is already at {loader['to']}")]
        return Journey([], [], ready)

    rows = follow(loader, lines)
    assert rows[-1].there == loader["to"], loader
    assert rows[-1].kind == ("work" if "loads" in loader else "drive"), loader
    check_work(loader, rows)
    check_travel_times(mine, loader, rows)
    return Journey(rows, stages_of(mine, rows), rows[-1].end)


def follow(loader, lines):
    """Returns the loader's Rows. Each has to begin when and where the one before it ends."""
    rows, here, now = [], loader.get("start", loader["from"]), loader.get("ready", 0)
    for start, end, words in lines:
        assert start == now < end, (loader, words)
        if words.startswith(f"drives {here} -> "):
            kind, there = "drive", words.split(" -> ")[1]
        else:
            kind, there = "work" if words.startswith(("loads", "tips")) else "wait", here
        rows.append(Row(kind, here, there, start, end, words))
        here, now = there, end
    return rows


def check_work(loader, rows):
    """Each load is loaded and then tipped, at the right station and in the right time."""
    count = loader.get("loads", 0)
    due = [(f"{verb}s at {loader[end]} ({load} of {count})", loader[end], loader[f"{verb}_seconds"])
           for load in range(1, count + 1) for verb, end in [("load", "from"), ("tip", "to")]]
    done = [(row.words, row.here, row.end - row.start) for row in rows if row.kind == "work"]
    assert done == due, loader


def check_travel_times(mine, loader, rows):
    """Each drive takes the fewest whole seconds that are enough, loaded or empty."""
    metres = {frozenset([s["from"], s["to"]]): s["metres"] for s in mine["sections"]}
    is_empty = "loads" in loader
    for row in rows:
        if row.kind == "work":
            is_empty = not is_empty
        elif row.kind == "drive":
            kmh = loader.get("empty_kmh", loader["kmh"]) if is_empty else loader["kmh"]
            assert row.end - row.start == -(-metres[section_of(row)] * 18 // (kmh * 5)), row


def section_of(drive):
    return frozenset([drive.here, drive.there])


def stages_of(mine, rows):
    """Makes a stage of each piece of work, and of all the drives in between."""
    stages, is_on_trip = [], False
    for row in rows:
        ready = stages[-1].ends if stages else rows[0].start
        if row.kind == "work":
            stages.append(Stage(row.start, ready, row.end, {row.here}, False))
            is_on_trip = False
        elif row.kind == "drive":
            trip = stages.pop() if is_on_trip else Stage(row.start, ready, row.start, set(), False)
            parts = trip.parts | {section_of(row)} | ({row.there} - set(mine["stations"]))
            has_stop = trip.has_stop or trip.ends < row.start
            stages.append(Stage(trip.begins, trip.ready, row.end, parts, has_stop))
            is_on_trip = True
    return stages


def check_room(mine, journeys):
    """A bay has room for what it holds. A section, a mouth or a station's work has room for one."""
    holds = {bay["name"]: bay["holds"] for bay in mine["bays"]}
    visits = collections.defaultdict(set)
    for name, journey in journeys.items():
        for row in journey.rows:
            if row.kind == "drive":
                visits[section_of(row), 1].add((row.start, row.end, name))
                for place, second in [(row.here, row.start), (row.there, row.end)]:
                    if place not in mine["stations"]:
                        visits[("mouth", place), 1].add((second, second, name))
            elif row.kind == "work":
                visits[row.here, 1].add((row.start, row.end, name))
            elif row.here in holds:
                visits[row.here, holds[row.here]].add((row.start, row.end, name))

    for (spot, room), spans in visits.items():
        present = []
        for start, end, _ in sorted(spans):
            present = [until for until in present if until >= start] + [end]
            assert len(present) <= room, (spot, start)


def check_waits(mine, journeys):
    """Every wait is in a bay or at a station, and says which."""
    bays = {bay["name"] for bay in mine["bays"]}
    rows = [(name, row) for name, journey in journeys.items() for row in journey.rows]
    leaves = collections.defaultdict(list)
    for name, row in rows:
        if row.kind == "drive":
            leaves[name, row.here].append(row.start)

    for _, row in rows:
        if row.kind == "wait" and row.here in bays:
            check_passers(row, {name: leaves[name, row.here] for name in journeys})
        elif row.kind == "wait":
            assert row.words == f"waits at {row.here}" and row.here in mine["stations"], row


def check_passers(wait, leaves):
    """A wait names everyone else who drives on from that bay during it, and names them once.

    `leaves` has the seconds in which each loader drives on from there.
    """
    passes = {name: bisect.bisect_left(times, wait.end) - bisect.bisect_right(times, wait.start)
              for name, times in leaves.items()}
    passers = [name for name in leaves if passes[name]]
    passed_by = f", passed by {', '.join(passers)}" if passers else ""
    assert wait.words == f"waits in {wait.here}{passed_by}", (wait, passers)
    seen[f"waits passed by {min(len(passers), 2)}"] += 1
    if max(passes.values()) > 1:
        seen["passed twice"] += 1


def check_old_rule(journeys):
    """Each stage begins as soon as nobody who went before it holds a part of it."""
    stages = [stage for journey in journeys.values() for stage in journey.stages]
    clear_from = collections.defaultdict(int)
    for stage in sorted(stages, key=lambda stage: stage.begins):
        assert not stage.has_stop, stage
        assert stage.begins == max(stage.ready, *(clear_from[part] for part in stage.parts)), stage
        clear_from.update(dict.fromkeys(stage.parts, stage.ends + 1))


def check_same_routes(old, new):
    def route(journey):
        return [row.there for row in journey.rows if row.kind == "drive"]

    assert all(route(new[name]) == route(old[name]) for name in old)


def check_arrivals(table, old, new):
    heading, *lines = table.splitlines()
    assert re.split("  +", heading) == ["Loader", "Old plan", "New plan"]
    assert [line.split() for line in lines] == [
        [name, clock(old[name].arrival), clock(new[name].arrival)] for name in old]


def check_verdict(verdict, old, new, first):
    lines, is_best = verdict.splitlines(), "No plan on these routes finishes sooner."
    if first is not None:
        check_gain(lines.pop(0), first, old.journeys[first].arrival, new.journeys[first].arrival)
        seen["first waits" if waits(new.journeys[first]) else "first has a clear way"] += 1
        is_best = f"No plan on these routes does better with {first} first."
    comparison, outlook = lines
    check_gain(comparison, "The last load", old.last, new.last)
    assert outlook in [
        is_best, "The search stopped at its limit. A higher --branches may find a better plan."]


def check_gain(line, who, old, new):
    assert new <= old, line
    gain = f"{clock(old - new)} sooner than the old plan's {clock(old)}"
    if new == old:
        gain = "the same as in the old plan"
    seen["gains" if new < old else "ties"] += 1
    assert line == f"{who} arrives at {clock(new)}, {gain}.", line


def waits(journey):
    return any(row.kind == "wait" for row in journey.rows)


def check_every_kind_was_seen():
    """The reports so far have had each kind of line that's checked."""
    passed_by = [f"waits passed by {count}" for count in range(3)]
    firsts = ["first waits", "first has a clear way"]
    assert set(seen) == {"gains", "ties", "passed twice", *passed_by, *firsts}, seen
