// Reports on mines in which every loader makes a single trip.
import ../main { run_on }
import ./files { file_of, one_bay }

with main

test "both timetables are printed and compared" {
  expect run_on(one_bay) == 0
  expect Stdout.out == """
    Old plan: each loader waits until its entire route is clear

    Loader     From    Until  Movement
    L1      0:00:00  0:01:30  drives face -> bay
            0:01:30  0:02:30  drives bay -> tip
    L2      0:00:10  0:02:31  waits at tip
            0:02:31  0:03:31  drives tip -> bay
            0:03:31  0:05:01  drives bay -> face

    New plan: loaders may wait in bays

    Loader     From    Until  Movement
    L1      0:00:00  0:01:30  drives face -> bay
            0:01:30  0:02:30  drives bay -> tip
    L2      0:00:10  0:01:10  drives tip -> bay
            0:01:10  0:01:31  waits in bay, passed by L1
            0:01:31  0:03:01  drives bay -> face

    Arrivals, with both plans replayed and found safe

    Loader  Old plan  New plan
    L1       0:02:30   0:02:30
    L2       0:05:01   0:03:01

    The last load arrives at 0:03:01, 0:02:00 sooner than the old plan's 0:05:01.
    No plan on these routes finishes sooner.

    """
}

test "a search that's cut short says so" {
  expect run_on(one_bay, ["--branches", "0"]) == 0
  expect Stdout.out.ends_with("""
    The last load arrives at 0:05:01, the same as in the old plan.
    The search stopped at its limit. A higher --branches may find a better plan.

    """)
}

test "a mine with no loaders has nothing to wait for" {
  expect run_on(`{"stations": [], "sections": [], "loaders": []}`) == 0
  expect Stdout.out.contains("The last load arrives at 0:00:00, the same as in the old plan.")
}

test "a second way through a bay, a dead-end junction and spaces inside names are accepted" {
  layout = `
    "stations": ["stope 1", "ore pass", "shop"],
    "junctions": ["old heading"],
    "bays": [{"name": "bay A", "holds": 1}],
    "sections": [
      {"from": "stope 1", "to": "ore pass", "metres": 100},
      {"from": "stope 1", "to": "bay A", "metres": 100},
      {"from": "bay A", "to": "ore pass", "metres": 100},
      {"from": "ore pass", "to": "old heading", "metres": 50}
    ]
    `
  loaders = `
    {"name": "LH 1", "from": "stope 1", "to": "ore pass", "kmh": 12},
    {"name": "LH 2", "from": "ore pass", "to": "stope 1", "kmh": 12, "ready": 10}
    `
  expect run_on(file_of(layout, loaders)) == 0
  expect Stdout.out == """
    Old plan: each loader waits until its entire route is clear

    Loader     From    Until  Movement
    LH 1    0:00:00  0:00:30  drives stope 1 -> ore pass
    LH 2    0:00:10  0:00:31  waits at ore pass
            0:00:31  0:01:01  drives ore pass -> stope 1

    New plan: loaders may wait in bays

    Loader     From    Until  Movement
    LH 1    0:00:00  0:00:30  drives stope 1 -> ore pass
    LH 2    0:00:10  0:00:31  waits at ore pass
            0:00:31  0:01:01  drives ore pass -> stope 1

    Arrivals, with both plans replayed and found safe

    Loader  Old plan  New plan
    LH 1     0:00:30   0:00:30
    LH 2     0:01:01   0:01:01

    The last load arrives at 0:01:01, the same as in the old plan.
    No plan on these routes finishes sooner.

    """
}

test "a bay with three sections and an accent in its name is accepted" {
  layout = `
    "stations": ["face", "tip", "shop"],
    "bays": [{"name": "mötesplats", "holds": 1}],
    "sections": [
      {"from": "face", "to": "mötesplats", "metres": 300},
      {"from": "mötesplats", "to": "tip", "metres": 200},
      {"from": "shop", "to": "mötesplats", "metres": 40}
    ]
    `
  loaders = `
    {"name": "L1", "from": "face", "to": "tip", "kmh": 12},
    {"name": "L2", "from": "tip", "to": "face", "kmh": 12, "ready": 29}
    `
  expect run_on(file_of(layout, loaders)) == 0
  expect Stdout.out == """
    Old plan: each loader waits until its entire route is clear

    Loader     From    Until  Movement
    L1      0:00:00  0:01:30  drives face -> mötesplats
            0:01:30  0:02:30  drives mötesplats -> tip
    L2      0:00:29  0:02:31  waits at tip
            0:02:31  0:03:31  drives tip -> mötesplats
            0:03:31  0:05:01  drives mötesplats -> face

    New plan: loaders may wait in bays

    Loader     From    Until  Movement
    L1      0:00:00  0:01:30  drives face -> mötesplats
            0:01:30  0:02:30  drives mötesplats -> tip
    L2      0:00:29  0:01:29  drives tip -> mötesplats
            0:01:29  0:01:31  waits in mötesplats, passed by L1
            0:01:31  0:03:01  drives mötesplats -> face

    Arrivals, with both plans replayed and found safe

    Loader  Old plan  New plan
    L1       0:02:30   0:02:30
    L2       0:05:01   0:03:01

    The last load arrives at 0:03:01, 0:02:00 sooner than the old plan's 0:05:01.
    No plan on these routes finishes sooner.

    """
}
