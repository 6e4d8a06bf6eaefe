// Reports on mines in which every loader makes a single trip.
import ../main { run_on }
import ./files { bay_layout, file_of, head_on, one_bay }

with main

test "both timetables are printed and compared" {
  expect run_on(one_bay) == 0
  expect Stdout.out == """
    Old plan: each loader waits until its entire route is clear

    Loader     From    Until  Movement
    L1      0:00:00  0:01:30  drives face -> bay
            0:01:30  0:02:30  drives bay -> tip
    L2      0:00:10  0:02:31  waits at tip
            0:02:31  0:03:31  drives tip -> bay
            0:03:31  0:05:01  drives bay -> face

    New plan: loaders may wait in bays

    Loader     From    Until  Movement
    L1      0:00:00  0:01:30  drives face -> bay
            0:01:30  0:02:30  drives bay -> tip
    L2      0:00:10  0:01:10  drives tip -> bay
            0:01:10  0:01:31  waits in bay, passed by L1
            0:01:31  0:03:01  drives bay -> face

    Arrivals, with both plans replayed and found safe

    Loader  Old plan  New plan
    L1       0:02:30   0:02:30
    L2       0:05:01   0:03:01

    The last load arrives at 0:03:01, 0:02:00 sooner than the old plan's 0:05:01.
    No plan on these routes finishes sooner.

    """
}

test "a search that's cut short says so" {
  expect run_on(one_bay, ["--branches", "0"]) == 0
  expect Stdout.out.ends_with("""
    The last load arrives at 0:05:01, the same as in the old plan.
    The search stopped at its limit. A higher --branches may find a better plan.

    """)
}

test "a mine with no loaders has nothing to wait for" {
  expect run_on(`{"stations": [], "sections": [], "loaders": []}`) == 0
  expect Stdout.out.contains("The last load arrives at 0:00:00, the same as in the old plan.")
}

test "a second way through a bay, a dead-end junction and spaces inside names are accepted" {
  layout = `
    "stations": ["stope 1", "ore pass", "shop"],
    "junctions": ["old heading"],
    "bays": [{"name": "bay A", "holds": 1}],
    "sections": [
      {"from": "stope 1", "to": "ore pass", "metres": 100},
      {"from": "stope 1", "to": "bay A", "metres": 100},
      {"from": "bay A", "to": "ore pass", "metres": 100},
      {"from": "ore pass", "to": "old heading", "metres": 50}
    ]
    `
  loaders = `
    {"name": "LH 1", "from": "stope 1", "to": "ore pass", "kmh": 12},
    {"name": "LH 2", "from": "ore pass", "to": "stope 1", "kmh": 12, "ready": 10}
    `
  expect run_on(file_of(layout, loaders)) == 0
  expect Stdout.out == """
    Old plan: each loader waits until its entire route is clear

    Loader     From    Until  Movement
    LH 1    0:00:00  0:00:30  drives stope 1 -> ore pass
    LH 2    0:00:10  0:00:31  waits at ore pass
            0:00:31  0:01:01  drives ore pass -> stope 1

    New plan: loaders may wait in bays

    Loader     From    Until  Movement
    LH 1    0:00:00  0:00:30  drives stope 1 -> ore pass
    LH 2    0:00:10  0:00:31  waits at ore pass
            0:00:31  0:01:01  drives ore pass -> stope 1

    Arrivals, with both plans replayed and found safe

    Loader  Old plan  New plan
    LH 1     0:00:30   0:00:30
    LH 2     0:01:01   0:01:01

    The last load arrives at 0:01:01, the same as in the old plan.
    No plan on these routes finishes sooner.

    """
}

test "a bay with three sections and an accent in its name is accepted" {
  layout = `
    "stations": ["face", "tip", "shop"],
    "bays": [{"name": "mötesplats", "holds": 1}],
    "sections": [
      {"from": "face", "to": "mötesplats", "metres": 300},
      {"from": "mötesplats", "to": "tip", "metres": 200},
      {"from": "shop", "to": "mötesplats", "metres": 40}
    ]
    `
  loaders = `
    {"name": "L1", "from": "face", "to": "tip", "kmh": 12},
    {"name": "L2", "from": "tip", "to": "face", "kmh": 12, "ready": 29}
    `
  expect run_on(file_of(layout, loaders)) == 0
  expect Stdout.out == """
    Old plan: each loader waits until its entire route is clear

    Loader     From    Until  Movement
    L1      0:00:00  0:01:30  drives face -> mötesplats
            0:01:30  0:02:30  drives mötesplats -> tip
    L2      0:00:29  0:02:31  waits at tip
            0:02:31  0:03:31  drives tip -> mötesplats
            0:03:31  0:05:01  drives mötesplats -> face

    New plan: loaders may wait in bays

    Loader     From    Until  Movement
    L1      0:00:00  0:01:30  drives face -> mötesplats
            0:01:30  0:02:30  drives mötesplats -> tip
    L2      0:00:29  0:01:29  drives tip -> mötesplats
            0:01:29  0:01:31  waits in mötesplats, passed by L1
            0:01:31  0:03:01  drives mötesplats -> face

    Arrivals, with both plans replayed and found safe

    Loader  Old plan  New plan
    L1       0:02:30   0:02:30
    L2       0:05:01   0:03:01

    The last load arrives at 0:03:01, 0:02:00 sooner than the old plan's 0:05:01.
    No plan on these routes finishes sooner.

    """
}

test "a loader leaves a second late, so that another can cross the junction first" {
  layout = `
    "stations": ["north", "south", "east", "west"],
    "junctions": ["cross"],
    "sections": [
      {"from": "north", "to": "cross", "metres": 100},
      {"from": "cross", "to": "south", "metres": 300},
      {"from": "east", "to": "cross", "metres": 100},
      {"from": "cross", "to": "west", "metres": 150}
    ]
    `
  loaders = `
    {"name": "L1", "from": "east", "to": "west", "kmh": 12},
    {"name": "L2", "from": "north", "to": "south", "kmh": 12}
    `
  expect run_on(file_of(layout, loaders)) == 0
  expect Stdout.out == """
    Old plan: each loader waits until its entire route is clear

    Loader     From    Until  Movement
    L1      0:00:00  0:00:30  drives east -> cross
            0:00:30  0:01:15  drives cross -> west
    L2      0:00:00  0:01:16  waits at north
            0:01:16  0:01:46  drives north -> cross
            0:01:46  0:03:16  drives cross -> south

    New plan: loaders may wait in bays

    Loader     From    Until  Movement
    L1      0:00:00  0:00:01  waits at east
            0:00:01  0:00:31  drives east -> cross
            0:00:31  0:01:16  drives cross -> west
    L2      0:00:00  0:00:30  drives north -> cross
            0:00:30  0:02:00  drives cross -> south

    Arrivals, with both plans replayed and found safe

    Loader  Old plan  New plan
    L1       0:01:15   0:01:16
    L2       0:03:16   0:02:00

    The last load arrives at 0:02:00, 0:01:16 sooner than the old plan's 0:03:16.
    No plan on these routes finishes sooner.

    """
}

test "two loaders wait in a bay that holds two, and the second is passed by the first as well" {
  loaders = `
    {"name": "L1", "from": "face", "to": "tip", "kmh": 6},
    {"name": "L2", "from": "tip", "to": "face", "kmh": 12},
    {"name": "L3", "from": "tip", "to": "face", "kmh": 9, "ready": 109}
    `
  expect run_on(file_of(bay_layout(to_tip: 100, holds: 2), loaders)) == 0
  expect Stdout.out == """
    Old plan: each loader waits until its entire route is clear

    Loader     From    Until  Movement
    L1      0:00:00  0:03:00  drives face -> bay
            0:03:00  0:04:00  drives bay -> tip
    L2      0:00:00  0:04:01  waits at tip
            0:04:01  0:04:31  drives tip -> bay
            0:04:31  0:06:01  drives bay -> face
    L3      0:01:49  0:06:02  waits at tip
            0:06:02  0:06:42  drives tip -> bay
            0:06:42  0:08:42  drives bay -> face

    New plan: loaders may wait in bays

    Loader     From    Until  Movement
    L1      0:00:00  0:03:00  drives face -> bay
            0:03:00  0:04:00  drives bay -> tip
    L2      0:00:00  0:00:30  drives tip -> bay
            0:00:30  0:03:01  waits in bay, passed by L1
            0:03:01  0:04:31  drives bay -> face
    L3      0:01:49  0:02:29  drives tip -> bay
            0:02:29  0:04:32  waits in bay, passed by L1, L2
            0:04:32  0:06:32  drives bay -> face

    Arrivals, with both plans replayed and found safe

    Loader  Old plan  New plan
    L1       0:04:00   0:04:00
    L2       0:06:01   0:04:31
    L3       0:08:42   0:06:32

    The last load arrives at 0:06:32, 0:02:10 sooner than the old plan's 0:08:42.
    No plan on these routes finishes sooner.

    """
}

test "a loader may wait at a station along its route" {
  layout = `
    "stations": ["face", "shop", "tip"],
    "sections": [
      {"from": "face", "to": "shop", "metres": 300},
      {"from": "shop", "to": "tip", "metres": 200}
    ]
    `
  expect run_on(file_of(layout, head_on)) == 0
  expect Stdout.out == """
    Old plan: each loader waits until its entire route is clear

    Loader     From    Until  Movement
    L1      0:00:00  0:01:30  drives face -> shop
            0:01:30  0:02:30  drives shop -> tip
    L2      0:00:10  0:02:31  waits at tip
            0:02:31  0:03:31  drives tip -> shop
            0:03:31  0:05:01  drives shop -> face

    New plan: loaders may wait in bays

    Loader     From    Until  Movement
    L1      0:00:00  0:01:30  drives face -> shop
            0:01:30  0:02:30  drives shop -> tip
    L2      0:00:10  0:01:10  drives tip -> shop
            0:01:10  0:01:31  waits at shop
            0:01:31  0:03:01  drives shop -> face

    Arrivals, with both plans replayed and found safe

    Loader  Old plan  New plan
    L1       0:02:30   0:02:30
    L2       0:05:01   0:03:01

    The last load arrives at 0:03:01, 0:02:00 sooner than the old plan's 0:05:01.
    No plan on these routes finishes sooner.

    """
}

test "a wait holds up the next trip, but not one that comes much later" {
  loaders = `
    {"name": "L1", "from": "face", "to": "tip", "kmh": 12},
    {"name": "L2", "from": "tip", "to": "face", "kmh": 12, "ready": 10},
    {"name": "L3", "from": "face", "to": "tip", "kmh": 12, "ready": 170},
    {"name": "L4", "from": "tip", "to": "face", "kmh": 12, "ready": 900}
    `
  expect run_on(file_of(bay_layout(), loaders)) == 0
  expect Stdout.out == """
    Old plan: each loader waits until its entire route is clear

    Loader     From    Until  Movement
    L1      0:00:00  0:01:30  drives face -> bay
            0:01:30  0:02:30  drives bay -> tip
    L2      0:00:10  0:02:31  waits at tip
            0:02:31  0:03:31  drives tip -> bay
            0:03:31  0:05:01  drives bay -> face
    L3      0:02:50  0:05:02  waits at face
            0:05:02  0:06:32  drives face -> bay
            0:06:32  0:07:32  drives bay -> tip
    L4      0:15:00  0:16:00  drives tip -> bay
            0:16:00  0:17:30  drives bay -> face

    New plan: loaders may wait in bays

    Loader     From    Until  Movement
    L1      0:00:00  0:01:30  drives face -> bay
            0:01:30  0:02:30  drives bay -> tip
    L2      0:00:10  0:01:10  drives tip -> bay
            0:01:10  0:01:31  waits in bay, passed by L1
            0:01:31  0:03:01  drives bay -> face
    L3      0:02:50  0:03:02  waits at face
            0:03:02  0:04:32  drives face -> bay
            0:04:32  0:05:32  drives bay -> tip
    L4      0:15:00  0:16:00  drives tip -> bay
            0:16:00  0:17:30  drives bay -> face

    Arrivals, with both plans replayed and found safe

    Loader  Old plan  New plan
    L1       0:02:30   0:02:30
    L2       0:05:01   0:03:01
    L3       0:07:32   0:05:32
    L4       0:17:30   0:17:30

    The last load arrives at 0:17:30, the same as in the old plan.
    No plan on these routes finishes sooner.

    """
}

test "with no branches, loaders that would never meet still leave when they're ready" {
  loaders = `
    {"name": "L1", "from": "face", "to": "tip", "kmh": 12},
    {"name": "L2", "from": "face", "to": "tip", "kmh": 12, "ready": 100}
    `
  expect run_on(file_of(bay_layout(), loaders), ["--branches", "0"]) == 0
  expect Stdout.out == """
    Old plan: each loader waits until its entire route is clear

    Loader     From    Until  Movement
    L1      0:00:00  0:01:30  drives face -> bay
            0:01:30  0:02:30  drives bay -> tip
    L2      0:01:40  0:02:31  waits at face
            0:02:31  0:04:01  drives face -> bay
            0:04:01  0:05:01  drives bay -> tip

    New plan: loaders may wait in bays

    Loader     From    Until  Movement
    L1      0:00:00  0:01:30  drives face -> bay
            0:01:30  0:02:30  drives bay -> tip
    L2      0:01:40  0:03:10  drives face -> bay
            0:03:10  0:04:10  drives bay -> tip

    Arrivals, with both plans replayed and found safe

    Loader  Old plan  New plan
    L1       0:02:30   0:02:30
    L2       0:05:01   0:04:10

    The last load arrives at 0:04:10, 0:00:51 sooner than the old plan's 0:05:01.
    No plan on these routes finishes sooner.

    """
}
