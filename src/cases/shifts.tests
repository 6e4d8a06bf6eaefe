// Reports on mines in which some loader has "loads".
import ../main { run_on }
import ./files { bay_layout, file_of, real_shift }

with main

test "a loader loads, hauls, tips and drives back until its loads are done" {
  loaders = `
    {"name": "L1", "from": "face", "to": "tip", "kmh": 12, "ready": 5,
      "loads": 2, "load_seconds": 40, "tip_seconds": 15, "empty_kmh": 18}
    `
  expect run_on(file_of(bay_layout(), loaders)) == 0
  expect Stdout.out == """
    Old plan: each loader waits until its entire route is clear

    Loader     From    Until  Movement
    L1      0:00:05  0:00:45  loads at face (1 of 2)
            0:00:45  0:02:15  drives face -> bay
            0:02:15  0:03:15  drives bay -> tip
            0:03:15  0:03:30  tips at tip (1 of 2)
            0:03:30  0:04:10  drives tip -> bay
            0:04:10  0:05:10  drives bay -> face
            0:05:10  0:05:50  loads at face (2 of 2)
            0:05:50  0:07:20  drives face -> bay
            0:07:20  0:08:20  drives bay -> tip
            0:08:20  0:08:35  tips at tip (2 of 2)

    New plan: loaders may wait in bays

    Loader     From    Until  Movement
    L1      0:00:05  0:00:45  loads at face (1 of 2)
            0:00:45  0:02:15  drives face -> bay
            0:02:15  0:03:15  drives bay -> tip
            0:03:15  0:03:30  tips at tip (1 of 2)
            0:03:30  0:04:10  drives tip -> bay
            0:04:10  0:05:10  drives bay -> face
            0:05:10  0:05:50  loads at face (2 of 2)
            0:05:50  0:07:20  drives face -> bay
            0:07:20  0:08:20  drives bay -> tip
            0:08:20  0:08:35  tips at tip (2 of 2)

    Arrivals, with both plans replayed and found safe

    Loader  Old plan  New plan
    L1       0:08:35   0:08:35

    The last load arrives at 0:08:35, the same as in the old plan.
    No plan on these routes finishes sooner.

    """
}

test "a loader that reaches the tip first may let another tip before it" {
  layout = `
    "stations": ["east", "west", "tip"],
    "sections": [
      {"from": "east", "to": "tip", "metres": 100},
      {"from": "west", "to": "tip", "metres": 100}
    ]
    `
  loaders = `
    {"name": "L1", "from": "east", "to": "tip", "kmh": 12,
      "loads": 1, "load_seconds": 30, "tip_seconds": 20},
    {"name": "L2", "from": "west", "to": "tip", "kmh": 12,
      "loads": 2, "load_seconds": 35, "tip_seconds": 20}
    `
  expect run_on(file_of(layout, loaders)) == 0
  expect Stdout.out == """
    Old plan: each loader waits until its entire route is clear

    Loader     From    Until  Movement
    L1      0:00:00  0:00:30  loads at east (1 of 1)
            0:00:30  0:01:00  drives east -> tip
            0:01:00  0:01:20  tips at tip (1 of 1)
    L2      0:00:00  0:00:35  loads at west (1 of 2)
            0:00:35  0:01:05  drives west -> tip
            0:01:05  0:01:21  waits at tip
            0:01:21  0:01:41  tips at tip (1 of 2)
            0:01:41  0:02:11  drives tip -> west
            0:02:11  0:02:46  loads at west (2 of 2)
            0:02:46  0:03:16  drives west -> tip
            0:03:16  0:03:36  tips at tip (2 of 2)

    New plan: loaders may wait in bays

    Loader     From    Until  Movement
    L1      0:00:00  0:00:30  loads at east (1 of 1)
            0:00:30  0:01:00  drives east -> tip
            0:01:00  0:01:26  waits at tip
            0:01:26  0:01:46  tips at tip (1 of 1)
    L2      0:00:00  0:00:35  loads at west (1 of 2)
            0:00:35  0:01:05  drives west -> tip
            0:01:05  0:01:25  tips at tip (1 of 2)
            0:01:25  0:01:55  drives tip -> west
            0:01:55  0:02:30  loads at west (2 of 2)
            0:02:30  0:03:00  drives west -> tip
            0:03:00  0:03:20  tips at tip (2 of 2)

    Arrivals, with both plans replayed and found safe

    Loader  Old plan  New plan
    L1       0:01:20   0:01:46
    L2       0:03:36   0:03:20

    The last load arrives at 0:03:20, 0:00:16 sooner than the old plan's 0:03:36.
    No plan on these routes finishes sooner.

    """
}

test "an empty loader waits in a bay for a loaded one" {
  loaders = `
    {"name": "L1", "from": "face", "to": "tip", "kmh": 12,
      "loads": 2, "load_seconds": 40, "tip_seconds": 15, "empty_kmh": 18},
    {"name": "L2", "from": "face", "to": "tip", "kmh": 12, "ready": 120,
      "loads": 1, "load_seconds": 50, "tip_seconds": 15}
    `
  expect run_on(file_of(bay_layout(), loaders)) == 0
  expect Stdout.out == """
    Old plan: each loader waits until its entire route is clear

    Loader     From    Until  Movement
    L1      0:00:00  0:00:40  loads at face (1 of 2)
            0:00:40  0:02:10  drives face -> bay
            0:02:10  0:03:10  drives bay -> tip
            0:03:10  0:03:25  tips at tip (1 of 2)
            0:03:25  0:05:42  waits at tip
            0:05:42  0:06:22  drives tip -> bay
            0:06:22  0:07:22  drives bay -> face
            0:07:22  0:08:02  loads at face (2 of 2)
            0:08:02  0:09:32  drives face -> bay
            0:09:32  0:10:32  drives bay -> tip
            0:10:32  0:10:47  tips at tip (2 of 2)
    L2      0:02:00  0:02:50  loads at face (1 of 1)
            0:02:50  0:03:11  waits at face
            0:03:11  0:04:41  drives face -> bay
            0:04:41  0:05:41  drives bay -> tip
            0:05:41  0:05:56  tips at tip (1 of 1)

    New plan: loaders may wait in bays

    Loader     From    Until  Movement
    L1      0:00:00  0:00:40  loads at face (1 of 2)
            0:00:40  0:02:10  drives face -> bay
            0:02:10  0:03:10  drives bay -> tip
            0:03:10  0:03:25  tips at tip (1 of 2)
            0:03:25  0:04:05  drives tip -> bay
            0:04:05  0:04:21  waits in bay, passed by L2
            0:04:21  0:05:21  drives bay -> face
            0:05:21  0:06:01  loads at face (2 of 2)
            0:06:01  0:07:31  drives face -> bay
            0:07:31  0:08:31  drives bay -> tip
            0:08:31  0:08:46  tips at tip (2 of 2)
    L2      0:02:00  0:02:50  loads at face (1 of 1)
            0:02:50  0:04:20  drives face -> bay
            0:04:20  0:05:20  drives bay -> tip
            0:05:20  0:05:35  tips at tip (1 of 1)

    Arrivals, with both plans replayed and found safe

    Loader  Old plan  New plan
    L1       0:10:47   0:08:46
    L2       0:05:56   0:05:35

    The last load arrives at 0:08:46, 0:02:01 sooner than the old plan's 0:10:47.
    No plan on these routes finishes sooner.

    """
}

test "a loader drives from its start, and one without loads drives through the busy tip" {
  layout = `
    "stations": ["face", "tip", "shop"],
    "sections": [
      {"from": "face", "to": "tip", "metres": 100},
      {"from": "tip", "to": "shop", "metres": 50}
    ]
    `
  loaders = `
    {"name": "L1", "from": "face", "to": "tip", "kmh": 12,
      "loads": 1, "load_seconds": 20, "tip_seconds": 60, "start": "shop", "empty_kmh": 18},
    {"name": "L2", "from": "face", "to": "shop", "kmh": 12, "ready": 90}
    `
  expect run_on(file_of(layout, loaders)) == 0
  expect Stdout.out == """
    Old plan: each loader waits until its entire route is clear

    Loader     From    Until  Movement
    L1      0:00:00  0:00:10  drives shop -> tip
            0:00:10  0:00:30  drives tip -> face
            0:00:30  0:00:50  loads at face (1 of 1)
            0:00:50  0:01:20  drives face -> tip
            0:01:20  0:02:20  tips at tip (1 of 1)
    L2      0:01:30  0:02:00  drives face -> tip
            0:02:00  0:02:15  drives tip -> shop

    New plan: loaders may wait in bays

    Loader     From    Until  Movement
    L1      0:00:00  0:00:10  drives shop -> tip
            0:00:10  0:00:30  drives tip -> face
            0:00:30  0:00:50  loads at face (1 of 1)
            0:00:50  0:01:20  drives face -> tip
            0:01:20  0:02:20  tips at tip (1 of 1)
    L2      0:01:30  0:02:00  drives face -> tip
            0:02:00  0:02:15  drives tip -> shop

    Arrivals, with both plans replayed and found safe

    Loader  Old plan  New plan
    L1       0:02:20   0:02:20
    L2       0:02:15   0:02:15

    The last load arrives at 0:02:20, the same as in the old plan.
    No plan on these routes finishes sooner.

    """
}

test "the loader with further to go loads first" {
  layout = `
    "stations": ["face", "near", "far"],
    "sections": [
      {"from": "face", "to": "near", "metres": 50},
      {"from": "face", "to": "far", "metres": 400}
    ]
    `
  loaders = `
    {"name": "L1", "from": "face", "to": "near", "kmh": 12,
      "loads": 1, "load_seconds": 30, "tip_seconds": 10},
    {"name": "L2", "from": "face", "to": "far", "kmh": 12,
      "loads": 1, "load_seconds": 30, "tip_seconds": 10}
    `
  expect run_on(file_of(layout, loaders)) == 0
  expect Stdout.out == """
    Old plan: each loader waits until its entire route is clear

    Loader     From    Until  Movement
    L1      0:00:00  0:00:30  loads at face (1 of 1)
            0:00:30  0:00:45  drives face -> near
            0:00:45  0:00:55  tips at near (1 of 1)
    L2      0:00:00  0:00:31  waits at face
            0:00:31  0:01:01  loads at face (1 of 1)
            0:01:01  0:03:01  drives face -> far
            0:03:01  0:03:11  tips at far (1 of 1)

    New plan: loaders may wait in bays

    Loader     From    Until  Movement
    L1      0:00:00  0:00:31  waits at face
            0:00:31  0:01:01  loads at face (1 of 1)
            0:01:01  0:01:16  drives face -> near
            0:01:16  0:01:26  tips at near (1 of 1)
    L2      0:00:00  0:00:30  loads at face (1 of 1)
            0:00:30  0:02:30  drives face -> far
            0:02:30  0:02:40  tips at far (1 of 1)

    Arrivals, with both plans replayed and found safe

    Loader  Old plan  New plan
    L1       0:00:55   0:01:26
    L2       0:03:11   0:02:40

    The last load arrives at 0:02:40, 0:00:31 sooner than the old plan's 0:03:11.
    No plan on these routes finishes sooner.

    """
}

// A script runs it with the default, and more branches never give a worse plan.
test "a real shift ends within eight hours, where the old plan takes over twenty-two" {
  expect run_on(real_shift, ["--branches", "2000"]) == 0
  verdict = Stdout.out.utf8_lossy().lines().first_where(line => line.starts_with("The last load"))
  expect verdict is some(line)
    and line.starts_with("The last load arrives at 6:")
    and line.ends_with("sooner than the old plan's 22:16:16.")
}
