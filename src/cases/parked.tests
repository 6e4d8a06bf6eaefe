// Reports on mines with a loader that never moves.
import ../main { run_on }
import ./files { bay_layout, file_of, head_on, one_bay }

with main

test "a parked loader keeps its rows, but isn't the last load" {
  (options, own, outlook) = each<(List<Text>, Text, Text)>(
    ([], "", "finishes sooner"),
    (
      ["--first", "L2"],
      "L2 arrives at 0:03:01, 0:02:00 sooner than the old plan's 0:05:01.\n",
      "does better with L2 first",
    ),
    (
      ["--first", "spare"],
      "spare arrives at 0:10:00, the same as in the old plan.\n",
      "does better with spare first",
    ),
  )
  spare = `{"name": "spare", "from": "tip", "to": "tip", "kmh": 9, "ready": 600}`
  expect run_on(file_of(bay_layout(), "{head_on}, {spare}"), options) == 0
  expect Stdout.out == """
    Old plan: each loader waits until its entire route is clear

    Loader     From    Until  Movement
    L1      0:00:00  0:01:30  drives face -> bay
            0:01:30  0:02:30  drives bay -> tip
    L2      0:00:10  0:02:31  waits at tip
            0:02:31  0:03:31  drives tip -> bay
            0:03:31  0:05:01  drives bay -> face
    spare   0:10:00  0:10:00  is already at tip

    New plan: loaders may wait in bays

    Loader     From    Until  Movement
    L1      0:00:00  0:01:30  drives face -> bay
            0:01:30  0:02:30  drives bay -> tip
    L2      0:00:10  0:01:10  drives tip -> bay
            0:01:10  0:01:31  waits in bay, passed by L1
            0:01:31  0:03:01  drives bay -> face
    spare   0:10:00  0:10:00  is already at tip

    Arrivals, with both plans replayed and found safe

    Loader  Old plan  New plan
    L1       0:02:30   0:02:30
    L2       0:05:01   0:03:01
    spare    0:10:00   0:10:00

    {own}The last load arrives at 0:03:01, 0:02:00 sooner than the old plan's 0:05:01.
    No plan on these routes {outlook}.

    """
}

test "a parked loader doesn't hide what a shift gains" {
  loaders = `
    {"name": "spare", "from": "face", "to": "face", "kmh": 9, "ready": 3600},
    {"name": "L1", "from": "face", "to": "tip", "kmh": 9,
      "empty_kmh": 14, "loads": 2, "load_seconds": 45, "tip_seconds": 20},
    {"name": "L2", "from": "face", "to": "tip", "kmh": 15, "ready": 40}
    `
  expect run_on(file_of(bay_layout(), loaders)) == 0
  expect Stdout.out.ends_with("""
    Loader  Old plan  New plan
    spare    1:00:00   1:00:00
    L1       0:12:56   0:11:00
    L2       0:02:40   0:06:06

    The last load arrives at 0:11:00, 0:01:56 sooner than the old plan's 0:12:56.
    No plan on these routes finishes sooner.

    """)
}

test "if every loader is parked, the last load arrives at once" {
  layout = `
    "stations": ["tip"],
    "sections": []
    `
  loaders = `
    {"name": "spare", "from": "tip", "to": "tip", "kmh": 9, "ready": 600}
    `
  expect run_on(file_of(layout, loaders)) == 0
  expect Stdout.out.ends_with("""
    spare    0:10:00   0:10:00

    The last load arrives at 0:00:00, the same as in the old plan.
    No plan on these routes finishes sooner.

    """)
}

test "a named loader with nowhere to go arrives when it's ready" {
  expect run_on(one_bay.replace(`"to": "face"`, `"to": "tip"`), ["--first", "L2"]) == 0
  expect Stdout.out.contains("\nL2 arrives at 0:00:10, the same as in the old plan.\n")
}

test "naming a parked loader with no branches leaves the old plan, though nobody would meet" {
  loaders = `
    {"name": "L1", "from": "face", "to": "tip", "kmh": 12},
    {"name": "L2", "from": "face", "to": "tip", "kmh": 12, "ready": 100},
    {"name": "spare", "from": "tip", "to": "tip", "kmh": 9, "ready": 600}
    `
  expect run_on(file_of(bay_layout(), loaders), ["--first", "spare", "--branches", "0"]) == 0
  expect Stdout.out == """
    Old plan: each loader waits until its entire route is clear

    Loader     From    Until  Movement
    L1      0:00:00  0:01:30  drives face -> bay
            0:01:30  0:02:30  drives bay -> tip
    L2      0:01:40  0:02:31  waits at face
            0:02:31  0:04:01  drives face -> bay
            0:04:01  0:05:01  drives bay -> tip
    spare   0:10:00  0:10:00  is already at tip

    New plan: loaders may wait in bays

    Loader     From    Until  Movement
    L1      0:00:00  0:01:30  drives face -> bay
            0:01:30  0:02:30  drives bay -> tip
    L2      0:01:40  0:02:31  waits at face
            0:02:31  0:04:01  drives face -> bay
            0:04:01  0:05:01  drives bay -> tip
    spare   0:10:00  0:10:00  is already at tip

    Arrivals, with both plans replayed and found safe

    Loader  Old plan  New plan
    L1       0:02:30   0:02:30
    L2       0:05:01   0:05:01
    spare    0:10:00   0:10:00

    spare arrives at 0:10:00, the same as in the old plan.
    The last load arrives at 0:05:01, the same as in the old plan.
    The search stopped at its limit. A higher --branches may find a better plan.

    """
}
