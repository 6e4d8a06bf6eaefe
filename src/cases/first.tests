// Reports with --first.
import ../main { complains, run_on }
import ./files { bay_layout, file_of, one_bay, real_shift }

with main

fn two_bays() -> List<u8> {
  layout = `
    "stations": ["face", "tip"],
    "bays": [{"name": "bay 1", "holds": 1}, {"name": "bay 2", "holds": 1}],
    "sections": [
      {"from": "face", "to": "bay 1", "metres": 100},
      {"from": "bay 1", "to": "bay 2", "metres": 300},
      {"from": "bay 2", "to": "tip", "metres": 150}
    ]
    `
  loaders = `
    {"name": "L1", "from": "face", "to": "tip", "kmh": 12},
    {"name": "L2", "from": "tip", "to": "face", "kmh": 12, "ready": 20}
    `
  file_of(layout, loaders)
}

// One tunnel with no bay, and a loader for each entry of `loads`.
fn one_tunnel(loads: [Int], load_seconds: Int, tip_seconds: Int) -> List<u8> {
  layout = `"stations": ["face", "tip"], "sections": [{"from": "face", "to": "tip", "metres": 300}]`
  loader = `
    {"name": "NAME", "from": "face", "to": "tip", "kmh": 9, "empty_kmh": 14,
      "loads": LOADS, "load_seconds": LOADING, "tip_seconds": TIPPING}
    `
  timed = loader.replace("LOADING", "{load_seconds}").replace("TIPPING", "{tip_seconds}")
  loaders = List.filled_by(loads.size, i => {
    timed.replace("NAME", "L{i + 1}").replace("LOADS", "{loads[i]}")
  })

  file_of(layout, loaders.join(", "))
}

// Reads a time from the report's closing lines. Those under ten hours sort as text does.
fn arrival_of(who: Str) -> Text {
  report = Stdout.out.utf8_lossy()
  (_, some(rest)) = report.cut_text("\n{who} arrives at ") else panic("the report says when")
  time = rest.cut(',').0
  expect time.size == "0:00:00".size
  time
}

test "the loader that --first names drives through, and the other waits in a bay" {
  expect run_on(two_bays(), ["--first", "L2"]) == 0
  expect Stdout.out == """
    Old plan: each loader waits until its entire route is clear

    Loader     From    Until  Movement
    L1      0:00:00  0:00:30  drives face -> bay 1
            0:00:30  0:02:00  drives bay 1 -> bay 2
            0:02:00  0:02:45  drives bay 2 -> tip
    L2      0:00:20  0:02:46  waits at tip
            0:02:46  0:03:31  drives tip -> bay 2
            0:03:31  0:05:01  drives bay 2 -> bay 1
            0:05:01  0:05:31  drives bay 1 -> face

    New plan: loaders may wait in bays

    Loader     From    Until  Movement
    L1      0:00:00  0:00:30  drives face -> bay 1
            0:00:30  0:02:36  waits in bay 1, passed by L2
            0:02:36  0:04:06  drives bay 1 -> bay 2
            0:04:06  0:04:51  drives bay 2 -> tip
    L2      0:00:20  0:01:05  drives tip -> bay 2
            0:01:05  0:02:35  drives bay 2 -> bay 1
            0:02:35  0:03:05  drives bay 1 -> face

    Arrivals, with both plans replayed and found safe

    Loader  Old plan  New plan
    L1       0:02:45   0:04:51
    L2       0:05:31   0:03:05

    L2 arrives at 0:03:05, 0:02:26 sooner than the old plan's 0:05:31.
    The last load arrives at 0:04:51, 0:00:40 sooner than the old plan's 0:05:31.
    No plan on these routes does better with L2 first.

    """
}

test "without --first, that loader is the one that waits" {
  expect run_on(two_bays()) == 0
  expect Stdout.out.ends_with("""
    New plan: loaders may wait in bays

    Loader     From    Until  Movement
    L1      0:00:00  0:00:30  drives face -> bay 1
            0:00:30  0:02:00  drives bay 1 -> bay 2
            0:02:00  0:02:45  drives bay 2 -> tip
    L2      0:00:20  0:01:05  drives tip -> bay 2
            0:01:05  0:02:01  waits in bay 2, passed by L1
            0:02:01  0:03:31  drives bay 2 -> bay 1
            0:03:31  0:04:01  drives bay 1 -> face

    Arrivals, with both plans replayed and found safe

    Loader  Old plan  New plan
    L1       0:02:45   0:02:45
    L2       0:05:31   0:04:01

    The last load arrives at 0:04:01, 0:01:30 sooner than the old plan's 0:05:31.
    No plan on these routes finishes sooner.

    """)
}

test "the named loader may gain nothing, while the others still do" {
  expect run_on(one_bay, ["--first", "L1"]) == 0
  expect Stdout.out.ends_with("""
    New plan: loaders may wait in bays

    Loader     From    Until  Movement
    L1      0:00:00  0:01:30  drives face -> bay
            0:01:30  0:02:30  drives bay -> tip
    L2      0:00:10  0:01:10  drives tip -> bay
            0:01:10  0:01:31  waits in bay, passed by L1
            0:01:31  0:03:01  drives bay -> face

    Arrivals, with both plans replayed and found safe

    Loader  Old plan  New plan
    L1       0:02:30   0:02:30
    L2       0:05:01   0:03:01

    L1 arrives at 0:02:30, the same as in the old plan.
    The last load arrives at 0:03:01, 0:02:00 sooner than the old plan's 0:05:01.
    No plan on these routes does better with L1 first.

    """)
}

test "the named loader goes ahead of those that were ready before it" {
  loaders = `
    {"name": "L1", "from": "face", "to": "tip", "kmh": 12},
    {"name": "L2", "from": "face", "to": "tip", "kmh": 18, "ready": 5},
    {"name": "fuel truck", "from": "face", "to": "tip", "kmh": 12, "ready": 10}
    `
  expect run_on(file_of(bay_layout(from_face: 200), loaders), ["--first", "fuel truck"]) == 0
  expect Stdout.out.ends_with("""
    New plan: loaders may wait in bays

    Loader         From    Until  Movement
    L1          0:00:00  0:01:52  waits at face
                0:01:52  0:02:52  drives face -> bay
                0:02:52  0:03:52  drives bay -> tip
    L2          0:00:05  0:01:11  waits at face
                0:01:11  0:01:51  drives face -> bay
                0:01:51  0:02:11  waits in bay
                0:02:11  0:02:51  drives bay -> tip
    fuel truck  0:00:10  0:01:10  drives face -> bay
                0:01:10  0:02:10  drives bay -> tip

    Arrivals, with both plans replayed and found safe

    Loader      Old plan  New plan
    L1           0:02:00   0:03:52
    L2           0:03:21   0:02:51
    fuel truck   0:05:22   0:02:10

    fuel truck arrives at 0:02:10, 0:03:12 sooner than the old plan's 0:05:22.
    The last load arrives at 0:03:52, 0:01:30 sooner than the old plan's 0:05:22.
    No plan on these routes does better with fuel truck first.

    """)
}

// Driving straight through, L2 would be in at 0:02:40, and L1 ten seconds after the old plan ends.
test "the named loader still waits if the plan would otherwise end later than the old one" {
  expect run_on(one_bay, ["--first", "L2"]) == 0
  expect Stdout.out.ends_with("""
    L2 arrives at 0:03:01, 0:02:00 sooner than the old plan's 0:05:01.
    The last load arrives at 0:03:01, 0:02:00 sooner than the old plan's 0:05:01.
    No plan on these routes does better with L2 first.

    """)
}

test "with --first and no branches, the old plan stands" {
  expect run_on(two_bays(), ["--first", "L2", "--branches", "0"]) == 0
  expect Stdout.out.ends_with("""
    New plan: loaders may wait in bays

    Loader     From    Until  Movement
    L1      0:00:00  0:00:30  drives face -> bay 1
            0:00:30  0:02:00  drives bay 1 -> bay 2
            0:02:00  0:02:45  drives bay 2 -> tip
    L2      0:00:20  0:02:46  waits at tip
            0:02:46  0:03:31  drives tip -> bay 2
            0:03:31  0:05:01  drives bay 2 -> bay 1
            0:05:01  0:05:31  drives bay 1 -> face

    Arrivals, with both plans replayed and found safe

    Loader  Old plan  New plan
    L1       0:02:45   0:02:45
    L2       0:05:31   0:05:31

    L2 arrives at 0:05:31, the same as in the old plan.
    The last load arrives at 0:05:31, the same as in the old plan.
    The search stopped at its limit. A higher --branches may find a better plan.

    """)
}

test "a name that no loader has exits with 2, and is repeated" {
  name = each("L9", "l2", "L2 ", "L", "", "face", "lastare å")
  expect run_on(two_bays(), ["--first", name]) == 2
  expect complains("--first: no loader is named \"{name}\"")
}

test "in a shift, the others give way at loading and tipping too" {
  loaders = `
    {"name": "L1", "from": "face", "to": "tip", "kmh": 12,
      "loads": 2, "empty_kmh": 18, "load_seconds": 30, "tip_seconds": 20},
    {"name": "L2", "from": "face", "to": "tip", "kmh": 12, "ready": 10,
      "loads": 2, "empty_kmh": 18, "load_seconds": 30, "tip_seconds": 20}
    `
  expect run_on(file_of(bay_layout(from_face: 150, to_tip: 100), loaders), ["--first", "L2"]) == 0
  expect Stdout.out.ends_with("""
    New plan: loaders may wait in bays

    Loader     From    Until  Movement
    L1      0:00:00  0:00:41  waits at face
            0:00:41  0:01:11  loads at face (1 of 2)
            0:01:11  0:01:26  waits at face
            0:01:26  0:02:11  drives face -> bay
            0:02:11  0:02:36  waits in bay, passed by L2
            0:02:36  0:03:06  drives bay -> tip
            0:03:06  0:03:26  tips at tip (1 of 2)
            0:03:26  0:03:46  drives tip -> bay
            0:03:46  0:04:21  waits in bay, passed by L2
            0:04:21  0:04:51  drives bay -> face
            0:04:51  0:05:21  loads at face (2 of 2)
            0:05:21  0:06:06  drives face -> bay
            0:06:06  0:06:36  drives bay -> tip
            0:06:36  0:06:56  tips at tip (2 of 2)
    L2      0:00:10  0:00:40  loads at face (1 of 2)
            0:00:40  0:01:25  drives face -> bay
            0:01:25  0:01:55  drives bay -> tip
            0:01:55  0:02:15  tips at tip (1 of 2)
            0:02:15  0:02:35  drives tip -> bay
            0:02:35  0:03:05  drives bay -> face
            0:03:05  0:03:35  loads at face (2 of 2)
            0:03:35  0:04:20  drives face -> bay
            0:04:20  0:04:50  drives bay -> tip
            0:04:50  0:05:10  tips at tip (2 of 2)

    Arrivals, with both plans replayed and found safe

    Loader  Old plan  New plan
    L1       0:06:19   0:06:56
    L2       0:07:35   0:05:10

    L2 arrives at 0:05:10, 0:02:25 sooner than the old plan's 0:07:35.
    The last load arrives at 0:06:56, 0:00:39 sooner than the old plan's 0:07:35.
    No plan on these routes does better with L2 first.

    """)
}

// A script runs it with the default. 5:32:01 is L3's time with no waits.
test "in a real shift L3 can go first, and the shift still ends within nine hours" {
  expect run_on(real_shift, ["--first", "L3", "--branches", "2000"]) == 0
  [own, last, _] = Stdout.out.utf8_lossy().lines().last_items(3) else panic("a report is longer")
  expect own == "L3 arrives at 5:32:01, 16:30:36 sooner than the old plan's 22:02:37."
  expect last.starts_with("The last load arrives at 7:")
}

test "right of way doesn't cost L1 the time that it has without it" {
  expect run_on(one_tunnel([40, 20], 90, 30), ["--first", "L1"]) == 0
  expect arrival_of("L1") <= "3:40:50"
}

// A script runs these with the default, and more branches never give a worse plan.
test "any of several equal loaders can gain hours, though the tunnel has no second to spare" {
  (count, load_seconds, tip_seconds, own, last) =
    each((6, 90, 30, "4:58:02", "9:54:05"), (4, 45, 20, "3:16:25", "6:35:48"))
  name = "L{each(1..=count)}"
  file = one_tunnel(List.filled(count, 30), load_seconds, tip_seconds)
  expect run_on(file, ["--first", name, "--branches", "20000"]) == 0
  expect arrival_of(name) <= own and arrival_of("The last load") == last
}
