import system { FakeDisk, FakeEnv, FakeLog, FakeStdout }
import ./old_dispatch { Action, OldDispatch, Route, Step }
import ./sample_files { bay_layout, file_of, head_on, one_bay, real_shift, with_entry }

with Env = FakeEnv.new(),
  Fs, Disk = FakeDisk.new(),
  Log = FakeLog.new(),
  Stdout, Console = FakeStdout.new()

fn run_on(file: [u8], options: List<Text> = []) -> u8 {
  Fs.files["mine.json"] = file
  Env.arguments = options + ["mine.json"]
  main()
}

fn complains(message: Str) -> Bool { Stdout.out == "" and Log.lines == ["who-waits: {message}"] }

fn one_bay_routes() -> List<Route> { OldDispatch.find_routes(mine_file.parse(one_bay)) }

test "both timetables are printed and compared" {
  expect run_on(one_bay) == 0
  expect Stdout.out == """
    Old plan: each loader waits until its entire route is clear

    Loader     From    Until  Movement
    L1      0:00:00  0:01:30  drives face -> bay
            0:01:30  0:02:30  drives bay -> tip
    L2      0:00:10  0:02:31  waits at tip
            0:02:31  0:03:31  drives tip -> bay
            0:03:31  0:05:01  drives bay -> face

    New plan: loaders may wait in bays

    Loader     From    Until  Movement
    L1      0:00:00  0:01:30  drives face -> bay
            0:01:30  0:02:30  drives bay -> tip
    L2      0:00:10  0:01:10  drives tip -> bay
            0:01:10  0:01:31  waits in bay, passed by L1
            0:01:31  0:03:01  drives bay -> face

    Arrivals, with both plans replayed and found safe

    Loader  Old plan  New plan
    L1       0:02:30   0:02:30
    L2       0:05:01   0:03:01

    The last load arrives at 0:03:01, 0:02:00 sooner than the old plan's 0:05:01.
    No plan on these routes finishes sooner.

    """
}

test "a search that's cut short says so" {
  expect run_on(one_bay, ["--branches", "0"]) == 0
  expect Stdout.out.ends_with("""
    The last load arrives at 0:05:01, the same as in the old plan.
    The search stopped at its limit. A higher --branches may find a better plan.

    """)
}

test "a mine with no loaders has nothing to wait for" {
  expect run_on(`{"stations": [], "sections": [], "loaders": []}`) == 0
  expect Stdout.out.contains("The last load arrives at 0:00:00, the same as in the old plan.")
}

test "a missing file exits with 2" {
  Env.arguments = ["mine.json"]
  expect main() == 2 and complains(`"mine.json": no such file or folder`)
}

test "a bad number exits with 2" {
  expect run_on(one_bay.replace("300", "0")) == 2
  expect complains(`mine.json: "sections[0].metres": must be at least 1`)
}

test "a mistake in the names exits with 2" {
  (before, after, message) = each(
    ("L2", "L1", "two loaders are named L1"),
    (`"name": "bay"`, `"name": "tip"`, "two places are named tip"),
    (`"to": "bay"`, `"to": "by"`, "no station, junction or bay is named by"),
    (`"to": "bay"`, `"to": "face"`, "a section joins face to itself"),
    (`"to": "face"`, `"to": "bay"`, "L2 begins or ends at bay, which isn't a station"),
  )
  expect run_on(one_bay.replace(before, after)) == 2
  expect complains("mine.json: {message}")
}

test "a section that's listed twice exits with 2, in either direction and at any length" {
  again = each(
    `{"from": "bay", "to": "face", "metres": 30}`,
    `{"from": "face", "to": "bay", "metres": 300}`,
  )
  expect run_on(with_entry(one_bay, "sections", again)) == 2
  expect complains("mine.json: the section between face and bay is listed twice")
}

test "a section that's listed twice exits with 2 even if no route uses it" {
  spur = `{"from": "tip", "to": "shop", "metres": 80}`
  with_shop = with_entry(one_bay, "stations", `"shop"`)
  expect run_on(with_entry(with_shop, "sections", "{spur}, {spur}")) == 2
  expect complains("mine.json: the section between tip and shop is listed twice")
}

const dead_end = "is a dead end: put the bay on the tunnel itself, between two sections"

test "a bay that's entered as a stub off a junction exits with 2" {
  layout = `
    "stations": ["face", "tip"],
    "junctions": ["J"],
    "bays": [{"name": "bay", "holds": 1}],
    "sections": [
      {"from": "face", "to": "J", "metres": 300},
      {"from": "J", "to": "tip", "metres": 200},
      {"from": "J", "to": "bay", "metres": 15}
    ]
    `
  expect run_on(file_of(layout, head_on)) == 2 and complains("mine.json: bay {dead_end}")
}

test "a bay with no sections exits with 2" {
  expect run_on(with_entry(one_bay, "bays", `{"name": "remuck", "holds": 2}`)) == 2
  expect complains("mine.json: remuck {dead_end}")
}

const hidden_part = "must not begin or end with white space, or have an invisible character"

test "a loader's name that prints like another, or as nothing, exits with 2" {
  expect run_on(one_bay.replace("L2", each("L1 ", `\u00ad`))) == 2
  expect complains(`mine.json: "loaders[1].name": ` + hidden_part)
}

test "a place's name that prints like another exits with 2" {
  expect run_on(one_bay.replace(`"tip"]`, `"tip", "ti\u200bp"]`)) == 2
  expect complains(`mine.json: "stations[2]": ` + hidden_part)
}

test "a second way through a bay, a dead-end junction and spaces inside names are accepted" {
  layout = `
    "stations": ["stope 1", "ore pass", "shop"],
    "junctions": ["old heading"],
    "bays": [{"name": "bay A", "holds": 1}],
    "sections": [
      {"from": "stope 1", "to": "ore pass", "metres": 100},
      {"from": "stope 1", "to": "bay A", "metres": 100},
      {"from": "bay A", "to": "ore pass", "metres": 100},
      {"from": "ore pass", "to": "old heading", "metres": 50}
    ]
    `
  loaders = `
    {"name": "LH 1", "from": "stope 1", "to": "ore pass", "kmh": 12},
    {"name": "LH 2", "from": "ore pass", "to": "stope 1", "kmh": 12, "ready": 10}
    `
  expect run_on(file_of(layout, loaders)) == 0
  expect Stdout.out == """
    Old plan: each loader waits until its entire route is clear

    Loader     From    Until  Movement
    LH 1    0:00:00  0:00:30  drives stope 1 -> ore pass
    LH 2    0:00:10  0:00:31  waits at ore pass
            0:00:31  0:01:01  drives ore pass -> stope 1

    New plan: loaders may wait in bays

    Loader     From    Until  Movement
    LH 1    0:00:00  0:00:30  drives stope 1 -> ore pass
    LH 2    0:00:10  0:00:31  waits at ore pass
            0:00:31  0:01:01  drives ore pass -> stope 1

    Arrivals, with both plans replayed and found safe

    Loader  Old plan  New plan
    LH 1     0:00:30   0:00:30
    LH 2     0:01:01   0:01:01

    The last load arrives at 0:01:01, the same as in the old plan.
    No plan on these routes finishes sooner.

    """
}

test "a bay with three sections and an accent in its name is accepted" {
  layout = `
    "stations": ["face", "tip", "shop"],
    "bays": [{"name": "mötesplats", "holds": 1}],
    "sections": [
      {"from": "face", "to": "mötesplats", "metres": 300},
      {"from": "mötesplats", "to": "tip", "metres": 200},
      {"from": "shop", "to": "mötesplats", "metres": 40}
    ]
    `
  loaders = `
    {"name": "L1", "from": "face", "to": "tip", "kmh": 12},
    {"name": "L2", "from": "tip", "to": "face", "kmh": 12, "ready": 29}
    `
  expect run_on(file_of(layout, loaders)) == 0
  expect Stdout.out == """
    Old plan: each loader waits until its entire route is clear

    Loader     From    Until  Movement
    L1      0:00:00  0:01:30  drives face -> mötesplats
            0:01:30  0:02:30  drives mötesplats -> tip
    L2      0:00:29  0:02:31  waits at tip
            0:02:31  0:03:31  drives tip -> mötesplats
            0:03:31  0:05:01  drives mötesplats -> face

    New plan: loaders may wait in bays

    Loader     From    Until  Movement
    L1      0:00:00  0:01:30  drives face -> mötesplats
            0:01:30  0:02:30  drives mötesplats -> tip
    L2      0:00:29  0:01:29  drives tip -> mötesplats
            0:01:29  0:01:31  waits in mötesplats, passed by L1
            0:01:31  0:03:01  drives mötesplats -> face

    Arrivals, with both plans replayed and found safe

    Loader  Old plan  New plan
    L1       0:02:30   0:02:30
    L2       0:05:01   0:03:01

    The last load arrives at 0:03:01, 0:02:00 sooner than the old plan's 0:05:01.
    No plan on these routes finishes sooner.

    """
}

test "a bad option exits with 2" {
  option = each("--branches=-1", "--branches=many", "--twigs=1")
  expect run_on(one_bay, [option]) == 2 and Stdout.out == "" and Log.lines.size == 1
}

test "lost output exits with 3" {
  Stdout.write_unbuffered.answer_next(:failed(:full))
  expect run_on(one_bay) == 3
  expect complains(`the output is incomplete: "standard output": the disk is full`)
}

test "a loader with no route exits with 1" {
  with_shop = with_entry(one_bay, "stations", `"shop"`)
  expect run_on(with_shop.replace(`"to": "tip", "metres"`, `"to": "shop", "metres"`)) == 1
  expect complains("L1 has no route from face to tip")
}

test "an unsafe plan from the old module isn't printed" {
  OldDispatch.reserve_routes.answer_next([[0], [10]])
  expect run_on(one_bay) == 1
  expect complains(
    "the old plan failed its replay: two loaders are between face and bay at 0:01:10"
  )
}

test "a plan isn't printed if the old module's travel time is too short" {
  var routes = one_bay_routes()
  routes[0].steps[1].seconds = each(59, 0, -1)
  OldDispatch.find_routes.answer_next(routes)
  expect run_on(one_bay) == 1
  expect complains(
    "the old plan failed its replay: L1 has too little time to drive between bay and tip"
  )
}

test "the old module can't say that a loader who doesn't exist has no route" {
  OldDispatch.find_routes.answer_next(NoRoute { loader: 2 })
  expect run_on(one_bay) == 1
  expect complains("the old plan failed its replay: it doesn't have one trip for each loader")
}

test "a departure at the end of time is rejected" {
  OldDispatch.reserve_routes.answer_next([[0], [Int.max_value()]])
  expect run_on(one_bay) == 1
  expect complains("the old plan failed its replay: its times are too large to work with")
}

test "a route through a section that doesn't exist is rejected" {
  var routes = one_bay_routes()
  routes[1].steps[0].action = :drive(9)
  OldDispatch.find_routes.answer_next(routes)
  expect run_on(one_bay) == 1
  expect complains("the old plan failed its replay: L2 can't make its trip as planned")
}

// One thing that the old module might say in place of its real answer. The steps are L1's.
type Slip =
  | no_route(loader: Size)
  | route_count(u8)
  | step_count(u8)
  | last_step(action: Action, from: Size, to: Size)
  | last_seconds(Int)
  | departure_count(u8)
  | stage_count(u8)
  | second_departure(Int)

// Sets up the slip, and returns true if the old plan is a sound one all the same.
fn make_slip(slip: Slip) -> Bool {
  var routes = one_bay_routes()
  real = routes[0].steps[1]
  is_sound = match slip {
    :no_route(loader) => {
      OldDispatch.find_routes.answer_next(NoRoute { loader })
      return false
    }
    :route_count(count) => {
      routes = List.filled_by(count, i => routes[i % 2])
      count == 2
    }
    :step_count(count) => {
      routes[0].steps = List.filled_by(count, i => routes[0].steps[i % 2])
      count == 2
    }
    :last_step(action, from, to) => {
      routes[0].steps[1] = Step { ..real, action, from, to }
      routes[0].steps[1] == real
    }
    :last_seconds(seconds) => {
      routes[0].steps[1].seconds = seconds
      60 <= seconds <= (1 << 60) - 240  // The other three steps take 240 s.
    }
    :departure_count(count) => {
      OldDispatch.reserve_routes.answer_next(List.filled_by(count, i => [i * 151]))
      count == 2
    }
    :stage_count(count) => {
      OldDispatch.reserve_routes.answer_next([[0], List.filled(count, 151)])
      count == 1
    }
    :second_departure(second) => {
      OldDispatch.reserve_routes.answer_next([[0], [second]])
      151 <= second <= 1 << 60
    }
  }

  OldDispatch.find_routes.answer_next(routes)
  is_sound
}

test "whatever the old module answers, a sound plan is printed and any other exits with 1" (
  slip: Slip,
) {
  if make_slip(slip) {
    expect run_on(one_bay) == 0 and Log.lines.is_empty()
  } else {
    expect run_on(one_bay) == 1 and Stdout.out == "" and Log.lines.size == 1
  }
}

test "the old module's times may go up to the limit, and no further" {
  (slip, exit_code) = each(
    (Slip.last_seconds((1 << 60) - 240), 0),
    (Slip.last_seconds((1 << 60) - 239), 1),
    (Slip.last_seconds(Int.min_value()), 1),
    (Slip.second_departure(1 << 60), 0),
    (Slip.second_departure((1 << 60) + 1), 1),
    (Slip.second_departure(Int.min_value()), 1),
  )
  _ = make_slip(slip)
  expect run_on(one_bay) == exit_code
}

test "a loader loads, hauls, tips and drives back until its loads are done" {
  loaders = `
    {"name": "L1", "from": "face", "to": "tip", "kmh": 12, "ready": 5,
      "loads": 2, "load_seconds": 40, "tip_seconds": 15, "empty_kmh": 18}
    `
  expect run_on(file_of(bay_layout(), loaders)) == 0
  expect Stdout.out == """
    Old plan: each loader waits until its entire route is clear

    Loader     From    Until  Movement
    L1      0:00:05  0:00:45  loads at face (1 of 2)
            0:00:45  0:02:15  drives face -> bay
            0:02:15  0:03:15  drives bay -> tip
            0:03:15  0:03:30  tips at tip (1 of 2)
            0:03:30  0:04:10  drives tip -> bay
            0:04:10  0:05:10  drives bay -> face
            0:05:10  0:05:50  loads at face (2 of 2)
            0:05:50  0:07:20  drives face -> bay
            0:07:20  0:08:20  drives bay -> tip
            0:08:20  0:08:35  tips at tip (2 of 2)

    New plan: loaders may wait in bays

    Loader     From    Until  Movement
    L1      0:00:05  0:00:45  loads at face (1 of 2)
            0:00:45  0:02:15  drives face -> bay
            0:02:15  0:03:15  drives bay -> tip
            0:03:15  0:03:30  tips at tip (1 of 2)
            0:03:30  0:04:10  drives tip -> bay
            0:04:10  0:05:10  drives bay -> face
            0:05:10  0:05:50  loads at face (2 of 2)
            0:05:50  0:07:20  drives face -> bay
            0:07:20  0:08:20  drives bay -> tip
            0:08:20  0:08:35  tips at tip (2 of 2)

    Arrivals, with both plans replayed and found safe

    Loader  Old plan  New plan
    L1       0:08:35   0:08:35

    The last load arrives at 0:08:35, the same as in the old plan.
    No plan on these routes finishes sooner.

    """
}

test "a loader that reaches the tip first may let another tip before it" {
  layout = `
    "stations": ["east", "west", "tip"],
    "sections": [
      {"from": "east", "to": "tip", "metres": 100},
      {"from": "west", "to": "tip", "metres": 100}
    ]
    `
  loaders = `
    {"name": "L1", "from": "east", "to": "tip", "kmh": 12,
      "loads": 1, "load_seconds": 30, "tip_seconds": 20},
    {"name": "L2", "from": "west", "to": "tip", "kmh": 12,
      "loads": 2, "load_seconds": 35, "tip_seconds": 20}
    `
  expect run_on(file_of(layout, loaders)) == 0
  expect Stdout.out == """
    Old plan: each loader waits until its entire route is clear

    Loader     From    Until  Movement
    L1      0:00:00  0:00:30  loads at east (1 of 1)
            0:00:30  0:01:00  drives east -> tip
            0:01:00  0:01:20  tips at tip (1 of 1)
    L2      0:00:00  0:00:35  loads at west (1 of 2)
            0:00:35  0:01:05  drives west -> tip
            0:01:05  0:01:21  waits at tip
            0:01:21  0:01:41  tips at tip (1 of 2)
            0:01:41  0:02:11  drives tip -> west
            0:02:11  0:02:46  loads at west (2 of 2)
            0:02:46  0:03:16  drives west -> tip
            0:03:16  0:03:36  tips at tip (2 of 2)

    New plan: loaders may wait in bays

    Loader     From    Until  Movement
    L1      0:00:00  0:00:30  loads at east (1 of 1)
            0:00:30  0:01:00  drives east -> tip
            0:01:00  0:01:26  waits at tip
            0:01:26  0:01:46  tips at tip (1 of 1)
    L2      0:00:00  0:00:35  loads at west (1 of 2)
            0:00:35  0:01:05  drives west -> tip
            0:01:05  0:01:25  tips at tip (1 of 2)
            0:01:25  0:01:55  drives tip -> west
            0:01:55  0:02:30  loads at west (2 of 2)
            0:02:30  0:03:00  drives west -> tip
            0:03:00  0:03:20  tips at tip (2 of 2)

    Arrivals, with both plans replayed and found safe

    Loader  Old plan  New plan
    L1       0:01:20   0:01:46
    L2       0:03:36   0:03:20

    The last load arrives at 0:03:20, 0:00:16 sooner than the old plan's 0:03:36.
    No plan on these routes finishes sooner.

    """
}

test "an empty loader waits in a bay for a loaded one" {
  loaders = `
    {"name": "L1", "from": "face", "to": "tip", "kmh": 12,
      "loads": 2, "load_seconds": 40, "tip_seconds": 15, "empty_kmh": 18},
    {"name": "L2", "from": "face", "to": "tip", "kmh": 12, "ready": 120,
      "loads": 1, "load_seconds": 50, "tip_seconds": 15}
    `
  expect run_on(file_of(bay_layout(), loaders)) == 0
  expect Stdout.out == """
    Old plan: each loader waits until its entire route is clear

    Loader     From    Until  Movement
    L1      0:00:00  0:00:40  loads at face (1 of 2)
            0:00:40  0:02:10  drives face -> bay
            0:02:10  0:03:10  drives bay -> tip
            0:03:10  0:03:25  tips at tip (1 of 2)
            0:03:25  0:05:42  waits at tip
            0:05:42  0:06:22  drives tip -> bay
            0:06:22  0:07:22  drives bay -> face
            0:07:22  0:08:02  loads at face (2 of 2)
            0:08:02  0:09:32  drives face -> bay
            0:09:32  0:10:32  drives bay -> tip
            0:10:32  0:10:47  tips at tip (2 of 2)
    L2      0:02:00  0:02:50  loads at face (1 of 1)
            0:02:50  0:03:11  waits at face
            0:03:11  0:04:41  drives face -> bay
            0:04:41  0:05:41  drives bay -> tip
            0:05:41  0:05:56  tips at tip (1 of 1)

    New plan: loaders may wait in bays

    Loader     From    Until  Movement
    L1      0:00:00  0:00:40  loads at face (1 of 2)
            0:00:40  0:02:10  drives face -> bay
            0:02:10  0:03:10  drives bay -> tip
            0:03:10  0:03:25  tips at tip (1 of 2)
            0:03:25  0:04:05  drives tip -> bay
            0:04:05  0:04:21  waits in bay, passed by L2
            0:04:21  0:05:21  drives bay -> face
            0:05:21  0:06:01  loads at face (2 of 2)
            0:06:01  0:07:31  drives face -> bay
            0:07:31  0:08:31  drives bay -> tip
            0:08:31  0:08:46  tips at tip (2 of 2)
    L2      0:02:00  0:02:50  loads at face (1 of 1)
            0:02:50  0:04:20  drives face -> bay
            0:04:20  0:05:20  drives bay -> tip
            0:05:20  0:05:35  tips at tip (1 of 1)

    Arrivals, with both plans replayed and found safe

    Loader  Old plan  New plan
    L1       0:10:47   0:08:46
    L2       0:05:56   0:05:35

    The last load arrives at 0:08:46, 0:02:01 sooner than the old plan's 0:10:47.
    No plan on these routes finishes sooner.

    """
}

test "a loader drives from its start, and one without loads drives through the busy tip" {
  layout = `
    "stations": ["face", "tip", "shop"],
    "sections": [
      {"from": "face", "to": "tip", "metres": 100},
      {"from": "tip", "to": "shop", "metres": 50}
    ]
    `
  loaders = `
    {"name": "L1", "from": "face", "to": "tip", "kmh": 12,
      "loads": 1, "load_seconds": 20, "tip_seconds": 60, "start": "shop", "empty_kmh": 18},
    {"name": "L2", "from": "face", "to": "shop", "kmh": 12, "ready": 90}
    `
  expect run_on(file_of(layout, loaders)) == 0
  expect Stdout.out == """
    Old plan: each loader waits until its entire route is clear

    Loader     From    Until  Movement
    L1      0:00:00  0:00:10  drives shop -> tip
            0:00:10  0:00:30  drives tip -> face
            0:00:30  0:00:50  loads at face (1 of 1)
            0:00:50  0:01:20  drives face -> tip
            0:01:20  0:02:20  tips at tip (1 of 1)
    L2      0:01:30  0:02:00  drives face -> tip
            0:02:00  0:02:15  drives tip -> shop

    New plan: loaders may wait in bays

    Loader     From    Until  Movement
    L1      0:00:00  0:00:10  drives shop -> tip
            0:00:10  0:00:30  drives tip -> face
            0:00:30  0:00:50  loads at face (1 of 1)
            0:00:50  0:01:20  drives face -> tip
            0:01:20  0:02:20  tips at tip (1 of 1)
    L2      0:01:30  0:02:00  drives face -> tip
            0:02:00  0:02:15  drives tip -> shop

    Arrivals, with both plans replayed and found safe

    Loader  Old plan  New plan
    L1       0:02:20   0:02:20
    L2       0:02:15   0:02:15

    The last load arrives at 0:02:20, the same as in the old plan.
    No plan on these routes finishes sooner.

    """
}

test "the loader with further to go loads first" {
  layout = `
    "stations": ["face", "near", "far"],
    "sections": [
      {"from": "face", "to": "near", "metres": 50},
      {"from": "face", "to": "far", "metres": 400}
    ]
    `
  loaders = `
    {"name": "L1", "from": "face", "to": "near", "kmh": 12,
      "loads": 1, "load_seconds": 30, "tip_seconds": 10},
    {"name": "L2", "from": "face", "to": "far", "kmh": 12,
      "loads": 1, "load_seconds": 30, "tip_seconds": 10}
    `
  expect run_on(file_of(layout, loaders)) == 0
  expect Stdout.out == """
    Old plan: each loader waits until its entire route is clear

    Loader     From    Until  Movement
    L1      0:00:00  0:00:30  loads at face (1 of 1)
            0:00:30  0:00:45  drives face -> near
            0:00:45  0:00:55  tips at near (1 of 1)
    L2      0:00:00  0:00:31  waits at face
            0:00:31  0:01:01  loads at face (1 of 1)
            0:01:01  0:03:01  drives face -> far
            0:03:01  0:03:11  tips at far (1 of 1)

    New plan: loaders may wait in bays

    Loader     From    Until  Movement
    L1      0:00:00  0:00:31  waits at face
            0:00:31  0:01:01  loads at face (1 of 1)
            0:01:01  0:01:16  drives face -> near
            0:01:16  0:01:26  tips at near (1 of 1)
    L2      0:00:00  0:00:30  loads at face (1 of 1)
            0:00:30  0:02:30  drives face -> far
            0:02:30  0:02:40  tips at far (1 of 1)

    Arrivals, with both plans replayed and found safe

    Loader  Old plan  New plan
    L1       0:00:55   0:01:26
    L2       0:03:11   0:02:40

    The last load arrives at 0:02:40, 0:00:31 sooner than the old plan's 0:03:11.
    No plan on these routes finishes sooner.

    """
}

// A script runs it with the default, and more branches never give a worse plan.
test "a real shift ends within eight hours, where the old plan takes over twenty-two" {
  expect run_on(real_shift, ["--branches", "2000"]) == 0
  verdict = Stdout.out.utf8_lossy().lines().first_where(line => line.starts_with("The last load"))
  expect verdict is some(line)
    and line.starts_with("The last load arrives at 6:")
    and line.ends_with("sooner than the old plan's 22:16:16.")
}

const two_loads = `"loads": 2, "load_seconds": 40, "tip_seconds": 15`

// Gives L2, which drives from the tip to the face, more fields.
fn with_fields(fields: Str) -> List<u8> { one_bay.replace(`"ready": 10`, fields) }

test "a mistake in a shift exits with 2, and says which loader and field" {
  (fields, message) = each<(Text, Text)>(
    (`"load_seconds": 40`, `L2 has "load_seconds" but no "loads"`),
    (`"tip_seconds": 15`, `L2 has "tip_seconds" but no "loads"`),
    (`"empty_kmh": 12`, `L2 has "empty_kmh" but no "loads"`),
    (`"start": "tip"`, `L2 has "start" but no "loads"`),
    (`"loads": 2, "tip_seconds": 15`, `L2 has "loads" but no "load_seconds"`),
    (`"loads": 2, "load_seconds": 40`, `L2 has "loads" but no "tip_seconds"`),
    (two_loads.replace("2", "0"), `"loaders[1].loads": must be 1 to 500`),
    (two_loads.replace("2", "501"), `"loaders[1].loads": must be 1 to 500`),
    (two_loads.replace("40", "0"), `"loaders[1].load_seconds": must be at least 1`),
    (two_loads.replace("15", "0"), `"loaders[1].tip_seconds": must be at least 1`),
    (two_loads + `, "empty_kmh": 0`, `"loaders[1].empty_kmh": must be at least 1`),
    (two_loads + `, "start": "bay"`, `L2 has bay as its "start", which isn't a station`),
    (two_loads + `, "start": "shop"`, `L2 has shop as its "start", which isn't a station`),
  )
  expect run_on(with_fields(fields)) == 2
  expect complains("mine.json: {message}")
}

test "a number that doesn't fit in 32 bits is refused with its field's own limits" {
  (file, message) = each<(List<u8>, Text)>(
    (with_fields(two_loads.replace("2", "-1")), `"loaders[1].loads": must be 1 to 500`),
    (with_fields(two_loads.replace("2", "4294967296")), `"loaders[1].loads": must be 1 to 500`),
    (one_bay.replace(`"holds": 1`, `"holds": -1`), `"bays[0].holds": must be at least 1`),
  )
  expect run_on(file) == 2 and complains("mine.json: {message}")
}

test "a shift that would tip where it loads exits with 2" {
  expect run_on(with_fields(two_loads).replace(`"to": "face"`, `"to": "tip"`)) == 2
  expect complains(`mine.json: L2 has "loads", so its "from" and "to" must differ`)
}

test "a loader with no route from its start exits with 1" {
  file = with_fields(two_loads + `, "start": "shop"`)
  expect run_on(with_entry(file, "stations", `"shop"`)) == 1
  expect complains("L2 has no route from shop to tip")
}

fn two_bays() -> List<u8> {
  layout = `
    "stations": ["face", "tip"],
    "bays": [{"name": "bay 1", "holds": 1}, {"name": "bay 2", "holds": 1}],
    "sections": [
      {"from": "face", "to": "bay 1", "metres": 100},
      {"from": "bay 1", "to": "bay 2", "metres": 300},
      {"from": "bay 2", "to": "tip", "metres": 150}
    ]
    `
  loaders = `
    {"name": "L1", "from": "face", "to": "tip", "kmh": 12},
    {"name": "L2", "from": "tip", "to": "face", "kmh": 12, "ready": 20}
    `
  file_of(layout, loaders)
}

test "the loader that --first names drives through, and the other waits in a bay" {
  expect run_on(two_bays(), ["--first", "L2"]) == 0
  expect Stdout.out == """
    Old plan: each loader waits until its entire route is clear

    Loader     From    Until  Movement
    L1      0:00:00  0:00:30  drives face -> bay 1
            0:00:30  0:02:00  drives bay 1 -> bay 2
            0:02:00  0:02:45  drives bay 2 -> tip
    L2      0:00:20  0:02:46  waits at tip
            0:02:46  0:03:31  drives tip -> bay 2
            0:03:31  0:05:01  drives bay 2 -> bay 1
            0:05:01  0:05:31  drives bay 1 -> face

    New plan: loaders may wait in bays

    Loader     From    Until  Movement
    L1      0:00:00  0:00:30  drives face -> bay 1
            0:00:30  0:02:36  waits in bay 1, passed by L2
            0:02:36  0:04:06  drives bay 1 -> bay 2
            0:04:06  0:04:51  drives bay 2 -> tip
    L2      0:00:20  0:01:05  drives tip -> bay 2
            0:01:05  0:02:35  drives bay 2 -> bay 1
            0:02:35  0:03:05  drives bay 1 -> face

    Arrivals, with both plans replayed and found safe

    Loader  Old plan  New plan
    L1       0:02:45   0:04:51
    L2       0:05:31   0:03:05

    L2 arrives at 0:03:05, 0:02:26 sooner than the old plan's 0:05:31.
    The last load arrives at 0:04:51, 0:00:40 sooner than the old plan's 0:05:31.
    No plan on these routes does better with L2 first.

    """
}

test "without --first, that loader is the one that waits" {
  expect run_on(two_bays()) == 0
  expect Stdout.out.ends_with("""
    New plan: loaders may wait in bays

    Loader     From    Until  Movement
    L1      0:00:00  0:00:30  drives face -> bay 1
            0:00:30  0:02:00  drives bay 1 -> bay 2
            0:02:00  0:02:45  drives bay 2 -> tip
    L2      0:00:20  0:01:05  drives tip -> bay 2
            0:01:05  0:02:01  waits in bay 2, passed by L1
            0:02:01  0:03:31  drives bay 2 -> bay 1
            0:03:31  0:04:01  drives bay 1 -> face

    Arrivals, with both plans replayed and found safe

    Loader  Old plan  New plan
    L1       0:02:45   0:02:45
    L2       0:05:31   0:04:01

    The last load arrives at 0:04:01, 0:01:30 sooner than the old plan's 0:05:31.
    No plan on these routes finishes sooner.

    """)
}

test "the named loader may gain nothing, while the others still do" {
  expect run_on(one_bay, ["--first", "L1"]) == 0
  expect Stdout.out.ends_with("""
    New plan: loaders may wait in bays

    Loader     From    Until  Movement
    L1      0:00:00  0:01:30  drives face -> bay
            0:01:30  0:02:30  drives bay -> tip
    L2      0:00:10  0:01:10  drives tip -> bay
            0:01:10  0:01:31  waits in bay, passed by L1
            0:01:31  0:03:01  drives bay -> face

    Arrivals, with both plans replayed and found safe

    Loader  Old plan  New plan
    L1       0:02:30   0:02:30
    L2       0:05:01   0:03:01

    L1 arrives at 0:02:30, the same as in the old plan.
    The last load arrives at 0:03:01, 0:02:00 sooner than the old plan's 0:05:01.
    No plan on these routes does better with L1 first.

    """)
}

test "the named loader goes ahead of those that were ready before it" {
  loaders = `
    {"name": "L1", "from": "face", "to": "tip", "kmh": 12},
    {"name": "L2", "from": "face", "to": "tip", "kmh": 18, "ready": 5},
    {"name": "fuel truck", "from": "face", "to": "tip", "kmh": 12, "ready": 10}
    `
  expect run_on(file_of(bay_layout(from_face: 200), loaders), ["--first", "fuel truck"]) == 0
  expect Stdout.out.ends_with("""
    New plan: loaders may wait in bays

    Loader         From    Until  Movement
    L1          0:00:00  0:01:52  waits at face
                0:01:52  0:02:52  drives face -> bay
                0:02:52  0:03:52  drives bay -> tip
    L2          0:00:05  0:01:11  waits at face
                0:01:11  0:01:51  drives face -> bay
                0:01:51  0:02:11  waits in bay
                0:02:11  0:02:51  drives bay -> tip
    fuel truck  0:00:10  0:01:10  drives face -> bay
                0:01:10  0:02:10  drives bay -> tip

    Arrivals, with both plans replayed and found safe

    Loader      Old plan  New plan
    L1           0:02:00   0:03:52
    L2           0:03:21   0:02:51
    fuel truck   0:05:22   0:02:10

    fuel truck arrives at 0:02:10, 0:03:12 sooner than the old plan's 0:05:22.
    The last load arrives at 0:03:52, 0:01:30 sooner than the old plan's 0:05:22.
    No plan on these routes does better with fuel truck first.

    """)
}

test "in a shift, the others give way at loading and tipping too" {
  loaders = `
    {"name": "L1", "from": "face", "to": "tip", "kmh": 12,
      "loads": 2, "empty_kmh": 18, "load_seconds": 30, "tip_seconds": 20},
    {"name": "L2", "from": "face", "to": "tip", "kmh": 12, "ready": 10,
      "loads": 2, "empty_kmh": 18, "load_seconds": 30, "tip_seconds": 20}
    `
  expect run_on(file_of(bay_layout(from_face: 150, to_tip: 100), loaders), ["--first", "L2"]) == 0
  expect Stdout.out.ends_with("""
    New plan: loaders may wait in bays

    Loader     From    Until  Movement
    L1      0:00:00  0:00:41  waits at face
            0:00:41  0:01:11  loads at face (1 of 2)
            0:01:11  0:01:26  waits at face
            0:01:26  0:02:11  drives face -> bay
            0:02:11  0:02:36  waits in bay, passed by L2
            0:02:36  0:03:06  drives bay -> tip
            0:03:06  0:03:26  tips at tip (1 of 2)
            0:03:26  0:03:46  drives tip -> bay
            0:03:46  0:04:21  waits in bay, passed by L2
            0:04:21  0:04:51  drives bay -> face
            0:04:51  0:05:21  loads at face (2 of 2)
            0:05:21  0:06:06  drives face -> bay
            0:06:06  0:06:36  drives bay -> tip
            0:06:36  0:06:56  tips at tip (2 of 2)
    L2      0:00:10  0:00:40  loads at face (1 of 2)
            0:00:40  0:01:25  drives face -> bay
            0:01:25  0:01:55  drives bay -> tip
            0:01:55  0:02:15  tips at tip (1 of 2)
            0:02:15  0:02:35  drives tip -> bay
            0:02:35  0:03:05  drives bay -> face
            0:03:05  0:03:35  loads at face (2 of 2)
            0:03:35  0:04:20  drives face -> bay
            0:04:20  0:04:50  drives bay -> tip
            0:04:50  0:05:10  tips at tip (2 of 2)

    Arrivals, with both plans replayed and found safe

    Loader  Old plan  New plan
    L1       0:06:19   0:06:56
    L2       0:07:35   0:05:10

    L2 arrives at 0:05:10, 0:02:25 sooner than the old plan's 0:07:35.
    The last load arrives at 0:06:56, 0:00:39 sooner than the old plan's 0:07:35.
    No plan on these routes does better with L2 first.

    """)
}

test "with --first and no branches, the old plan stands" {
  expect run_on(two_bays(), ["--first", "L2", "--branches", "0"]) == 0
  expect Stdout.out.ends_with("""
    New plan: loaders may wait in bays

    Loader     From    Until  Movement
    L1      0:00:00  0:00:30  drives face -> bay 1
            0:00:30  0:02:00  drives bay 1 -> bay 2
            0:02:00  0:02:45  drives bay 2 -> tip
    L2      0:00:20  0:02:46  waits at tip
            0:02:46  0:03:31  drives tip -> bay 2
            0:03:31  0:05:01  drives bay 2 -> bay 1
            0:05:01  0:05:31  drives bay 1 -> face

    Arrivals, with both plans replayed and found safe

    Loader  Old plan  New plan
    L1       0:02:45   0:02:45
    L2       0:05:31   0:05:31

    L2 arrives at 0:05:31, the same as in the old plan.
    The last load arrives at 0:05:31, the same as in the old plan.
    The search stopped at its limit. A higher --branches may find a better plan.

    """)
}

// Driving straight through, L2 would be in at 0:02:40, and L1 ten seconds after the old plan ends.
test "the named loader still waits if the plan would otherwise end later than the old one" {
  expect run_on(one_bay, ["--first", "L2"]) == 0
  expect Stdout.out.ends_with("""
    L2 arrives at 0:03:01, 0:02:00 sooner than the old plan's 0:05:01.
    The last load arrives at 0:03:01, 0:02:00 sooner than the old plan's 0:05:01.
    No plan on these routes does better with L2 first.

    """)
}

test "a named loader with nowhere to go arrives when it's ready" {
  expect run_on(one_bay.replace(`"to": "face"`, `"to": "tip"`), ["--first", "L2"]) == 0
  expect Stdout.out.contains("\nL2 arrives at 0:00:10, the same as in the old plan.\n")
}

test "a name that no loader has exits with 2, and is repeated" {
  name = each("L9", "l2", "L2 ", "L", "", "face", "lastare å")
  expect run_on(two_bays(), ["--first", name]) == 2
  expect complains("--first: no loader is named \"{name}\"")
}

// A script runs it with the default. 5:32:01 is L3's time with no waits.
test "in a real shift L3 can go first, and the shift still ends within nine hours" {
  expect run_on(real_shift, ["--first", "L3", "--branches", "2000"]) == 0
  [own, last, _] = Stdout.out.utf8_lossy().lines().last_items(3) else panic("a report is longer")
  expect own == "L3 arrives at 5:32:01, 16:30:36 sooner than the old plan's 22:02:37."
  expect last.starts_with("The last load arrives at 7:")
}

test "a parked loader keeps its rows, but isn't the last load" {
  (options, own, outlook) = each<(List<Text>, Text, Text)>(
    ([], "", "finishes sooner"),
    (
      ["--first", "L2"],
      "L2 arrives at 0:03:01, 0:02:00 sooner than the old plan's 0:05:01.\n",
      "does better with L2 first",
    ),
    (
      ["--first", "spare"],
      "spare arrives at 0:10:00, the same as in the old plan.\n",
      "does better with spare first",
    ),
  )
  spare = `{"name": "spare", "from": "tip", "to": "tip", "kmh": 9, "ready": 600}`
  expect run_on(file_of(bay_layout(), "{head_on}, {spare}"), options) == 0
  expect Stdout.out == """
    Old plan: each loader waits until its entire route is clear

    Loader     From    Until  Movement
    L1      0:00:00  0:01:30  drives face -> bay
            0:01:30  0:02:30  drives bay -> tip
    L2      0:00:10  0:02:31  waits at tip
            0:02:31  0:03:31  drives tip -> bay
            0:03:31  0:05:01  drives bay -> face
    spare   0:10:00  0:10:00  is already at tip

    New plan: loaders may wait in bays

    Loader     From    Until  Movement
    L1      0:00:00  0:01:30  drives face -> bay
            0:01:30  0:02:30  drives bay -> tip
    L2      0:00:10  0:01:10  drives tip -> bay
            0:01:10  0:01:31  waits in bay, passed by L1
            0:01:31  0:03:01  drives bay -> face
    spare   0:10:00  0:10:00  is already at tip

    Arrivals, with both plans replayed and found safe

    Loader  Old plan  New plan
    L1       0:02:30   0:02:30
    L2       0:05:01   0:03:01
    spare    0:10:00   0:10:00

    {own}The last load arrives at 0:03:01, 0:02:00 sooner than the old plan's 0:05:01.
    No plan on these routes {outlook}.

    """
}

test "a parked loader doesn't hide what a shift gains" {
  loaders = `
    {"name": "spare", "from": "face", "to": "face", "kmh": 9, "ready": 3600},
    {"name": "L1", "from": "face", "to": "tip", "kmh": 9,
      "empty_kmh": 14, "loads": 2, "load_seconds": 45, "tip_seconds": 20},
    {"name": "L2", "from": "face", "to": "tip", "kmh": 15, "ready": 40}
    `
  expect run_on(file_of(bay_layout(), loaders)) == 0
  expect Stdout.out.ends_with("""
    Loader  Old plan  New plan
    spare    1:00:00   1:00:00
    L1       0:12:56   0:11:00
    L2       0:02:40   0:06:06

    The last load arrives at 0:11:00, 0:01:56 sooner than the old plan's 0:12:56.
    No plan on these routes finishes sooner.

    """)
}

test "if every loader is parked, the last load arrives at once" {
  layout = `
    "stations": ["tip"],
    "sections": []
    `
  loaders = `
    {"name": "spare", "from": "tip", "to": "tip", "kmh": 9, "ready": 600}
    `
  expect run_on(file_of(layout, loaders)) == 0
  expect Stdout.out.ends_with("""
    spare    0:10:00   0:10:00

    The last load arrives at 0:00:00, the same as in the old plan.
    No plan on these routes finishes sooner.

    """)
}

// One tunnel with no bay, and a loader for each entry of `loads`.
fn one_tunnel(loads: [Int], load_seconds: Int, tip_seconds: Int) -> List<u8> {
  layout = `"stations": ["face", "tip"], "sections": [{"from": "face", "to": "tip", "metres": 300}]`
  loader = `
    {"name": "NAME", "from": "face", "to": "tip", "kmh": 9, "empty_kmh": 14,
      "loads": LOADS, "load_seconds": LOADING, "tip_seconds": TIPPING}
    `
  timed = loader.replace("LOADING", "{load_seconds}").replace("TIPPING", "{tip_seconds}")
  loaders = List.filled_by(loads.size, i => {
    timed.replace("NAME", "L{i + 1}").replace("LOADS", "{loads[i]}")
  })

  file_of(layout, loaders.join(", "))
}

// Reads a time from the report's closing lines. Those under ten hours sort as text does.
fn arrival_of(who: Str) -> Text {
  report = Stdout.out.utf8_lossy()
  (_, some(rest)) = report.cut_text("\n{who} arrives at ") else panic("the report says when")
  time = rest.cut(',').0
  expect time.size == "0:00:00".size
  time
}

test "right of way doesn't cost L1 the time that it has without it" {
  expect run_on(one_tunnel([40, 20], 90, 30), ["--first", "L1"]) == 0
  expect arrival_of("L1") <= "3:40:50"
}

// A script runs these with the default, and more branches never give a worse plan.
test "any of several equal loaders can gain hours, though the tunnel has no second to spare" {
  (count, load_seconds, tip_seconds, own, last) =
    each((6, 90, 30, "4:58:02", "9:54:05"), (4, 45, 20, "3:16:25", "6:35:48"))
  name = "L{each(1..=count)}"
  file = one_tunnel(List.filled(count, 30), load_seconds, tip_seconds)
  expect run_on(file, ["--first", name, "--branches", "20000"]) == 0
  expect arrival_of(name) <= own and arrival_of("The last load") == last
}
