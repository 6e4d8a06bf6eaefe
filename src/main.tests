import system { FakeDisk, FakeEnv, FakeLog, FakeStdout }

const one_bay: [u8] = embed "../examples/one-bay.json"

with Env = FakeEnv.new(),
  Fs, Disk = FakeDisk.new(),
  Log = FakeLog.new(),
  Stdout, Console = FakeStdout.new()

fn run_on(contents: [u8]) -> u8 {
  Fs.files["mine.json"] = contents
  Env.arguments = ["mine.json"]
  main()
}

fn complains(message: Str) -> Bool { Stdout.out == "" and Log.lines == ["who-waits: {message}"] }

test "the timetable is printed" {
  expect run_on(one_bay) == 0
  expect Stdout.out == """
    Loader     From    Until  Movement
    L1      0:00:00  0:01:30  drives face -> bay
            0:01:30  0:02:30  drives bay -> tip
    L2      0:00:10  0:02:31  waits at tip
            0:02:31  0:03:31  drives tip -> bay
            0:03:31  0:05:01  drives bay -> face

    """
}

test "a missing file exits with 2" {
  Env.arguments = ["mine.json"]
  expect main() == 2 and complains(`"mine.json": no such file or folder`)
}

test "a bad number exits with 2" {
  expect run_on(one_bay.replace("300", "0")) == 2
  expect complains(`mine.json: "sections[0].metres": must be at least 1`)
}

test "a mistake in the names exits with 2" {
  expect run_on(one_bay.replace("L2", "L1")) == 2
  expect complains("mine.json: two loaders are named L1")
}

test "a loader with no route exits with 1" {
  expect run_on(one_bay.replace(`"to": "tip", "metres"`, `"to": "face", "metres"`)) == 1
  expect complains("L1 has no route from face to tip")
}

test "an unsafe plan from the old module isn't printed" {
  OldDispatch.reserve_routes.answer_next([0, 10])
  expect run_on(one_bay) == 1
  expect complains(
    "the old plan failed its replay: two loaders are between face and bay at 0:01:10"
  )
}
