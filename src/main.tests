// The command's options, input and output. Its reports and refusals are tested in cases/, by topic,
// with the helpers here.
import ./cases/files { one_bay }

with main

// Runs the command on this mine file, and returns its exit code.
pub fn run_on(file: [u8], options: List<Text> = []) -> u8 {
  Fs.files["mine.json"] = file
  Env.arguments = options + ["mine.json"]
  main()
}

// Says whether the command printed this message, and nothing else.
pub fn complains(message: Str) -> Bool {
  Stdout.out == "" and Log.lines == ["who-waits: {message}"]
}

test "a missing file exits with 2" {
  Env.arguments = ["mine.json"]
  expect main() == 2 and complains(`"mine.json": no such file or folder`)
}

test "a bad option exits with 2" {
  option = each("--branches=-1", "--branches=many", "--twigs=1")
  expect run_on(one_bay, [option]) == 2 and Stdout.out == "" and Log.lines.size == 1
}

test "lost output exits with 3" {
  Stdout.write_unbuffered.answer_next(:failed(:full))
  expect run_on(one_bay) == 3
  expect complains(`the output is incomplete: "standard output": the disk is full`)
}
