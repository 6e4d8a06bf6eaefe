// A file of tests that says `with main` runs the command on these.
import system { FakeDisk, FakeEnv, FakeLog, FakeStdout }

with Env = FakeEnv.new(),
  Fs, Disk = FakeDisk.new(),
  Log = FakeLog.new(),
  Stdout, Console = FakeStdout.new()
