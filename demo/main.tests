import system { FakeDisk, FakeEnv, FakeLog, FakeStdout }

with Console = FakeStdout.new(),
  Log = FakeLog.new(),
  Fs, Disk, FileInfo, FileControl = FakeDisk.new()

test "it prints a label" with Env = FakeEnv { arguments: ["--size", "10", "L"] } {
  expect main() == 0
  expect Console.out.utf8_lossy() == "\n\n\n" + "--++\n".repeat(6) + "--@@%%%%**\n\n\n\n"
}

test "it saves a picture" with Env = FakeEnv { arguments: ["--out", "label.pgm", "OATS"] } {
  expect main() == 0
  expect Fs.files.get("label.pgm") == lettering.render("OATS", 16.0).to_pgm()
}
