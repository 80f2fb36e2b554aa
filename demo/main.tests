import system { FakeDisk, FakeLog, FakeStdin, FakeStdout }

fn printed_for(typed: Str) -> Text {
  var stdout = FakeStdout.new()
  code = with Console = edit stdout,
      Log = FakeLog.new(),
      Stdin = FakeStdin.new(typed),
      Fs, Disk, FileInfo, FileControl = FakeDisk.new() {
    main()
  }

  expect code == 0
  stdout.out.utf8_lossy()
}

test "an expert who accepts everything has no rules" {
  printed = printed_for("Y\n".repeat(50))
  expect printed.ends_with("(y/n)\nEliminated: 12 candidates\n")
}

test "an unclear answer is asked again, and leaving early reports what's open" {
  printed = printed_for("maybe\n")
  expect printed.count("(y/n)") == 2 and printed.contains("Not settled yet:")
}

test "refusing a single talk's hour shows a gap" {
  expect printed_for("n\nn\nn\n").contains("isn't in the pool:\n  keynote=")
}
