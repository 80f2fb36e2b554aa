import system { FakeDisk, FakeLog, FakeStdin, FakeStdout }

fn printed_for(typed: Str) -> Text {
  var stdout = FakeStdout.new()
  code = with Console = edit stdout,
      Log = FakeLog.new(),
      Stdin = FakeStdin.new(typed),
      Fs, Disk, FileInfo, FileControl = FakeDisk.new() {
    main()
  }

  expect code == 0
  stdout.out.utf8_lossy()
}

test "an expert who accepts everything has no rules" {
  printed = printed_for("Y\n".repeat(50))
  expect printed.ends_with("take your answer back.\nEliminated: 12 candidates\n")
}

test "an unclear answer is asked again, and leaving early reports what's open" {
  printed = printed_for("maybe\n")
  expect printed.count("(y/n)") == 2 and printed.contains("Not settled yet:")
}

test "refusing a single talk's hour shows a gap" {
  expect printed_for("n\nn\nn\n").contains("isn't in the pool:\n  keynote=")
}

test "answers that are taken back leave no trace, down to the first" {
  printed = printed_for("n\nn\nu\nU\nundo\n" + "y\n".repeat(50))
  expect printed.count("Took back your answer about keynote=") == 2
  expect printed.count("There's no answer to take back.") == 1
  expect printed.ends_with("take your answer back.\nEliminated: 12 candidates\n")
}

test "taking back an answer keeps the ones before it" {
  expect printed_for("n\nn\nn\ny\nu\n").contains("isn't in the pool:\n  keynote=")
}

test "the answer that ends the interview can be taken back" {
  question_count = printed_for("y\n".repeat(50)).count("(y/n)")
  printed = printed_for("y\n".repeat(question_count) + "u\n")
  expect printed.count("(y/n)") == question_count + 1 and printed.contains("Not settled yet:")
}
