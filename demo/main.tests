import system { FakeLog, FakeStdout }

test "hours comes back at its saved commit, and then loses Otago too" {
  var stdout = FakeStdout.new()
  code = with Console = edit stdout, Log = FakeLog.new() { main() }
  expect code == 0
  expect stdout.out.utf8_lossy().lines().last_items(8).map(line => line.words().list().join(" "))
    == [
      "The power fails while hours is catching up, so it comes back where it was saved.",
      "hours, at commit 1 of 2",
      "Auckland 2 85 40 45",
      "Wellington 1 38 38 38",
      "Otago 1 30 30 30",
      "hours, at commit 2 of 2",
      "Auckland 2 85 40 45",
      "Wellington 2 68 30 38",
    ]
}
