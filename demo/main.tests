import system { FakeLog, FakeStdout }

test "the band that stops syncing is woken by its reminder"
    with Console = FakeStdout.new(), Log = FakeLog.new() {
  expect main() == 0
  lines = Console.out.utf8_lossy().lines().map(line => copy line)

  // The first two bands wake on different threads, so either may come first.
  expect lines[..2].sorted() == ["band 1 is at 120 steps", "band 2 is at 45 steps"]
  expect lines[2..] == [
    "0 awake",
    "band 1 is at 420 steps",
    "band 2 has been quiet since 45 steps",
    "closed with 1 reminder left",
  ]
}
