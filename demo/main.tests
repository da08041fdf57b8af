import system { FakeLog, FakeStdout }

test "the demo spells its word, and finds what the shuffler can't do" {
  var stdout = FakeStdout.new()
  code = with Console = edit stdout, Log = FakeLog.new() { main() }
  expect code == 0
  expect stdout.out.utf8_lossy().lines() == [
    "The carousel has 720 arrangements.",
    "  LISTEN to SILENT: turn swap turn swap turn turn swap turn swap turn' swap (cost 32)",
    "  BANANA to NN????: turn turn turn swap turn (cost 9)",
    "  back from turn turn swap: swap turn' turn' (cost 9)",
    "The shuffler has 24 arrangements.",
    "  A2345678 to 8765432A: in in in (cost 3)",
    "  A2345678 to 2A345678: no moves do that",
  ]
}
