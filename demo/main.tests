import system { FakeLog, FakeStdout }

test "the report gives the odds, each response with its ties, and the gain" {
  var stdout = FakeStdout.new()
  code = with Console = edit stdout, Log = FakeLog.new() { main() }
  expect code == 0
  expect stdout.out.utf8_lossy() == """
    Odds to announce:
      check fruit  3/11 (about 0.273)
      check fish   1/3 (about 0.333)
      check toys   13/33 (about 0.394)

    Predicted responses:
      household name  comply
      wholesaler      comply          tied with cheat on fish
      fly-by-night    cheat on fruit  tied with cheat on toys

    Expected payoff, against the best fixed choice:
      these odds         -24/11 (about -2.182)
      always check toys  -54
      gain               570/11 (about 51.818)

    Checking each kind equally often would bring -9.

    """
}
