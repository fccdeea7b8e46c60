import system { FakeLog, FakeStdout }

test "it passes over the glitch while tracking, and catches the kick during a slew" {
  var stdout = FakeStdout.new()
  code = with Console = edit stdout, Log = FakeLog.new() { main() }
  printed = stdout.out.utf8_lossy()
  expect code == 0

  // That's the last of tick 130,502's four accesses, after 27 commands.
  expect printed.contains("Fired on access 522,038:")
  expect printed.contains("> write  0x40000310  0x0000e000")
  expect printed.contains("refused: out of comparators")
}
