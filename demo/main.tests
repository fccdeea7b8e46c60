import system { FakeLog, FakeStdout }

test "it passes over the glitch while tracking, and catches the kick during a slew" {
  var stdout = FakeStdout.new()
  code = with Console = edit stdout, Log = FakeLog.new() { main() }
  printed = stdout.out.utf8_lossy()
  expect code == 0

  // That's the last of tick 130,502's four accesses, after 27 commands.
  expect printed.contains("Fired on access 522,038:")
  expect printed.contains("> 522,038  write  0x40000310  0x0000e000")

  // The fetch that follows it is left out.
  expect printed.contains("0x0000e000\n  522,040  read   0x40000104")
  expect printed.contains("refused: out of comparators")
}
