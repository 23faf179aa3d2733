import system { FakeLog, FakeStdout }

test "the faulty routine is stopped at the edge of its tile" {
  var stdout = FakeStdout.new()
  code = with Console = edit stdout, Log = FakeLog.new() { main() }
  expect code == 0
  text = stdout.out.utf8_lossy()
  expect text.lines()[..3] == [
    "shrink: 1191 instructions, 12 fast loops",
    "border, line 6: instruction 2 tried to store 1 byte at column 24 of row 0, outside target 0",
    "|{"#".repeat(24)}{" ".repeat(24)}|",
  ]
}
