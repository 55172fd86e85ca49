import system { FakeLog, FakeStdout }

test "the demo tells its story" {
  var stdout = FakeStdout.new()
  code = with Console = edit stdout, Log = FakeLog.new() { main() }
  expect code == 0
  expect stdout.out.utf8_lossy()
      .lines()
      .filter(line => line.starts_with("    "))
      .map(line => line.trim())
    == [
      "sent out: 203.0.113.1:40000 > 198.51.100.7:53",
      "sent out: 203.0.113.1:40001 > 198.51.100.7:53",
      "sent to 10.0.0.2: 198.51.100.7:53 > 10.0.0.2:5000",
      "sent to 10.0.0.3: error about 10.0.0.3:5000 > 198.51.100.7:53",
      "refused: the packet isn't part of a conversation, and can't start one",
      "looped to 10.0.0.2: 203.0.113.1:40001 > 10.0.0.2:5000",
      "refused: every public port from first_port to last_port is held",
      "sent out: 203.0.113.1:40001 > 198.51.100.7:53",
    ]
}
