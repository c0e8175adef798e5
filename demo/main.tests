import system { FakeLog, FakeStdout }

test "the demo ends with its one conflict" {
  var stdout = FakeStdout.new()
  code = with Console = edit stdout, Log = FakeLog.new() { main() }
  expect code == 0
  expect stdout.out.ends_with("conflict at address 0: node 1 wrote 10, node 2 wrote 20\n")
}
