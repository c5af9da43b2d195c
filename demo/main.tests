import system { FakeLog, FakeStdout }

test "the jobs follow the uplink down, hold while it's silent, and end up slowed by the disk" {
  var stdout = FakeStdout.new()
  code = with Console = edit stdout, Log = FakeLog.new() { main() }
  expect code == 0

  output = stdout.out.utf8_lossy()
  expect output.count("backup gets    14.0 MB/s, bottleneck: uplink") == 2
  expect output.count("(stale)") == 1
  expect output.lines().last_items(3) == [
    "  backup gets    80.0 MB/s, bottleneck: disk",
    "  scrub  gets    40.0 MB/s, bottleneck: disk",
    "  sync   gets    50.0 MB/s, bottleneck: none",
  ]
}
