import system { FakeLog, FakeStdout }

test "the demo prints its three tables" {
  var stdout = FakeStdout.new()
  code = with Console = edit stdout, Log = FakeLog.new() { main() }
  expect code == 0
  expect stdout.out.utf8_lossy() == """
    As ranges, at a cost of 8:
      1210-1219 south
      1200-1299 air
      1000-1999 north
      3000-3999 south
    As prefixes, at a cost of 8:
      121* south
      12** air
      1*** north
      3*** south
    The two have 0 differences.
    Owners:
      src/ui/pay.js billing
      src/db/ data
      src/ui/ web
    Without billing, src/ui/pay.js goes to web.

    """
}
