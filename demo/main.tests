import system { FakeLog, FakeStdout }

test "only the sauna's window goes over, and a warning comes first" {
  var stdout = FakeStdout.new()
  code = with Console = edit stdout, Log = FakeLog.new() { main() }
  expect code == 0
  text = stdout.out.utf8_lossy()
  lines = text.lines()
  totals = lines.filter_map(line => (try line.cut_text("used ").1).cut(' ').0.to_int())
  expect totals.map(used => used > 2000) == [false, false, false, false, false, true, false, false]
  expect lines.filter(line => line.contains("warning"))
    == ["18:15:20  warning: the cap can't be met: the window will use 2085 at best"]
}
