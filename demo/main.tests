import system { FakeLog, FakeStdout }

test "visitors who appear in several shards are counted once" {
  var stdout = FakeStdout.new()
  code = with Console = edit stdout, Log = FakeLog.new() { main() }
  expect code == 0

  (_, estimate) = stdout.out.utf8_lossy().cut_text("in all: about ")
  expect estimate?.trim().to_int() is some(n) and 96_000 < n < 104_000
}
