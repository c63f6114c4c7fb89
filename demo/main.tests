import system { FakeLog, FakeStdout }

test "the demo draws four layouts, each with every photo" {
  var stdout = FakeStdout.new()
  code = with Console = edit stdout, Log = FakeLog.new() { main() }
  svg = stdout.out.utf8_lossy()
  expect code == 0 and svg.count(">Score ") == 4
  expect photos.all(photo => svg.count(">{photo.name} (") == 4)
}
