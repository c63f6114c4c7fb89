import system { FakeLog, FakeStdout }

test "the demo draws four pages and a spread with its fold, each with every photo" {
  var stdout = FakeStdout.new()
  code = with Console = edit stdout, Log = FakeLog.new() { main() }
  svg = stdout.out.utf8_lossy()
  expect code == 0 and svg.count(">Score ") == 5
  expect photos.all(photo => svg.count(">{photo.name} (") == 5)
  expect svg.count(`<line x1="960" y1="1320" x2="960"`) == 1 and svg.count(">Fold<") == 1
}
