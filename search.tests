const square = Picture { width: 1, height: 1 }

fn searched(pictures: [Picture], frame: Frame, steps: Int, seed: Int) -> Search {
  var search = Search(pictures, frame, seed, 3)
  for _ in 0..steps { search.step() }
  search
}

test "a search finds the one pattern that gives a large square four times the area of five others" {
  pictures = List.filled(5, square) + [Picture { ..square, importance: 4 }]
  search = searched(pictures, Frame { width: 300, height: 300 }, 3000, each(0..5))
  expect search.shortlist.best_score() == 1_000_000
}

test "a search turns a panorama's cut the only way that fits" {
  pictures = [square, Picture { width: 3, height: 1, importance: 3 }, square, square]
  search = searched(pictures, Frame { width: 300, height: 200 }, 500, each(0..5))
  expect search.shortlist.best_score() == 1_000_000
}

test "a search goes on when hardly any tree fits the frame" {
  search = searched(List.filled(12, square), Frame { width: 16, height: 11, gutter: 4 }, 2000, 1)
  expect search.shortlist.best_score() == 1_000_000
}

test "one picture has nothing to change" {
  search = searched([square], Frame { width: 10, height: 10, gutter: 3 }, 300, 1)
  expect search.shortlist.layouts.size == 1
}
