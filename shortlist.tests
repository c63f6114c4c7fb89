import ./partition { Rect }
import ./picture { Crop, Tile }

// No layout below comes near another by being flipped in this.
const frame = Frame { width: 1_000_000_000, height: 1000 }

// These layouts are alike if their widths are within about 2%.
fn layout_of(width: Int, score: Int) -> Layout {
  rect = Rect { x: width * 10_000, y: 0, width, height: 1 }
  tile = Tile { rect, crop: Crop { trim: :nothing, kept: 1, whole: 1 } }
  Layout { tiles: [tile], gutters: [], score }
}

// Takes and returns each layout's width and score.
fn kept_of(capacity: Count, offers: [(Int, Int)]) -> List<(Int, Int)> {
  var shortlist = Shortlist(frame, capacity, layout_of(offers[0].0, offers[0].1))
  for (width, score) in offers[1..] { shortlist.offer(layout_of(width, score)) }
  shortlist.layouts.map(layout => (layout.tiles[0].rect.width, layout.score))
}

test "the best few are kept, in order" {
  expect kept_of(3, [(100, 5), (200, -1), (300, 9), (400, 7), (500, 1)])
    == [(300, 9), (400, 7), (100, 5)]
}

test "a tie goes to the layout that came first" {
  expect kept_of(2, [(100, 5), (200, 5), (300, 5), (101, 5)]) == [(100, 5), (200, 5)]
}

test "of two that are alike, only the better is kept" {
  expect kept_of(3, [(100, 5), (101, 4)]) == [(100, 5)]
  expect kept_of(3, [(100, 5), (101, 6)]) == [(101, 6)]
}

test "a layout replaces all the worse ones that are like it" {
  expect kept_of(3, [(985, 5), (1015, 4), (200, 3), (1000, 6)]) == [(1000, 6), (200, 3)]
}
