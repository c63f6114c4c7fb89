import random { Rng }
import ./layout { Layout, lay_out }
import ./partition { Frame, Rect }
import ./picture { Percent, Picture }
import ./tree { Tree, between_pages }

const spread = Frame { width: 2408, height: 800, gutter: 8, fold: 1204 }

// Picture 0 runs the whole width, and 1 and 2 face each other below it.
fn band_over_pages() -> Tree {
  Tree([Cut { cell: 0, direction: :horizontal }, Cut { ..between_pages, cell: 1 }], [0, 1, 2])
}

// The same, with picture 3 to the left of them all.
fn column_and_band_over_pages() -> Tree {
  cuts = [
    Cut { cell: 0, direction: :vertical },
    Cut { cell: 1, direction: :horizontal },
    Cut { ..between_pages, cell: 2 },
  ]

  Tree(cuts, [3, 0, 1, 2])
}

fn photo(width: Int, height: Int, max_crop_percent: Percent = 100) -> Picture {
  Picture { width, height, max_crop_percent, placing: :may_cross }
}

// Returns a picture that's within a fifth or so of that size, each way.
fn about(width: Int, height: Int, edit rng: Rng) -> Picture {
  photo(rng.between(width * 8 / 10, width * 12 / 10), height)
}

fn worst_loss(layout: Layout) -> F64 { layout.tiles.map(tile => tile.crop.lost()).max() else 0.0 }

// Returns what the picture loses, or 1 if that's beyond its limit.
fn loss(picture: Picture, width: Int, height: Int) -> F64 {
  crop = picture.crop_to(width, height)
  if picture.allows(crop) { crop.lost() } else { 1.0 }
}

// Tries every pixel for the cut below a band that begins at x.
fn least_loss_from(x: Int, pictures: [Picture]) -> F64 {
  var least = 1.0
  for top in 1..792 {
    facing = max(loss(pictures[1], 1200 - x, 792 - top), loss(pictures[2], 1200, 792 - top))
    least = min(least, max(loss(pictures[0], 2408 - x, top), facing))
  }

  least
}

test "a band over two pages is cut where the worst crop is least" (seed: Int) {
  var rng = random.new(seed)
  pictures = [about(2400, 400, edit rng), about(1200, 400, edit rng), about(1200, 400, edit rng)]
  layout = lay_out(band_over_pages(), pictures, spread) else panic("it fits")
  expect worst_loss(layout).is_near(least_loss_from(0, pictures), 0.002)
}

test "a column beside them is cut where the worst crop is least too" {
  var rng = random.new(each(0..12))
  pictures =
    [(1900, 400), (700, 400), (1200, 400), (500, 800)].map(((w, h)) => about(w, h, edit rng))
  layout = lay_out(column_and_band_over_pages(), pictures, spread) else panic("it fits")
  expect worst_loss(layout).is_near(least_loss_with_column(pictures), 0.003)
}

fn least_loss_with_column(pictures: [Picture]) -> F64 {
  var least = 1.0
  for width in 300..800 {
    least = min(least, max(loss(pictures[3], width, 800), least_loss_from(width + 8, pictures)))
  }

  least
}

test "bands share evenly what two facing pictures leave them, though those lose more" {
  stacked = Cut { cell: 0, direction: :horizontal }
  tree = Tree([stacked, Cut { ..stacked, cell: 1 }, Cut { ..between_pages, cell: 1 }], [0, 1, 3, 2])
  pictures = [photo(2408, 1050), photo(1200, 800), photo(1200, 1250), photo(2408, 2100)]
  layout = lay_out(tree, pictures, Frame { ..spread, height: 4016 }) else panic("it fits")
  expect layout.tiles.map(tile => tile.rect.height) == [1000, 1000, 1000, 2000]
}

test "one page's cuts aren't tied to the other's where nothing crosses" {
  pictures = List.filled(4, photo(1200, 396))
  on_spine = each(true, false)
  across = Cut { ..between_pages, on_spine }
  tree =
    Tree([Cut { cell: 0, direction: :horizontal }, across, Cut { ..across, cell: 1 }], [0, 1, 2, 3])
  expect lay_out(tree, pictures, spread) is none
}

test "a cut isn't moved to make up a crossing picture's fifth" {
  tree = Tree([Cut { cell: 0, direction: :vertical }], [0, 1])
  expect lay_out(tree, [photo(1504, 800), photo(896, 800)], spread) is none
  expect lay_out(tree, [photo(1505, 800), photo(895, 800)], spread) is some(layout)
    and layout.tiles[0].rect == Rect { x: 0, y: 0, width: 1505, height: 800 }
}
