import random { Rng }
import ./layout { Layout, lay_out }
import ./partition { Frame }
import ./picture { Percent, Picture }
import ./tests/helpers { crosser, is_within_limit, least_limit, spread }
import ./tree { Tree, between_pages }

// Picture 0 runs the whole width, and 1 and 2 face each other below it.
fn band_over_pages() -> Tree {
  Tree([Cut { cell: 0, direction: :horizontal }, Cut { ..between_pages, cell: 1 }], [0, 1, 2])
}

// The same, with picture 3 to the left of them all.
fn column_and_band_over_pages() -> Tree {
  cuts = [
    Cut { cell: 0, direction: :vertical },
    Cut { cell: 1, direction: :horizontal },
    Cut { ..between_pages, cell: 2 },
  ]

  Tree(cuts, [3, 0, 1, 2])
}

// Returns a picture that's within a fifth or so of that size, each way.
fn about(width: Int, height: Int, edit rng: Rng) -> Picture {
  crosser(rng.between(width * 8 / 10, width * 12 / 10), height, 100)
}

fn worst_loss(layout: Layout) -> F64 { layout.tiles.map(tile => tile.crop.lost()).max() else 0.0 }

// Returns what the picture loses, or 1 if that's beyond its limit.
fn loss(picture: Picture, width: Int, height: Int) -> F64 {
  crop = picture.crop_to(width, height)
  if picture.allows(crop) { crop.lost() } else { 1.0 }
}

// Tries every pixel for the cut below a band that begins at x.
fn least_loss_from(x: Int, pictures: [Picture]) -> F64 {
  var least = 1.0
  for top in 1..792 {
    facing = max(loss(pictures[1], 1200 - x, 792 - top), loss(pictures[2], 1200, 792 - top))
    least = min(least, max(loss(pictures[0], 2408 - x, top), facing))
  }

  least
}

test "a band over two pages is cut where the worst crop is least" (seed: Int) {
  var rng = random.new(seed)
  pictures = [about(2400, 400, edit rng), about(1200, 400, edit rng), about(1200, 400, edit rng)]
  layout = lay_out(band_over_pages(), pictures, spread) else panic("it fits")
  expect worst_loss(layout).is_near(least_loss_from(0, pictures), 0.002)
}

test "a column beside them is cut where the worst crop is least too" {
  var rng = random.new(each(0..12))
  pictures =
    [(1900, 400), (700, 400), (1200, 400), (500, 800)].map(((w, h)) => about(w, h, edit rng))
  layout = lay_out(column_and_band_over_pages(), pictures, spread) else panic("it fits")
  expect worst_loss(layout).is_near(least_loss_with_column(pictures), 0.003)
}

fn least_loss_with_column(pictures: [Picture]) -> F64 {
  var least = 1.0
  for width in 300..800 {
    least = min(least, max(loss(pictures[3], width, 800), least_loss_from(width + 8, pictures)))
  }

  least
}

test "bands share evenly what two facing pictures leave them, though those lose more" {
  stacked = Cut { cell: 0, direction: :horizontal }
  tree = Tree([stacked, Cut { ..stacked, cell: 1 }, Cut { ..between_pages, cell: 1 }], [0, 1, 3, 2])
  pictures = [
    crosser(2408, 1050, 100),
    crosser(1200, 800, 100),
    crosser(1200, 1250, 100),
    crosser(2408, 2100, 100),
  ]
  layout = lay_out(tree, pictures, Frame { ..spread, height: 4016 }) else panic("it fits")
  expect layout.tiles.map(tile => tile.rect.height) == [1000, 1000, 1000, 2000]
}

test "one page's cuts aren't tied to the other's where nothing crosses" {
  pictures = List.filled(4, crosser(1200, 396, 100))
  on_spine = each(true, false)
  across = Cut { ..between_pages, on_spine }
  tree =
    Tree([Cut { cell: 0, direction: :horizontal }, across, Cut { ..across, cell: 1 }], [0, 1, 2, 3])
  expect lay_out(tree, pictures, spread) is none
}

fn limited(pictures: [Picture], edit rng: Rng) -> List<Picture> {
  limits: [Percent; 5] = [3, 8, 15, 30, 100]
  pictures.map(picture => Picture { ..picture, max_crop_percent: limits[rng.below(5)] })
}

test "a band's cut keeps the limits just when some pixel does, and then the worst crop is least" (
  seed: Int,
) {
  var rng = random.new(seed)
  free = [about(2400, 400, edit rng), about(1200, 400, edit rng), about(1200, 400, edit rng)]
  pictures = limited(free, edit rng)
  layout = lay_out(band_over_pages(), pictures, spread) else panic("it fits")
  least = least_loss_from(0, pictures)
  expect (layout.score >= 0) == (least < 1.0)
  if least < 1.0 { expect worst_loss(layout).is_near(least, 0.003) }
}

// Returns the heights at which each of the pictures keeps its limit, if it's that wide.
fn heights_within_limits(pictures: [Picture], width: Int) -> List<Int> {
  heights = List.filled_by(4 * width, i => i + 1)
  heights.filter(height => pictures.all(picture => is_within_limit(picture, width, height)))
}

test "a band's cut keeps the limits in just the frames that have a pixel for it" (
  seed: Int,
  are_limits_equal: Bool,
) {
  var rng = random.new(seed)
  (page, gutter, common) = (rng.between(5, 300), rng.below(10), rng.between(0, 40))
  pictures = [(2400, 800), (1200, 900), (1200, 1000)].map(((width, height)) => {
    max_crop_percent = if are_limits_equal { common } else { rng.between(0, 40) }
    Picture { ..about(width, height, edit rng), max_crop_percent }
  })

  width = 2 * page + gutter
  above = heights_within_limits(pictures[..1], width)
  below = heights_within_limits(pictures[1..], page)
  if above.is_empty() or below.is_empty() { return }

  // Near each end of this range, there's only a pixel or two to choose from.
  least = above[0] + gutter + below[0]
  most = least + above.size - 1 + below.size - 1
  for height in [least - 1, least, least + 1, most - 1, most, most + 1] {
    frame = Frame { width, height, gutter, fold: page + gutter / 2 }
    is_acceptable =
      lay_out(band_over_pages(), pictures, frame) is some(layout) and layout.score >= 0
    expect is_acceptable == (least <= height <= most)
  }
}

test "a column's cut keeps the limits if some pixels would keep them a point stricter" {
  var rng = random.new(each(0..40))
  free = [(1900, 400), (700, 400), (1200, 400), (500, 800)].map(((w, h)) => about(w, h, edit rng))
  strict = limited(free, edit rng)
  least = least_loss_with_column(strict)
  if least == 1.0 { return }

  pictures =
    strict.map(one => Picture { ..one, max_crop_percent: min(one.max_crop_percent + 1, 100) })
  layout = lay_out(column_and_band_over_pages(), pictures, spread) else panic("it fits")
  expect layout.score >= 0 and worst_loss(layout) <= least + 0.003
}

test "where one of a page's pictures stops at its limit, the band shares the rest with the other" {
  cuts = band_over_pages().cuts + [Cut { cell: 1, direction: :vertical }]
  pictures = [
    crosser(2408, 440, 100),
    crosser(596, 440, 2),
    crosser(1200, 440, 100),
    crosser(596, 440, each(20, 100)),
  ]
  layout = lay_out(Tree(cuts, [0, 1, 2, 3]), pictures, spread) else panic("it fits")
  losses = layout.tiles.map(tile => tile.crop.lost())
  expect layout.score >= 0 and losses[1] > 0.015 and losses[0].is_near(losses[3], 0.005)
}

test "a band is cut to suit a picture that may not be cropped" {
  cuts = band_over_pages().cuts + [Cut { cell: 1, direction: :vertical }]
  pictures = [crosser(6, 1, 100), crosser(16, 9, 0), crosser(3, 1, 100), crosser(4, 3, 100)]
  frame = Frame { ..spread, height: each(780..820) }
  expect lay_out(Tree(cuts, [0, 1, 2, 3]), pictures, frame) is some(layout) and layout.score >= 0
}

test "limits that a spread's even layout keeps leave its tiles alone" (seed: Int) {
  var rng = random.new(seed)
  free = [(1900, 400), (700, 400), (1200, 400), (500, 800)].map(((w, h)) => about(w, h, edit rng))
  even = lay_out(column_and_band_over_pages(), free, spread) else panic("it fits")
  pictures = List.filled_by(free.size, i => {
    needed = least_limit(even.tiles[i])
    Picture { ..free[i], max_crop_percent: if rng.chance(0.5) { needed } else { 100 } }
  })

  expect lay_out(column_and_band_over_pages(), pictures, spread) == even
}
