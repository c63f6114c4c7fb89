import random { Rng }
import ./partition { Direction }
import ./picture { Percent }
import ./tests/helpers { is_within_limit, least_limit, square }
import ./tree { Cut, random_cuts, three_pictures }

test "a frame of the tree's natural shape crops nothing" {
  pictures = [square, square, Picture { width: 2, height: 1 }]
  frame = Frame { width: 530, height: 210, gutter: 10 }
  layout = lay_out(three_pictures(), pictures, frame) else panic("the tree fits")

  expect layout.tiles.map(tile => tile.rect) == [
    Rect { x: 430, y: 0, width: 100, height: 100 },
    Rect { x: 430, y: 110, width: 100, height: 100 },
    Rect { x: 0, y: 0, width: 420, height: 210 },
  ]

  expect layout.tiles.all(tile => tile.crop.trim is :nothing)
}

test "a narrower frame crops every picture alike" {
  pictures = [square, square, Picture { width: 2, height: 1 }]
  frame = Frame { width: 478, height: 210, gutter: 10 }
  layout = lay_out(three_pictures(), pictures, frame) else panic("the tree fits")
  expect layout.tiles.all(tile => tile.crop.trim is :left_and_right and tile.crop.lost() == 0.1)
}

test "a tree fits just when each picture can have a pixel" {
  pictures = [square, Picture { width: 1, height: 5000 }, Picture { width: 5000, height: 1 }]
  (width, height) = (each(1..9), each(1..9))
  layout = lay_out(three_pictures(), pictures, Frame { width, height, gutter: 4 })
  expect (layout is not none) == (width >= 6 and height >= 6)
}

test "any tree of any pictures is laid out in a frame with room for them all in a line" (
  first: Picture,
  others: List<(Picture, u8, Direction)>,
  any_frame: Frame,
) {
  frame = Frame { ..any_frame, fold: none }
  pictures = [first] + others.map(other => other.0)
  cuts =
    List.filled_by(others.size, k => Cut { cell: others[k].1 % (k + 1), direction: others[k].2 })
  layout = lay_out(Tree(cuts, List.filled_by(pictures.size, i => i)), pictures, frame)

  line = pictures.size + cuts.size * frame.gutter
  if line <= min(frame.width, frame.height) { expect layout is not none }
}

test "a picture that may lose everything takes what its neighbor can't, however long the frame" {
  pictures = [
    Picture { width: 3, height: 2 },
    Picture { width: 16, height: 9, max_crop_percent: 100 },
  ]
  tree = Tree([Cut { cell: 0, direction: :horizontal }], [0, 1])
  frame = Frame { width: 17, height: each(100, 1291, 0x7fff_ffff) }
  layout = lay_out(tree, pictures, frame) else panic("the tree fits")
  expect layout.tiles[0].rect.height == 14 and layout.score >= 0
}

// A search would hide a slip on one side of a cut, by finding the mirror image.
test "one cut keeps both limits just when some pixel does, whichever picture is first" {
  direction = each(Direction.all)
  pictures = [
    Picture { width: 3, height: 4, max_crop_percent: each(0, 10, 50, 100) },
    Picture { width: 2, height: 1, max_crop_percent: each(0, 10, 50, 100) },
  ]

  tree = Tree([Cut { cell: 0, direction }], [0, 1])
  for room in 2..=40 {
    for across in 1..=24 {
      var is_possible = false
      for span in 1..room {
        if keeps_limit(pictures[0], direction, span, across)
            and keeps_limit(pictures[1], direction, room - span, across) {
          is_possible = true
        }
      }

      (width, height) = if direction is :vertical { (room + 1, across) } else { (across, room + 1) }
      layout = lay_out(tree, pictures, Frame { width, height, gutter: 1 }) else panic("it fits")
      expect (layout.score >= 0) == is_possible
    }
  }
}

fn keeps_limit(picture: Picture, direction: Direction, span: Int, across: Int) -> Bool {
  match direction {
    :vertical => is_within_limit(picture, span, across)
    :horizontal => is_within_limit(picture, across, span)
  }
}

// Between them, the two strict pictures need the first cut to leave a multiple of 12 pixels.
test "a cut suits all the uncroppable pictures that lie along it, on either side" {
  direction = each(Direction.all)
  side = each(0, 1)
  pictures = [(4, 3, 0), (30, 20, 0), (1, 1, 20), (1, 2, 20)].map(((span, across, limit)) => {
    (width, height) = if direction is :vertical { (span, across) } else { (across, span) }
    Picture { width, height, max_crop_percent: limit }
  })

  inner = Cut { cell: side, direction: direction.turned() }
  picture_in: List<Size> = if side == 0 { [0, 3, 1, 2] } else { [3, 0, 1, 2] }
  tree = Tree([Cut { cell: 0, direction }, inner, inner], picture_in)
  for span in 650..=720 {
    (width, height) = if direction is :vertical { (span, 750) } else { (750, span) }
    layout = lay_out(tree, pictures, Frame { width, height, gutter: 4 }) else panic("it fits")
    expect layout.score >= 0
  }
}

// Returns a picture that loses up to half of itself in the cell, and whose limit is a point above
// that, or else 100.
fn picture_for(cell: Rect, edit rng: Rng) -> Picture {
  lost = if rng.chance(0.3) { 0 } else { rng.between(1, 50) }
  max_crop_percent = if rng.chance(0.1) { 100 } else { lost + 1 }
  picture_losing(cell, lost, rng.chance(0.5), max_crop_percent)
}

// The cuts are made first, anywhere, and the pictures are chosen to suit them. So the limits are
// known to be possible without asking `lay_out`. Cells are large, so that rounding costs far less
// than the spare point.
test "a tree keeps to its limits if cuts made by hand do with a point to spare" (seed: Int) {
  var rng = random.new(seed)
  (tree, by_hand) = cut_by_hand(10_000, 1000, edit rng)

  var cell_of: List<Size> = List.filled_by(by_hand.cells.size, cell => cell)
  rng.shuffle(edit cell_of)
  var pictures = List<Picture>(), picture_in: List<Size> = List.filled(cell_of.size, 0)
  for i, cell in cell_of {
    pictures.push(picture_for(by_hand.cells[cell], edit rng))
    picture_in[cell] = i
  }

  layout = lay_out(Tree(tree.cuts, picture_in), pictures, by_hand.frame) else panic("the tree fits")
  expect layout.score >= 0
}

// Makes up to 30 cuts anywhere that leaves each cell at least `least` pixels a side. Picture i
// belongs in cell i.
fn cut_by_hand(least: Int, most_gutter: Int, edit rng: Rng) -> (Tree, Partition) {
  frame = Frame {
    width: rng.between(least, 50 * least),
    height: rng.between(least, 50 * least),
    gutter: rng.between(0, most_gutter),
  }

  var by_hand = Partition(frame), cuts = List<Cut>()
  for _ in 0..rng.below(30) {
    cut = Cut { cell: rng.below(by_hand.cells.size), direction: Direction.all[rng.below(2)] }
    room = by_hand.cells[cut.cell].span(cut.direction) - frame.gutter
    if room < 2 * least { continue }
    by_hand.cut(cut.cell, cut.direction, rng.between(least, room - least))
    cuts.push(cut)
  }

  (Tree(cuts, List.filled_by(cuts.size + 1, cell => cell)), by_hand)
}

// Returns a picture that loses exactly `lost` percent of its width, or its height, in the cell.
fn picture_losing(cell: Rect, lost: Percent, is_too_wide: Bool, limit: Percent) -> Picture {
  (across, down) = if is_too_wide { (100, 100 - lost) } else { (100 - lost, 100) }
  Picture { width: cell.width * across, height: cell.height * down, max_crop_percent: limit }
}

fn limit_from(least: Int, edit rng: Rng) -> Percent {
  match rng.below(3) {
    0 => least
    1 => 100
    else => rng.between(least, 100)
  }
}

test "cuts that crop evenly are found, whatever limits allow them and however small the tiles" (
  seed: Int,
  is_too_wide: Bool,
) {
  var rng = random.new(seed)
  (tree, by_hand) = cut_by_hand(10.pow(rng.below(5)), 10, edit rng)
  lost = rng.below(60)
  pictures =
    by_hand.cells.map(cell => picture_losing(cell, lost, is_too_wide, limit_from(lost, edit rng)))

  layout = lay_out(tree, pictures, by_hand.frame) else panic("the tree fits")
  expect layout.tiles.map(tile => tile.rect) == by_hand.cells
}

test "pictures stop at their limits, and the others share the rest evenly whatever theirs are" (
  seed: Int,
  is_too_wide: Bool,
) {
  var rng = random.new(seed)
  (tree, by_hand) = cut_by_hand(100_000, 10_000, edit rng)
  most_lost = rng.between(1, 60)

  // None stops at 0, since that needs a whole multiple of proportions that are very fine here.
  losses =
    by_hand.cells.map(_ => if rng.chance(0.3) { rng.between(1, most_lost) } else { most_lost })
  pictures = List.filled_by(losses.size, i => {
    limit = if losses[i] < most_lost { losses[i] } else { limit_from(most_lost + 1, edit rng) }
    picture_losing(by_hand.cells[i], losses[i], is_too_wide, limit)
  })

  layout = lay_out(tree, pictures, by_hand.frame) else panic("the tree fits")
  expect layout.score >= 0
  for i, tile in layout.tiles {
    expect (100.0 * tile.crop.lost()).is_near(F64(losses[i]), 0.25)
  }

  raised = pictures.map(picture => {
    if picture.max_crop_percent > most_lost {
      Picture { ..picture, max_crop_percent: 100 }
    } else {
      picture
    }
  })

  expect lay_out(tree, raised, by_hand.frame) == layout
}

// Small tiles are rounded by far more than a point, so some of these limits are only kept by luck.
test "limits that an even layout keeps leave its tiles alone" (seed: Int) {
  var rng = random.new(seed)
  (tree, by_hand) = cut_by_hand(10.pow(rng.below(3)), 10, edit rng)
  free = by_hand.cells.map(_ => {
    Picture { width: rng.between(1, 16), height: rng.between(1, 16), max_crop_percent: 100 }
  })

  even = lay_out(tree, free, by_hand.frame) else panic("the tree fits")
  limited = List.filled_by(free.size, i => {
    Picture { ..free[i], max_crop_percent: limit_from(least_limit(even.tiles[i]), edit rng) }
  })

  expect lay_out(tree, limited, by_hand.frame) == even
}

// Returns up to 8 photos with limits of all kinds, in a random tree.
fn random_page(edit rng: Rng) -> (Tree, List<Picture>) {
  cuts = random_cuts(7, edit rng)
  var pictures = List<Picture>()
  limits: List<Percent> = if rng.chance(0.3) { [20] } else { [0, 5, 20, 50, 100] }
  for _ in 0..=cuts.size {
    max_crop_percent = limits[rng.below(limits.size)]
    pictures.push(Picture { width: rng.between(2, 4), height: rng.between(2, 4), max_crop_percent })
  }

  (Tree(cuts, List.filled_by(pictures.size, i => i)), pictures)
}

test "where nothing crosses, each page is cut just as a frame of its own" (seed: Int) {
  var rng = random.new(seed)
  (left_tree, left) = random_page(edit rng)
  (right_tree, right) = random_page(edit rng)
  page = Frame { width: rng.between(100, 900), height: rng.between(100, 900), gutter: rng.below(9) }
  other = Frame { ..page, width: rng.between(100, 900) }
  beyond = page.width + page.gutter

  on_left = lay_out(left_tree, left, page) else panic("it fits")
  on_right = lay_out(right_tree, right, other) else panic("it fits")
  tree = Tree.facing(left_tree.cuts, right_tree.cuts, left.map(_ => true) + right.map(_ => false))
  frame = Frame { ..page, width: beyond + other.width, fold: page.width + page.gutter / 2 }
  expect lay_out(tree, left + right, frame)?.tiles
    == on_left.tiles + on_right.tiles.map(tile => {
      Tile { ..tile, rect: Rect { ..tile.rect, x: tile.rect.x + beyond } }
    })
}

// Cuts a spread into one or two crossing pictures and two facing blocks, with some columns beside
// them, and then cuts the blocks anywhere. Picture i belongs in cell i.
fn cut_spread_by_hand(columns: Int, edit rng: Rng) -> (Tree, Partition) {
  frame = Frame { width: 1_000_000, height: 600_000, gutter: 2 * rng.below(500), fold: 500_000 }
  var by_hand = Partition(frame), cuts = List<Cut>(), cell: Size = 0, crossing = List<Size>()
  for side in 0..columns {
    cuts.push(Cut { cell, direction: :vertical })
    left = rng.between(50_000, 200_000)
    by_hand.cut(cell, :vertical, if side == 0 { left } else { by_hand.cells[cell].width - left })
    cell = 1
  }

  for _ in 0..rng.between(1, 2) {
    cuts.push(Cut { cell, direction: :horizontal })
    by_hand.cut(cell, :horizontal, rng.between(50_000, 200_000))
    crossing.push(cell)
    cell = cuts.size
  }

  cuts.push(Cut { ..between_pages, cell })
  by_hand.cut(cell, :vertical, 500_000 - frame.gutter / 2 - by_hand.cells[cell].x)
  for _ in 0..rng.below(15) {
    cut = Cut { cell: rng.below(by_hand.cells.size), direction: Direction.all[rng.below(2)] }
    room = by_hand.cells[cut.cell].span(cut.direction) - frame.gutter
    if crossing.has(cut.cell) or room < 40_000 { continue }
    by_hand.cut(cut.cell, cut.direction, rng.between(20_000, room - 20_000))
    cuts.push(cut)
  }

  (Tree(cuts, List.filled_by(cuts.size + 1, i => i)), by_hand)
}

// The seeds are fixed, since the cut beside a column is only found by closing in on it.
test "a crossing tree keeps its limits if cuts made by hand do with a point to spare" {
  columns = each(0, 1)
  for seed in 0..200 {
    var rng = random.new(seed)
    (tree, by_hand) = cut_spread_by_hand(columns, edit rng)
    pictures =
      by_hand.cells.map(cell => Picture { ..picture_for(cell, edit rng), placing: :may_cross })
    expect lay_out(tree, pictures, by_hand.frame) is some(layout) and layout.score >= 0
  }
}

test "a crossing tree is cropped evenly if its cuts on the spine allow that" (
  seed: Int,
  is_too_wide: Bool,
) {
  var rng = random.new(seed)
  (tree, by_hand) = cut_spread_by_hand(rng.below(3), edit rng)
  lost = rng.below(40)
  pictures = by_hand.cells.map(cell => {
    Picture {
      ..picture_losing(cell, lost, is_too_wide, limit_from(lost + 1, edit rng)),
      placing: :may_cross,
    }
  })

  layout = lay_out(tree, pictures, by_hand.frame) else panic("the tree fits")
  expect layout.tiles.all(tile => (100.0 * tile.crop.lost()).is_near(F64(lost), 0.1))
}
