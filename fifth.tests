// Checks the cuts that move to give a crossing picture its fifth.

import random
import ./tests/helpers { crosser, least_limit }
import ./tree { random_cuts }

// Round numbers and no gutter make its fifths easy to work out.
const round_spread = Frame { width: 2000, height: 1000, fold: 1000 }
const beside = Cut { cell: 0, direction: :vertical }
const stacked = Cut { cell: 0, direction: :horizontal }

// Picture i goes in cell i.
fn laid_out(cuts: [Cut], pictures: [Picture], frame: Frame = round_spread) -> Layout? {
  lay_out(Tree(cuts, List.filled_by(pictures.size, i => i)), pictures, frame)
}

fn widths(layout: Layout?) -> List<Int>? { (try layout).tiles.map(tile => tile.rect.width) }

test "a cut moves just far enough, from either side and even from within the spine" {
  frame = Frame { width: 2408, height: 800, gutter: 8, fold: 1204 }
  width = each(1201, 1204, 1400, 1504, 1505, 1506)
  (wide, narrow) = (crosser(width, 800, 30), crosser(2400 - width, 800, 30))
  given = max(width, 1505)
  expect widths(laid_out([beside], [wide, narrow], frame)) == [given, 2400 - given]
  expect widths(laid_out([beside], [narrow, wide], frame)) == [2400 - given, given]
}

test "a picture is narrowed if its fifth lies between the fold and the frame's edge" {
  (wide, narrow) = (crosser(1100, 1000), crosser(900, 1000))
  expect widths(laid_out([beside], [wide, narrow], Frame { ..round_spread, fold: 200 }))
    == [1000, 1000]
  expect widths(laid_out([beside], [narrow, wide], Frame { ..round_spread, fold: 1800 }))
    == [1000, 1000]
}

test "no cut moves for a picture that may not cross, or past a limit" {
  (wide, narrow) = (crosser(1200, 1000), crosser(800, 1000))
  expect widths(laid_out([beside], [wide, narrow])) == [1250, 750]
  expect laid_out([beside], [Picture { ..wide, placing: :either_page }, narrow]) is none
  expect laid_out([beside], [Picture { ..wide, max_crop_percent: 3 }, narrow]) is none
  expect laid_out([beside], [wide, Picture { ..narrow, max_crop_percent: 6 }]) is none
}

test "a tree in which nothing crosses is turned down unless its first cut is on the spine" {
  halves = [crosser(1000, 1000), crosser(1000, 1000)]
  expect laid_out([beside], halves) is none
  expect widths(laid_out([between_pages], halves)) == [1000, 1000]
}

test "of the two cuts beside a picture, the later one moves" {
  (left, middle, right) = (crosser(600, 1000), crosser(480, 1000), crosser(920, 1000))
  expect widths(laid_out([beside, Cut { ..beside, cell: 1 }], [left, middle, right]))
    == [600, 500, 900]
  expect widths(laid_out([beside, beside], [left, right, middle])) == [680, 920, 400]
}

test "pictures in two rows each get their fifth" {
  pictures = [crosser(1200, 500), crosser(850, 500), crosser(800, 500), crosser(1150, 500)]
  expect widths(laid_out([stacked, beside, Cut { ..beside, cell: 1 }], pictures))
    == [1250, 750, 750, 1250]
}

test "a column gives a band its fifth, and the band still shares its cropping with the pages" {
  cuts = [stacked, Cut { ..between_pages, cell: 1 }]
  inside = [crosser(1200, 500, 50), crosser(200, 500, 50), crosser(1000, 500, 50)]
  alone =
    laid_out(cuts, inside, Frame { ..round_spread, width: 1250, fold: 250 }) else panic("it fits")

  shifted = cuts.map(cut => Cut { ..cut, cell: cut.cell + 1 })
  layout = laid_out([beside] + shifted, [crosser(800, 1000)] + inside[..]) else panic("it fits")
  expect layout.tiles[1..] == moved_right(alone, 750)
}

fn moved_right(layout: Layout, distance: Int) -> List<Tile> {
  layout.tiles.map(tile => Tile { ..tile, rect: Rect { ..tile.rect, x: tile.rect.x + distance } })
}

test "the pictures beyond a cut that moves are cut just as a frame of their own" (seed: Int) {
  var rng = random.new(seed), pictures = List<Picture>()
  cuts = random_cuts(5, edit rng)
  for _ in 0..=cuts.size {
    limit = if rng.chance(0.3) { rng.between(5, 50) } else { 100 }
    pictures.push(crosser(rng.between(1, 3), rng.between(2, 4), limit))
  }

  all_cuts = [beside] + cuts.map(cut => Cut { ..cut, cell: cut.cell + 1 })
  all = [crosser(2, 1, 100)] + pictures
  frame = Frame { width: 3000, height: 1000, gutter: rng.below(9) }
  plain = laid_out(all_cuts, all, frame) else panic("it fits")

  // This fold leaves the first picture about a sixth beyond it.
  fold = plain.tiles[0].rect.width * 5 / 6
  beyond = (5 * fold).ceil_div(4) + frame.gutter
  width = Length.of(3000 - beyond) else return
  layout = laid_out(all_cuts, all, Frame { ..frame, fold })
  match laid_out(cuts, pictures, Frame { ..frame, width }) {
    some(alone) if alone.score >= 0 =>
      expect layout is some(moved) and moved.tiles[1..] == moved_right(alone, beyond)
    else => expect layout is none
  }
}

test "limits that even cropping keeps before and after a move leave its tiles alone" (seed: Int) {
  var rng = random.new(seed), free = List<Picture>()
  cuts = random_cuts(5, edit rng)
  for _ in 0..=cuts.size {
    free.push(crosser(rng.between(2, 4), rng.between(2, 4), 100))
  }

  before = laid_out(cuts, free, Frame { ..round_spread, fold: none }) else panic("it fits")
  after = laid_out(cuts, free) else return
  limited = List.filled_by(free.size, i => {
    max_crop_percent = max(least_limit(before.tiles[i]), least_limit(after.tiles[i]))
    Picture { ..free[i], max_crop_percent }
  })

  expect laid_out(cuts, limited) == after
}

// Cropped evenly, the middle picture lacks its fifth and the last one loses 10%.
test "a cut doesn't move if a limit has given the picture its fifth already" {
  cuts = [beside, Cut { ..beside, cell: 1 }]
  (left, middle) = (crosser(1000, 1000), crosser(600, 1000))
  expect widths(laid_out(cuts, [left, middle, crosser(622, 1000, 4)])) == [877, 525, 598]
  expect widths(laid_out(cuts, [left, middle, crosser(622, 1000, each(11, 100))]))
    == [900, 500, 600]
}

test "a cut moves once, and not at all within a side of another that moves" {
  // Cuts 1 and 2 divide the two rows, and cut 3 is within a side of cut 1.
  tree =
    Tree([stacked, beside, Cut { ..beside, cell: 1 }, Cut { ..beside, cell: 2 }], [0, 1, 2, 3, 4])
  moves = [(3, 10), (2, 20), (1, 30), (2, 40)].map(((cut, x)) => Move { cut, x })
  expect outermost(moves, tree) == [moves[2], moves[1]]
  expect outermost(moves[..1], tree) == moves[..1]
}
