// Checks the layouts that a search finds for two-page spreads.

import collage { Frame, Gutter, Layout, Picture, Placing, Rect, arrange }
import ./helpers { best_layout, photo, photos_in_turn, rects, sizes, spread }

const left_page = Rect { x: 0, y: 0, width: 1200, height: 800 }
const right_page = Rect { x: 1208, y: 0, width: 1200, height: 800 }

fn closest_layout(pictures: [Picture], frame: Frame) -> Layout {
  :overcropped(closest) = arrange(pictures, frame, 1, 20_000) else panic("the limits can't be kept")
  closest
}

test "two photos each fill a page" {
  best = best_layout([photo(16, 9, :left_page), photo(4, 3)], spread)
  expect rects(best) == [left_page, right_page] and best.score == 817_795
  expect best.gutters.map(gutter => gutter.rect) == [Rect { x: 1200, y: 0, width: 8, height: 800 }]
}

test "an odd gutter has its extra pixel to the right of the fold" {
  best = best_layout([photo(16, 9, :left_page), photo(4, 3)], Frame { ..spread, gutter: 9 })
  expect rects(best) == [left_page, Rect { ..right_page, x: 1209, width: 1199 }]
  expect best.score == 818_208
}

test "a crop limit gives way before the fold does" {
  closest = closest_layout([photo(16, 9, :left_page, limit: 10), photo(4, 3)], spread)
  expect rects(closest) == [left_page, right_page] and closest.score == -56_250
}

test "without a fold, two photos share the frame though both name the left page" {
  pictures = [photo(16, 9, :left_page), photo(4, 3, each(Placing.all))]
  best = best_layout(pictures, Frame { ..spread, fold: none })
  expect sizes(best) == [(1371, 800), (1029, 800)] and best.score == 925_783
}

test "an important photo gets the page that it names to itself" {
  best = best_layout([photo(3, 2, :right_page, importance: 2), photo(3, 4), photo(2, 3)], spread)
  expect rects(best)[0] == right_page and sizes(best)[1..] == [(631, 800), (561, 800)]
  expect best.score == 958_988
}

test "a panorama that may not cross is overcropped on its page" {
  closest = closest_layout([photo(2, 1, importance: 2), photo(1, 1, :left_page)], spread)
  expect rects(closest) == [right_page, left_page] and closest.score == -183_333
}

test "a panorama that may cross runs over the fold, beside a square" {
  best = best_layout([photo(2, 1, :may_cross, importance: 2), photo(1, 1, :left_page)], spread)
  expect rects(best) == [
    Rect { x: 808, y: 0, width: 1600, height: 800 },
    Rect { x: 0, y: 0, width: 800, height: 800 },
  ]
  expect best.score == 1_000_000
}

test "a photo that would cross by a sliver is widened to its fifth" {
  pictures = [photo(16, 9, :may_cross), photo(5, 4)]
  expect sizes(best_layout(pictures, Frame { ..spread, fold: none }))[0] == (1409, 800)

  best = best_layout(pictures, spread)
  expect sizes(best) == [(1505, 800), (895, 800)] and best.score == 831_672
}

const tall_spread = Frame { width: 2400, height: 1600, gutter: 8, fold: 1200 }

test "a square gets just its fifth, with any limit that allows that" {
  best = best_layout([photo(1, 1, :may_cross, limit: each(7, 20, 100)), photo(2, 3)], tall_spread)
  expect sizes(best) == [(1500, 1600), (892, 1600)] and best.score == 795_158
  expect best.tiles.map(tile => tile.crop.lost()) == [0.0625, 0.16375]
}

test "a square that has its fifth at its limit stays there" {
  best = best_layout([photo(1, 1, :may_cross, limit: 5), photo(2, 3)], tall_spread)
  expect sizes(best) == [(1520, 1600), (872, 1600)] and best.score == 785_576
}

test "a cut doesn't move for a fifth if that would break a limit" {
  (square, portrait, score) = each((3, 20, -9687), (20, 16, -52_500))
  pictures = [photo(1, 1, :may_cross, limit: square), photo(2, 3, limit: portrait)]
  expect closest_layout(pictures, tall_spread).score == score
}

test "a square gets its fifth from a column of two" {
  best = best_layout([photo(1, 1, :may_cross), photo(3, 2), photo(1, 1)], tall_spread)
  expect sizes(best)[0] == (1500, 1600) and best.score >= 650_000
  expect rects(best)[1..].all(rect => rect.width == 892)
}

test "a photo gets its fifth in a band, whether or not its neighbor's limit is reached" {
  square = photo(1, 1, limit: each(5, 20))
  pictures = [photo(3, 2, :may_cross), photo(3, 2), square, photo(16, 9)]
  expect best_layout(pictures, Frame { ..tall_spread, height: 1500 }).score >= 800_000
}

test "four photos face each other beside a panorama that runs the whole width" {
  others = [photo(3, 2), photo(3, 2), photo(16, 9), photo(4, 3)]
  best =
    best_layout([photo(6, 1, :may_cross, importance: 4)] + others[..], spread, seed: each(1..=5))
  row = rects(best)[1..]
  expect rects(best)[0].width == 2408 and best.score >= 950_000
  expect row.all(rect => rect.y == row[0].y and rect.height == row[0].height)
  expect row.count(rect => rect.x + rect.width <= 1200) == 2
  expect row.count(rect => rect.x >= 1208) == 2
}

test "a band is cut at the one height that keeps limits that are all equal" {
  pictures = [photo(3, 1, :may_cross), photo(4, 3), photo(1, 1)]
  best = best_layout(pictures, Frame { ..spread, height: 1611 })
  expect sizes(best) == [(2408, 643), (1200, 960), (1200, 960)] and best.score == 783_751
}

// Returns a picture that's perfect at that size.
fn made_for(width: Int, height: Int, placing: Placing) -> Picture {
  photo(width, height, placing, importance: width * height)
}

test "two pictures cross in one layout, and two more face each other" {
  pictures = [
    made_for(2408, 200, :may_cross),
    made_for(1600, 300, :may_cross),
    made_for(800, 300, :right_page),
    made_for(1200, 284, :either_page),
    made_for(1200, 284, :either_page),
  ]

  expect best_layout(pictures, spread, seed: each(1..=5)).score == 1_000_000
}

test "a portrait stands beside a crossing picture and the two that face each other" {
  pictures = [
    made_for(500, 800, :left_page),
    made_for(1900, 400, :may_cross),
    made_for(692, 392, :either_page),
    made_for(1200, 392, :either_page),
  ]

  expect best_layout(pictures, spread, seed: each(1..=5)).score == 1_000_000
}

test "twelve photos are divided between the pages far better than by hand" {
  var pictures = photos_in_turn(12)
  pictures[0].importance = 4
  frame = Frame { width: 7200, height: 3600, gutter: 30, fold: 3600 }
  expect arrange(pictures, frame, seed: each(1..=5), budget: 20_000) is :acceptable(layouts)
    and layouts.size == 5
    and layouts[0].score >= 870_000
}

test "a large panorama crosses among many photos, though the budget is small for them" {
  pictures = [photo(6, 1, :may_cross, importance: 30)] + photos_in_turn(60)
  frame = Frame { width: 7200, height: 3600, gutter: 30, fold: 3600 }
  expect arrange(pictures, frame, seed: each(1..=3), budget: 4000) is :acceptable(layouts)
    and layouts[0].tiles[0].rect.width > 3600
}

test "two squares that meet on a fold with no gutter have one layout, and a gutter of no width" {
  frame = Frame { width: 200, height: 100, fold: 100 }
  outcome = arrange([photo(1, 1, :right_page), photo(1, 1)], frame, seed: 1, budget: 20_000)
  :acceptable([only]) = outcome else panic("one acceptable layout")
  expect only.score == 1_000_000 and rects(only).map(rect => rect.x) == [100, 0]
  expect only.gutters
    == [Gutter { direction: :vertical, rect: Rect { x: 100, y: 0, width: 0, height: 100 } }]
}

test "a lone square that may cross fills the spread, though it's overcropped there" {
  closest = closest_layout([photo(1, 1, :may_cross)], spread)
  expect rects(closest) == [Rect { x: 0, y: 0, width: 2408, height: 800 }]
  expect closest.tiles[0].crop.trim is :top_and_bottom and closest.score == -467_774
}

// This is one of README.md's known limits, and not a rule.
test "raising a limit loses a layout in which a second cut would have to move for a fifth" {
  var pictures = [photo(4, 3, :may_cross), photo(1, 1, limit: 10), photo(3, 2), photo(3, 2)]
  strict = best_layout(pictures, tall_spread)
  expect sizes(strict) == [(1500, 902), (892, 902), (1196, 690), (1196, 690)]
  expect strict.score == 801_333

  pictures[1].max_crop_percent = 20
  loose = best_layout(pictures, tall_spread)
  column = rects(loose)[1..]
  expect sizes(loose)[0] == (1815, 1600) and loose.score == 361_166
  expect column.all(rect => rect.x == column[0].x and rect.width == 2400 - 1815 - 8)
}
