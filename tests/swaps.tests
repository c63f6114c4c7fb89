// Checks what comes of swapping two pictures, and which swaps are refused.

import collage { Frame, Layout, Outcome, Picture, Rect, SwapProblem, arrange, swap_pictures }
import ./helpers { best_layout, five, page, sizes, spread }

const wide = Frame { ..spread, fold: none }

const pair: List<Picture> = [Picture { width: 16, height: 9 }, Picture { width: 4, height: 3 }]

fn acceptable(outcome: Outcome) -> Layout {
  :acceptable([only]) = outcome else panic("one acceptable layout")
  only
}

fn overcropped(outcome: Outcome) -> Layout {
  :overcropped(only) = outcome else panic("an overcropped layout")
  only
}

// True if the crop takes exactly `lost / of` of the picture from those edges.
fn loses(tile: collage.Tile, lost: Int, of: Int, trim: collage.Trim) -> Bool {
  tile.crop.trim == trim and (tile.crop.whole - tile.crop.kept) * of == lost * tile.crop.whole
}

test "an important picture gives up its large tile, and the score falls" {
  photo = Picture { width: 3, height: 2 }
  pictures = [Picture { ..photo, importance: 4 }, photo, photo]
  frame = Frame { width: 1816, height: 804, gutter: 8 }
  best = best_layout(pictures, frame)
  expect sizes(best) == [(1209, 804), (599, 398), (599, 398)] and best.score == 995_328

  after = acceptable(swap_pictures(best, pictures, frame, 0, 1))
  expect after.tiles[0].rect == best.tiles[1].rect
    and loses(after.tiles[0], 2, 599, :top_and_bottom)
  expect after.tiles[1].rect == best.tiles[0].rect
    and loses(after.tiles[1], 1, 403, :top_and_bottom)
  expect after.tiles[2] == best.tiles[2] and after.gutters == best.gutters
  expect after.score == 342_869
  expect acceptable(swap_pictures(best, pictures, frame, 1, 2)).score == 995_328
}

test "a swap may crop a picture right to its limit, and no further" {
  var pictures: List<Picture> = [Picture { width: 1, height: 1 }, Picture { width: 5, height: 4 }]
  frame = Frame { width: 1808, height: 800, gutter: 8 }
  best = best_layout(pictures, frame)
  expect sizes(best) == [(800, 800), (1000, 800)] and best.score == 987_654

  after = acceptable(swap_pictures(best, pictures, frame, 0, 1))
  expect loses(after.tiles[0], 1, 5, :top_and_bottom)
    and loses(after.tiles[1], 1, 5, :left_and_right)
  expect after.score == 743_034

  // The limit that counts is the one that the swap is given, whichever the search had.
  pictures[0].max_crop_percent = 19
  for before in [best, best_layout(pictures, frame)] {
    expect overcropped(swap_pictures(before, pictures, frame, 0, 1)).score == -10_000
  }

  expect overcropped(swap_pictures(after, pictures, frame, 1, 1)).score == -10_000
}

test "an overcropped swap can be swapped back" {
  best = best_layout(pair, wide)
  expect sizes(best) == [(1371, 800), (1029, 800)] and best.score == 925_783

  after = overcropped(swap_pictures(best, pair, wide, 0, 1))
  expect after.score == -98_463
  expect acceptable(swap_pictures(after, pair, wide, 0, 1)) == best
}

test "two pictures change pages" {
  best = best_layout(pair, spread)
  expect sizes(best) == [(1200, 800), (1200, 800)] and best.score == 817_795

  after = acceptable(swap_pictures(best, pair, spread, 0, 1))
  expect after.tiles[0].rect == best.tiles[1].rect and after.tiles[1].rect == best.tiles[0].rect
  expect after.score == 817_795
}

test "the positions may come in either order, or be the same" {
  best = best_layout(five, page)
  expect best.score == 891_580
  expect acceptable(swap_pictures(best, five, page, 0, 4)).score == 330_710
  expect swap_pictures(best, five, page, 4, 0) == swap_pictures(best, five, page, 0, 4)
  expect overcropped(swap_pictures(best, five, page, 0, 3)).score == -8247
  expect acceptable(swap_pictures(best, five, page, 2, 2)) == best
}

test "a position that isn't in the list is refused" {
  best = best_layout(five, page)
  expect swap_pictures(best, five, page, 0, 5) fails :no_such_position(5)
  expect swap_pictures(best, five, page, -1, 2) fails :no_such_position(-1)
  expect swap_pictures(best, five, page, 5, 5) fails :no_such_position(5)
  expect swap_pictures(best, five, page, Int.max_value(), 6) fails :no_such_position(6)
  expect swap_pictures(
    Layout { tiles: [], gutters: [], score: 0 },
    [],
    page,
    0,
    0,
  ) fails :no_such_position(0)
}

test "a layout with more or fewer tiles than pictures is refused" {
  best = best_layout(five, page)
  expect swap_pictures(best, five[..4], page, 0, 1) fails :wrong_tile_count(5, 4)
  expect swap_pictures(best, five + pair, page, 0, each(1, 6, 7)) fails :wrong_tile_count(5, 7)
}

test "a layout is refused with a picture of another shape, even one that stays put" {
  var pictures = copy five
  pictures[2] = Picture { width: 10, height: 1 }
  expect swap_pictures(
    best_layout(five, page),
    pictures,
    page,
    0,
    each(0..5),
  ) fails :mismatched_tile(2)
}

test "a layout is refused with another width, height or gutter" {
  other = each(
    Frame { ..page, width: 2400, height: 1600 },
    Frame { ..page, width: 1201 },
    Frame { ..page, height: 801 },
    Frame { ..page, gutter: 0 },
    Frame { ..page, gutter: 7 },
    Frame { ..page, gutter: 30 },
  )

  expect swap_pictures(best_layout(five, page), five, other, 0, 4) fails :wrong_frame
}

test "a lone picture suits any gutter, but only its own width and height" {
  lone: List<Picture> = [Picture { width: 3, height: 2 }]
  best = best_layout(lone, page)
  expect acceptable(swap_pictures(best, lone, Frame { ..page, gutter: 30 }, 0, 0)) == best
  expect swap_pictures(best, lone, Frame { ..page, width: 1201 }, 0, 0) fails :wrong_frame
}

test "a mismatched tile is named before a wrong frame, and that before a placing" {
  narrower = Frame { ..page, width: 1199 }
  expect swap_pictures(best_layout(five, page), five, narrower, 0, 4) fails :mismatched_tile(_)

  pictures = placed(pair, [:left_page, :right_page])
  taller = Frame { ..spread, height: 801 }
  expect swap_pictures(best_layout(pictures, spread), pictures, taller, 0, 1) fails :wrong_frame
}

test "a picture is refused with its proportions in other numbers" {
  var pictures = copy five
  pictures[0] = Picture { ..five[0], width: 3, height: 2 }
  expect swap_pictures(best_layout(five, page), pictures, page, 0, 4) fails :mismatched_tile(0)
}

test "a tile that's empty or outside the frame is refused" {
  var edited = best_layout(pair, wide)
  rect = edited.tiles[1].rect
  edited.tiles[1].rect = each(
    Rect { ..rect, width: 0 },
    Rect { ..rect, height: Int.min_value() },
    Rect { ..rect, width: Int.max_value() },
    Rect { ..rect, x: Int.max_value() },
    Rect { ..rect, x: -1 },
    Rect { ..rect, x: 2409 - rect.width },
    Rect { ..rect, y: -1 },
    Rect { ..rect, y: 1 },
  )

  expect swap_pictures(edited, pair, wide, 0, each(0, 1)) fails :mismatched_tile(1)
}

fn placed(pictures: [Picture], placings: [collage.Placing]) -> List<Picture> {
  List.filled_by(pictures.size, i => Picture { ..pictures[i], placing: placings[i] })
}

test "a picture isn't swapped off the page that it names" {
  (placings, refused) = each(
    ([collage.Placing.left_page, :either_page], 0),
    ([collage.Placing.may_cross, :right_page], 1),
    ([collage.Placing.right_page, :left_page], 0),
  )

  pictures = placed(pair, placings)
  best = best_layout(pictures, spread)
  expect swap_pictures(best, pictures, spread, 0, 1) fails :against_placing(refused)
  expect swap_pictures(best, pictures, spread, 1, 0) fails :against_placing(refused)
  expect acceptable(swap_pictures(best, pictures, spread, refused, refused)) == best
}

test "two pictures that name the same page can be swapped on it" {
  shapes = [(3, 4), (2, 3), (3, 2)].map(((width, height)) => Picture { width, height })
  pictures = placed(shapes, [:left_page, :left_page, :right_page])
  best = best_layout(pictures, spread)
  expect acceptable(swap_pictures(best, pictures, spread, 0, 1)).tiles[0].rect == best.tiles[1].rect
}

test "only a picture that may cross is swapped onto the fold" {
  panorama = Picture { width: 2, height: 1, importance: 2, placing: :may_cross }
  square = Picture { width: 1, height: 1, placing: each(collage.Placing.all) }
  pictures = [panorama, square]
  best = best_layout(pictures, spread)
  expect sizes(best) == [(1600, 800), (800, 800)]
  if square.placing is :may_cross {
    expect sizes(overcropped(swap_pictures(best, pictures, spread, 0, 1))) == sizes(best).reversed()
  } else {
    expect swap_pictures(best, pictures, spread, 0, 1) fails :against_placing(1)
  }
}

test "without a fold, placings don't stop a swap" {
  pictures = placed(pair, [:left_page, :right_page])
  expect overcropped(swap_pictures(best_layout(pictures, wide), pictures, wide, 0, 1)).score
    == -98_463
}

test "a layout that was made without the fold is refused if a tile lies in it" {
  expect swap_pictures(best_layout(pair, wide), pair, spread, 1, 1) fails :mismatched_tile(0)
}

test "a refusal says why" {
  expect "{SwapProblem.wrong_tile_count(5, 1)}" == "the layout has 5 tiles for 1 picture"
  expect "{SwapProblem.no_such_position(-1)}" == "there's no picture at position -1"
  expect "{SwapProblem.mismatched_tile(2)}" == "tile 2 wasn't made for its picture in this frame"
  expect "{SwapProblem.wrong_frame}" == "the layout was made for another width, height or gutter"
  expect "{SwapProblem.against_placing(0)}" == "picture 0 would lie where its placing doesn't allow"
}

const uneven_spread = Frame { ..wide, fold: 1604 }

const square_and_panorama: List<Picture> = [
  Picture { width: 1, height: 1 },
  Picture { width: 2, height: 1 },
]

test "a swap turns an overcropped grid into the layout that a search finds" {
  grid = overcropped(arrange(square_and_panorama, uneven_spread, seed: 1, budget: 0))
  expect grid.tiles.map(tile => (tile.rect.x, tile.rect.width)) == [(0, 1600), (1608, 800)]
  expect grid.score == -600_000

  after = acceptable(swap_pictures(grid, square_and_panorama, uneven_spread, 0, 1))
  expect after.tiles.all(tile => tile.crop.trim is :nothing) and after.score == 888_889
  expect after == best_layout(square_and_panorama, uneven_spread)
}

test "the same position twice scores a layout by the importances that the swap is given" {
  best = best_layout(square_and_panorama, uneven_spread)
  var pictures = copy square_and_panorama
  pictures[1].importance = 2
  after = acceptable(swap_pictures(best, pictures, uneven_spread, 1, 1))
  expect after.tiles == best.tiles and after.score == 1_000_000
}

test "a swap goes by the fold that it's given, and not by the one that the search had" {
  pictures = placed(pair, [:left_page, :right_page])
  best = best_layout(pictures, spread)
  expect swap_pictures(best, pictures, spread, 0, 1) fails :against_placing(0)
  expect acceptable(swap_pictures(best, pictures, wide, 0, 1)).score == 817_795

  shifted = Frame { ..spread, fold: 1205 }
  expect swap_pictures(best, pictures, shifted, 0, 1) fails :mismatched_tile(1)
}
