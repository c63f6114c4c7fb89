// Checks the rules from a caller's side, by painting pixels and with none of the package's helpers.

import collage { Frame, Layout, Outcome, Picture, Rect, arrange, swap_pictures }
import ./helpers { is_clear_of_the_fold, is_within_limit, page, room_between }

type Side = Int where 1 <= it <= 40
type Small = Int where 1 <= it <= 5
type Steps = Int where 0 <= it <= 150

data SmallPicture {
  width: Small,
  height: Small,
  importance: Small,
  limit: collage.Percent,
  placing: collage.Placing,
}

fn pictures_of(smalls: [SmallPicture]) -> List<Picture> {
  smalls.map(small => Picture {
    width: small.width,
    height: small.height,
    importance: small.importance,
    max_crop_percent: small.limit,
    placing: small.placing,
  })
}

fn layouts_of(outcome: Outcome) -> List<Layout> {
  match outcome {
    :acceptable(layouts) => layouts
    :overcropped(closest) => [closest]
  }
}

fn expect_each_pixel_painted_once(layout: Layout, frame: Frame) {
  var coats = List.filled(frame.width * frame.height, 0)
  for rect in layout.tiles.map(tile => tile.rect) + layout.gutters.map(gutter => gutter.rect) {
    expect rect.x >= 0 and rect.x + rect.width <= frame.width
    for y in rect.y..rect.y + rect.height {
      for x in rect.x..rect.x + rect.width { coats[y * frame.width + x] += 1 }
    }
  }

  expect coats.all(count => count == 1)
}

// Once each tile takes in the gutter to its right and below, the tiles alone fill a frame that's
// one gutter larger. That fails if two gutters lie side by side, or if one runs along the frame's
// edge.
fn expect_one_gutter_between_neighbors(layout: Layout, frame: Frame) {
  gap = frame.gutter
  grown = layout.tiles.map(tile => {
    rect = Rect { ..tile.rect, width: tile.rect.width + gap, height: tile.rect.height + gap }
    collage.Tile { ..tile, rect }
  })

  larger = Frame { width: frame.width + gap, height: frame.height + gap }
  expect_each_pixel_painted_once(Layout { tiles: grown, gutters: [], score: 0 }, larger)
}

fn expect_honest_crops(outcome: Outcome, pictures: [Picture]) {
  for layout in layouts_of(outcome) {
    expect layout.tiles.size == pictures.size

    var are_all_within = true
    for i, tile in layout.tiles {
      if not is_within_limit(pictures[i], tile.rect.width, tile.rect.height) {
        are_all_within = false
      }

      window = tile.crop.centered()
      shown = window.width * F64(pictures[i].width) / (window.height * F64(pictures[i].height))
      expect (shown * F64(tile.rect.height) / F64(tile.rect.width)).is_near(1.0, 1e-9)
      expect window.width == 1.0 or window.height == 1.0
    }

    expect are_all_within == (outcome is :acceptable(_))
  }
}

// Works out the README's formula from the rectangles alone.
fn expect_honest_scores(outcome: Outcome, pictures: [Picture]) {
  for layout in layouts_of(outcome) {
    all_area = F64(layout.tiles.sum(tile => tile.rect.width * tile.rect.height))
    all_importance = F64(pictures.sum(picture => picture.importance))
    var cost = 0.0, excess = 0.0
    for i, picture in pictures {
      (width, height) = (F64(layout.tiles[i].rect.width), F64(layout.tiles[i].rect.height))
      stretch = width / height * F64(picture.height) / F64(picture.width)
      lost = 1.0 - min(stretch, 1.0 / stretch)
      weight = F64(picture.importance) / all_importance
      r = width * height / all_area / weight
      cost += weight * (r + 1.0 / r - 2.0 + 5.0 / 3.0 * lost)
      excess += max(100.0 * lost - F64(picture.max_crop_percent), 0.0)
    }

    exact = match outcome {
      :acceptable(_) => 1_000_000.0 / (1.0 + cost)
      :overcropped(_) => min(-10_000.0 * excess, -1.0)
    }

    expect F64(layout.score).is_near(exact, 0.501)
  }
}

test "small frames are covered exactly, or else have no room" (
  smalls: List<SmallPicture>,
  width: Side,
  height: Side,
  gutter: Small,
  seed: Int,
  budget: Steps,
) {
  pictures = pictures_of(smalls)
  frame = Frame { width, height, gutter: gutter - 1 }
  most = room_between(0, width, frame)
  if pictures.is_empty() {
    expect arrange(pictures, frame, seed, budget) fails :no_pictures
  } else if pictures.size > most {
    expect arrange(pictures, frame, seed, budget) fails :too_many_pictures(most)
  } else {
    outcome = arrange(pictures, frame, seed, budget)
    expect_honest_crops(outcome, pictures)
    expect_honest_scores(outcome, pictures)
    for layout in layouts_of(outcome) {
      expect_each_pixel_painted_once(layout, frame)
      expect_one_gutter_between_neighbors(layout, frame)
    }
  }
}

test "numbers of any size give honest crops, and areas that add up" (
  first: Picture,
  others: List<Picture>,
  any_frame: Frame,
  seed: Int,
  budget: Steps,
  count: collage.Count,
) {
  pictures = [first] + others
  frame = Frame { ..any_frame, fold: none }
  outcome = arrange(pictures, frame, seed, budget, count) catch :too_many_pictures(most) {
    expect most < pictures.size
    return
  }

  expect_honest_crops(outcome, pictures)
  for layout in layouts_of(outcome) {
    rects = layout.tiles.map(tile => tile.rect) + layout.gutters.map(gutter => gutter.rect)
    expect rects.sum(rect => rect.width * rect.height) == frame.width * frame.height

    // A doubled gutter, or one along the edge, would leave part of the larger frame uncovered.
    var grown_area: i128 = 0
    for tile in layout.tiles {
      grown_area += i128(tile.rect.width + frame.gutter) * i128(tile.rect.height + frame.gutter)
    }

    expect grown_area == i128(frame.width + frame.gutter) * i128(frame.height + frame.gutter)
  }
}

fn expect_clear_of_the_fold(layout: Layout, pictures: [Picture], frame: Frame, fold: Int) {
  for i, tile in layout.tiles {
    expect is_clear_of_the_fold(pictures[i], tile.rect, frame, fold)
  }
}

// refusals.tests checks that the refusals are right.
test "small spreads are covered exactly, and keep their pictures out of the fold" (
  smalls: List<SmallPicture>,
  left: Side,
  right: Side,
  height: Side,
  gutter: Small,
  seed: Int,
  budget: Steps,
) {
  pictures = pictures_of(smalls)
  frame = Frame { width: left + right, height, gutter: gutter - 1, fold: left }
  outcome = arrange(pictures, frame, seed, budget) catch _ { return }
  expect_honest_crops(outcome, pictures)
  expect_honest_scores(outcome, pictures)
  expect outcome.best_score() >= arrange(pictures, frame, seed, budget / 2).best_score()
  for layout in layouts_of(outcome) {
    expect_each_pixel_painted_once(layout, frame)
    expect_one_gutter_between_neighbors(layout, frame)
    expect_clear_of_the_fold(layout, pictures, frame, left)
  }
}

test "spreads of any size give honest crops, and keep their pictures out of the fold" (
  pictures: List<Picture>,
  any_frame: Frame,
  eighths: Small,
  seed: Int,
  budget: Steps,
) {
  fold = any_frame.width * eighths / 8
  frame = Frame { ..any_frame, gutter: any_frame.gutter % (1 + fold), fold }
  outcome = arrange(pictures, frame, seed, budget) catch _ { return }
  expect_honest_crops(outcome, pictures)
  for layout in layouts_of(outcome) { expect_clear_of_the_fold(layout, pictures, frame, fold) }
}

// Checks one swap against README.md's words, and returns what it gave, or none if it was refused.
fn checked_swap(before: Layout, pictures: [Picture], frame: Frame, a: Int, b: Int) -> Outcome? {
  var rects = before.tiles.map(tile => tile.rect)
  rects.swap(a, b)
  if frame.fold is some(fold) {
    for i, picture in pictures {
      if is_clear_of_the_fold(picture, rects[i], frame, fold) { continue }
      expect swap_pictures(before, pictures, frame, a, b) fails :against_placing(i)
      return none
    }
  }

  outcome = swap_pictures(before, pictures, frame, a, b)
  [after] = layouts_of(outcome) else panic("a swap gives one layout")
  expect after.tiles.map(tile => tile.rect) == rects and after.gutters == before.gutters
  for i, tile in after.tiles {
    expect tile == before.tiles[i] or (a != b and (i == a or i == b))
  }

  expect_honest_crops(outcome, pictures)
  expect swap_pictures(before, pictures, frame, b, a) == outcome
  expect layouts_of(swap_pictures(after, pictures, frame, a, b)) == [before]
  outcome
}

test "a run of swaps keeps the rules, and each can be undone" (
  smalls: List<SmallPicture>,
  left: Side,
  right: Side,
  height: Side,
  gutter: Small,
  has_fold: Bool,
  seed: Int,
  budget: Steps,
  swaps: [(u8, u8); 4],
) {
  pictures = pictures_of(smalls)
  fold: Int? = if has_fold { left } else { none }
  frame = Frame { width: left + right, height, gutter: gutter - 1, fold }
  found = arrange(pictures, frame, seed, budget) catch _ { return }
  for first in layouts_of(found) {
    var layout = first
    for (a, b) in swaps {
      outcome = checked_swap(
        layout,
        pictures,
        frame,
        Int(a) % pictures.size,
        Int(b) % pictures.size,
      ) else continue
      expect_honest_scores(outcome, pictures)
      layout = layouts_of(outcome)[0]
    }
  }
}

test "numbers of any size can be swapped, and swapped back" (
  pictures: List<Picture>,
  any_frame: Frame,
  has_fold: Bool,
  seed: Int,
  budget: Steps,
  a: Size,
  b: Size,
) {
  fold: Int? = if has_fold { any_frame.width / 2 } else { none }
  frame = Frame { ..any_frame, gutter: any_frame.gutter % (1 + any_frame.width / 8), fold }
  found = arrange(pictures, frame, seed, budget) catch _ { return }
  for layout in layouts_of(found) {
    _ = checked_swap(layout, pictures, frame, a % pictures.size, b % pictures.size)
  }
}

// The first is the most important.
fn holiday_photos(max_crop_percent: collage.Percent) -> List<Picture> {
  shapes = [(3, 2), (2, 3), (4, 3), (1, 1), (3, 4), (16, 9), (3, 2), (3, 1), (2, 3)]
  List.filled_by(shapes.size, i => {
    importance = if i == 0 { 5 } else { 1 }
    Picture { width: shapes[i].0, height: shapes[i].1, importance, max_crop_percent }
  })
}

test "a page of photos gets five layouts, each led by the important picture and lightly cropped" {
  outcome = arrange(holiday_photos(20), page, seed: each(0..3), budget: 5000)
  expect outcome is :acceptable(_) and layouts_of(outcome).size == 5
  expect_honest_crops(outcome, holiday_photos(20))
  expect_honest_scores(outcome, holiday_photos(20))

  for rank, layout in layouts_of(outcome) {
    // The shapes don't allow fair areas, so only the best layout is held to a wide lead.
    lead = if rank == 0 { 2 } else { 1 }
    areas = layout.tiles.map(tile => tile.rect.width * tile.rect.height)
    expect areas[1..].all(area => lead * area < areas[0])
    expect layout.tiles.all(tile => tile.crop.lost() < 0.1)
  }
}

test "the best score climbs with the budget, from overcropped to acceptable" {
  seed = each(0..3)
  budgets = [0, 1, 2, 3, 10, 30, 100, 404, 405, 406, 1000, 3000]
  scores = budgets.map(budget => arrange(holiday_photos(2), page, seed, budget).best_score())
  expect scores.is_sorted() and scores[0] < 0 and scores[scores.size - 1] > 0
}

test "a seed repeats its layouts, and another seed gives others" {
  outcome = arrange(holiday_photos(20), page, seed: 1, budget: 300)
  expect arrange(holiday_photos(20), page, seed: 1, budget: 300) == outcome
  expect arrange(holiday_photos(20), page, seed: 2, budget: 300) != outcome
}

test "a picture that may not be cropped keeps its exact proportions" {
  var pictures = holiday_photos(20)
  pictures[0].max_crop_percent = 0
  outcome = arrange(pictures, page, seed: each(0..3), budget: 2000)
  expect outcome is :acceptable(_)
  expect layouts_of(outcome).all(layout => layout.tiles[0].crop.trim is :nothing)
}

test "without a fold, placings change nothing" (placings: [collage.Placing; 9], seed: Int) {
  var placed = holiday_photos(20)
  for i, edit picture in placed { picture.placing = placings[i] }
  expect arrange(placed, page, seed, budget: 50) == arrange(holiday_photos(20), page, seed, 50)
}
