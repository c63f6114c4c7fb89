// Checks that cuts land where the crop limits can be kept. What's possible is worked out here by
// trying every pixel, with none of the package's shapes or trees.

import collage { Frame, Picture, Placing, Rect, arrange }
import random
import ./helpers { is_clear_of_the_fold, is_within_limit, random_shape }

// True if some straight cuts give each picture a tile within its limit.
fn can_keep_limits(pictures: [Picture], width: Int, height: Int, gutter: Int) -> Bool {
  if pictures is [only] { return is_within_limit(only, width, height) }

  // The bits of `choice` say which pictures go in the first part. The last one never does, since a
  // mirror image is no different.
  for choice in 1..1 << (pictures.size - 1) {
    var first = List<Picture>(), second = List<Picture>()
    for i, picture in pictures {
      if ((choice >> i) & 1) == 1 { first.push(picture) } else { second.push(picture) }
    }

    for left in 1..width - gutter {
      if can_keep_limits(first, left, height, gutter)
          and can_keep_limits(second, width - gutter - left, height, gutter) {
        return true
      }
    }

    for top in 1..height - gutter {
      if can_keep_limits(first, width, top, gutter)
          and can_keep_limits(second, width, height - gutter - top, gutter) {
        return true
      }
    }
  }

  false
}

fn expect_acceptable_if_possible(pictures: [Picture], frame: Frame, budget: collage.Budget = 50) {
  possible = can_keep_limits(pictures, frame.width, frame.height, frame.gutter)
  outcome = arrange(pictures, frame, seed: 1, budget: budget) catch :too_many_pictures(_) {
    expect not possible
    return
  }

  expect (outcome is :acceptable(_)) == possible
}

test "a cut isn't rounded past a limit that the next pixel would keep" {
  pictures = [
    Picture { width: 3, height: 4, max_crop_percent: 20 },
    Picture { width: 4, height: 3, max_crop_percent: 2 },
  ]

  frame = Frame { width: 597, height: 1448, gutter: 2 }
  expect arrange(pictures, frame, seed: 1, budget: 50) is :acceptable(_)
}

test "in every small frame, two pictures keep their limits just when some cut lets them" {
  pictures = [
    Picture { width: 3, height: 4, max_crop_percent: each(0, 2, 20, 100) },
    Picture { width: 16, height: 9, max_crop_percent: each(5, 50, 100) },
  ]

  gutter = each(0, 3)
  for width in 1..=20 {
    for height in 1..=20 {
      expect_acceptable_if_possible(pictures, Frame { width, height, gutter })
    }
  }
}

type Side = Int where 1 <= it <= 2000
type Gap = Int where 0 <= it <= 100

test "any two pictures keep their limits just when some cut lets them" (
  first: Picture,
  second: Picture,
  width: Side,
  height: Side,
  gutter: Gap,
) {
  expect_acceptable_if_possible([first, second], Frame { width, height, gutter })
}

// True if some cut of a spread, with either picture first, keeps their limits and placings.
fn can_cut_spread(pictures: [Picture; 2], frame: Frame, fold: Int) -> Bool {
  whole = Rect { x: 0, y: 0, width: frame.width, height: frame.height }
  var cuts = List<(Rect, Rect)>()
  for x in 1 + frame.gutter..frame.width {
    cuts.push(
      (Rect { ..whole, width: x - frame.gutter }, Rect { ..whole, x, width: frame.width - x })
    )
  }

  for y in 1 + frame.gutter..frame.height {
    cuts.push(
      (Rect { ..whole, height: y - frame.gutter }, Rect { ..whole, y, height: frame.height - y })
    )
  }

  cuts.any(((first, second)) => {
    [0, 1].any(i => {
      suits(pictures[i], first, frame, fold) and suits(pictures[1 - i], second, frame, fold)
    })
  })
}

fn suits(picture: Picture, rect: Rect, frame: Frame, fold: Int) -> Bool {
  is_within_limit(picture, rect.width, rect.height)
    and is_clear_of_the_fold(picture, rect, frame, fold)
}

// The pictures roughly suit a cut that leaves the first about a fifth on one side of the fold, or
// else any cut at all.
test "two pictures get an acceptable spread just when some cut keeps their limits and placings" (
  seed: Int,
  placings: [Placing; 2],
) {
  var rng = random.new(seed)
  side = if rng.chance(0.5) { 20 } else { 600 }
  (width, height) = (rng.between(4, 2 * side), rng.between(2, side))
  left = rng.between(1, width - 1)
  fold = [left / 5, left * 4 / 5, left * 4 / 5, rng.below(width)][rng.below(4)]
  frame = Frame { width, height, gutter: rng.below(side / 10) }

  var pictures = [Picture { width: left, height }, Picture { width: width - left, height }]
  for i, edit picture in pictures {
    picture.height = rng.between(height * 9 / 10, height * 11 / 10)
    picture.max_crop_percent = rng.between(0, if rng.chance(0.8) { 20 } else { 100 })
    picture.placing = if rng.chance(0.4) { :may_cross } else { placings[i] }
  }

  for at in [fold, width - fold] {
    spread = Frame { ..frame, fold: at }
    outcome = arrange(pictures, spread, seed, budget: 500) catch _ { continue }
    expect (outcome is :acceptable(_)) == can_cut_spread(pictures, spread, at)
  }
}

// A cut doesn't foresee how the next one will round, so this allows two points more than needed.
test "three photos keep their limits wherever some cuts would keep stricter ones" {
  var rng = random.new(each(0..4)), possible = 0
  for _ in 0..10 {
    var strict = List<Picture>()
    for _ in 0..3 {
      (width, height) = random_shape(edit rng)
      strict.push(Picture { width, height, max_crop_percent: rng.below(30) })
    }

    frame = Frame { width: rng.between(300, 500), height: rng.between(300, 500), gutter: 4 }
    if not can_keep_limits(strict, frame.width, frame.height, frame.gutter) { continue }

    possible += 1
    pictures =
      strict.map(photo => Picture { ..photo, max_crop_percent: photo.max_crop_percent + 2 })
    expect arrange(pictures, frame, seed: 1, budget: 1000) is :acceptable(_)
  }

  expect possible >= 3
}

test "a picture that may not be cropped gets a column that it can fill in whole pixels" {
  pictures = [
    Picture { width: 16, height: 9, max_crop_percent: 0 },
    Picture { width: 1, height: 1 },
    Picture { width: 3, height: 4 },
  ]

  frame = Frame { width: 1200, height: 800, gutter: 8 }
  expect arrange(pictures, frame, seed: 1, budget: 1000) is :acceptable(_)
}

test "with one that may not be cropped, three photos keep their limits just when some cuts let them" {
  var rng = random.new(each(0..10))
  for _ in 0..20 {
    var pictures = List<Picture>()
    for i in 0..3 {
      (width, height) = random_shape(edit rng)
      scale = rng.between(1, 500)
      max_crop_percent = if i == 0 or rng.chance(0.2) { 0 } else { rng.between(1, 100) }
      pictures.push(Picture { width: scale * width, height: scale * height, max_crop_percent })
    }

    frame = Frame {
      width: rng.between(40, 120),
      height: rng.between(40, 120),
      gutter: rng.below(9),
    }

    expect_acceptable_if_possible(pictures, frame, budget: 500)
  }
}
