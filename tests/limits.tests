// Checks that cuts land where the crop limits can be kept. What's possible is worked out here by
// trying every pixel, with none of the package's shapes or trees.

import collage { Frame, Picture, arrange }
import random
import ./helpers { is_within_limit }

// True if some straight cuts give each picture a tile within its limit.
fn can_keep_limits(pictures: [Picture], width: Int, height: Int, gutter: Int) -> Bool {
  if pictures is [only] { return is_within_limit(only, width, height) }

  // The bits of `choice` say which pictures go in the first part. The last one never does, since a
  // mirror image is no different.
  for choice in 1..1 << (pictures.size - 1) {
    var first = List<Picture>(), second = List<Picture>()
    for i, picture in pictures {
      if ((choice >> i) & 1) == 1 { first.push(picture) } else { second.push(picture) }
    }

    for left in 1..width - gutter {
      if can_keep_limits(first, left, height, gutter)
          and can_keep_limits(second, width - gutter - left, height, gutter) {
        return true
      }
    }

    for top in 1..height - gutter {
      if can_keep_limits(first, width, top, gutter)
          and can_keep_limits(second, width, height - gutter - top, gutter) {
        return true
      }
    }
  }

  false
}

fn expect_acceptable_if_possible(pictures: [Picture], frame: Frame, budget: collage.Budget = 50) {
  possible = can_keep_limits(pictures, frame.width, frame.height, frame.gutter)
  outcome = arrange(pictures, frame, seed: 1, budget: budget) catch :too_many_pictures(_) {
    expect not possible
    return
  }

  expect (outcome is :acceptable(_)) == possible
}

test "a cut isn't rounded past a limit that the next pixel would keep" {
  pictures = [
    Picture { width: 3, height: 4, max_crop_percent: 20 },
    Picture { width: 4, height: 3, max_crop_percent: 2 },
  ]

  frame = Frame { width: 597, height: 1448, gutter: 2 }
  expect arrange(pictures, frame, seed: 1, budget: 50) is :acceptable(_)
}

test "in every small frame, two pictures keep their limits just when some cut lets them" {
  pictures = [
    Picture { width: 3, height: 4, max_crop_percent: each(0, 2, 20, 100) },
    Picture { width: 16, height: 9, max_crop_percent: each(5, 50, 100) },
  ]

  gutter = each(0, 3)
  for width in 1..=20 {
    for height in 1..=20 {
      expect_acceptable_if_possible(pictures, Frame { width, height, gutter })
    }
  }
}

type Side = Int where 1 <= it <= 2000
type Gap = Int where 0 <= it <= 100

test "any two pictures keep their limits just when some cut lets them" (
  first: Picture,
  second: Picture,
  width: Side,
  height: Side,
  gutter: Gap,
) {
  expect_acceptable_if_possible([first, second], Frame { width, height, gutter })
}

const shapes = [(3, 2), (2, 3), (4, 3), (3, 4), (1, 1), (16, 9), (3, 1)]

// A cut doesn't foresee how the next one will round, so this allows two points more than needed.
test "three photos keep their limits wherever some cuts would keep stricter ones" {
  var rng = random.new(each(0..4)), possible = 0
  for _ in 0..10 {
    var strict = List<Picture>()
    for _ in 0..3 {
      (width, height) = shapes[rng.below(shapes.size)]
      strict.push(Picture { width, height, max_crop_percent: rng.below(30) })
    }

    frame = Frame { width: rng.between(300, 500), height: rng.between(300, 500), gutter: 4 }
    if not can_keep_limits(strict, frame.width, frame.height, frame.gutter) { continue }

    possible += 1
    pictures =
      strict.map(photo => Picture { ..photo, max_crop_percent: photo.max_crop_percent + 2 })
    expect arrange(pictures, frame, seed: 1, budget: 1000) is :acceptable(_)
  }

  expect possible >= 3
}

test "a picture that may not be cropped gets a column that it can fill in whole pixels" {
  pictures = [
    Picture { width: 16, height: 9, max_crop_percent: 0 },
    Picture { width: 1, height: 1 },
    Picture { width: 3, height: 4 },
  ]

  frame = Frame { width: 1200, height: 800, gutter: 8 }
  expect arrange(pictures, frame, seed: 1, budget: 1000) is :acceptable(_)
}

test "with one that may not be cropped, three photos keep their limits just when some cuts let them" {
  var rng = random.new(each(0..10))
  for _ in 0..20 {
    var pictures = List<Picture>()
    for i in 0..3 {
      (width, height) = shapes[rng.below(shapes.size)]
      scale = rng.between(1, 500)
      max_crop_percent = if i == 0 or rng.chance(0.2) { 0 } else { rng.between(1, 100) }
      pictures.push(Picture { width: scale * width, height: scale * height, max_crop_percent })
    }

    frame = Frame {
      width: rng.between(40, 120),
      height: rng.between(40, 120),
      gutter: rng.below(9),
    }

    expect_acceptable_if_possible(pictures, frame, budget: 500)
  }
}
