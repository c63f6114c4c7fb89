// Helpers for tests, which only use what a caller can.

import collage { Frame, Importance, Layout, Length, Percent, Picture, Placing, Rect, Tile, arrange }
import random { Rng }
import ./shapes { photo_shapes }

pub const square = Picture { width: 1, height: 1 }
pub const page = Frame { width: 1200, height: 800, gutter: 8 }
pub const spread = Frame { width: 2408, height: 800, gutter: 8, fold: 1204 }

// The pictures of README.md's first example.
pub const five: List<Picture> = [
  Picture { width: 6000, height: 4000, importance: 4 },
  Picture { width: 2, height: 3, max_crop_percent: 5 },
  Picture { width: 1, height: 1 },
  Picture { width: 16, height: 9 },
  Picture { width: 4, height: 3 },
]

// This has the defaults that a Picture has.
pub fn photo(
  width: Int,
  height: Int,
  placing: Placing = :either_page,
  importance: Importance = 1,
  limit: Percent = 20,
) -> Picture {
  Picture { width, height, importance, max_crop_percent: limit, placing }
}

// Returns a photo that may cross the fold.
pub fn crosser(width: Int, height: Int, limit: Percent = 20) -> Picture {
  photo(width, height, :may_cross, limit: limit)
}

// Returns photos of the six common shapes in turn.
pub fn photos_in_turn(count: Size) -> List<Picture> {
  List.filled_by(count, i => {
    (width, height) = photo_shapes[i % photo_shapes.size]
    photo(width, height)
  })
}

// Returns the width and height of a common photo, or of a panorama.
pub fn random_shape(edit rng: Rng) -> (Length, Length) {
  shapes = photo_shapes + [(3, 1)]
  shapes[rng.below(shapes.size)]
}

pub fn best_layout(pictures: [Picture], frame: Frame, seed: Int = 1) -> Layout {
  :acceptable(layouts) = arrange(pictures, frame, seed, 20_000) else panic("the limits can be kept")
  layouts[0]
}

pub fn rects(layout: Layout) -> List<Rect> { layout.tiles.map(tile => tile.rect) }

pub fn sizes(layout: Layout) -> List<(Int, Int)> {
  rects(layout).map(rect => (rect.width, rect.height))
}

// Scales the picture until it covers the rectangle, and asks whether enough of it shows.
pub fn is_within_limit(picture: Picture, width: Int, height: Int) -> Bool {
  a = i128(picture.width * height)
  b = i128(picture.height * width)
  100 * min(a, b) >= i128(100 - picture.max_crop_percent) * max(a, b)
}

// Returns the lowest limit that the tile's crop keeps.
pub fn least_limit(tile: Tile) -> Percent {
  (100 * (tile.crop.whole - tile.crop.kept)).ceil_div(tile.crop.whole)
}

// Counts the one-pixel pictures that fit in the frame between two values of x.
pub fn room_between(from: Int, to: Int, frame: Frame) -> Int {
  places_along(to - from, frame.gutter) * places_along(frame.height, frame.gutter)
}

fn places_along(side: Int, gutter: Int) -> Int {
  var places = 0
  for _ in 0..side by 1 + gutter { places += 1 }
  places
}

pub fn is_clear_of_the_fold(picture: Picture, rect: Rect, frame: Frame, fold: Int) -> Bool {
  spine = fold - frame.gutter / 2
  (left, right) = (rect.x, rect.x + rect.width)
  if right <= spine {
    picture.placing is not :right_page
  } else if left >= spine + frame.gutter {
    picture.placing is not :left_page
  } else {
    picture.placing is :may_cross and 5 * min(fold - left, right - fold) >= rect.width
  }
}
