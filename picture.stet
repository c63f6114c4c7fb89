// Pictures, and what each loses when it fills a rectangle.

import ./partition { Length, Rect }

// Only the ratios matter: a picture of importance 3 should get three times the area of one of 1.
pub type Importance = Int where it >= 1
pub type Percent = Int where 0 <= it <= 100

// Where a picture may go in a spread. One that may cross the fold may also lie on either page.
pub type Placing = either_page | left_page | right_page | may_cross

// A search only goes by the proportions, so 3 by 2 gets the same rectangles as 6000 by 4000. But a
// crop is in the picture's own numbers, so a swap has to be given the ones that the search had.
pub data Picture {
  width: Length,
  height: Length,
  importance: Importance = 1,

  // The most of the picture's area that may be cropped away.
  max_crop_percent: Percent = 20,

  // This is ignored in a frame that has no fold.
  placing: Placing = :either_page,
}

// The edges that a picture is trimmed at.
pub type Trim = nothing | left_and_right | top_and_bottom

// A picture keeps exactly `kept / whole` of its trimmed side, and so of its area.
pub data Crop { trim: Trim, kept: Int, whole: Int } where 1 <= kept <= whole

// Where one picture goes, and the cropping that it needs there.
pub data Tile { rect: Rect, crop: Crop }

// A part of a picture, in fractions of the picture's width and height.
pub data Window { x: F64, y: F64, width: F64, height: F64 }

// True if the part that the crop keeps has the proportions of `width` by `height`.
pub spec fn fills_unstretched(picture: Picture, crop: Crop, width: Int, height: Int) -> Bool {
  match crop.trim {
    :nothing => crop.kept == crop.whole and picture.width * height == picture.height * width
    :left_and_right => picture.width * crop.kept * height == picture.height * crop.whole * width
    :top_and_bottom => picture.width * crop.whole * height == picture.height * crop.kept * width
  }
}

// True if the share that's cropped away is no more than the picture's limit.
pub spec fn respects_limit(picture: Picture, crop: Crop) -> Bool {
  100 * (crop.whole - crop.kept) <= picture.max_crop_percent * crop.whole
}

pub fn Picture.aspect(self) -> F64 { F64(@width) / F64(@height) }

// Returns the least cropping that lets the picture fill a rectangle.
pub fn Picture.crop_to(self, width: Length, height: Length) -> Crop {
  claim fills_unstretched(self, result, width, height)

  // These are the two widths, once both are scaled to the same height.
  own = @width * height
  wanted = width * @height
  if own > wanted {
    return Crop { trim: :left_and_right, kept: wanted, whole: own }
  }

  if own < wanted {
    return Crop { trim: :top_and_bottom, kept: own, whole: wanted }
  }

  Crop { trim: :nothing, kept: 1, whole: 1 }
}

// Crops the picture to fill the rectangle.
pub fn tile_for(picture: Picture, rect: Rect) -> Tile {
  require 1 <= rect.width <= 0x7fff_ffff, 1 <= rect.height <= 0x7fff_ffff

  Tile { rect, crop: picture.crop_to(rect.width, rect.height) }
}

// This is worked out in whole numbers, so that no rounding can let a crop past the limit.
pub fn Picture.allows(self, crop: Crop) -> Bool {
  claim result == respects_limit(self, crop)

  100 * i128(crop.whole - crop.kept) <= i128(@max_crop_percent) * i128(crop.whole)
}

// Returns the share of the picture's area that's cropped away, from 0 to 1.
pub fn Crop.lost(self) -> F64 { F64(@whole - @kept) / F64(@whole) }

// Returns the part of the picture to show, if it's trimmed equally at both edges.
pub fn Crop.centered(self) -> Window {
  margin = @lost() / 2.0
  kept = F64(@kept) / F64(@whole)
  match @trim {
    :nothing => Window { x: 0.0, y: 0.0, width: 1.0, height: 1.0 }
    :left_and_right => Window { x: margin, y: 0.0, width: kept, height: 1.0 }
    :top_and_bottom => Window { x: 0.0, y: margin, width: 1.0, height: kept }
  }
}
