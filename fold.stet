// Where a spread's pages lie, and where its pictures may go.

import ./partition { Frame, Length, Rect }
import ./picture { Picture, Placing, Tile }

// The spine is as wide as a gutter, and has a page on each side.
pub spec fn spine_start(frame: Frame, fold: Int) -> Int { fold - frame.gutter / 2 }
pub spec fn spine_end(frame: Frame, fold: Int) -> Int { spine_start(frame, fold) + frame.gutter }

pub spec fn leaves_two_pages(frame: Frame, fold: Int) -> Bool {
  0 < spine_start(frame, fold) and spine_end(frame, fold) < frame.width
}

// True if a tile that starts at x has at least a fifth of its width on each side of the fold.
pub spec fn has_its_fifths(x: Int, width: Int, fold: Int) -> Bool {
  5 * (fold - x) >= width and 5 * (x + width - fold) >= width
}

// True if the rectangle is wholly on a page that the placing allows, or may cross and does so with
// a fifth on each side.
pub spec fn is_well_placed(rect: Rect, placing: Placing, frame: Frame, fold: Int) -> Bool {
  (rect.x + rect.width <= spine_start(frame, fold) and placing is not :right_page)
    or (rect.x >= spine_end(frame, fold) and placing is not :left_page)
    or (has_its_fifths(rect.x, rect.width, fold) and placing is :may_cross)
}

pub spec fn respects_fold(tiles: [Tile], pictures: [Picture], frame: Frame) -> Bool {
  fold = frame.fold else return true
  every i in 0..tiles.size {
    i < pictures.size and is_well_placed(tiles[i].rect, pictures[i].placing, frame, fold)
  }
}

pub spec fn is_lone_crosser(pictures: [Picture], frame: Frame, fold: Int) -> Bool {
  pictures.size == 1 and pictures[0].placing is :may_cross and has_its_fifths(0, frame.width, fold)
}

// Each page, as a frame of its own.
pub data Pages { left: Frame, right: Frame }

// Returns none if the frame has no fold, or its fold leaves a page without a pixel.
pub fn pages_of(frame: Frame) -> Pages? {
  claim (result is not none) == (frame.fold is some(at) and leaves_two_pages(frame, at))

  fold = try frame.fold
  if not (0 < fold < frame.width) { return none }

  left = fold - frame.gutter / 2
  right = frame.width - left - frame.gutter
  if left < 1 or right < 1 { return none }

  page = Frame { ..frame, fold: none }
  Pages { left: Frame { ..page, width: left }, right: Frame { ..page, width: right } }
}

// Returns the left page's share of the two. Each picture takes a gutter too, so each page counts
// one.
pub fn Pages.left_share(self) -> F64 {
  F64(@left.width + @left.gutter) / F64(@left.width + @right.width + 2 * @left.gutter)
}

// True if a lone picture may fill the whole spread.
pub fn crosses_alone(pictures: [Picture], frame: Frame) -> Bool {
  claim result == (frame.fold is some(fold) and is_lone_crosser(pictures, frame, fold))

  fold = frame.fold else return false
  pictures is [only] and only.placing is :may_cross and lies_across(0, frame.width, fold)
}

// True if a picture with this placing may have the rectangle, which lies in the frame.
pub fn allows(rect: Rect, placing: Placing, frame: Frame, fold: Int) -> Bool {
  proved require 0 <= rect.x < rect.x + rect.width <= frame.width
  claim result == is_well_placed(rect, placing, frame, fold)

  before = frame.gutter / 2
  is_on_left = rect.x + rect.width + before <= fold
  is_on_right = rect.x + before - frame.gutter >= fold
  match placing {
    :left_page => is_on_left
    :right_page => is_on_right
    :either_page => is_on_left or is_on_right
    :may_cross => is_on_left or is_on_right or lies_across(rect.x, rect.width, fold)
  }
}

pub fn lies_across(x: Int, width: Int, fold: Int) -> Bool {
  proved require 0 <= x < x + width <= 0x7fff_ffff
  claim result == has_its_fifths(x, width, fold)

  fifth = width.ceil_div(5)
  x + fifth <= fold <= x + width - fifth
}

// Returns the nearest width that gives a tile its fifths, if one of its edges stays `reach` pixels
// short of the fold.
pub fn nearest_crossing_width(width: Length, reach: Int) -> Int? {
  proved require reach <= 0x1_0000_0000
  claim (result is none) == (reach < 1)
  claim if result is some(nearest) {
    nearest >= 1 and has_its_fifths(0, nearest, reach) and every other: Int {
      if has_its_fifths(0, other, reach) { (nearest - width).abs() <= (other - width).abs() }
    }
  }

  if reach < 1 { none } else { width.clamp((5 * reach).ceil_div(4), 5 * reach) }
}
