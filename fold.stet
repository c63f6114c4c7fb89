// Where a spread's pages lie, and whether its pictures can be divided between them.

import ./partition { Frame }
import ./picture { Picture, Placing }
import ./start { capacity }

// The spine is as wide as a gutter, and has a page on each side.
pub spec fn spine_start(frame: Frame, fold: Int) -> Int { fold - frame.gutter / 2 }
pub spec fn spine_end(frame: Frame, fold: Int) -> Int { spine_start(frame, fold) + frame.gutter }

pub spec fn leaves_two_pages(frame: Frame, fold: Int) -> Bool {
  0 < spine_start(frame, fold) and spine_end(frame, fold) < frame.width
}

// True if a tile that starts at x has at least a fifth of its width on each side of the fold.
pub spec fn has_its_fifths(x: Int, width: Int, fold: Int) -> Bool {
  5 * (fold - x) >= width and 5 * (x + width - fold) >= width
}

pub spec fn is_lone_crosser(pictures: [Picture], frame: Frame, fold: Int) -> Bool {
  pictures.size == 1 and pictures[0].placing is :may_cross and has_its_fifths(0, frame.width, fold)
}

// True if the placings let just that many of the pictures go on the left page, and the rest on the
// right, and that leaves neither page empty.
pub spec fn can_divide_at(pictures: [Picture], on_left: Int) -> Bool {
  on_right = pictures.size - on_left
  on_left >= max(1, pictures.count(picture => picture.placing is :left_page))
    and on_right >= max(1, pictures.count(picture => picture.placing is :right_page))
}

// Each page, as a frame of its own.
pub data Pages { left: Frame, right: Frame }

// Returns none if the frame has no fold, or its fold leaves a page without a pixel.
pub fn pages_of(frame: Frame) -> Pages? {
  fold = try frame.fold
  if not (0 < fold < frame.width) { return none }

  left = fold - frame.gutter / 2
  right = frame.width - left - frame.gutter
  if left < 1 or right < 1 { return none }

  page = Frame { ..frame, fold: none }
  Pages { left: Frame { ..page, width: left }, right: Frame { ..page, width: right } }
}

// True if a lone picture may fill the whole spread.
pub fn crosses_alone(pictures: [Picture], frame: Frame) -> Bool {
  claim result == (frame.fold is some(fold) and is_lone_crosser(pictures, frame, fold))

  fold = frame.fold else return false
  pictures is [only] and only.placing is :may_cross and lies_across(0, frame.width, fold)
}

fn lies_across(x: Int, width: Int, fold: Int) -> Bool {
  proved require 0 <= x < x + width <= 0x7fff_ffff
  claim result == has_its_fifths(x, width, fold)

  fifth = width.ceil_div(5)
  x + fifth <= fold <= x + width - fifth
}

// The numbers of pictures that the left page could have. There are none if `fewest` is above
// `most`.
pub data Division { fewest: Int, most: Int }

// Returns what the placings allow, if neither page is left empty.
pub fn division_by_placings(pictures: [Picture]) -> Division {
  Division {
    fewest: max(1, count_placed(pictures, :left_page)),
    most: pictures.size - max(1, count_placed(pictures, :right_page)),
  }
}

// Returns what the pages have room for, of those.
pub fn division_by_room(pictures: [Picture], pages: Pages) -> Division {
  allowed = division_by_placings(pictures)
  Division {
    fewest: max(allowed.fewest, pictures.size - capacity(pages.right)),
    most: min(allowed.most, capacity(pages.left)),
  }
}

pub fn Division.is_possible(self) -> Bool { @fewest <= @most }

fn count_placed(pictures: [Picture], placing: Placing) -> Size {
  pictures.count(picture => picture.placing == placing)
}
