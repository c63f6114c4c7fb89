// Says when two layouts of the same pictures are too alike to be worth offering both.

import ./layout { Layout }
import ./partition { Direction, Frame, Length, Rect }

// The rule, for claims. It's true of a small change, of a mirror image, and of the same rectangles
// in other places.
pub spec fn look_alike(a: Layout, b: Layout, frame: Frame) -> Bool {
  size = a.tiles.size
  if size != b.tiles.size { return false }

  2 * count_staying(a, b, size) > size
    or are_mirror_images(a, b, frame)
    or (spans_match(a, b, :vertical) and spans_match(a, b, :horizontal))
}

// Counts those of the first `size` pictures that stay put.
spec fn count_staying(a: Layout, b: Layout, size: Int) -> Int {
  range_list(0, size).count(i => {
    0 <= i < min(a.tiles.size, b.tiles.size) and share_centers(a.tiles[i].rect, b.tiles[i].rect)
  })
}

spec fn share_centers(a: Rect, b: Rect) -> Bool {
  (2 * a.x + a.width - 2 * b.x - b.width).abs() < min(a.width, b.width)
    and (2 * a.y + a.height - 2 * b.y - b.height).abs() < min(a.height, b.height)
}

spec fn spans_match(a: Layout, b: Layout, direction: Direction) -> Bool {
  ours = a.tiles.map(tile => tile.rect.span(direction)).sorted()
  theirs = b.tiles.map(tile => tile.rect.span(direction)).sorted()
  every i in 0..min(ours.size, theirs.size) {
    (ours[i] - theirs[i]).abs() <= 1 + max(ours[i], theirs[i]) / 50
  }
}

// True if flipping one layout in the frame, left to right, top to bottom or both, brings every edge
// of every picture near that edge in the other.
pub spec fn are_mirror_images(a: Layout, b: Layout, frame: Frame) -> Bool {
  match_once_flipped(a, b, frame, across: true, down: false)
    or match_once_flipped(a, b, frame, across: false, down: true)
    or match_once_flipped(a, b, frame, across: true, down: true)
}

spec fn match_once_flipped(a: Layout, b: Layout, frame: Frame, across: Bool, down: Bool) -> Bool {
  a.tiles.size == b.tiles.size and every i, tile in a.tiles {
    (ours, theirs) = (tile.rect, b.tiles[i].rect)
    left = if across { frame.width - ours.x - ours.width } else { ours.x }
    top = if down { frame.height - ours.y - ours.height } else { ours.y }
    is_near(left, theirs.x, frame.width)
      and is_near(left + ours.width, theirs.x + theirs.width, frame.width)
      and is_near(top, theirs.y, frame.height)
      and is_near(top + ours.height, theirs.y + theirs.height, frame.height)
  }
}

spec fn is_near(edge: Int, other: Int, side: Int) -> Bool {
  (edge - other).abs() <= 1 + 2 * side / 100
}

// True if a layout's numbers are small enough to compare, as they are in any frame.
pub spec fn is_in_range(layout: Layout) -> Bool {
  every tile in layout.tiles {
    0 <= tile.rect.x < tile.rect.x + tile.rect.width <= 0x7fff_ffff
      and 0 <= tile.rect.y < tile.rect.y + tile.rect.height <= 0x7fff_ffff
  }
}

pub fn are_alike(a: Layout, b: Layout, frame: Frame) -> Bool {
  require a.tiles.size == b.tiles.size
  proved require is_in_range(a) and is_in_range(b)
  claim result == look_alike(a, b, frame)

  mostly_stay_put(a, b)
    or mirrors(a, b, frame, across: true, down: false)
    or mirrors(a, b, frame, across: false, down: true)
    or mirrors(a, b, frame, across: true, down: true)
    or (have_same_spans(a, b, :vertical) and have_same_spans(a, b, :horizontal))
}

// True for a small change: more than half of the pictures have their centers where they were.
fn mostly_stay_put(a: Layout, b: Layout) -> Bool {
  require a.tiles.size == b.tiles.size
  proved require is_in_range(a) and is_in_range(b)
  claim result == (2 * count_staying(a, b, a.tiles.size) > a.tiles.size)

  var staying = 0
  for i, tile in a.tiles {
    other = b.tiles[i].rect
    if holds_center(tile.rect, other) and holds_center(other, tile.rect) { staying += 1 }
  }

  2 * staying > a.tiles.size
}

inline fn holds_center(rect: Rect, other: Rect) -> Bool {
  0 < 2 * (other.x - rect.x) + other.width < 2 * rect.width
    and 0 < 2 * (other.y - rect.y) + other.height < 2 * rect.height
}

// A mirror image's cuts are placed afresh, so its tiles may differ by more than rounding.
fn mirrors(a: Layout, b: Layout, frame: Frame, across: Bool, down: Bool) -> Bool {
  require a.tiles.size == b.tiles.size
  proved require is_in_range(a) and is_in_range(b)
  claim result == match_once_flipped(a, b, frame, across, down)

  for i, tile in a.tiles {
    (rect, other) = (tile.rect, b.tiles[i].rect)
    if not (lines_up(rect.x, rect.width, other.x, other.width, frame.width, across)
        and lines_up(rect.y, rect.height, other.y, other.height, frame.height, down)) {
      return false
    }
  }

  true
}

// True if two stretches of one of the frame's sides begin and end near each other.
inline fn lines_up(
  start: Int,
  span: Int,
  other: Int,
  other_span: Int,
  side: Length,
  flip: Bool,
) -> Bool {
  gap = (if flip { side - start - span } else { start }) - other
  max(gap.abs(), (gap + span - other_span).abs()) <= 1 + side / 50
}

// True of both directions for the same rectangles in other places. Such a layout scores the same as
// its original, so a search would otherwise offer little else.
fn have_same_spans(a: Layout, b: Layout, direction: Direction) -> Bool {
  require a.tiles.size == b.tiles.size
  proved require is_in_range(a) and is_in_range(b)
  claim result == spans_match(a, b, direction)

  others = sorted_spans(b, direction)
  for i, span in sorted_spans(a, direction) {
    // The same rectangle may be rounded another way in another place.
    if (span - others[i]).abs() > 1 + max(span, others[i]) / 50 { return false }
  }

  true
}

fn sorted_spans(layout: Layout, direction: Direction) -> List<Int> {
  layout.tiles.map(tile => tile.rect.span(direction)).sorted()
}
