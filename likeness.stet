// Says when two layouts of the same pictures are too alike to be worth offering both.

import ./layout { Layout }
import ./partition { Direction, Rect }

pub fn are_alike(a: Layout, b: Layout) -> Bool {
  require a.tiles.size == b.tiles.size

  mostly_stay_put(a, b) or (have_same_spans(a, b, :vertical) and have_same_spans(a, b, :horizontal))
}

// True for a small change: more than half of the pictures have their centers where they were.
fn mostly_stay_put(a: Layout, b: Layout) -> Bool {
  var staying = 0
  for i, tile in a.tiles {
    other = b.tiles[i].rect
    if holds_center(tile.rect, other) and holds_center(other, tile.rect) { staying += 1 }
  }

  2 * staying > a.tiles.size
}

fn holds_center(rect: Rect, other: Rect) -> Bool {
  0 < 2 * (other.x - rect.x) + other.width < 2 * rect.width
    and 0 < 2 * (other.y - rect.y) + other.height < 2 * rect.height
}

// True of both directions for the same rectangles in other places, as in a mirror image. Such a
// layout scores the same as its original, so a search would otherwise offer little else.
fn have_same_spans(a: Layout, b: Layout, direction: Direction) -> Bool {
  others = sorted_spans(b, direction)
  for i, span in sorted_spans(a, direction) {
    // The same rectangle may be rounded another way in another place.
    if (span - others[i]).abs() > 1 + max(span, others[i]) / 50 { return false }
  }

  true
}

fn sorted_spans(layout: Layout, direction: Direction) -> List<Int> {
  layout.tiles.map(tile => tile.rect.span(direction)).sorted()
}
