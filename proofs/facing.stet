// Why two pages that are joined at the spine need just the room that they did alone.

part of tree

spec fn renumbered(cell: Int, right: [Cut]) -> Int {
  if cell == 0 { 0 } else { cell + right.size + 1 }
}

spec fn is_facing(cuts: [Cut], left: [Cut], right: [Cut]) -> Bool {
  cuts.size == left.size + right.size + 1 and every k in 1..cuts.size {
    if k <= right.size {
      cut = right[k - 1]
      cut.cell < k and cuts[k].cell == cut.cell + 1 and cuts[k].direction == cut.direction
    } else {
      cut = left[k - 1 - right.size]
      cut.cell < k - right.size
        and cuts[k].cell == renumbered(cut.cell, right)
        and cuts[k].direction == cut.direction
    }
  }
}

proof fn pages_stay_apart(cuts: [Cut], left: [Cut], right: [Cut]) {
  require is_facing(cuts, left, right)
  claim every cell in 0..cuts.size + 1 {
    is_on_left(cuts, cell) == (cell == 0 or cell > right.size + 1)
  }

  claim every direction: Direction, gutter: Int {
    needed_span(cuts, 1, 0, direction, gutter) == needed_span(left, 0, 0, direction, gutter)
      and needed_span(cuts, 1, 1, direction, gutter) == needed_span(right, 0, 0, direction, gutter)
  } by {
    left_page_waits(cuts, left, right, direction, gutter, 1)
    left_page_needs(cuts, left, right, direction, gutter, 0, 0)
    right_page_needs(cuts, left, right, direction, gutter, 0, 0)
  }
}

// The right page's cuts leave cell 0 alone.
proof fn left_page_waits(
  cuts: [Cut],
  left: [Cut],
  right: [Cut],
  direction: Direction,
  gutter: Int,
  next: Int,
) {
  require is_facing(cuts, left, right), 1 <= next <= right.size + 1
  claim needed_span(cuts, next, 0, direction, gutter)
    == needed_span(cuts, right.size + 1, 0, direction, gutter)
  decreases right.size + 1 - next

  if next <= right.size {
    left_page_waits(cuts, left, right, direction, gutter, next + 1)
  }
}

proof fn left_page_needs(
  cuts: [Cut],
  left: [Cut],
  right: [Cut],
  direction: Direction,
  gutter: Int,
  next: Int,
  cell: Int,
) {
  require is_facing(cuts, left, right), 0 <= cell <= next <= left.size
  claim needed_span(cuts, next + right.size + 1, renumbered(cell, right), direction, gutter)
    == needed_span(left, next, cell, direction, gutter)
  decreases left.size - next

  if next < left.size {
    left_page_needs(cuts, left, right, direction, gutter, next + 1, cell)
    left_page_needs(cuts, left, right, direction, gutter, next + 1, next + 1)
  }
}

// Past the right page's own cuts, both sides are a single pixel.
proof fn right_page_needs(
  cuts: [Cut],
  left: [Cut],
  right: [Cut],
  direction: Direction,
  gutter: Int,
  next: Int,
  cell: Int,
) {
  require is_facing(cuts, left, right), 0 <= cell <= min(next, right.size), next < cuts.size
  claim needed_span(cuts, next + 1, cell + 1, direction, gutter)
    == needed_span(right, next, cell, direction, gutter)
  decreases cuts.size - next

  if next + 1 < cuts.size {
    right_page_needs(cuts, left, right, direction, gutter, next + 1, cell)
  }

  if next < right.size {
    right_page_needs(cuts, left, right, direction, gutter, next + 1, next + 1)
  }
}

proof fn has_each_cell_once(cell_of: [Size]) {
  require every cell: Size {
    cell_of.count_of(cell) == if cell < cell_of.size { 1 } else { 0 }
  }

  claim is_permutation(cell_of, range_list(0, cell_of.size))

  prove every cell: Int {
    range_list(0, cell_of.size).count_of(cell) == if 0 <= cell < cell_of.size { 1 } else { 0 }
  } by {
    range_has_each_once(cell_of.size, cell)
  }
}

proof fn range_has_each_once(size: Int, cell: Int) {
  require size >= 0
  claim range_list(0, size).count_of(cell) == if 0 <= cell < size { 1 } else { 0 }

  if size > 0 { range_has_each_once(size - 1, cell) }
}
