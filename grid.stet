// The plain grid that a search starts from, so that even a budget of 0 gets a layout.

part proofs/grid

import ./division { assign_pages, division_by_room }
import ./fold
import ./partition { Direction, Frame }
import ./picture { Picture }
import ./refusal { can_arrange }
import ./room { most_along, room_in }
import ./tree { Cut, Tree, fits_within, needed_span }

// Returns a grid, or for a spread a grid on each page. It can always be laid out.
pub fn first_tree(pictures: [Picture], frame: Frame) -> Tree {
  proved require can_arrange(pictures, frame)
  claim result.cell_of.size == pictures.size
  claim result.fits(frame) and result.follows_placings(pictures, frame)

  if frame.fold is none or pictures.size == 1 { return in_rows(pictures, frame) }

  pages = fold.pages_of(frame) else never
  allowed = division_by_room(pictures, pages)
  by_width = (F64(pictures.size) * pages.left_share()).round()
  is_left = assign_pages(pictures, by_width.to_int_clamped(allowed.fewest, allowed.most))

  var left = List<Picture>(), right = List<Picture>()
  for i, picture in pictures {
    invariant left.size == is_left[..i].count_of(true) and left.size + right.size == i

    if is_left[i] { left.push(picture) } else { right.push(picture) }
  }

  Tree.facing(in_rows(left, pages.left).cuts, in_rows(right, pages.right).cuts, is_left)
}

// Returns the pictures in as many rows as suit their typical shape. It always fits the frame.
fn in_rows(pictures: [Picture], frame: Frame) -> Tree {
  require 1 <= pictures.size <= room_in(frame)
  claim result.cell_of.size == pictures.size and fits_within(result.cuts, 0, 0, frame.width, frame)
  claim every cut in result.cuts { not cut.on_spine }

  count = pictures.size
  fewest_rows = count.ceil_div(most_along(frame.width, frame))
  most_rows = min(count, most_along(frame.height, frame))
  log_aspect = pictures.sum(picture => picture.aspect().ln()) / F64(count)

  // Each further row makes the cells flatter, so add rows until half of one would overshoot.
  var rows = fewest_rows
  while rows < most_rows and cell_aspect(frame, count, F64(rows) + 0.5).ln() < log_aspect {
    rows += 1
  }

  var cuts = List<Cut>()
  for row in 0..rows - 1 { cuts.push(Cut { cell: row, direction: :horizontal }) }
  for cell in rows..count { cuts.push(Cut { cell: cell % rows, direction: :vertical }) }
  proof grid_fits(cuts, rows, most_along(frame.width, frame), frame)
  Tree(cuts, List.filled_by(count, cell => cell))
}

// Returns the aspect ratio of `count` equal cells in that many rows.
fn cell_aspect(frame: Frame, count: Size, rows: F64) -> F64 {
  (columns, gutter) = (F64(count) / rows, F64(frame.gutter))
  width = (F64(frame.width) + gutter) / columns - gutter
  height = (F64(frame.height) + gutter) / rows - gutter
  width / height
}
