// A tree of cuts, and the changes that a search makes to it.
//
// A tree is kept as its cuts in the order that they're made. It starts with the frame as cell 0.
// Cut number k divides one of the k + 1 cells that exist by then: that cell keeps the first part,
// and the second part is cell k + 1. So a loop over the cuts goes down the tree, a loop in reverse
// goes up it, and no tree is too deep for the stack.

part proofs/facing

import ./fold { is_lone_crosser, leaves_two_pages, spine_end, spine_start }
import ./partition { Direction, Frame }
import ./picture { Picture }

// A cut that's on the spine goes just there, and not where the pictures' shapes would put it.
pub data Cut { cell: Size, direction: Direction, on_spine: Bool = false }
  where not on_spine or direction is :vertical

// The first cut of a spread in which nothing crosses.
pub const between_pages = Cut { cell: 0, direction: :vertical, on_spine: true }

pub type Tree {
  pub readonly cuts: List<Cut>,

  // The cell that each picture is in, once all the cuts are made.
  pub readonly cell_of: List<Size>,
}
  claim @cell_of.size == @cuts.size + 1
  claim is_permutation(@cell_of, range_list(0, @cell_of.size))
  claim every k, cut in @cuts { cut.cell <= k }

// The fewest pixels that a cell needs on the side that a cut in this direction divides, for the
// cuts from number `next` on to leave a pixel in every part.
pub spec fn needed_span(
  cuts: [Cut],
  next: Int,
  cell: Int,
  direction: Direction,
  gutter: Int,
) -> Int {
  claim if gutter >= 0 { result >= 1 }
  decreases max(cuts.size - next, 0)

  cut = cuts.get(next) else return 1
  kept = needed_span(cuts, next + 1, cell, direction, gutter)
  if cut.cell != cell { return kept }

  beyond = needed_span(cuts, next + 1, next + 1, direction, gutter)
  if cut.direction == direction { kept + gutter + beyond } else { max(kept, beyond) }
}

// True if the frame has room for the tree's gutters, and a pixel for each picture.
// Of a spread, this only covers a lone picture, and two pages with nothing crossing.
pub spec fn Tree.fits(self, frame: Frame) -> Bool {
  opaque
  at = frame.fold else return fits_within(@cuts, 0, 0, frame.width, frame)
  @cuts.is_empty()
    or (@has_two_pages()
      and leaves_two_pages(frame, at)
      and fits_within(@cuts, 1, 0, spine_start(frame, at), frame)
      and fits_within(@cuts, 1, 1, frame.width - spine_end(frame, at), frame))
}

pub spec fn fits_within(cuts: [Cut], next: Int, cell: Int, width: Int, frame: Frame) -> Bool {
  needed_span(cuts, next, cell, :vertical, frame.gutter) <= width
    and needed_span(cuts, next, cell, :horizontal, frame.gutter) <= frame.height
}

pub spec fn Tree.has_two_pages(self) -> Bool {
  @cuts.first() == between_pages and every k, cut in @cuts { cut.on_spine == (k == 0) }
}

// True if the cell comes of the first part of the first cut.
pub spec fn is_on_left(cuts: [Cut], cell: Int) -> Bool {
  decreases max(cell, 0)

  if cell <= 1 { return cell == 0 }

  cut = cuts.get(cell - 1) else return false
  cut.cell < cell and is_on_left(cuts, cut.cell)
}

// For a tree that fits a spread, this is true if each picture may be where the tree has it.
pub spec fn Tree.follows_placings(self, pictures: [Picture], frame: Frame) -> Bool {
  at = frame.fold else return true
  if @cuts.is_empty() { return is_lone_crosser(pictures, frame, at) }

  pictures.size == @cell_of.size and every i, picture in pictures {
    picture.placing != if is_on_left(@cuts, @cell_of[i]) { :right_page } else { :left_page }
  }
}

// Makes a tree from its cuts and the picture in each of its cells.
pub fn Tree.new(take cuts: List<Cut>, picture_in: [Size]) -> Tree {
  require picture_in.size == cuts.size + 1
  proved require every k, cut in cuts { cut.cell <= k }
  claim result.cuts == old cuts and result.cell_of.size == picture_in.size

  cells: List<Size> = List.filled_by(picture_in.size, cell => cell)
  Tree { cuts, cell_of: cells.sorted_by(cell => picture_in[cell]) }
}

// Joins the cuts of two pages at the spine. Each page's pictures go in its cells in order.
pub fn Tree.facing(left: [Cut], right: [Cut], is_left: [Bool]) -> Tree {
  proved require is_left.size == left.size + right.size + 2
  proved require is_left.count_of(true) == left.size + 1
  proved require every k, cut in left { cut.cell <= k and not cut.on_spine }
  proved require every k, cut in right { cut.cell <= k and not cut.on_spine }
  claim result.has_two_pages() and result.cell_of.size == is_left.size
  claim every i, cell in result.cell_of { is_on_left(result.cuts, cell) == is_left[i] }
  claim every direction: Direction, gutter: Int {
    needed_span(result.cuts, 1, 0, direction, gutter) == needed_span(left, 0, 0, direction, gutter)
      and needed_span(result.cuts, 1, 1, direction, gutter)
        == needed_span(right, 0, 0, direction, gutter)
  }

  // The right page is cell 1. Its cuts come first, so that its cells are numbered on from there.
  var cuts: List<Cut> = [between_pages]
  for cut in right { cuts.push(Cut { ..cut, cell: cut.cell + 1 }) }
  for cut in left {
    cuts.push(Cut { ..cut, cell: left_cell(cut.cell, right.size) })
  }

  proof pages_stay_apart(cuts, left, right)

  var cell_of = List<Size>(), on_left = 0
  for i, goes_left in is_left {
    invariant cell_of.size == i and on_left == is_left[..i].count_of(true)

    // Each picture so far has a cell on its own page.
    invariant every j, cell in cell_of {
      cell < is_left.size and is_left[j] == (cell == 0 or cell > right.size + 1)
    }

    invariant every cell: Size {
      cell_of.count_of(cell)
        == if (cell == 0 and on_left > 0)
            or 1 <= cell <= i - on_left
            or right.size + 1 < cell <= right.size + on_left {
              1
            } else {
              0
            }
    }

    cell_of.push(if goes_left { left_cell(on_left, right.size) } else { i - on_left + 1 })
    if goes_left { on_left += 1 }
  }

  proof has_each_cell_once(cell_of)
  Tree { cuts, cell_of }
}

// Returns the number that a cell of the left page has in the whole spread.
fn left_cell(cell: Size, right_cuts: Size) -> Int {
  if cell == 0 { 0 } else { cell + right_cuts + 1 }
}

// Returns the number of the last vertical cut on the way down to a cell, if there's any.
pub fn Tree.last_vertical_cut(self, cell: Size) -> Size? {
  claim if result is some(k) { k < @cuts.size }

  var within = cell
  for k, cut in reverse @cuts {
    if within != cut.cell and within != k + 1 { continue }
    if cut.direction is :vertical { return k }
    within = cut.cell
  }

  none
}

// Puts each of two pictures in the other's cell.
pub fn Tree.swap_pictures(edit self, a: Size, b: Size) {
  require a < @cell_of.size, b < @cell_of.size

  @cell_of.swap(a, b)
}

// Makes a vertical cut horizontal, or a horizontal one vertical. That takes it off the spine.
pub fn Tree.turn_cut(edit self, cut: Size) {
  require cut < @cuts.size

  @cuts[cut] = Cut { cell: @cuts[cut].cell, direction: @cuts[cut].direction.turned() }
}

// Puts a cut on the spine, or frees one that's there.
pub fn Tree.toggle_spine(edit self, cut: Size) {
  require cut < @cuts.size

  @cuts[cut] = Cut {
    cell: @cuts[cut].cell,
    direction: :vertical,
    on_spine: not @cuts[cut].on_spine,
  }
}

// Has a cut divide another cell. The subtree beyond the cut goes with it.
pub fn Tree.move_cut(edit self, cut: Size, cell: Size) {
  require cell <= cut < @cuts.size

  @cuts[cut].cell = cell
}
