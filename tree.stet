// A tree of cuts, and the changes that a search makes to it.
//
// A tree is kept as its cuts in the order that they're made. It starts with the frame as cell 0.
// Cut number k divides one of the k + 1 cells that exist by then: that cell keeps the first part,
// and the second part is cell k + 1. So a loop over the cuts goes down the tree, a loop in reverse
// goes up it, and no tree is too deep for the stack.

import ./partition { Direction, Frame }

pub data Cut { cell: Size, direction: Direction }

pub type Tree {
  pub readonly cuts: List<Cut>,

  // The cell that each picture is in, once all the cuts are made.
  pub readonly cell_of: List<Size>,
}
  claim @cell_of.size == @cuts.size + 1
  claim is_permutation(@cell_of, range_list(0, @cell_of.size))
  claim every k, cut in @cuts { cut.cell <= k }

// The fewest pixels that a cell needs on the side that a cut in this direction divides, for the
// cuts from number `next` on to leave a pixel in every part.
pub spec fn needed_span(
  cuts: [Cut],
  next: Int,
  cell: Int,
  direction: Direction,
  gutter: Int,
) -> Int {
  claim if gutter >= 0 { result >= 1 }
  decreases max(cuts.size - next, 0)

  cut = cuts.get(next) else return 1
  kept = needed_span(cuts, next + 1, cell, direction, gutter)
  if cut.cell != cell { return kept }

  beyond = needed_span(cuts, next + 1, next + 1, direction, gutter)
  if cut.direction == direction { kept + gutter + beyond } else { max(kept, beyond) }
}

// True if the frame has room for the tree's gutters, and a pixel for each picture.
pub spec fn Tree.fits(self, frame: Frame) -> Bool {
  needed_span(@cuts, 0, 0, :vertical, frame.gutter) <= frame.width
    and needed_span(@cuts, 0, 0, :horizontal, frame.gutter) <= frame.height
}

// Makes a tree from its cuts and the picture in each of its cells.
pub fn Tree.new(take cuts: List<Cut>, picture_in: [Size]) -> Tree {
  require picture_in.size == cuts.size + 1
  require every k, cut in cuts { cut.cell <= k }
  claim result.cuts == old cuts and result.cell_of.size == picture_in.size

  cells: List<Size> = List.filled_by(picture_in.size, cell => cell)
  Tree { cuts, cell_of: cells.sorted_by(cell => picture_in[cell]) }
}

// Puts each of two pictures in the other's cell.
pub fn Tree.swap_pictures(edit self, a: Size, b: Size) {
  require a < @cell_of.size, b < @cell_of.size

  @cell_of.swap(a, b)
}

// Makes a vertical cut horizontal, or a horizontal one vertical.
pub fn Tree.turn_cut(edit self, cut: Size) {
  require cut < @cuts.size

  @cuts[cut].direction = @cuts[cut].direction.turned()
}

// Has a cut divide another cell. The subtree beyond the cut goes with it.
pub fn Tree.move_cut(edit self, cut: Size, cell: Size) {
  require cell <= cut < @cuts.size

  @cuts[cut].cell = cell
}
