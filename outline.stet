// Takes a spread's tree apart. Its outline is the cuts on the spine and those that lead to them.
// The outline divides the frame into blocks, and each block is cut as a frame of its own. Any
// subtree can be lifted out to be cut in that way.

import ./partition { Direction, Frame, Partition }
import ./picture { Picture, Placing }
import ./tree { Cut, Tree }

// Some of a tree's cuts that make a tree of their own, with the cells numbered afresh.
pub type Branch {
  pub readonly cuts: List<Cut> = [],

  // The number that each cut has in the whole tree.
  pub readonly numbers: List<Size> = [],
}
  claim @numbers.size == @cuts.size
  claim every k, cut in @cuts { cut.cell <= k }

// Adds a cut, and returns the cell that it makes.
fn Branch.add(edit self, cut: Cut, cell: Size, number: Size) -> Size {
  require cell <= @cuts.size

  @cuts.push(Cut { ..cut, cell })
  @numbers.push(number)
  @cuts.size
}

// What a subtree has in it.
type Content =
  // No cut on the spine, and no picture that may cross.
  | paged
  // No cut on the spine, and some picture that may cross.
  | band
  // Two blocks that meet on the spine.
  | facing
  // Facing blocks, and a band above or below them.
  | mixed

// The trees that this leaves out would tie one page's cuts to the other's with nothing crossing,
// have two cuts on the spine side by side, or lay a block on the fold that can't cross it.
table joined(cut: Kind, first: Content, second: Content) -> Content? {
  :spine      | :paged or :band | :paged or :band => :facing
  :spine      | _               | _               => none
  _           | :paged          | :paged          => :paged
  _           | :paged or :band | :paged or :band => :band
  :horizontal | :paged          | _               => none
  :horizontal | _               | :paged          => none
  :horizontal | :facing         | :facing         => none
  :horizontal | _               | _               => :mixed
  :vertical   | :paged or :band | :mixed          => :mixed
  :vertical   | :mixed          | :paged or :band => :mixed
  :vertical   | _               | _               => none
}

type Kind = spine | vertical | horizontal

fn kind_of(cut: Cut) -> Kind {
  if cut.on_spine { :spine } else if cut.direction is :vertical { :vertical } else { :horizontal }
}

pub type Outline {
  // Each of this branch's cells is a block.
  pub readonly branch: Branch,

  // The block that each of the whole tree's cells is in.
  pub readonly block_of: List<Size>,
}
  claim every block in @block_of { block <= @branch.cuts.size }
  claim every k in @branch.numbers { k + 1 < @block_of.size }

pub spec fn Outline.is_of(self, tree: Tree) -> Bool {
  @block_of.size == tree.cell_of.size and @branch.cuts.size <= tree.cuts.size
}

// Returns none if the tree's cuts on the spine can't all be there, or shouldn't be.
pub fn outline_of(tree: Tree, placings: [Placing]) -> Outline? {
  require placings.size == tree.cell_of.size
  claim if result is some(outline) { outline.is_of(tree) }
  claim if tree.cuts.is_empty() or tree.has_two_pages() { result is not none }

  var contents = List.filled(placings.size, Content.paged)
  for i, cell in tree.cell_of {
    if placings[i] is :may_cross { contents[cell] = :band }
  }

  // Once a cut is joined, the cell beyond it is free to hold what the cut's subtree has.
  for k, cut in reverse tree.cuts {
    invariant if tree.has_two_pages() and k > 0 {
      every held in contents { held is :paged | :band }
    }

    content = try joined(kind_of(cut), contents[cut.cell], contents[k + 1])
    contents[cut.cell] = content
    contents[k + 1] = content
  }

  var branch = Branch {}, block_of: List<Size> = List.filled(tree.cell_of.size, 0)
  for k, cut in tree.cuts {
    home = block_of[cut.cell]
    block_of[k + 1] = if contents[k + 1] is :paged | :band {
      home
    } else {
      branch.add(cut, home, k)
    }
  }

  Outline { branch, block_of }
}

// Returns the number that the tree's cut k has in the outline, if it's there.
pub fn Outline.position_of(self, k: Size) -> Size? {
  require k + 1 < @block_of.size
  claim if result is some(at) { at < @branch.cuts.size }

  block = @block_of[k + 1]
  if block > 0 and @branch.numbers[block - 1] == k { block - 1 } else { none }
}

// Returns the tree's cell that's in a block's top left corner.
fn Outline.first_cell(self, block: Size) -> Size {
  require block <= @branch.cuts.size

  if block == 0 { 0 } else { @branch.numbers[block - 1] + 1 }
}

// Takes something about each of the tree's cells, and joins those up to say it of each block.
pub fn Outline.join_blocks<T: Plain>(
  self,
  tree: Tree,
  take cells: List<T>,
  join: pure fn(T, T, Direction) -> T,
) -> List<T> {
  require cells.size == tree.cell_of.size, @block_of.size == cells.size
  claim result.size == @branch.cuts.size + 1

  for k, cut in reverse tree.cuts {
    if @block_of[cut.cell] == @block_of[k + 1] {
      cells[cut.cell] = join(cells[cut.cell], cells[k + 1], cut.direction)
    }
  }

  List.filled_by(@branch.cuts.size + 1, block => cells[@first_cell(block)])
}

// Returns a frame of each block's size, once the whole tree is cut.
pub fn Outline.frames(self, parts: Partition) -> List<Frame> {
  require parts.cells.size == @block_of.size
  claim result.size == @branch.cuts.size + 1

  var frames =
    List.filled(@branch.cuts.size + 1, Frame { width: 1, height: 1, gutter: parts.frame.gutter })
  for cell, rect in parts.cells {
    block = @block_of[cell]
    corner = parts.cells[@first_cell(block)]
    edit frame = frames[block]
    frame.width = max(frame.width, rect.x + rect.width - corner.x)
    frame.height = max(frame.height, rect.y + rect.height - corner.y)
  }

  frames
}

// Where a subtree begins. It's what the cuts from number `next` on make of this cell.
pub data Root { cell: Size, next: Size }

pub fn Outline.root_of(self, block: Size) -> Root {
  require block <= @branch.cuts.size

  // A block's own cuts come after the last of the outline's that takes something from it.
  cell = @first_cell(block)
  last = @branch.cuts.find_last_where(cut => cut.cell == block)
  Root { cell, next: if last is some(at) { @branch.numbers[at] + 1 } else { cell } }
}

// A part of a tree that can be cut as a frame of its own, with the numbers that its cuts have in
// the whole tree.
pub data Subtree { tree: Tree, pictures: List<Picture>, numbers: List<Size> }
  where pictures.size == tree.cell_of.size and numbers.size == tree.cuts.size

pub fn Subtree.of(tree: Tree, pictures: [Picture], root: Root) -> Subtree {
  require pictures.size == tree.cell_of.size, root.cell < pictures.size
  claim every k in result.numbers { k < tree.cuts.size }

  // The number that each cell has within the subtree, if it's there, and the picture that's in it.
  var cells: List<(Size?, Size)> = List.filled(pictures.size, (none, 0))
  for i, cell in tree.cell_of { cells[cell].1 = i }

  cells[root.cell].0 = 0
  var branch = Branch {}, inside: List<Picture> = [pictures[cells[root.cell].1]]
  for k in root.next..tree.cuts.size {
    invariant cells.size == pictures.size and inside.size == branch.cuts.size + 1
    invariant every (number, picture) in cells {
      (number else 0) < inside.size and picture < pictures.size
    }

    number = cells[tree.cuts[k].cell].0 else continue
    cells[k + 1].0 = branch.add(tree.cuts[k], number, k)
    inside.push(pictures[cells[k + 1].1])
  }

  Subtree {
    tree: Tree(branch.cuts, List.filled_by(inside.size, i => i)),
    pictures: inside,
    numbers: branch.numbers,
  }
}
