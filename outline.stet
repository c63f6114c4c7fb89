// Takes a spread's tree apart. Its outline is the cuts on the spine and those that lead to them.
// The outline divides the frame into blocks, and each block is cut as a frame of its own.

import ./picture { Picture }
import ./tree { Cut, Tree }

// Some of a tree's cuts that make a tree of their own, with the cells numbered afresh.
pub type Branch {
  pub readonly cuts: List<Cut> = [],

  // The number that each cut has in the whole tree.
  pub readonly numbers: List<Size> = [],
}
  claim @numbers.size == @cuts.size
  claim every k, cut in @cuts { cut.cell <= k }

// Adds a cut, and returns the cell that it makes.
fn Branch.add(edit self, cut: Cut, cell: Size, number: Size) -> Size {
  require cell <= @cuts.size

  @cuts.push(Cut { ..cut, cell })
  @numbers.push(number)
  @cuts.size
}

// What a subtree has in it.
type Content =
  // No cut on the spine.
  | block
  // Two blocks that meet on the spine.
  | facing
  // Facing blocks, and above or below them a block that has to cross.
  | mixed

// The trees that this leaves out would tie one page's cuts to the other's with nothing crossing, or
// have two cuts on the spine side by side.
table joined(cut: Kind, first: Content, second: Content) -> Content? {
  :spine      | :block  | :block  => :facing
  :spine      | _       | _       => none
  _           | :block  | :block  => :block
  :horizontal | :facing | :facing => none
  :horizontal | _       | _       => :mixed
  :vertical   | :block  | :mixed  => :mixed
  :vertical   | :mixed  | :block  => :mixed
  :vertical   | _       | _       => none
}

type Kind = spine | vertical | horizontal

fn kind_of(cut: Cut) -> Kind {
  if cut.on_spine { :spine } else if cut.direction is :vertical { :vertical } else { :horizontal }
}

// Returns none if the tree's cuts on the spine can't all be there, or shouldn't be.
pub fn outline_of(tree: Tree) -> Branch? {
  claim if result is some(outline) {
    every k in outline.numbers { k < tree.cuts.size }
  }

  // Once a cut is joined, the cell beyond it is free to hold what the cut's subtree has.
  var contents = List.filled(tree.cell_of.size, Content.block)
  for k, cut in reverse tree.cuts {
    content = try joined(kind_of(cut), contents[cut.cell], contents[k + 1])
    contents[cut.cell] = content
    contents[k + 1] = content
  }

  var outline = Branch {}
  for k, cut in tree.cuts {
    if contents[k + 1] is :block { continue }

    made_by = outline.numbers.find_where(number => number + 1 == cut.cell)
    _ = outline.add(cut, if made_by is some(i) { i + 1 } else { 0 }, k)
  }

  outline
}

// A subtree with no cut on the spine, and the picture in each of its cells.
pub data Block { branch: Branch = Branch {}, pictures: List<Picture> }

// Returns the block in each of the outline's cells.
pub fn blocks_of(tree: Tree, outline: Branch, pictures: [Picture]) -> List<Block> {
  require pictures.size == tree.cell_of.size

  var in_cell = copy pictures
  for i, cell in tree.cell_of { in_cell[cell] = pictures[i] }

  // Each cell's block, and its number within that.
  var homes: List<(Size, Size)> = [(0, 0)]
  var blocks: List<Block> = [Block { pictures: [in_cell[0]] }]
  for k, cut in tree.cuts {
    if outline.numbers.get(blocks.size - 1) == k {
      homes.push((blocks.size, 0))
      blocks.push(Block { pictures: [in_cell[k + 1]] })
    } else {
      (home, cell) = homes[cut.cell]
      homes.push((home, blocks[home].branch.add(cut, cell, k)))
      blocks[home].pictures.push(in_cell[k + 1])
    }
  }

  blocks
}
