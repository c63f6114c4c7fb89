// Keeps something that's worked out for every subtree, such as its shape. It's filled in by going
// up a tree, and then read by a cut's number on the way back down.

import ./tree { Cut }

pub type Measured<T: Plain> {
  // What's known of each cell, with all that's been joined to it.
  pub readonly cells: List<T>,

  // The first part of each cut that's been joined. It's a stack, with the earliest cut on top,
  // since filling a list by index would take a further pass over it for every tree.
  firsts: List<T>,
}
  claim @firsts.size < @cells.size

// Takes what's known of the picture in each cell.
pub inline fn Measured.new(take cells: List<T>) -> Measured<T> {
  require not cells.is_empty()

  var firsts = List<T>()
  firsts.reserve(cells.size - 1)
  Measured { cells, firsts }
}

// Returns the number of cuts that are still to be joined. They're the tree's first ones.
pub inline fn Measured.cuts_left(self) -> Size { @cells.size - 1 - @firsts.size }

// Joins the two parts of cut k, which is the last of those that are left.
pub inline fn Measured.join(edit self, k: Size, cut: Cut, joined: pure fn(T, T) -> T) {
  proved require k + 1 == @cuts_left() and cut.cell <= k

  @firsts.push(@cells[cut.cell])
  @cells[cut.cell] = joined(@cells[cut.cell], @cells[k + 1])
}

// Returns the first and the second part of a cut that's been joined.
pub inline fn Measured.parts(self, k: Size) -> (T, T) {
  require @cuts_left() <= k < @cells.size - 1

  (@firsts[@cells.size - 2 - k], @cells[k + 1])
}

pub inline fn Measured.whole(self) -> T {
  proved require @cuts_left() == 0

  @cells[0]
}
