// Keeps something that's worked out for every subtree, such as its shape. It's filled in by going
// up a tree, and then read by a cut's number on the way back down.

import ./tree { Cut }

pub type Measured<T: Plain> {
  // What's known of each cell, with all that's been joined to it.
  pub readonly cells: List<T>,

  // The first part of each cut that's been joined. It's a stack, with the earliest cut on top,
  // since filling a list by index would take a further pass over it for every tree.
  firsts: List<T>,
}
  claim @firsts.size < @cells.size

// True if the cuts from number `next` on have been joined, and no others.
pub spec fn Measured.is_joined_from(self, next: Int) -> Bool {
  next + @firsts.size == @cells.size - 1
}

pub spec fn Measured.first_part(self, k: Int) -> T {
  require 0 <= @cells.size - 2 - k < @firsts.size

  @firsts[@cells.size - 2 - k]
}

// Takes what's known of the picture in each cell.
pub inline fn Measured.new(take cells: List<T>) -> Measured<T> {
  require not cells.is_empty()

  var firsts = List<T>()
  firsts.reserve(cells.size - 1)
  Measured { cells, firsts }
}

// Joins the two parts of cut k, which is the last that hasn't been joined.
pub inline fn Measured.join(edit self, k: Size, cut: Cut, joined: pure fn(T, T) -> T) {
  proved require @is_joined_from(k + 1) and cut.cell <= k

  @firsts.push(@cells[cut.cell])
  @cells[cut.cell] = joined(@cells[cut.cell], @cells[k + 1])
}

// True once every cut has been joined.
pub inline fn Measured.is_complete(self) -> Bool { @firsts.size == @cells.size - 1 }

// Returns the first and the second part of cut k.
pub inline fn Measured.parts(self, k: Size) -> (T, T) {
  require @is_complete(), k + 1 < @cells.size
  claim identical(result, (@first_part(k), @cells[k + 1]))

  (@firsts[@cells.size - 2 - k], @cells[k + 1])
}

pub inline fn Measured.whole(self) -> T {
  require @is_complete()

  @cells[0]
}
