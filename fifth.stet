// Moves cuts for the pictures that may cross the fold, but would lie over it without their fifths.
//
// The cut that moves is the last vertical one on the way down to the picture. The picture reaches
// right across its side of that cut, so its other edge stays where it is.

part of layout

// A vertical cut, and where its gutter has to begin.
data Move { cut: Size, x: Length }

// Moves those cuts, and cuts each of their sides as a frame of its own. Returns none if there's no
// move to make, or the limits don't allow one.
fn make_up_fifths(tree: Tree, pictures: [Picture], parts: Partition, at: Length) -> Partition? {
  require pictures.size == tree.cell_of.size, parts.cells.size == pictures.size
  claim if result is some(moved) {
    moved.frame == parts.frame and moved.cells.size == pictures.size
  }

  moves = try needed_moves(tree, pictures, parts, at)

  // A limit that's broken even with the cuts free to suit it won't be kept by pinning one.
  if moves.is_empty() or not keeps_limits(parts, tree, pictures) { return none }

  var spans = spans_of(tree, parts), is_placed = List.filled(tree.cuts.size, false)
  for Move { cut, x } in moves {
    if is_placed[cut] { continue }

    (cell, gutter) = (tree.cuts[cut].cell, parts.gutters[cut].rect)
    (left, right) = (parts.cells[cell].x, parts.right_edge(cut))
    spans[cut] = F64(x - left)
    is_placed[cut] = true
    for (first, from, to) in [(cell, left, x), (cut + 1, x + gutter.width, right)] {
      (width, height) = (try Length.of(to - from), try Length.of(gutter.height))
      frame = Frame { ..parts.frame, width, height, fold: at - from }
      side = Block.of(tree, pictures, first, cut + 1)
      inside = try cut_whatever_crosses(side.tree, side.pictures, placings_of(side.pictures), frame)
      if not keeps_limits(inside, side.tree, side.pictures) { return none }

      copy_spans(side, inside, edit spans)
      for k in side.numbers { is_placed[k] = true }
    }
  }

  measured = measure_parts(tree, aspects_of(pictures), parts.frame.gutter)
  make_cuts(tree, measured, parts.frame, (k, _) => spans[k])
}

// Returns a move for each picture that's out of place, with the earliest cut first. It's none if
// one of them can't be helped.
fn needed_moves(tree: Tree, pictures: [Picture], parts: Partition, at: Length) -> List<Move>? {
  require pictures.size == tree.cell_of.size, parts.cells.size == pictures.size
  claim if result is some(moves) {
    every move in moves { move.cut < tree.cuts.size }
  }

  var moves = List<Move>()
  for i, cell in tree.cell_of {
    (rect, placing) = (parts.cells[cell], pictures[i].placing)
    if fold.allows(rect, placing, parts.frame, at) { continue }
    if placing is not :may_cross { return none }

    cut = try tree.last_vertical_cut(cell)
    right = rect.x + rect.width
    x = if rect.x < parts.gutters[cut].rect.x {
      rect.x + try fold.nearest_crossing_width(rect.width, at - rect.x)
    } else {
      right - parts.frame.gutter - try fold.nearest_crossing_width(rect.width, right - at)
    }

    moves.push(Move { cut, x: try Length.of(x) })
  }

  moves.sorted_by(move => move.cut)
}
