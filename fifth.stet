// Moves cuts for the pictures that may cross the fold, but would lie over it, or reach into the
// spine, without their fifths.
//
// The cut that moves is the last vertical one on the way down to the picture. The picture reaches
// right across its side of that cut, so its other edge stays where it is.

part of layout

// A vertical cut, and where its gutter has to begin.
data Move { cut: Size, x: Length }

// Moves a cut for each picture that lacks its fifth, and cuts each side of it as a frame of its
// own. Returns none if there's no move to make, or the limits or the room don't allow one. The
// caller has to check whether any picture is still out of place.
fn make_up_fifths(tree: Tree, pictures: [Picture], parts: Partition, at: Length) -> Partition? {
  require pictures.size == tree.cell_of.size, parts.cells.size == pictures.size
  claim if result is some(moved) {
    moved.frame == parts.frame and moved.cells.size == pictures.size
  }

  moves = try needed_moves(tree, pictures, parts, at)

  // A limit that's broken even with the cuts free to suit it won't be kept by pinning one.
  if moves.is_empty() or not keeps_limits(parts, tree, pictures) { return none }

  var spans = spans_of(tree, parts)
  for move in outermost(moves, tree) {
    spans[move.cut] = F64(move.x - parts.cells[tree.cuts[move.cut].cell].x)
    for (root, frame) in try sides_of(move, tree, parts, at) {
      if not recut(tree, pictures, root, edit spans, side => cut_side(side, frame)) { return none }
    }
  }

  measured = measure_parts(tree, aspects_of(pictures), parts.frame.gutter)
  cut_at_spans(tree, spans, measured, parts.frame)
}

// Returns a move for each picture that's out of place, or none if one of them can't be helped.
fn needed_moves(tree: Tree, pictures: [Picture], parts: Partition, at: Length) -> List<Move>? {
  require pictures.size == tree.cell_of.size, parts.cells.size == pictures.size
  claim if result is some(moves) {
    every move in moves { move.cut < tree.cuts.size }
  }

  var moves = List<Move>()
  for i, cell in tree.cell_of {
    (rect, placing) = (parts.cells[cell], pictures[i].placing)
    if fold.allows(rect, placing, parts.frame, at) { continue }
    if placing is not :may_cross { return none }

    cut = try tree.last_vertical_cut(cell)
    right = rect.x + rect.width
    x = if rect.x < parts.gutters[cut].rect.x {
      rect.x + try fold.nearest_crossing_width(rect.width, at - rect.x)
    } else {
      right - parts.frame.gutter - try fold.nearest_crossing_width(rect.width, right - at)
    }

    moves.push(Move { cut, x: try Length.of(x) })
  }

  moves
}

// Returns the first move of each cut, unless that cut is within a side of another that moves. Such
// a side is cut afresh, so a move that was worked out from its old cuts no longer applies.
fn outermost(moves: [Move], tree: Tree) -> List<Move> {
  claim every move in result { move.cut < tree.cuts.size }

  var kept = List<Move>(), is_cut_afresh = List.filled(tree.cell_of.size, false)
  for k, cut in tree.cuts {
    if not is_cut_afresh[cut.cell] and moves.first_where(move => move.cut == k) is some(first) {
      kept.push(first)
      is_cut_afresh[cut.cell] = true
    }

    is_cut_afresh[k + 1] = is_cut_afresh[cut.cell]
  }

  kept
}

// Returns the subtree on each side of a cut, and the frame that it has once the cut has moved. It's
// none if a side would have no pixel.
fn sides_of(move: Move, tree: Tree, parts: Partition, at: Length) -> [(Root, Frame); 2]? {
  require parts.cells.size == tree.cell_of.size, move.cut < tree.cuts.size
  claim if result is some(sides) {
    every (root, _) in sides { root.cell < tree.cell_of.size }
  }

  (cell, next) = (tree.cuts[move.cut].cell, move.cut + 1)
  (left, beyond) = (parts.cells[cell].x, move.x + parts.frame.gutter)
  left_width = try Length.of(move.x - left)
  right_width = try Length.of(parts.right_edge(move.cut) - beyond)
  side = Frame { ..parts.frame, height: try Length.of(parts.gutters[move.cut].rect.height) }
  [
    (Root { cell, next }, Frame { ..side, width: left_width, fold: at - left }),
    (Root { cell: next, next }, Frame { ..side, width: right_width, fold: at - beyond }),
  ]
}

// Returns none unless the side can be cut within its limits.
fn cut_side(side: Subtree, frame: Frame) -> Partition? {
  proved require frame.fold is not none
  claim if result is some(parts) { parts.cells.size == side.pictures.size }

  parts = try cut_whatever_crosses(side.tree, side.pictures, placings_of(side.pictures), frame)
  if keeps_limits(parts, side.tree, side.pictures) { parts } else { none }
}
