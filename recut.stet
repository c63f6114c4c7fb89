// Cuts parts of a tree again, once the whole tree has been cut. `spans_of` reads off where its cuts
// are, `recut` changes those of one subtree, and `cut_at_spans` makes them all afresh.

part of layout

// Returns the span that each cut left to its first part.
fn spans_of(tree: Tree, parts: Partition) -> List<F64> {
  require parts.cells.size == tree.cell_of.size
  claim result.size == tree.cuts.size

  List.filled_by(tree.cuts.size, k => F64(parts.first_span(k, tree.cuts[k].cell)))
}

// Lifts out a subtree, has `cut_alone` cut it, and gives its cuts the spans that they get there.
// Returns false, and changes nothing, if `cut_alone` returns none.
fn recut(
  tree: Tree,
  pictures: [Picture],
  root: Root,
  edit spans: [F64],
  cut_alone: pure fn(Subtree) -> Partition?,
) -> Bool {
  require pictures.size == tree.cell_of.size,
    spans.size == tree.cuts.size,
    root.cell < pictures.size

  subtree = Subtree.of(tree, pictures, root)
  parts = cut_alone(subtree) else return false
  for k, cut in subtree.tree.cuts {
    spans[subtree.numbers[k]] = F64(parts.first_span(k, cut.cell))
  }

  true
}

fn cut_at_spans(tree: Tree, spans: [F64], measured: Measured<Extent>, frame: Frame) -> Partition? {
  require spans.size == tree.cuts.size
  proved require measures_every_cut(measured, tree, frame.gutter)
  claim is_cut_by(result, tree, frame)

  make_cuts(tree, measured, frame, (k, _) => spans[k])
}
