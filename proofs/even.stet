// Proves that limits which even cropping keeps don't change a tree's tiles.

part of layout

spec fn even_frame_cuts(tree: Tree, aspects: [F64], frame: Frame) -> Partition? {
  require aspects.size == tree.cell_of.size

  cut_evenly(tree, measure_parts(tree, aspects, frame.gutter), frame)
}

spec fn even_block_cuts(tree: Tree, aspects: [F64], outline: Outline, frame: Frame) -> Partition? {
  require aspects.size == tree.cell_of.size, outline.is_of(tree), outline.branch.cuts.size >= 1

  cut_blocks_evenly(tree, outline, measure_parts(tree, aspects, frame.gutter), frame)
}

spec fn even_cuts(tree: Tree, aspects: [F64], placings: [Placing], frame: Frame) -> Partition? {
  require aspects.size == tree.cell_of.size, placings.size == aspects.size

  if frame.fold is none { return even_frame_cuts(tree, aspects, frame) }

  outline = try outline_of(tree, placings)
  if outline.branch.cuts.is_empty() {
    even_frame_cuts(tree, aspects, frame)
  } else {
    even_block_cuts(tree, aspects, outline, frame)
  }
}

// False just when even cropping leaves some picture where its placing doesn't allow. Those cuts
// only give a layout if one of them moves to make up a fifth.
pub spec fn needs_no_move(tree: Tree, pictures: [Picture], frame: Frame) -> Bool {
  require pictures.size == tree.cell_of.size

  at = frame.fold else return true
  even = even_cuts(tree, aspects_of(pictures), placings_of(pictures), frame) else return true
  keeps_out_of_fold(even, tree, placings_of(pictures), at)
}

pub proof fn even_tiles_stay(tree: Tree, frame: Frame, free: [Picture], limited: [Picture]) {
  require free.size == tree.cell_of.size, limited.size == free.size
  require every i in 0..free.size { free[i] == Picture { ..limited[i], max_crop_percent: 100 } }
  require needs_no_move(tree, free, frame)
  claim if lay_out(tree, free, frame) is some(even) and score.respects_limits(even.tiles, limited) {
    lay_out(tree, limited, frame) is some(layout) and layout.tiles == even.tiles
  }

  // The even cuts are the same for both, and limits of 100 always accept them.
  prove identical(aspects_of(free), aspects_of(limited))
  prove identical(placings_of(free), placings_of(limited))

  if even_cuts(tree, aspects_of(free), placings_of(free), frame) is some(parts) {
    prove tiles_of(parts, tree, free) == tiles_of(parts, tree, limited)
  }
}
