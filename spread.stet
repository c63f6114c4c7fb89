// Cuts a frame that has a fold, in two stages. `cut_whatever_crosses` places the cuts by the
// pictures' shapes and limits. `cut_clear_of_fold` then looks at what lies over the fold, and keeps
// those cuts, moves some to make up a fifth, or turns the tree down.

part of layout

// Returns cuts that leave every picture where its placing allows. It's none if the tree doesn't
// fit, or if the fold turns it down.
fn cut_clear_of_fold(tree: Tree, pictures: [Picture], frame: Frame, at: Int) -> Partition? {
  require pictures.size == tree.cell_of.size
  proved require frame.fold == at
  claim if result is some(parts) {
    parts.frame == frame and parts.cells.size == pictures.size and every i, picture in pictures {
      fold.is_well_placed(parts.cells[tree.cell_of[i]], picture.placing, frame, at)
    }
  }

  claim if tree.fits(frame) and tree.follows_placings(pictures, frame) { result is not none }
  claim if even_cuts(tree, aspects_of(pictures), placings_of(pictures), frame) is some(even) {
    if keeps_limits(even, tree, pictures)
        and keeps_out_of_fold(even, tree, placings_of(pictures), at) {
      if has_pages_by_chance(even, tree, at) { result is none } else { result == even }
    }
  } else {
    result is none
  }

  placings = placings_of(pictures)
  var parts = try cut_whatever_crosses(tree, pictures, placings, frame)

  // A tree of two pages that fits needs no move, and so is never turned down.
  proof pages_keep_out_of_fold(parts, tree, pictures, at)
  if not keeps_out_of_fold(parts, tree, placings, at) {
    parts = try make_up_fifths(tree, pictures, parts, try Length.of(at))
    if not keeps_out_of_fold(parts, tree, placings, at) { return none }
  }

  if has_pages_by_chance(parts, tree, at) { none } else { parts }
}

// Puts each cut on the spine or where the pictures' shapes and limits would have it, whatever then
// lies over the fold. It's none if the tree doesn't fit, or if `outline_of` turns it down.
fn cut_whatever_crosses(
  tree: Tree,
  pictures: [Picture],
  placings: [Placing],
  frame: Frame,
) -> Partition? {
  require pictures.size == tree.cell_of.size, placings.size == pictures.size
  proved require frame.fold is not none
  claim is_cut_by(result, tree, frame)
  claim if even_cuts(tree, aspects_of(pictures), placings, frame) is some(even) {
    if keeps_limits(even, tree, pictures) { result == even }
  } else {
    result is none
  }

  outline = try outline_of(tree, placings)
  if outline.branch.cuts.is_empty() {
    cut_frame(tree, pictures, frame)
  } else {
    cut_blocks_within_limits(tree, pictures, outline, frame)
  }
}

fn placings_of(pictures: [Picture]) -> List<Placing> { pictures.map(picture => picture.placing) }

// True if every picture lies where its placing allows.
fn keeps_out_of_fold(parts: Partition, tree: Tree, placings: [Placing], at: Int) -> Bool {
  require parts.cells.size == tree.cell_of.size, placings.size == tree.cell_of.size
  claim result == every i, placing in placings {
    fold.is_well_placed(parts.cells[tree.cell_of[i]], placing, parts.frame, at)
  }

  for i, placing in placings {
    if not fold.allows(parts.cells[tree.cell_of[i]], placing, parts.frame, at) { return false }
  }

  true
}

// True if nothing crosses, though the tree's first cut isn't on the spine. Then its pages weren't
// cut as frames of their own. The search can reach the same tiles by a tree that's cut there first.
fn has_pages_by_chance(parts: Partition, tree: Tree, at: Int) -> Bool {
  claim result
    == not (tree.cuts.first() == between_pages
      or any rect in parts.cells { fold.has_its_fifths(rect.x, rect.width, at) })

  tree.cuts.first() != between_pages
    and not parts.cells.any(rect => fold.lies_across(rect.x, rect.width, at))
}

// Starts from `cut_blocks_evenly`. If that would break a limit, the outline moves to suit the
// limits, and then each block is cut as a frame of its own.
fn cut_blocks_within_limits(
  tree: Tree,
  pictures: [Picture],
  outline: Outline,
  frame: Frame,
) -> Partition? {
  require pictures.size == tree.cell_of.size
  proved require outline.is_of(tree) and outline.branch.cuts.size >= 1
  claim is_cut_by(result, tree, frame)
  claim if even_block_cuts(tree, aspects_of(pictures), outline, frame) is some(even) {
    if keeps_limits(even, tree, pictures) { result == even }
  } else {
    result is none
  }

  measured = measure_parts(tree, aspects_of(pictures), frame.gutter)
  var parts = try cut_blocks_evenly(tree, outline, measured, frame)
  if keeps_limits(parts, tree, pictures) { return parts }

  natural = block_shapes(outline, measured)
  if outline.branch.cuts.size > 1 {
    spans = balance_within_limits(tree, pictures, outline, natural, parts) else return parts
    parts = try cut_outline_at(tree, outline, spans, measured, frame)
  }

  strained = strained_blocks(tree, pictures, outline, natural, parts)
  if strained.is_empty() { return parts }

  // A block that can't do better stays as it is.
  var spans = spans_of(tree, parts)
  for (block, own_frame) in strained {
    _ = recut(tree, pictures, outline.root_of(block), edit spans, alone => {
      extents = measure_parts(alone.tree, aspects_of(alone.pictures), own_frame.gutter)
      shift_cropping(alone.tree, alone.pictures, extents, own_frame)
    })
  }

  cut_at_spans(tree, spans, measured, frame)
}

// Crops the pictures as evenly as the cuts on the spine allow. This isn't given the pictures, so
// their limits can't move a cut.
fn cut_blocks_evenly(
  tree: Tree,
  outline: Outline,
  measured: Measured<Extent>,
  frame: Frame,
) -> Partition? {
  proved require measures_every_cut(measured, tree, frame.gutter)
  proved require outline.is_of(tree) and outline.branch.cuts.size >= 1
  claim is_cut_by(result, tree, frame)

  rough = try cut_evenly(tree, measured, frame)
  if outline.branch.cuts.size <= 1 { return rough }

  spans = balance_evenly(outline, block_shapes(outline, measured), rough)
  cut_outline_at(tree, outline, spans, measured, frame)
}

// Gives the outline's cuts these spans, and crops each block evenly.
fn cut_outline_at(
  tree: Tree,
  outline: Outline,
  spans: [F64],
  measured: Measured<Extent>,
  frame: Frame,
) -> Partition? {
  proved require measures_every_cut(measured, tree, frame.gutter)
  proved require outline.is_of(tree) and spans.size == outline.branch.cuts.size
  claim is_cut_by(result, tree, frame)

  make_cuts(tree, measured, frame, (k, space) => {
    if outline.position_of(k) is some(at) { spans[at] } else { even_span(measured, k, space) }
  })
}

// Returns the blocks in which a limit is broken, and where another picture might take over.
fn strained_blocks(
  tree: Tree,
  pictures: [Picture],
  outline: Outline,
  natural: [Shape],
  parts: Partition,
) -> List<(Size, Frame)> {
  require pictures.size == tree.cell_of.size, parts.cells.size == pictures.size
  proved require outline.is_of(tree) and natural.size == outline.branch.cuts.size + 1
  claim every (block, _) in result { block < natural.size }

  var is_broken = List.filled(natural.size, false)
  for i, cell in tree.cell_of {
    rect = parts.cells[cell]
    if not pictures[i].allows(pictures[i].crop_to(rect.width, rect.height)) {
      is_broken[outline.block_of[cell]] = true
    }
  }

  var strained = List<(Size, Frame)>()
  for block, frame in outline.frames(parts) {
    if is_broken[block] and can_shift_cropping(pictures, natural[block].factor_to_fill(frame)) {
      strained.push((block, frame))
    }
  }

  strained
}

// Returns each block's natural shape.
fn block_shapes(outline: Outline, measured: Measured<Extent>) -> List<Shape> {
  require outline.block_of.size == measured.cells.size, measured.is_complete()
  claim result.size == outline.branch.cuts.size + 1

  var shapes = List.filled(outline.branch.cuts.size + 1, measured.whole().natural)
  for k, cut in outline.branch.cuts {
    (first, second) = measured.parts(outline.branch.numbers[k])
    shapes[cut.cell] = first.natural
    shapes[k + 1] = second.natural
  }

  shapes
}
