// Why a tree that fits can always be cut, and why its pages then keep to their sides of the spine.

part of layout

// True if the first k cuts have left each cell room for the rest, on its own page.
spec fn is_on_course(parts: Partition, tree: Tree, k: Int) -> Bool {
  opaque
  frame = parts.frame
  if k == 0 { return parts.cells == [whole_of(frame)] }

  keeps_to_pages(parts.cells, tree, frame) and every i, rect in parts.cells {
    needed_span(tree.cuts, k, i, :vertical, frame.gutter) <= rect.width
      and needed_span(tree.cuts, k, i, :horizontal, frame.gutter) <= rect.height
  }
}

spec fn is_before_cut(parts: Partition, tree: Tree, k: Int, first: Extent, second: Extent) -> Bool {
  0 <= k < tree.cuts.size
    and parts.cells.size == k + 1
    and measures(first, tree, k + 1, tree.cuts[k].cell, parts.frame.gutter)
    and measures(second, tree, k + 1, k + 1, parts.frame.gutter)
}

// True if the span leaves both of cut k's parts the room that they need.
spec fn leaves_room(parts: Partition, cut: Cut, first: Extent, second: Extent, span: Int) -> Bool {
  cut.cell < parts.cells.size
    and first.min_span(cut.direction) <= span
    and span + parts.frame.gutter + second.min_span(cut.direction)
      <= parts.cells[cut.cell].span(cut.direction)
}

proof fn a_cut_has_room(parts: Partition, tree: Tree, k: Int, first: Extent, second: Extent) {
  require is_before_cut(parts, tree, k, first, second)
  claim if tree.fits(parts.frame) and is_on_course(parts, tree, k) {
    cut = tree.cuts[k]
    if cut.on_spine and parts.frame.fold is some(at) {
      k == 0 and leaves_room(parts, cut, first, second, fold.spine_start(parts.frame, at))
    } else {
      leaves_room(parts, cut, first, second, first.min_span(cut.direction))
    }
  }
}

proof fn a_cut_stays_on_course(
  before: Partition,
  after: Partition,
  tree: Tree,
  k: Int,
  first: Extent,
  second: Extent,
  span: Int,
) {
  require is_before_cut(before, tree, k, first, second)
  require leaves_room(before, tree.cuts[k], first, second, span)
  require after.follows(before, tree.cuts[k].cell, tree.cuts[k].direction, span)
  claim if tree.fits(before.frame)
      and is_on_course(before, tree, k)
      and (if k == 0 and before.frame.fold is some(at) {
        span == fold.spine_start(before.frame, at)
      }) {
    is_on_course(after, tree, k + 1)
  }
}

proof fn a_course_ends_on_its_pages(parts: Partition, tree: Tree) {
  require parts.cells.size == tree.cell_of.size
  claim if not tree.fits(parts.frame) or is_on_course(parts, tree, tree.cuts.size) {
    is_cut_by(parts, tree, parts.frame)
  }
}

// So the grid that a search starts from is never turned down.
proof fn pages_keep_out_of_fold(parts: Partition, tree: Tree, pictures: [Picture], at: Int) {
  require is_cut_by(parts, tree, parts.frame), parts.frame.fold == at
  claim if tree.fits(parts.frame) and tree.follows_placings(pictures, parts.frame) {
    (every i, picture in pictures {
      i < tree.cell_of.size
        and fold.is_well_placed(parts.cells[tree.cell_of[i]], picture.placing, parts.frame, at)
    })
      and (tree.cuts.first() == between_pages
        or fold.has_its_fifths(parts.cells[0].x, parts.cells[0].width, at))
  }
}
