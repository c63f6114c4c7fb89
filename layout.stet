// Lays a tree of cuts out in a frame, in whole pixels.

import ./partition { Frame, Gutter, GutterWidth, Partition, Rect }
import ./picture { Crop, Picture }
import ./score { score_tiles }
import ./shape { Extent, place_cut }
import ./tree { Tree, needed_span }

// Where one picture goes, and the cropping that it needs there.
pub data Tile { rect: Rect, crop: Crop }

pub data Layout {
  // One tile for each picture, in the order that the pictures were given.
  tiles: List<Tile>,
  gutters: List<Gutter>,

  // Higher is better, up to 1,000,000. It's below 0 just when a picture is cropped past its limit.
  score: Int,
}

// True if the tiles and gutters cover the frame exactly, with one gutter between neighbors and an
// unstretched picture in each tile, and the score's sign says whether the crop limits are kept.
pub spec fn Layout.is_sound(self, pictures: [Picture], frame: Frame) -> Bool {
  rects = @tiles.map(tile => tile.rect)
  @tiles.size == pictures.size
    and @gutters.size == pictures.size - 1
    and partition.covers_exactly(frame, rects, @gutters)
    and partition.are_visible(frame, rects)
    and partition.are_even(frame, @gutters)
    and partition.are_spaced(frame, rects)
    and partition.are_snug(frame, rects)
    and partition.avoid_the_edges(frame, @gutters)
    and partition.run_within(frame, @gutters)
    and (@score >= 0) == score.respects_limits(@tiles, pictures)
    and every i, tile in @tiles {
      picture.fills_unstretched(pictures[i], tile.crop, tile.rect.width, tile.rect.height)
    }
}

// Returns none if the tree's gutters would leave some picture without a pixel.
pub fn lay_out(tree: Tree, pictures: [Picture], frame: Frame) -> Layout? {
  require pictures.size == tree.cell_of.size
  claim if result is some(layout) { layout.is_sound(pictures, frame) }
  claim if tree.fits(frame) { result is not none }

  parts = try cut_frame(tree, pictures, frame)
  rects = parts.cells_in(tree.cell_of)
  tiles = List.filled_by(rects.size, i => {
    Tile { rect: rects[i], crop: pictures[i].crop_to(rects[i].width, rects[i].height) }
  })

  Layout { score: score_tiles(tiles, pictures), tiles, gutters: parts.gutters }
}

// True if the extent has the least spans of a cell that still awaits the cuts from number `next`
// on.
spec fn measures(extent: Extent, tree: Tree, next: Int, cell: Int, gutter: Int) -> Bool {
  extent.min_span(:vertical)
      == min(needed_span(tree.cuts, next, cell, :vertical, gutter), shape.too_long)
    and extent.min_span(:horizontal)
      == min(needed_span(tree.cuts, next, cell, :horizontal, gutter), shape.too_long)
}

// Goes up the tree, and returns the extents of the two parts of each cut, from the last cut to the
// first.
fn measure_parts(tree: Tree, pictures: [Picture], gutter: GutterWidth) -> List<(Extent, Extent)> {
  require pictures.size == tree.cell_of.size
  claim result.size == tree.cuts.size
  claim every i, (first, second) in result {
    next = result.size - i
    measures(first, tree, next, tree.cuts[next - 1].cell, gutter)
      and measures(second, tree, next, next, gutter)
  }

  var extents = List.filled(pictures.size, Extent.of(pictures[0]))
  for i, cell in tree.cell_of {
    // Before any are joined, each cell holds one picture and needs one pixel.
    invariant every extent in extents {
      extent.min_span(:vertical) == 1 and extent.min_span(:horizontal) == 1
    }

    extents[cell] = Extent.of(pictures[i])
  }

  var parts = List<(Extent, Extent)>()
  parts.reserve(tree.cuts.size)
  for k, cut in reverse tree.cuts {
    invariant extents.size == pictures.size and parts.size == tree.cuts.size - k
    invariant every cell, extent in extents { measures(extent, tree, k, cell, gutter) }
    invariant every i, (first, second) in parts {
      next = tree.cuts.size - i
      measures(first, tree, next, tree.cuts[next - 1].cell, gutter)
        and measures(second, tree, next, next, gutter)
    }

    parts.push((extents[cut.cell], extents[k + 1]))
    extents[cut.cell] = extents[cut.cell].joined(extents[k + 1], cut.direction, gutter)
  }

  parts
}

// Goes down the tree, and makes each cut where its parts would have it.
fn cut_frame(tree: Tree, pictures: [Picture], frame: Frame) -> Partition? {
  require pictures.size == tree.cell_of.size
  claim if result is some(parts) {
    parts.frame == frame and parts.cells.size == tree.cell_of.size
  }

  claim if tree.fits(frame) { result is not none }

  measured = measure_parts(tree, pictures, frame.gutter)
  var parts = Partition(frame)
  for k, cut in tree.cuts {
    invariant parts.frame == frame and parts.cells.size == k + 1
    invariant if tree.fits(frame) {
      every i, rect in parts.cells {
        needed_span(tree.cuts, k, i, :vertical, frame.gutter) <= rect.width
          and needed_span(tree.cuts, k, i, :horizontal, frame.gutter) <= rect.height
      }
    }

    (first, second) = measured[measured.size - 1 - k]
    cell = parts.cells[cut.cell]
    room = cell.span(cut.direction) - frame.gutter
    least = first.min_span(cut.direction)
    most = room - second.min_span(cut.direction)
    if least > most { return none }

    across = cell.span(cut.direction.turned())
    wanted = place_cut(first, second, cut.direction, F64(room), F64(across))
    parts.cut(cut.cell, cut.direction, wanted.to_int_clamped(least, most))
  }

  parts
}
