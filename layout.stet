// Lays a tree of cuts out in a frame, in whole pixels.

part spread, fifth, recut, proofs/course, proofs/even

import ./balance { balance_evenly, balance_within_limits }
import ./fold
import ./leeway { can_shift_cropping, measure_leeway, place_cut }
import ./measured { Measured }
import ./outline { Outline, Root, Subtree, outline_of }
import ./partition { Frame, Gutter, GutterWidth, Length, Partition, Rect }
import ./picture { Picture, Placing, Tile, tile_for }
import ./score { score_tiles }
import ./shape { Extent, Lane, Shape, Space, share_evenly }
import ./tree { Cut, Tree, between_pages, is_on_left, needed_span }

pub data Layout {
  // One tile for each picture, in the order that the pictures were given.
  tiles: List<Tile>,
  gutters: List<Gutter>,

  // Higher is better, up to 1,000,000. It's below 0 just when a picture is cropped past its limit.
  score: Int,
}

// True if the tiles and gutters cover the frame exactly, with one gutter between neighbors and an
// unstretched picture in each tile, each picture lies where its placing allows, and the score's
// sign says whether the crop limits are kept. The crops and the score follow from the rectangles
// alone, so a swap that's undone comes to the same ones.
pub spec fn Layout.is_sound(self, pictures: [Picture], frame: Frame) -> Bool {
  rects = @tiles.map(tile => tile.rect)
  @tiles.size == pictures.size
    and @gutters.size == pictures.size - 1
    and partition.covers_exactly(frame, rects, @gutters)
    and partition.are_visible(frame, rects)
    and partition.are_even(frame, @gutters)
    and partition.are_spaced(frame, rects)
    and partition.are_snug(frame, rects)
    and partition.avoid_the_edges(frame, @gutters)
    and partition.run_within(frame, @gutters)
    and fold.respects_fold(@tiles, pictures, frame)
    and (@score >= 0) == score.respects_limits(@tiles, pictures)
    and @score == score_tiles(@tiles, pictures)
    and every i, tile in @tiles {
      picture.fills_unstretched(pictures[i], tile.crop, tile.rect.width, tile.rect.height)
        and tile == tile_for(pictures[i], tile.rect)
    }
}

// Returns none if the tree's gutters would leave some picture without a pixel, or if a spread's
// fold turns the tree down.
pub fn lay_out(tree: Tree, pictures: [Picture], frame: Frame) -> Layout? {
  require pictures.size == tree.cell_of.size
  claim if result is some(layout) { layout.is_sound(pictures, frame) }
  claim if tree.fits(frame) and tree.follows_placings(pictures, frame) { result is not none }

  // If cropping evenly keeps the limits, that's how the tree is laid out, if the fold lets it be.
  claim if even_cuts(tree, aspects_of(pictures), placings_of(pictures), frame) is some(even) {
    if keeps_limits(even, tree, pictures)
        and (frame.fold is not some(at)
          or keeps_out_of_fold(even, tree, placings_of(pictures), at)) {
      if frame.fold is some(fold_at) and has_pages_by_chance(even, tree, fold_at) {
        result is none
      } else {
        result is some(layout) and layout.tiles == tiles_of(even, tree, pictures)
      }
    }
  } else {
    result is none
  }

  parts = try if frame.fold is some(at) {
    cut_clear_of_fold(tree, pictures, frame, at)
  } else {
    cut_frame(tree, pictures, frame)
  }

  tiles = tiles_of(parts, tree, pictures)
  Layout { score: score_tiles(tiles, pictures), tiles, gutters: parts.gutters }
}

fn tiles_of(parts: Partition, tree: Tree, pictures: [Picture]) -> List<Tile> {
  require parts.cells.size == tree.cell_of.size, pictures.size == tree.cell_of.size
  claim result.map(tile => tile.rect) == parts.cells_in(tree.cell_of)

  List.filled_by(pictures.size, i => tile_for(pictures[i], parts.cells[tree.cell_of[i]]))
}

// True if the extent has the least spans of a cell that still awaits the cuts from number `next`
// on.
spec fn measures(extent: Extent, tree: Tree, next: Int, cell: Int, gutter: Int) -> Bool {
  extent.min_span(:vertical)
      == min(needed_span(tree.cuts, next, cell, :vertical, gutter), shape.too_long)
    and extent.min_span(:horizontal)
      == min(needed_span(tree.cuts, next, cell, :horizontal, gutter), shape.too_long)
}

// True if the cuts from number `next` on have been joined, and their parts' extents are right.
spec fn measures_cuts_from(next: Int, measured: Measured<Extent>, tree: Tree, gutter: Int) -> Bool {
  measured.cells.size == tree.cell_of.size
    and measured.is_joined_from(next)
    and every k in next..tree.cuts.size {
      measures(measured.first_part(k), tree, k + 1, tree.cuts[k].cell, gutter)
        and measures(measured.cells[k + 1], tree, k + 1, k + 1, gutter)
    }
}

spec fn measures_every_cut(measured: Measured<Extent>, tree: Tree, gutter: Int) -> Bool {
  measures_cuts_from(0, measured, tree, gutter)
}

// Goes up the tree, and returns the extent of every subtree.
fn measure_parts(tree: Tree, aspects: [F64], gutter: GutterWidth) -> Measured<Extent> {
  require aspects.size == tree.cell_of.size
  claim measures_every_cut(result, tree, gutter)

  var extents = List.filled(aspects.size, Extent.of(aspects[0]))
  for i, cell in tree.cell_of {
    // Before any are joined, each cell holds one picture and needs one pixel.
    invariant every extent in extents {
      extent.min_span(:vertical) == 1 and extent.min_span(:horizontal) == 1
    }

    extents[cell] = Extent.of(aspects[i])
  }

  var measured = Measured.new(extents)
  for k, cut in reverse tree.cuts {
    invariant measures_cuts_from(k, measured, tree, gutter)
    invariant every cell in 0..k + 1 { measures(measured.cells[cell], tree, k, cell, gutter) }

    measured.join(k, cut, (first, second) => first.joined(second, cut.direction, gutter))
  }

  measured
}

// True of what comes of making a tree's cuts, wherever they're put. A tree that fits is never
// turned down, and its pages keep to their sides of the spine.
spec fn is_cut_by(result: Partition?, tree: Tree, frame: Frame) -> Bool {
  parts = result else return not tree.fits(frame)
  parts.frame == frame
    and parts.cells.size == tree.cell_of.size
    and (not tree.fits(frame)
      or if tree.cuts.is_empty() {
        parts.cells == [whole_of(frame)]
      } else {
        keeps_to_pages(parts.cells, tree, frame)
      })
}

spec fn whole_of(frame: Frame) -> Rect {
  Rect { x: 0, y: 0, width: frame.width, height: frame.height }
}

spec fn keeps_to_pages(cells: [Rect], tree: Tree, frame: Frame) -> Bool {
  opaque
  at = frame.fold else return true
  every i, rect in cells {
    if is_on_left(tree.cuts, i) {
      rect.x + rect.width <= fold.spine_start(frame, at)
    } else {
      rect.x >= fold.spine_end(frame, at)
    }
  }
}

// Crops all the pictures evenly, unless that would break a limit.
fn cut_frame(tree: Tree, pictures: [Picture], frame: Frame) -> Partition? {
  require pictures.size == tree.cell_of.size
  claim is_cut_by(result, tree, frame)
  claim if even_frame_cuts(tree, aspects_of(pictures), frame) is some(parts) {
    if keeps_limits(parts, tree, pictures) { result == parts }
  } else {
    result is none
  }

  measured = measure_parts(tree, aspects_of(pictures), frame.gutter)
  even = try cut_evenly(tree, measured, frame)
  if keeps_limits(even, tree, pictures) { return even }

  shift_cropping(tree, pictures, measured, frame) else even
}

// Stops each picture at its limit, and has the others share the rest. Returns none if that can't
// help.
fn shift_cropping(
  tree: Tree,
  pictures: [Picture],
  measured: Measured<Extent>,
  frame: Frame,
) -> Partition? {
  require pictures.size == tree.cell_of.size
  proved require measures_every_cut(measured, tree, frame.gutter)
  claim result is none or is_cut_by(result, tree, frame)

  if tree.cuts.is_empty() { return none }

  factor = measured.whole().natural.factor_to_fill(frame)
  if not can_shift_cropping(pictures, factor) { return none }

  leeways = measure_leeway(tree, pictures, frame, factor)
  make_cuts(tree, measured, frame, (k, space) => {
    (first, second) = leeways.parts(k)
    place_cut(first, second, space)
  })
}

fn aspects_of(pictures: [Picture]) -> List<F64> { pictures.map(picture => picture.aspect()) }

// This isn't given the pictures, so their limits can't move a cut.
fn cut_evenly(tree: Tree, measured: Measured<Extent>, frame: Frame) -> Partition? {
  proved require measures_every_cut(measured, tree, frame.gutter)
  claim is_cut_by(result, tree, frame)

  make_cuts(tree, measured, frame, (k, space) => even_span(measured, k, space))
}

fn even_span(measured: Measured<Extent>, k: Size, space: Space) -> F64 {
  require measured.is_complete(), k + 1 < measured.cells.size

  (first, second) = measured.parts(k)
  share_evenly(first.natural, second.natural, space).round()
}

fn keeps_limits(parts: Partition, tree: Tree, pictures: [Picture]) -> Bool {
  require parts.cells.size == tree.cell_of.size, pictures.size == tree.cell_of.size

  for i, picture in pictures {
    rect = parts.cells[tree.cell_of[i]]
    if not picture.allows(picture.crop_to(rect.width, rect.height)) { return false }
  }

  true
}

// Goes down the tree, and makes each cut where `place` would have it, so long as that leaves every
// picture a pixel. `place` is given the cut's number. If the frame has two pages, a cut on the
// spine goes there instead.
fn make_cuts(
  tree: Tree,
  measured: Measured<Extent>,
  frame: Frame,
  place: pure fn(Int, Space) -> F64,
) -> Partition? {
  proved require measures_every_cut(measured, tree, frame.gutter)
  claim is_cut_by(result, tree, frame)

  spine = fold.pages_of(frame)?.left.width
  prove if tree.fits(frame) and not tree.cuts.is_empty() and frame.fold is some(at) {
    spine is some(x) and x == fold.spine_start(frame, at)
  }

  var parts = Partition(frame, tree.cuts.size)
  for k, cut in tree.cuts {
    invariant parts.frame == frame and parts.cells.size == k + 1
    invariant if tree.fits(frame) { is_on_course(parts, tree, k) }

    (first, second) = measured.parts(k)

    // This keeps the proof short enough for an importer, who doesn't get proofs/found/.
    prove measures(first, tree, k + 1, cut.cell, frame.gutter)

    // The same holds of the part beyond the cut.
    prove measures(second, tree, k + 1, k + 1, frame.gutter)

    cell = parts.cells[cut.cell]
    room = cell.span(cut.direction) - frame.gutter
    least = first.min_span(cut.direction)
    most = room - second.min_span(cut.direction)
    spec before = parts

    // So a tree that fits never gives up here.
    proof a_cut_has_room(before, tree, k, first, second)
    if least > most { return none }

    across = cell.span(cut.direction.turned())
    lane = Lane { direction: cut.direction, across: F64(across), gutter: F64(frame.gutter) }
    span = if cut.on_spine and spine is some(x) {
      if not (least <= x - cell.x <= most) { return none }
      x - cell.x
    } else {
      place(k, Space { lane, room: F64(room) }).to_int_clamped(least, most)
    }

    parts.cut(cut.cell, cut.direction, span)
    proof a_cut_stays_on_course(before, parts, tree, k, first, second, span)
  }

  // Every cut has been made, so the course has brought each picture to its page.
  proof a_course_ends_on_its_pages(parts, tree)
  parts
}
