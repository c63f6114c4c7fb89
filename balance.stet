// Places the cuts of a spread's outline, where some pictures cross and others face each other.
//
// The spine sets the widths of two facing blocks, so they seldom want the same height, and can't
// both be cropped as the rest are. Going down the outline, each cut goes where the worst crop on
// either side of it is least. A level measures that crop: at level 1.25, a tile may have from 0.8
// to 1.25 times its picture's aspect ratio.

import ./leeway { Leeway, allowed_cuts, level_to_fill, round_within_limits }
import ./outline { Outline }
import ./partition { Direction, Frame, Partition }
import ./picture { Picture }
import ./shape { Lane, Shape, Space }
import ./tree { Cut, Tree }

// The shapes that a block can take at some level.
data Reach { narrowest: Shape, widest: Shape }

fn Reach.of(natural: Shape, level: F64) -> Reach {
  Reach {
    narrowest: Shape { ..natural, aspect: natural.aspect / level },
    widest: Shape { ..natural, aspect: natural.aspect * level },
  }
}

fn Reach.joined(self, other: Reach, direction: Direction) -> Reach {
  Reach {
    narrowest: @narrowest.joined(other.narrowest, direction),
    widest: @widest.joined(other.widest, direction),
  }
}

fn Reach.short_of(self, limits: Leeway, margin: F64) -> Reach {
  Reach {
    narrowest: limits.short_of_limits(@narrowest, margin),
    widest: limits.short_of_limits(@widest, margin),
  }
}

fn Reach.heights(self, lane: Lane) -> (F64, F64) {
  (above_zero(@widest.span(lane)), above_zero(@narrowest.span(lane)))
}

// A block that's narrower than its gutters has a height below 0. This keeps such heights in order,
// and lets them be divided by.
fn above_zero(height: F64) -> F64 {
  if height < 0.5 { 0.25 / (1.0 - height) } else { height }
}

// The heights that a subtree can take, at the width that it has.
data Heights {
  least: F64,
  most: F64,

  // What the level would have to be multiplied by, for all its parts that stand side by side to
  // agree on a height.
  strain: F64 = 0.0,
}

fn Heights.joined(self, other: Heights, direction: Direction, gutter: F64) -> Heights {
  strain = max(@strain, other.strain)
  if direction is :horizontal {
    return Heights {
      least: @least + gutter + other.least,
      most: @most + gutter + other.most,
      strain,
    }
  }

  (least, most) = (max(@least, other.least), min(@most, other.most))
  Heights { least, most, strain: max(strain, (least / most).sqrt()) }
}

// Returns 1 if the level is just enough for the subtree to have this height, and less if it isn't.
fn Heights.fill(self, height: F64) -> F64 {
  1.0 / max(@strain, max(@least / height, height / @most))
}

// What the crop limits allow each of a tree's cells, and each of its blocks.
type Limits {
  tree: read Tree,
  outline: read Outline,
  cells: List<Leeway>,
  blocks: List<Leeway>,
  frames: List<Frame>,
}
  claim @outline.is_of(@tree) and @cells.size == @tree.cell_of.size
  claim @frames.size == @blocks.size == @outline.branch.cuts.size + 1

fn uncropped(natural: [Shape]) -> List<Reach> { natural.map(shape => Reach.of(shape, 1.0)) }

// Returns what each block can take at this level, for placing a cut in this direction.
fn reaches_at(level: F64, natural: [Shape], limits: Limits?, direction: Direction) -> List<Reach> {
  proved require if limits is some(given) { given.blocks.size == natural.size }
  claim result.size == natural.size

  given = limits else return natural.map(shape => Reach.of(shape, level))
  cropped = given.cells.map(cell => Reach {
    narrowest: cell.cropped_by(1.0 / level),
    widest: cell.cropped_by(level),
  })

  reaches = given.outline.join_blocks(
    given.tree,
    cropped,
    (first, second, way) => first.joined(second, way),
  )
  if direction is :horizontal { return reaches }

  // Blocks that were all at their limits would leave the cuts between them no room to round.
  List.filled_by(natural.size, i => {
    pixels = 1.0 + natural[i].gutters_across + natural[i].gutters_down
    side = min(given.frames[i].width, given.frames[i].height)
    reaches[i].short_of(given.blocks[i], pixels / F64(side))
  })
}

// What a plan knows of one of the outline's cells, and of the cut that makes it.
data Cell {
  // Where that cut's gutter begins, if it's vertical.
  x: F64,
  height: F64,

  // These are worked out anew for each place that's tried.
  left: F64 = 0.0,
  right: F64 = 0.0,
  heights: Heights = Heights { least: 0.0, most: 0.0 },
}

// An outline whose cuts are placed one by one, from the first. Only `place` moves a cut. The other
// methods edit a plan just to use its cells' sides and heights as scratch space.
type Plan { cuts: List<Cut>, cells: List<Cell>, width: F64, gutter: F64 }
  claim @cells.size == @cuts.size + 1 and every k, cut in @cuts { cut.cell <= k }
  claim every method { @cuts == old @cuts }

// Until its turn comes, each vertical cut is taken to be where it is in `rough`.
fn Plan.new(outline: Outline, rough: Partition) -> Plan {
  require rough.cells.size == outline.block_of.size
  claim result.cuts == outline.branch.cuts

  height = F64(rough.frame.height)
  var cells: List<Cell> = [Cell { x: 0.0, height }]
  for k in outline.branch.numbers { cells.push(Cell { x: F64(rough.gutters[k].rect.x), height }) }
  Plan {
    cuts: outline.branch.cuts,
    cells,
    width: F64(rough.frame.width),
    gutter: F64(rough.frame.gutter),
  }
}

// Sets the sides of the cells that the first `count` cuts leave.
fn Plan.find_sides(edit self, count: Size) {
  require count <= @cuts.size

  @cells[0].left = 0.0
  @cells[0].right = @width
  for k in 0..count {
    (cut, x) = (@cuts[k], @cells[k + 1].x)
    @cells[k + 1].right = @cells[cut.cell].right
    if cut.direction is :vertical {
      @cells[k + 1].left = x + @gutter
      @cells[cut.cell].right = x
    } else {
      @cells[k + 1].left = @cells[cut.cell].left
    }
  }
}

// Returns what cut k divides, and how far that is from the frame's left edge.
fn Plan.space_of(edit self, k: Size) -> (Space, F64) {
  require k < @cuts.size

  @find_sides(k)
  (direction, cell) = (@cuts[k].direction, @cells[@cuts[k].cell])
  width = cell.right - cell.left
  (span, across) = if direction is :vertical { (width, cell.height) } else { (cell.height, width) }
  (Space { lane: Lane { direction, across, gutter: @gutter }, room: span - @gutter }, cell.left)
}

// Returns the heights of cut k's two parts, given the least and the most of each block.
fn Plan.measure(
  edit self,
  k: Size,
  heights_of: fn(Size, Lane) -> (F64, F64),
) -> (Heights, Heights) {
  require k < @cuts.size

  @find_sides(@cuts.size)
  gutter = @gutter
  for block, edit cell in @cells {
    lane = Lane { direction: :horizontal, across: cell.right - cell.left, gutter }
    (least, most) = heights_of(block, lane)
    cell.heights = Heights { least, most }
  }

  for later in reverse k + 1..@cuts.size {
    cut = @cuts[later]
    @cells[cut.cell].heights =
      @cells[cut.cell].heights.joined(@cells[later + 1].heights, cut.direction, gutter)
  }

  (@cells[@cuts[k].cell].heights, @cells[k + 1].heights)
}

// Returns how nearly the blocks beneath cut k can fill its cell.
fn Plan.fill(edit self, k: Size, reaches: [Reach]) -> F64 {
  proved require k < @cuts.size and reaches.size == @cells.size

  (first, second) = @measure(k, (block, lane) => reaches[block].heights(lane))
  first.joined(second, @cuts[k].direction, @gutter).fill(@cells[@cuts[k].cell].height)
}

// Returns what that fill would be if vertical cut k were at x.
fn Plan.fill_at(edit self, k: Size, x: F64, reaches: [Reach]) -> F64 {
  proved require k < @cuts.size and reaches.size == @cells.size

  actual = replace(edit @cells[k + 1].x, x)
  fill = @fill(k, reaches)
  @cells[k + 1].x = actual
  fill
}

// Returns the x at which vertical cut k would give the best fill, and that fill. This is a
// golden-section search, which can't end anywhere worse than `start`.
fn Plan.best_x(edit self, k: Size, start: F64, reaches: [Reach]) -> (F64, F64) {
  proved require k < @cuts.size and reaches.size == @cells.size

  (space, left) = @space_of(k)
  var best = start, best_fill = @fill_at(k, start, reaches)

  // The nearer the blocks are to filling the cell, the less far the cut can have to go.
  far = (1.0 - best_fill).abs() * space.room
  var low = max(best - far, left), high = min(best + far, left + space.room)
  for _ in 0..60 {
    if high - low < 1.0 { break }

    tried = best + 0.382 * (if high - best > best - low { high - best } else { low - best })
    fill = @fill_at(k, tried, reaches)
    (better, worse) = if fill > best_fill { (tried, best) } else { (best, tried) }
    if worse < better { low = worse } else { high = worse }
    (best, best_fill) = (better, max(fill, best_fill))
  }

  (best, best_fill)
}

// Returns the span for cut k's first part that keeps the level lowest. `natural` has each block's
// shape.
fn Plan.fairest_span(edit self, k: Size, natural: [Shape], limits: Limits?) -> F64 {
  require k < @cuts.size, natural.size == @cells.size
  proved require if limits is some(given) { given.blocks.size == natural.size }

  if @cuts[k].direction is :horizontal { return @fairest_height(k, natural, limits) }

  (_, left) = @space_of(k)
  x = if @cuts[k].on_spine { @cells[k + 1].x } else { @fairest_x(k, natural, limits) }
  x - left
}

// Returns where vertical cut k keeps the level lowest.
fn Plan.fairest_x(edit self, k: Size, natural: [Shape], limits: Limits?) -> F64 {
  require k < @cuts.size, natural.size == @cells.size
  proved require if limits is some(given) { given.blocks.size == natural.size }

  (space, _) = @space_of(k)
  var (x, fill) = @best_x(k, @cells[k + 1].x, uncropped(natural))
  _ = level_to_fill(fill, tolerance_in(space), 100, level => {
    // An importer's proof needs this.
    invariant @cuts == old @cuts and @cells.size == natural.size

    // The search at each level starts from where the last one ended.
    (x, fill) = @best_x(k, x, reaches_at(level, natural, limits, :vertical))
    fill
  })

  x
}

// Returns the height above horizontal cut k that keeps the level lowest.
fn Plan.fairest_height(edit self, k: Size, natural: [Shape], limits: Limits?) -> F64 {
  require k < @cuts.size, natural.size == @cells.size
  proved require if limits is some(given) { given.blocks.size == natural.size }

  (space, _) = @space_of(k)
  at_first = @fill(k, uncropped(natural))
  level = level_to_fill(at_first, tolerance_in(space), 100, level => {
    // An importer's proof needs this.
    invariant @cuts == old @cuts and @cells.size == natural.size

    @fill(k, reaches_at(level, natural, limits, :horizontal))
  })

  // Facing blocks may need a higher level than the cell does. Then the others have room to spare,
  // and each part goes equally far into its range.
  (first, second) = @measure(k, (block, lane) => Reach.of(natural[block], level).heights(lane))
  (ours, theirs) = (first.give(), second.give())
  even = first.least + (space.room - first.least - second.least) * ours / (ours + theirs)

  reaches = reaches_at(level, natural, limits, :horizontal)
  (upper, lower) = @measure(k, (block, lane) => reaches[block].heights(lane))
  (low, high) = allowed_heights(upper, lower, space.room)
  if low <= high { min(max(even, low), high) } else { (low + high) / 2.0 }
}

// Returns how near to 1 a fill has to be, for the cut to be within half a pixel of its place.
fn tolerance_in(space: Space) -> F64 { 0.5 / max(space.room, space.lane.across) }

// Returns the size of the range. It's never quite 0, so that two can share by it.
fn Heights.give(self) -> F64 { max(@most - @least, 1e-9 * @most) }

// Returns the least and the most height that two stacked parts allow the first.
fn allowed_heights(first: Heights, second: Heights, room: F64) -> (F64, F64) {
  (max(first.least, room - second.most), min(first.most, room - second.least))
}

// Gives cut k's first part that span.
fn Plan.place(edit self, k: Size, span: F64) {
  require k < @cuts.size

  (space, left) = @space_of(k)
  cut = @cuts[k]
  if cut.direction is :vertical {
    @cells[k + 1].x = left + span
    @cells[k + 1].height = space.lane.across
  } else {
    @cells[k + 1].height = space.room - span
    @cells[cut.cell].height = span
  }
}

// Returns the span of each of the outline's cuts, given each block's shape. This isn't given the
// pictures, so their limits can't move a cut.
pub fn balance_evenly(outline: Outline, natural: [Shape], rough: Partition) -> List<F64> {
  require rough.cells.size == outline.block_of.size, natural.size == outline.branch.cuts.size + 1
  claim result.size == outline.branch.cuts.size

  var plan = Plan(outline, rough), spans = List<F64>()
  for k in 0..outline.branch.cuts.size {
    span = plan.fairest_span(k, natural, limits: none).round()
    plan.place(k, span)
    spans.push(span)
  }

  spans
}

// As `balance_evenly`, but each picture stops at its limit, and the others share the rest. Returns
// none if the limits plainly can't be kept, which spares a search most of its time.
pub fn balance_within_limits(
  tree: Tree,
  pictures: [Picture],
  outline: Outline,
  natural: [Shape],
  even: Partition,
) -> List<F64>? {
  require pictures.size == tree.cell_of.size, even.cells.size == pictures.size
  proved require outline.is_of(tree) and natural.size == outline.branch.cuts.size + 1
  claim if result is some(spans) { spans.size == outline.branch.cuts.size }

  var cells = List.filled(pictures.size, Leeway.of(pictures[0]))
  for i, cell in tree.cell_of { cells[cell] = Leeway.of(pictures[i]) }

  blocks = outline.join_blocks(tree, cells, (first, second, way) => first.joined(second, way))
  if not joined_from(outline.branch.cuts, blocks, 0)[0].can_fill(even.frame) { return none }

  limits: Limits? = Limits { tree, outline, cells, blocks, frames: outline.frames(even) }
  var plan = Plan(outline, even), spans = List<F64>()
  for k, cut in outline.branch.cuts {
    if plan.is_hopeless(k, blocks) { return none }

    share = plan.fairest_span(k, natural, limits)
    span = if cut.on_spine { share } else { plan.round(k, share, blocks) }
    plan.place(k, span)
    spans.push(span)
  }

  spans
}

// True if no widths are left to choose, and no heights would keep the limits beneath cut k.
fn Plan.is_hopeless(edit self, k: Size, blocks: [Leeway]) -> Bool {
  require k < @cuts.size, blocks.size == @cells.size

  if @cuts[k].on_spine or @cuts[k..].any(cut => cut.direction is :vertical and not cut.on_spine) {
    return false
  }

  (first, second) = @measure(k, (block, lane) => blocks[block].allowed_spans(lane, slack: 0.0))
  first.joined(second, :horizontal, @gutter).fill(@cells[@cuts[k].cell].height) < 1.0
}

// Returns the whole number of pixels nearest to `share` that keeps the limits of all the blocks
// beneath cut k.
fn Plan.round(edit self, k: Size, share: F64, blocks: [Leeway]) -> F64 {
  require k < @cuts.size, blocks.size == @cells.size

  (space, _) = @space_of(k)
  parts = joined_from(@cuts, blocks, k + 1)
  (first, second) = (parts[@cuts[k].cell], parts[k + 1])
  round_within_limits(share, first, second, space, slack => {
    if space.lane.direction is :vertical { return allowed_cuts(first, second, space, slack) }

    (upper, lower) = @measure(k, (block, lane) => blocks[block].allowed_spans(lane, slack))
    allowed_heights(upper, lower, space.room)
  })
}

// Returns the leeway of each cell, as it is before the cuts from number `next` on are made.
fn joined_from(cuts: [Cut], cells: [Leeway], next: Size) -> List<Leeway> {
  require cells.size == cuts.size + 1
  proved require every k, cut in cuts { cut.cell <= k }
  claim result.size == cells.size

  var joined = copy cells
  for k in reverse next..cuts.size {
    joined[cuts[k].cell] = joined[cuts[k].cell].joined(joined[k + 1], cuts[k].direction)
  }

  joined
}
