// Divides a frame into cells and gutters by straight cuts. Only this module makes rectangles, so
// the exact cover is proved here, whatever the search asks for.

// A side of a frame or of a picture. The limit is PNG's, and lets two sides multiply in an Int.
pub type Length = Int where 1 <= it <= 0x7fff_ffff
pub type GutterWidth = Int where 0 <= it <= 0x7fff_ffff

// The area to fill, in pixels. Gutters lie between pictures, and not along the frame's edge.
pub data Frame {
  width: Length,
  height: Length,
  gutter: GutterWidth = 0,

  // For a two-page spread, the number of pixels to the left of its fold.
  fold: Int? = none,
}

// A rectangle in pixels, measured from the frame's top left corner.
pub data Rect { x: Int, y: Int, width: Int, height: Int }

// A vertical cut puts its two parts side by side, and a horizontal one stacks them.
pub type Direction = vertical | horizontal

pub fn Direction.turned(self) -> Direction {
  if self is :vertical { :horizontal } else { :vertical }
}

// The strip that one cut leaves between its two parts.
pub data Gutter { direction: Direction, rect: Rect }

pub type Partition {
  pub readonly frame: Frame,
  pub readonly cells: List<Rect>,
  pub readonly gutters: List<Gutter>,
}
  claim covers_exactly(@frame, @cells, @gutters)
  claim are_visible(@frame, @cells)
  claim are_even(@frame, @gutters)
  claim are_spaced(@frame, @cells)
  claim are_snug(@frame, @cells)
  claim avoid_the_edges(@frame, @gutters)
  claim @gutters.size == @cells.size - 1 and run_within(@frame, @gutters)

pub spec fn Rect.holds(self, x: Int, y: Int) -> Bool {
  @x <= x < @x + @width and @y <= y < @y + @height
}

// Each pixel of the frame is in just one cell or gutter, and no other pixel is in any.
pub spec fn covers_exactly(frame: Frame, cells: [Rect], gutters: [Gutter]) -> Bool {
  every x: Int, y: Int {
    cells.count(cell => cell.holds(x, y)) + gutters.count(gutter => gutter.rect.holds(x, y))
      == if 0 <= x < frame.width and 0 <= y < frame.height { 1 } else { 0 }
  }
}

// Each cell has at least one pixel, and lies in the frame.
pub spec fn are_visible(frame: Frame, cells: [Rect]) -> Bool {
  every cell in cells {
    0 <= cell.x < cell.x + cell.width <= frame.width
      and 0 <= cell.y < cell.y + cell.height <= frame.height
  }
}

// Each gutter is as thick as the frame says.
pub spec fn are_even(frame: Frame, gutters: [Gutter]) -> Bool {
  every gutter in gutters {
    frame.gutter
      == if gutter.direction is :vertical { gutter.rect.width } else { gutter.rect.height }
  }
}

// No two cells are closer than a gutter's width, even at their corners.
pub spec fn are_spaced(frame: Frame, cells: [Rect]) -> Bool {
  every i in 0..cells.size, j in 0..cells.size {
    i == j or are_apart(cells[i], cells[j], frame.gutter)
  }
}

spec fn are_apart(a: Rect, b: Rect, gap: Int) -> Bool {
  a.x + a.width + gap <= b.x
    or b.x + b.width + gap <= a.x
    or a.y + a.height + gap <= b.y
    or b.y + b.height + gap <= a.y
}

// Once each cell takes in a gutter's width to its right and below, the cells alone fill a frame
// that's one gutter larger. So they reach every edge, and no gap between them is two gutters wide.
pub spec fn are_snug(frame: Frame, cells: [Rect]) -> Bool {
  gap = frame.gutter
  every x: Int, y: Int {
    cells.count(cell => {
      cell.x <= x < cell.x + cell.width + gap and cell.y <= y < cell.y + cell.height + gap
    }) == if 0 <= x < frame.width + gap and 0 <= y < frame.height + gap { 1 } else { 0 }
  }
}

pub proof fn cells_reach_the_far_corner(frame: Frame, cells: [Rect]) {
  require are_visible(frame, cells), are_snug(frame, cells)
  claim any cell in cells {
    cell.x + cell.width == frame.width and cell.y + cell.height == frame.height
  }

  // Some cell takes in the last pixel of the larger frame.
  gap = frame.gutter
  (x, y) = (frame.width + gap - 1, frame.height + gap - 1)
  prove cells.count(cell => {
    cell.x <= x < cell.x + cell.width + gap and cell.y <= y < cell.y + cell.height + gap
  }) == 1
}

// No gutter runs along the frame's edge, though its ends may touch it.
pub spec fn avoid_the_edges(frame: Frame, gutters: [Gutter]) -> Bool {
  every gutter in gutters {
    rect = gutter.rect
    match gutter.direction {
      :vertical => 0 < rect.x and rect.x + rect.width < frame.width
      :horizontal => 0 < rect.y and rect.y + rect.height < frame.height
    }
  }
}

// Each gutter is at least a pixel long, and ends within the frame. An exact cover says nothing of a
// gutter that has no pixels.
pub spec fn run_within(frame: Frame, gutters: [Gutter]) -> Bool {
  every gutter in gutters {
    rect = gutter.rect
    match gutter.direction {
      :vertical => 0 <= rect.y < rect.y + rect.height <= frame.height
      :horizontal => 0 <= rect.x < rect.x + rect.width <= frame.width
    }
  }
}

// Returns the length of the side that a cut in this direction divides.
pub fn Rect.span(self, direction: Direction) -> Int {
  claim result == if direction is :vertical { @width } else { @height }

  match direction {
    :vertical => @width
    :horizontal => @height
  }
}

// Returns the part of a rectangle that's `span` long, and begins `offset` along the divided side.
inline fn Rect.strip(self, direction: Direction, offset: Int, span: Int) -> Rect {
  match direction {
    :vertical => Rect { ..self, x: @x + offset, width: span }
    :horizontal => Rect { ..self, y: @y + offset, height: span }
  }
}

// Returns the whole frame as one cell, with memory set aside for that many cuts.
pub fn Partition.new(frame: Frame, cuts: Size = 0) -> Partition {
  claim result.frame == frame and result.cells.size == 1

  whole = Rect { x: 0, y: 0, width: frame.width, height: frame.height }
  var cells = List<Rect>(), gutters = List<Gutter>()
  cells.reserve(cuts + 1)
  gutters.reserve(cuts)
  cells.push(whole)
  Partition { frame, cells, gutters }
}

// Cuts a cell in two. It keeps its first `span` pixels, and what's beyond the gutter becomes the
// last cell.
pub fn Partition.cut(edit self, cell: Size, direction: Direction, span: Int) {
  require cell < @cells.size
  require 1 <= span < @cells[cell].span(direction) - @frame.gutter
  claim @frame == old @frame and @cells.size == old @cells.size + 1
  claim @follows(old self, cell, direction, span)

  whole = @cells[cell]
  beyond = span + @frame.gutter
  @cells[cell] = whole.strip(direction, 0, span)
  @gutters.push(Gutter { direction, rect: whole.strip(direction, span, @frame.gutter) })
  @cells.push(whole.strip(direction, beyond, whole.span(direction) - beyond))
}

// True if the cells are those of `before`, with one of them cut in two.
pub spec fn Partition.follows(
  self,
  before: Partition,
  cell: Int,
  direction: Direction,
  span: Int,
) -> Bool {
  opaque
  size = before.cells.size
  if not (@frame == before.frame and @cells.size == size + 1 and 0 <= cell < size) { return false }

  (whole, first, second) = (before.cells[cell], @cells[cell], @cells[size])
  beyond = span + @frame.gutter
  (every i in 0..size { i == cell or @cells[i] == before.cells[i] })
    and first.x == whole.x
    and match direction {
      :vertical => first.width == span
        and second.x == whole.x + beyond
        and second.width == whole.width - beyond
        and first.height == whole.height
        and second.height == whole.height
      :horizontal => first.height == span
        and second.x == whole.x
        and second.height == whole.height - beyond
        and first.width == whole.width
        and second.width == whole.width
    }
}

// Returns the span that cut number k left to the cell that it divided.
pub fn Partition.first_span(self, k: Size, cell: Size) -> Int {
  require k < @gutters.size, cell < @cells.size

  (gutter, first) = (@gutters[k], @cells[cell])
  if gutter.direction is :vertical { gutter.rect.x - first.x } else { gutter.rect.y - first.y }
}

// Returns the right edge of the cell that vertical cut number k divided. No earlier cut runs
// through that cell, so it's the nearest of those to the right, or else the frame's edge.
pub fn Partition.right_edge(self, k: Size) -> Int {
  require k < @gutters.size
  claim 0 <= result <= @frame.width

  own = @gutters[k].rect
  var edge: Int = @frame.width
  for Gutter { direction, rect } in @gutters[..k] {
    if direction is :vertical and rect.x > own.x and rect.y <= own.y < rect.y + rect.height {
      edge = min(edge, rect.x)
    }
  }

  edge
}

// Returns the cells in another order, which names each of them once. It's for claims.
pub fn Partition.cells_in(self, order: [Size]) -> List<Rect> {
  proved require is_permutation(order, range_list(0, @cells.size))
  claim result.size == order.size and every i, cell in order { result[i] == @cells[cell] }
  claim covers_exactly(@frame, result, @gutters)
  claim are_visible(@frame, result) and are_spaced(@frame, result) and are_snug(@frame, result)

  // The result is a permutation of the cells, and no claim depends on their order.
  proof permutation_map(order, range_list(0, @cells.size), cell => @cells[cell])
  order.map(cell => @cells[cell])
}
