// Why a grid fits its frame. Its first cuts make the rows, and the rest go to each row in turn.

part of grid

spec fn is_grid(cuts: [Cut], rows: Int) -> Bool {
  1 <= rows <= cuts.size + 1 and every k, cut in cuts {
    if k < rows - 1 {
      cut.cell == k and cut.direction is :horizontal
    } else {
      cut.cell == (k + 1) % rows and cut.direction is :vertical
    }
  }
}

proof fn grid_fits(cuts: [Cut], rows: Int, columns: Int, frame: Frame) {
  require is_grid(cuts, rows), cuts.size < rows * columns
  require 1 + (columns - 1) * (1 + frame.gutter) <= frame.width
  require 1 + (rows - 1) * (1 + frame.gutter) <= frame.height
  claim needed_span(cuts, 0, 0, :vertical, frame.gutter) <= frame.width
  claim needed_span(cuts, 0, 0, :horizontal, frame.gutter) <= frame.height

  rows_fit(cuts, rows, columns, frame.gutter, 0, 0)
}

// While the rows are being cut, the last one holds all those that are still to come.
proof fn rows_fit(cuts: [Cut], rows: Int, columns: Int, gutter: Int, next: Int, row: Int) {
  require is_grid(cuts, rows), cuts.size < rows * columns, gutter >= 0
  require 0 <= row <= next < rows
  claim needed_span(cuts, next, row, :vertical, gutter) <= 1 + (columns - 1) * (1 + gutter)
  claim needed_span(cuts, next, row, :horizontal, gutter)
    == if row == next { 1 + (rows - 1 - next) * (1 + gutter) } else { 1 }
  decreases rows - next

  if next == rows - 1 {
    row_fits(cuts, rows, columns, gutter, next, row, 1)
    stays_one_high(cuts, rows, gutter, next, row)
  } else {
    rows_fit(cuts, rows, columns, gutter, next + 1, row)
    rows_fit(cuts, rows, columns, gutter, next + 1, next + 1)
  }
}

// A row that has been cut into `made` cells needs room for no more than the other columns.
proof fn row_fits(
  cuts: [Cut],
  rows: Int,
  columns: Int,
  gutter: Int,
  next: Int,
  row: Int,
  made: Int,
) {
  require is_grid(cuts, rows), cuts.size < rows * columns, gutter >= 0
  require 0 <= row < rows, rows - 1 <= next <= cuts.size, made >= 1
  require row + (made - 1) * rows <= next < row + made * rows
  claim needed_span(cuts, next, row, :vertical, gutter) <= 1 + (columns - made) * (1 + gutter)
  decreases cuts.size - next

  if next < cuts.size {
    if next + 1 == row + made * rows {
      is_not_cut_again(cuts, rows, gutter, next + 1, next + 1)
      row_fits(cuts, rows, columns, gutter, next + 1, row, made + 1)
    } else {
      row_fits(cuts, rows, columns, gutter, next + 1, row, made)
    }
  }
}

proof fn stays_one_high(cuts: [Cut], rows: Int, gutter: Int, next: Int, cell: Int) {
  require is_grid(cuts, rows), rows - 1 <= next <= cuts.size
  claim needed_span(cuts, next, cell, :horizontal, gutter) == 1
  decreases cuts.size - next

  if next < cuts.size {
    stays_one_high(cuts, rows, gutter, next + 1, cell)
    stays_one_high(cuts, rows, gutter, next + 1, next + 1)
  }
}

proof fn is_not_cut_again(cuts: [Cut], rows: Int, gutter: Int, next: Int, cell: Int) {
  require is_grid(cuts, rows), 0 <= next <= cuts.size, cell >= rows
  claim needed_span(cuts, next, cell, :vertical, gutter) == 1
  decreases cuts.size - next

  if next < cuts.size { is_not_cut_again(cuts, rows, gutter, next + 1, cell) }
}
