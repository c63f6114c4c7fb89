// Checks pictures that all have one shape, as a contact sheet's or a yearbook's do.

import collage { Frame, Picture, arrange }

test "sixteen photos that may not be cropped fill a frame that's made for four rows of four" {
  photos = List.filled(16, Picture { width: 3, height: 2, max_crop_percent: 0 })
  frame = Frame { width: 4 * 120 + 3 * 8, height: 4 * 80 + 3 * 8, gutter: 8 }
  expect arrange(photos, frame, seed: 1, budget: 20_000).best_score() == 1_000_000
}

type Places = Int where 1 <= it <= 25
type Side = Int where 1 <= it <= 10_000_000
type Gap = Int where 0 <= it <= 10_000_000

test "equal pictures get equal, uncropped tiles in any frame that's made for a grid of them" (
  columns: Places,
  rows: Places,
  width: Side,
  height: Side,
  gutter: Gap,
  max_crop_percent: collage.Percent,
) {
  pictures = List.filled(columns * rows, Picture { width, height, max_crop_percent })
  frame = Frame {
    width: columns * (width + gutter) - gutter,
    height: rows * (height + gutter) - gutter,
    gutter,
  }

  expect arrange(pictures, frame, seed: 1, budget: 0) is :acceptable([sheet])
    and sheet.tiles.all(tile => tile.rect.width == width and tile.rect.height == height)
}

test "with a budget of 0, equal pictures get a grid on each page that's made for one" (
  left_columns: Places,
  right_columns: Places,
  rows: Places,
  width: Side,
  height: Side,
  gutter: Gap,
) {
  columns = left_columns + right_columns
  pictures = List.filled(columns * rows, Picture { width, height, placing: :may_cross })
  frame = Frame {
    width: columns * (width + gutter) - gutter,
    height: rows * (height + gutter) - gutter,
    gutter,
    fold: left_columns * (width + gutter) - gutter + gutter / 2,
  }

  expect arrange(pictures, frame, seed: 1, budget: 0) is :acceptable([sheet])
    and sheet.tiles.all(tile => tile.rect.width == width and tile.rect.height == height)
}
