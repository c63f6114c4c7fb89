fn extent(width: Int, height: Int, max_crop_percent: Int = 20) -> Extent {
  Extent.of(Picture { width, height, max_crop_percent })
}

test "side by side, widths add up with the gutter" {
  row = extent(3, 2).joined(extent(1, 2), :vertical, 10)
  expect row.natural.span(:vertical, 200.0) == 300.0 + 10.0 + 100.0
  expect row.min_span(:vertical) == 12 and row.min_span(:horizontal) == 1
}

test "stacked, heights add up with the gutter" {
  column = extent(2, 1).joined(extent(1, 2), :horizontal, 10)
  expect column.natural.span(:horizontal, 200.0).is_near(100.0 + 10.0 + 400.0, 1e-9)
  expect column.min_span(:vertical) == 1 and column.min_span(:horizontal) == 12
}

test "a nested subtree's shape allows for its inner gutters" {
  // Two squares of 100 stand 210 high, beside a picture that's then 420 wide.
  column = extent(1, 1).joined(extent(1, 1), :horizontal, 10)
  block = column.joined(extent(2, 1), :vertical, 10)
  expect block.natural.span(:vertical, 210.0).is_near(530.0, 1e-9)
  expect block.natural.span(:horizontal, 530.0).is_near(210.0, 1e-9)

  page = block.joined(extent(53, 10), :horizontal, 10)
  expect page.natural.span(:vertical, 320.0).is_near(530.0, 1e-9)
}

test "pictures with the same limit are cropped alike" {
  limit = each(0, 20, 100)
  room = each(200.0, 400.0, 600.0)
  first = share_room(extent(3, 1, limit), extent(1, 1, limit), :vertical, room, 100.0)
  expect first.is_near(room * 0.75, 1e-9)
}

test "a picture that may not be cropped leaves the misfit to its neighbor" {
  direction = each(Direction.all)
  room = each(170.0, 260.0)
  expect share_room(extent(1, 1, 0), extent(1, 1, 50), direction, room, 100.0) == 100.0
}

test "pictures with different limits reach them together" {
  (strict, loose) = (extent(1, 1, 20), extent(1, 1, 50))
  direction = each(Direction.all)
  expect share_room(strict, loose, direction, 80.0 + 50.0, 100.0).is_near(80.0, 1e-9)
  expect share_room(strict, loose, direction, 125.0 + 200.0, 100.0).is_near(125.0, 1e-9)
}
