fn lane(direction: Direction, across: F64, gutter: F64) -> Lane {
  Lane { direction, across, gutter }
}

test "side by side, widths add up with the gutter" {
  row = Extent.of(1.5).joined(Extent.of(0.5), :vertical, 10)
  expect row.natural.span(lane(:vertical, 200.0, 10.0)) == 300.0 + 10.0 + 100.0
  expect row.min_span(:vertical) == 12 and row.min_span(:horizontal) == 1
}

test "stacked, heights add up with the gutter" {
  column = Extent.of(2.0).joined(Extent.of(0.5), :horizontal, 10)
  expect column.natural.span(lane(:horizontal, 200.0, 10.0)).is_near(100.0 + 10.0 + 400.0, 1e-9)
  expect column.min_span(:vertical) == 1 and column.min_span(:horizontal) == 12
}

test "a nested subtree's shape allows for its inner gutters" {
  // Two squares of 100 stand 210 high, beside a picture that's then 420 wide.
  column = Extent.of(1.0).joined(Extent.of(1.0), :horizontal, 10)
  block = column.joined(Extent.of(2.0), :vertical, 10)
  expect block.natural.span(lane(:vertical, 210.0, 10.0)).is_near(530.0, 1e-9)
  expect block.natural.span(lane(:horizontal, 530.0, 10.0)).is_near(210.0, 1e-9)

  page = block.joined(Extent.of(5.3), :horizontal, 10)
  expect page.natural.span(lane(:vertical, 320.0, 10.0)).is_near(530.0, 1e-9)
}

test "shapes that share a space are cropped alike" {
  room = each(200.0, 400.0, 600.0)
  space = Space { lane: lane(:vertical, 100.0, 10.0), room }
  first = share_evenly(Shape { aspect: 3.0 }, Shape { aspect: 1.0 }, space)
  expect first.is_near(room * 0.75, 1e-9)
}
