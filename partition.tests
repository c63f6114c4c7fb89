test "a new partition is the whole frame" {
  partition = Partition(Frame { width: 100, height: 60, gutter: 4 })
  expect partition.cells == [Rect { x: 0, y: 0, width: 100, height: 60 }]
  expect partition.gutters.is_empty()
}

test "a cut leaves a gutter that runs the length of its own cell" {
  var partition = Partition(Frame { width: 100, height: 60, gutter: 4 })
  partition.cut(0, :vertical, 30)
  partition.cut(1, :horizontal, 20)

  expect partition.cells == [
    Rect { x: 0, y: 0, width: 30, height: 60 },
    Rect { x: 34, y: 0, width: 66, height: 20 },
    Rect { x: 34, y: 24, width: 66, height: 36 },
  ]

  expect partition.gutters == [
    Gutter { direction: :vertical, rect: Rect { x: 30, y: 0, width: 4, height: 60 } },
    Gutter { direction: :horizontal, rect: Rect { x: 34, y: 20, width: 66, height: 4 } },
  ]
}

test "a cut may leave one pixel on each side" {
  var partition = Partition(Frame { width: 7, height: 1, gutter: 5 })
  partition.cut(0, :vertical, 1)
  expect partition.cells.map(cell => (cell.x, cell.width)) == [(0, 1), (6, 1)]
}
