// Checks that no two layouts that are offered together are mirror images.

import collage { Frame, Layout, Picture, arrange }

// Returns each picture's left and right edges, or else its top and bottom.
fn edges(layout: Layout, direction: collage.Direction) -> List<Int> {
  layout.tiles.flat_map(tile => {
    start = if direction is :vertical { tile.rect.x } else { tile.rect.y }
    [start, start + tile.rect.span(direction)]
  })
}

// Flipping turns each picture's first edge into its second.
fn flipped(edges: [Int], side: Int) -> List<Int> {
  List.filled_by(edges.size, i => side - edges[i ^ 1])
}

fn are_near(ours: [Int], theirs: [Int], side: Int) -> Bool {
  List.filled_by(ours.size, i => (ours[i] - theirs[i]).abs()).all(gap => gap <= 1 + side * 2 / 100)
}

fn expect_no_mirror_images(layouts: [Layout], frame: Frame) {
  for i, layout in layouts {
    for other in layouts[..i] {
      (xs, other_xs) = (edges(layout, :vertical), edges(other, :vertical))
      (ys, other_ys) = (edges(layout, :horizontal), edges(other, :horizontal))
      for (across, down) in [(true, false), (false, true), (true, true)] {
        new_xs = if across { flipped(xs, frame.width) } else { xs }
        new_ys = if down { flipped(ys, frame.height) } else { ys }
        expect not (are_near(new_xs, other_xs, frame.width)
          and are_near(new_ys, other_ys, frame.height))
      }
    }
  }
}

test "a spread isn't offered once from each side" {
  pictures = [
    Picture { width: 3, height: 2, placing: :may_cross },
    Picture { width: 1, height: 1 },
    Picture { width: 2, height: 3, importance: 2 },
    Picture { width: 3, height: 4, importance: 2 },
    Picture { width: 2, height: 3 },
  ]

  frame = Frame { width: 2400, height: 1200, gutter: 8, fold: 1200 }
  :acceptable(layouts) = arrange(pictures, frame, each(1..=5), 20_000) else panic("acceptable")
  expect layouts.size > 1
  expect_no_mirror_images(layouts, frame)
}

test "a stack is offered again in another order, but not upside down" {
  pictures = [
    Picture { width: 3, height: 2, importance: 2 },
    Picture { width: 16, height: 9, max_crop_percent: 0 },
    Picture { width: 1, height: 1, importance: 3, max_crop_percent: 100 },
  ]

  frame = Frame { width: 800, height: 1200, gutter: 8 }
  :acceptable(layouts) = arrange(pictures, frame, 1, 20_000) else panic("acceptable")
  stacks = layouts.map(layout => layout.tiles.map(tile => (tile.rect.y, tile.rect.height)))
  expect stacks[0] == [(773, 427), (315, 450), (0, 307)] and layouts[0].score == 507_703
  expect layouts.map(layout => layout.score) == [507_703, 505_057, 501_904]
  expect stacks[2] == [(458, 436), (0, 450), (902, 298)]
  expect not stacks.has([(0, 436), (444, 450), (902, 298)])
  expect_no_mirror_images(layouts, frame)
}
