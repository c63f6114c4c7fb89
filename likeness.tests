import ./picture { Crop, Tile }

// Takes each picture's x, y, width and height.
fn layout_of(rects: [(Int, Int, Int, Int)]) -> Layout {
  crop = Crop { trim: :nothing, kept: 1, whole: 1 }
  tiles = rects.map(((x, y, width, height)) => Tile { rect: Rect { x, y, width, height }, crop })
  Layout { tiles, gutters: [], score: 0 }
}

fn is_like_original(rects: [(Int, Int, Int, Int)]) -> Bool {
  original = layout_of([(0, 0, 200, 200), (200, 0, 100, 120), (200, 120, 100, 80)])
  (other, frame) = (layout_of(rects), Frame { width: 300, height: 200 })
  expect are_alike(original, other, frame) == are_alike(other, original, frame)
  are_alike(original, other, frame)
}

test "a mirror image is alike, even if it's rounded another way" {
  expect is_like_original([(100, 0, 200, 200), (0, 0, 100, 120), (0, 120, 100, 80)])
  expect is_like_original([(101, 0, 199, 200), (0, 0, 101, 119), (0, 119, 101, 81)])
}

// Returns a large picture in a corner, and three that fill the frame around it.
fn cornered(x: Int, y: Int, frame: Frame, across: Bool, down: Bool) -> Layout {
  (wide, tall) = (frame.width - x, frame.height - y)
  (near_x, far_x) = if across { (wide, 0) } else { (0, x) }
  (near_y, far_y) = if down { (tall, 0) } else { (0, y) }
  layout_of([
    (near_x, near_y, x, y),
    (far_x, near_y, wide, y),
    (near_x, far_y, x, tall),
    (far_x, far_y, wide, tall),
  ])
}

test "a flipped layout is alike until an edge is off by over a pixel and 2% of the frame's side" {
  frame = Frame { width: 1049, height: 500 }
  (across, down) = each((true, false), (false, true), (true, true))
  (right, lower) = (each(-22, -21, 21, 22), each(-12, -11, 11, 12))
  original = cornered(700, 400, frame, across: false, down: false)
  flipped = cornered(700 + right, 400 + lower, frame, across, down)
  expect are_alike(original, flipped, frame) == (right.abs() <= 21 and lower.abs() <= 11)
}

test "the same rectangles with other pictures in them are alike" {
  expect is_like_original([(200, 120, 100, 80), (0, 0, 200, 200), (200, 0, 100, 120)])
}

test "a layout is alike if most pictures stay put" {
  expect is_like_original([(0, 0, 170, 200), (170, 0, 130, 180), (170, 180, 130, 20)])
}

test "other rectangles in other places are distinct" {
  expect not is_like_original([(0, 0, 300, 100), (0, 100, 150, 100), (150, 100, 150, 100)])
  expect not is_like_original([(100, 0, 200, 200), (0, 0, 100, 100), (0, 100, 100, 100)])
}

test "half of the pictures moving is enough" {
  row = layout_of([(0, 0, 10, 20), (10, 0, 10, 20), (20, 0, 10, 20), (30, 0, 10, 20)])
  turned = layout_of([(0, 0, 10, 20), (10, 0, 10, 20), (20, 0, 20, 10), (20, 10, 20, 10)])
  expect not are_alike(row, turned, Frame { width: 40, height: 20 })
}
