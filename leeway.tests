import ./layout { lay_out }
import ./tree { Cut }

fn square(max_crop_percent: Percent) -> Picture {
  Picture { width: 1, height: 1, max_crop_percent }
}

// Returns how many of `room` pixels go to the first picture, on a cut that's 100 long.
fn first_span(first: Picture, second: Picture, direction: Direction, room: Int) -> Int {
  (width, height) = if direction is :vertical { (room, 100) } else { (100, room) }
  tree = Tree([Cut { cell: 0, direction }], [0, 1])
  layout = lay_out(tree, [first, second], Frame { width, height }) else panic("the tree fits")
  layout.tiles[0].rect.span(direction)
}

test "pictures with the same limit are cropped alike" {
  limit = each(0, 20, 100)
  room = each(200, 400, 600)
  expect first_span(Picture { ..square(limit), width: 3 }, square(limit), :vertical, room)
    == room * 3 / 4
}

test "a picture that may not be cropped leaves the misfit to its neighbor" {
  expect first_span(square(0), square(50), each(Direction.all), each(170, 260)) == 100
}

test "pictures with different limits can both reach them" {
  direction = each(Direction.all)
  expect first_span(square(20), square(50), direction, 80 + 50) == 80
  expect first_span(square(20), square(50), direction, 125 + 200) == 125
}

test "past their limits, pictures lose the same share of what those left them" {
  expect first_span(square(20), square(50), each(Direction.all), 40 + 25) == 40
}

// The strict pictures are a column of two beside a third, and the loose one is right of them all.
test "pictures that all stop at their limits leave their own cuts room to round" {
  panorama = Picture { width: 16, height: 9, max_crop_percent: each(0, 5) }
  pictures = [panorama, square(100), square(5), square(5)]
  beside = Cut { cell: 0, direction: :vertical }
  tree = Tree([beside, beside, Cut { cell: 0, direction: :horizontal }], [0, 1, 2, 3])
  width = each(4400, 6600)
  for height in 2000..2100 {
    layout = lay_out(tree, pictures, Frame { width, height, gutter: 8 }) else panic("it fits")
    expect layout.score >= 0 and layout.tiles[2].crop.lost() > 0.04
  }
}
