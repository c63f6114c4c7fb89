import ./layout { lay_out }
import ./tests/helpers { square }

test "a grid fits every small frame, with as many pictures as it has room for" {
  picture = each(square, Picture { width: 50, height: 1 }, Picture { width: 1, height: 50 })
  gutter = each(0..4)
  for width in 1..=8 {
    for height in 1..=8 {
      frame = Frame { width, height, gutter }
      for count in 1..=room_in(frame) {
        pictures = List.filled(count, picture)
        expect lay_out(grid(pictures, frame), pictures, frame) is not none
      }
    }
  }
}

test "a grid of six squares in a 3 by 2 frame is perfect" {
  frame = Frame { width: 300, height: 200 }
  pictures = List.filled(6, square)
  expect lay_out(grid(pictures, frame), pictures, frame)?.score == 1_000_000
}

test "a sketch cuts a long frame across its length" {
  var rng = random.new(each(0..5))
  tree = sketch(List.filled(4, square), Frame { width: 4000, height: 100 }, edit rng)
  expect tree.cuts.all(cut => cut.direction is :vertical)
}

test "any pictures can be sketched" (
  first: Picture,
  others: List<Picture>,
  frame: Frame,
  seed: Int,
) {
  var rng = random.new(seed)
  expect sketch([first] + others, frame, edit rng).cuts.size == others.size
}
