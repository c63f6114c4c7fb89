import ./layout { lay_out }
import ./tests/helpers { square }

test "a grid fits every small frame, with as many pictures as it has room for" {
  picture = each(square, Picture { width: 50, height: 1 }, Picture { width: 1, height: 50 })
  gutter = each(0..4)
  for width in 1..=8 {
    for height in 1..=8 {
      frame = Frame { width, height, gutter }
      for count in 1..=room_in(frame) {
        pictures = List.filled(count, picture)
        expect lay_out(in_rows(pictures, frame), pictures, frame) is not none
      }
    }
  }
}

test "a grid of six squares in a 3 by 2 frame is perfect" {
  frame = Frame { width: 300, height: 200 }
  pictures = List.filled(6, square)
  expect lay_out(in_rows(pictures, frame), pictures, frame)?.score == 1_000_000
}
