import ./partition { Direction }
import ./tree { Cut }

const square = Picture { width: 1, height: 1 }

// Picture 2 is on the left, and picture 0 is above picture 1 on the right.
fn three_pictures() -> Tree {
  Tree([Cut { cell: 0, direction: :vertical }, Cut { cell: 1, direction: :horizontal }], [2, 0, 1])
}

test "a frame of the tree's natural shape crops nothing" {
  pictures = [square, square, Picture { width: 2, height: 1 }]
  frame = Frame { width: 530, height: 210, gutter: 10 }
  layout = lay_out(three_pictures(), pictures, frame) else panic("the tree fits")

  expect layout.tiles.map(tile => tile.rect) == [
    Rect { x: 430, y: 0, width: 100, height: 100 },
    Rect { x: 430, y: 110, width: 100, height: 100 },
    Rect { x: 0, y: 0, width: 420, height: 210 },
  ]

  expect layout.tiles.all(tile => tile.crop.trim is :nothing)
}

test "a narrower frame crops every picture alike" {
  pictures = [square, square, Picture { width: 2, height: 1 }]
  frame = Frame { width: 478, height: 210, gutter: 10 }
  layout = lay_out(three_pictures(), pictures, frame) else panic("the tree fits")
  expect layout.tiles.all(tile => tile.crop.trim is :left_and_right and tile.crop.lost() == 0.1)
}

test "a tree fits just when each picture can have a pixel" {
  pictures = [square, Picture { width: 1, height: 5000 }, Picture { width: 5000, height: 1 }]
  (width, height) = (each(1..9), each(1..9))
  layout = lay_out(three_pictures(), pictures, Frame { width, height, gutter: 4 })
  expect (layout is not none) == (width >= 6 and height >= 6)
}

test "any tree of any pictures is laid out in a frame with room for them all in a line" (
  first: Picture,
  others: List<(Picture, u8, Direction)>,
  frame: Frame,
) {
  pictures = [first] + others.map(other => other.0)
  cuts =
    List.filled_by(others.size, k => Cut { cell: others[k].1 % (k + 1), direction: others[k].2 })
  layout = lay_out(Tree(cuts, List.filled_by(pictures.size, i => i)), pictures, frame)

  line = pictures.size + cuts.size * frame.gutter
  if line <= min(frame.width, frame.height) { expect layout is not none }
}

test "a picture that may lose everything takes the misfit, however long the frame" {
  pictures = [
    Picture { width: 3, height: 2 },
    Picture { width: 16, height: 9, max_crop_percent: 100 },
  ]
  tree = Tree([Cut { cell: 0, direction: :horizontal }], [0, 1])
  frame = Frame { width: 17, height: each(100, 1291, 0x7fff_ffff) }
  layout = lay_out(tree, pictures, frame) else panic("the tree fits")
  expect layout.tiles[0].rect.height == 11 and layout.score >= 0
}
