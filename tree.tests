import random { Rng }

// Picture 2 is on the left, and picture 0 is above picture 1 on the right.
pub fn three_pictures() -> Tree {
  Tree([Cut { cell: 0, direction: :vertical }, Cut { cell: 1, direction: :horizontal }], [2, 0, 1])
}

// Returns from none to `most` cuts, each of any cell and in either direction.
pub fn random_cuts(most: Size, edit rng: Rng) -> List<Cut> {
  var cuts = List<Cut>()
  for k in 0..rng.below(most + 1) {
    cuts.push(Cut { cell: rng.below(k + 1), direction: Direction.all[rng.below(2)] })
  }

  cuts
}

test "a tree knows each picture's cell" { expect three_pictures().cell_of == [1, 2, 0] }

test "swapping two pictures leaves the cuts and the other picture alone" {
  var tree = three_pictures()
  tree.swap_pictures(0, 2)
  expect tree.cell_of == [0, 2, 1] and tree.cuts == three_pictures().cuts
}

test "turning a cut changes only its direction, and turning it again undoes that" {
  var tree = three_pictures()
  tree.turn_cut(1)
  expect tree.cuts == [Cut { cell: 0, direction: :vertical }, Cut { cell: 1, direction: :vertical }]
  tree.turn_cut(1)
  expect tree == three_pictures()
}

test "a moved cut keeps its direction" {
  var tree = three_pictures()
  tree.move_cut(1, 0)
  expect tree.cuts[1] == Cut { cell: 0, direction: :horizontal }
}

test "two pages' cuts are joined by one on the spine" {
  stacked = Cut { cell: 0, direction: :horizontal }
  tree =
    Tree.facing([stacked, Cut { ..stacked, cell: 1 }], [stacked], [false, true, true, false, true])
  expect tree.cuts
    == [between_pages, Cut { ..stacked, cell: 1 }, stacked, Cut { ..stacked, cell: 3 }]
  expect tree.cell_of == [1, 0, 3, 2, 4]
}
