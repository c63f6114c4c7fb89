import ./tests/helpers { square }

test "a sketch cuts a long frame across its length" {
  var rng = random.new(each(0..5))
  tree = random_tree(List.filled(4, square), Frame { width: 4000, height: 100 }, edit rng)
  expect tree.cuts.all(cut => cut.direction is :vertical)
}

test "any pictures can be sketched" (
  first: Picture,
  others: List<Picture>,
  frame: Frame,
  seed: Int,
) {
  var rng = random.new(seed)
  expect random_tree([first] + others, frame, edit rng).cuts.size == others.size
}
