import ./tree { three_pictures }

test "each cut's parts are found by its number, once the tree is joined from the bottom up" {
  var measured = Measured<Int>.new([1, 20, 300])
  for k, cut in reverse three_pictures().cuts {
    measured.join(k, cut, (first, second) => first + second)
  }

  expect measured.parts(0) == (1, 320) and measured.parts(1) == (20, 300)
  expect measured.whole() == 321
}
