// Checks how pictures share the cropping: a limit allows it, and never invites it.

import collage { Frame, arrange }
import ./helpers { best_layout, page, photo, sizes }

test "raising one photo's limit doesn't spoil a good page" {
  best =
    best_layout([photo(4, 3, importance: 3), photo(3, 4, limit: each(20, 100)), photo(3, 4)], page)
  expect sizes(best) == [(932, 800), (260, 396), (260, 396)] and best.score == 710_197
}

test "an important photo doesn't shrink for having the higher limit" {
  best = best_layout(
    [photo(2, 3, importance: 3, limit: each(20, 100)), photo(1, 1, limit: each(20, 100))],
    page,
  )
  expect sizes(best) == [(477, 800), (715, 800)] and best.score == 593_064
}

test "two photos of one shape share a page equally, though their limits differ" {
  best = best_layout([photo(2, 3, limit: 50), photo(2, 3, limit: 20)], page)
  expect sizes(best) == [(596, 800), (596, 800)] and best.score == 850_888
}

test "a photo stops at its limit, and its neighbor takes the rest if it may" {
  strict = photo(2, 3, importance: 3, limit: 5)
  best = best_layout([strict, photo(1, 1, limit: each(20, 100))], page)
  expect sizes(best) == [(507, 800), (685, 800)] and best.score == 643_974
  expect arrange([strict, photo(1, 1, limit: 10)], page, seed: 1, budget: 20_000) is :overcropped(_)
}

test "a photo that may not be cropped leaves it all to its neighbor" {
  best = best_layout([photo(3, 4, limit: 0), photo(1, 1, limit: 30)], page)
  expect sizes(best) == [(600, 800), (592, 800)] and best.score == 821_887
}

test "two squares share equally what a third leaves them" {
  squares = [photo(1, 1, limit: 5), photo(1, 1, limit: 30), photo(1, 1, limit: 100)]
  best = best_layout(squares, Frame { width: 2570, height: 1000, gutter: 10 })
  expect best.tiles.all(tile => tile.rect.height == 1000)

  widths = best.tiles.map(tile => tile.rect.width)
  expect 950 <= widths[0] <= 960 and (widths[1] - widths[2]).abs() <= 1
}

test "a photo that may not be cropped still finds its place beside two others" {
  best = best_layout([photo(16, 9, limit: 0), photo(1, 1), photo(3, 4)], page)
  expect best.tiles[0].crop.trim is :nothing
}
