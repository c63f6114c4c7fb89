import ./partition { Rect }
import ./tests/helpers { square }

// The score doesn't depend on where the tiles are.
fn score_at(pictures: [Picture], sizes: [(Int, Int)]) -> Int {
  tiles = List.filled_by(sizes.size, i => {
    (width, height) = sizes[i]
    Tile { rect: Rect { x: 0, y: 0, width, height }, crop: pictures[i].crop_to(width, height) }
  })

  score_tiles(tiles, pictures)
}

test "fair areas with no cropping are perfect" {
  expect score_at([Picture { ..square, importance: 4 }, square], [(200, 200), (100, 100)])
    == perfect
}

test "an unfair area costs its misfit, weighted by importance" {
  // The ratios are 1/4 and 4, and each has a misfit of 2.25.
  expect score_at([Picture { ..square, importance: 4 }, square], [(100, 100), (200, 200)])
    == 307_692
}

test "cropping an important picture costs more" {
  pictures = [Picture { ..square, importance: 4 }, square]
  expect score_at(pictures, [(200, 180), (100, 90)]) == 857_143
  expect score_at(pictures, [(200, 162), (90, 90)]) < score_at(pictures, [(180, 180), (100, 81)])
}

test "the worst acceptable layout beats the slightest overcrop" {
  vital = Picture { ..square, importance: Int.max_value() }
  expect score_at([vital, square], [(1, 1), (2_000_000_000, 2_000_000_000)]) == 0
  expect score_at([square], [(1_599_999_999, 2_000_000_000)]) == -1
}

test "an overcrop scores by the sum of the excesses" {
  expect score_at([square, square, square], [(70, 100), (100, 50), (90, 100)]) == -400_000
}
