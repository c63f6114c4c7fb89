// Says how good a set of tiles is. A higher score is better.

import ./picture { Picture, Tile }

// The score when nothing is cropped, and every area is in proportion to its picture's importance.
pub const perfect = 1_000_000

// At this weight, losing a tenth of a picture is as bad as giving it two thirds of its fair area.
const crop_weight = 5.0 / 3.0

// True if no picture is cropped beyond its limit.
pub spec fn respects_limits(tiles: [Tile], pictures: [Picture]) -> Bool {
  every i in 0..tiles.size {
    i < pictures.size and picture.respects_limit(pictures[i], tiles[i].crop)
  }
}

// Tiles that break a crop limit score below 0, and so below all that don't. That keeps the best
// score from falling when a search finds its first acceptable layout.
pub fn score_tiles(tiles: [Tile], pictures: [Picture]) -> Int {
  require tiles.size == pictures.size
  claim (result >= 0) == respects_limits(tiles, pictures)
  claim result <= perfect

  if overcrop(tiles, pictures) is some(excess) {
    return (-excess * F64(perfect)).round().to_int_clamped(Int.min_value(), -1)
  }

  (F64(perfect) / (1.0 + cost(tiles, pictures))).round().to_int_clamped(0, perfect)
}

// Returns the sum of the shares that pictures lose beyond their limits, or none if none does.
fn overcrop(tiles: [Tile], pictures: [Picture]) -> F64? {
  require tiles.size == pictures.size

  var excess: F64? = none
  for i, tile in tiles {
    if pictures[i].allows(tile.crop) { continue }
    excess = (excess else 0.0) + tile.crop.lost() - F64(pictures[i].max_crop_percent) / 100.0
  }

  excess
}

// Returns the mean of the pictures' costs, weighted by importance.
fn cost(tiles: [Tile], pictures: [Picture]) -> F64 {
  require tiles.size == pictures.size

  var total_area = 0.0, total_importance = 0.0
  for i, tile in tiles {
    total_area += area(tile)
    total_importance += F64(pictures[i].importance)
  }

  var total = 0.0
  for i, tile in tiles {
    weight = F64(pictures[i].importance) / total_importance
    total += weight * (misfit(area(tile) / (weight * total_area)) + crop_weight * tile.crop.lost())
  }

  total
}

// The cost of getting `ratio` times a fair area. Half is as bad as double, and a sliver costs a
// lot.
fn misfit(ratio: F64) -> F64 { ratio + 1.0 / ratio - 2.0 }

fn area(tile: Tile) -> F64 { F64(tile.rect.width) * F64(tile.rect.height) }
