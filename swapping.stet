// Has two pictures of a layout change places, without moving a cut.

import ./fold
import ./layout { Layout }
import ./partition { Frame, Rect }
import ./picture { Picture, Tile, tile_for }
import ./score { score_tiles }

// A refusal gives the first of these that applies. If it could name several positions, it names
// the lowest.
pub type SwapProblem =
  // The numbers of tiles and of pictures, which differ.
  | wrong_tile_count(Int, Int)
  | no_such_position(Int)
  // The tile at this position wasn't made for its picture in this frame.
  | mismatched_tile(Int)
  // The layout was made for another width, height or gutter.
  | wrong_frame
  // The picture at this position would be on a page, or across the fold, against its placing.
  | against_placing(Int)

SwapProblem is Shown {
  fn text(self) -> Text {
    match self {
      :wrong_tile_count(tiles, pictures) => {
        given = pictures.with_noun("picture", "pictures")
        "the layout has {tiles.with_noun("tile", "tiles")} for {given}"
      }
      :no_such_position(position) => "there's no picture at position {position}"
      :mismatched_tile(position) => "tile {position} wasn't made for its picture in this frame"
      :wrong_frame => "the layout was made for another width, height or gutter"
      :against_placing(position) => "picture {position} would lie where its placing doesn't allow"
    }
  }
}

// True if the two pictures have each other's rectangles, and all that's not theirs is as it was.
pub spec fn is_swap_of(after: Layout, before: Layout, a: Int, b: Int) -> Bool {
  after.gutters == before.gutters
    and after.tiles.size == before.tiles.size
    and every i, tile in after.tiles {
      if i == a {
        0 <= b < before.tiles.size and tile.rect == before.tiles[b].rect
      } else if i == b {
        0 <= a < before.tiles.size and tile.rect == before.tiles[a].rect
      } else {
        tile == before.tiles[i]
      }
    }
}

// True if the frame's fold, if it has one, lets each of the two have the other's rectangle.
pub spec fn placings_allow(
  layout: Layout,
  pictures: [Picture],
  frame: Frame,
  a: Int,
  b: Int,
) -> Bool {
  require layout.tiles.size == pictures.size, 0 <= a < pictures.size, 0 <= b < pictures.size

  at = frame.fold else return true
  fold.is_well_placed(layout.tiles[b].rect, pictures[a].placing, frame, at)
    and fold.is_well_placed(layout.tiles[a].rect, pictures[b].placing, frame, at)
}

// True if the two frames differ in nothing that the layout shows. A lone picture has no gutters.
pub spec fn can_stand_for(frame: Frame, made_for: Frame, layout: Layout) -> Bool {
  frame.width == made_for.width
    and frame.height == made_for.height
    and (frame.gutter == made_for.gutter or layout.tiles.size == 1)
}

// Returns the layout with each of two pictures in the other's rectangle, and a fresh score.
pub fn swapped(layout: Layout, pictures: [Picture], frame: Frame, low: Int, high: Int) -> Layout
    fails SwapProblem {
  proved require low <= high
  claim if succeeds and layout.is_sound(pictures, frame) { result.is_sound(pictures, frame) }
  claim every arranged: [Picture], made_for: Frame {
    if succeeds and layout.is_sound(arranged, made_for) { can_stand_for(frame, made_for, layout) }
  }

  if layout.tiles.size != pictures.size { fail :wrong_tile_count(layout.tiles.size, pictures.size) }
  if not (0 <= low < pictures.size) { fail :no_such_position(low) }
  if high >= pictures.size { fail :no_such_position(high) }

  // A caller can build any layout, and the score trusts the crops that are kept.
  for i, tile in layout.tiles {
    if not is_made_for(tile, pictures[i], frame) { fail :mismatched_tile(i) }
  }

  if not suits_frame(layout, frame) { fail :wrong_frame }

  (for_low, for_high) = (layout.tiles[high].rect, layout.tiles[low].rect)
  if not may_take(pictures[low], for_low, frame) { fail :against_placing(low) }
  if not may_take(pictures[high], for_high, frame) { fail :against_placing(high) }

  var tiles = copy layout.tiles
  tiles[low] = tile_for(pictures[low], for_low)
  tiles[high] = tile_for(pictures[high], for_high)

  // The rectangles are the same ones in another order, so they still fill the frame.
  spec rects = layout.tiles.map(tile => tile.rect)
  prove tiles.map(tile => tile.rect) == rects.swapped(low, high)
  proof permutation_swapped(rects, low, high)
  Layout { score: score_tiles(tiles, pictures), tiles, gutters: layout.gutters }
}

// True if the tile lies where the picture may, and has the crop that the picture needs there.
fn is_made_for(tile: Tile, picture: Picture, frame: Frame) -> Bool {
  lies_in(tile.rect, frame)
    and may_take(picture, tile.rect, frame)
    and tile == tile_for(picture, tile.rect)
}

// A layout doesn't record its frame. But its tiles reach that frame's right and bottom edges, and
// each of its gutters is as thick as that frame's.
fn suits_frame(layout: Layout, frame: Frame) -> Bool {
  proved require every tile in layout.tiles { lies_in(tile.rect, frame) }
  claim every arranged: [Picture], made_for: Frame {
    if layout.is_sound(arranged, made_for) { result == can_stand_for(frame, made_for, layout) }
  } by {
    if layout.is_sound(arranged, made_for) {
      partition.cells_reach_the_far_corner(made_for, layout.tiles.map(tile => tile.rect))
    }
  }

  layout.tiles.any(tile => tile.rect.x + tile.rect.width == frame.width)
    and layout.tiles.any(tile => tile.rect.y + tile.rect.height == frame.height)
    and layout.gutters.all(gutter => gutter.rect.span(gutter.direction) == frame.gutter)
}

// True unless the frame has a fold, and the picture's placing keeps it out of that rectangle.
fn may_take(picture: Picture, rect: Rect, frame: Frame) -> Bool {
  proved require lies_in(rect, frame)

  frame.fold is not some(at) or fold.allows(rect, picture.placing, frame, at)
}

fn lies_in(rect: Rect, frame: Frame) -> Bool {
  1 <= rect.width
    and 1 <= rect.height
    and 0 <= rect.x <= frame.width - rect.width
    and 0 <= rect.y <= frame.height - rect.height
}
