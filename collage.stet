// Fills a frame with pictures of mixed shapes, by horizontal and vertical cuts. Important pictures
// get more area, and each is cropped as little as the search can manage.
//
//     frame = Frame { width: 1200, height: 800, gutter: 8 }
//     match collage.arrange(pictures, frame, seed: 1, budget: 20_000) {
//       :acceptable(layouts) => draw(layouts[0])
//       :overcropped(_) => ask_for_other_pictures()
//     }
//
// A frame with a `fold` is a two-page spread, and each picture's `placing` says where it may go.
// `swap_pictures` has two pictures change places in a layout that you already have.

pub module

// This covers every module that's imported from here, so a valid request always gets its answer.
must not panic

import ./division { can_divide_at }
import ./fold { leaves_two_pages }
import ./layout
import ./likeness { are_mirror_images }
import ./partition
import ./picture
import ./refusal
import ./room
import ./score
import ./search { Search, after_steps }
import ./shortlist
import ./swapping { is_swap_of, placings_allow }

pub type Length = partition.Length
pub type GutterWidth = partition.GutterWidth
pub type Frame = partition.Frame
pub type Rect = partition.Rect
pub type Direction = partition.Direction
pub type Gutter = partition.Gutter

pub type Importance = picture.Importance
pub type Percent = picture.Percent
pub type Placing = picture.Placing
pub type Picture = picture.Picture
pub type Trim = picture.Trim
pub type Crop = picture.Crop
pub type Tile = picture.Tile
pub type Window = picture.Window

pub type Layout = layout.Layout
pub type Count = shortlist.Count
pub type Problem = refusal.Problem
pub type SwapProblem = swapping.SwapProblem

// The number of trees to try. The time for each is about in proportion to the number of pictures,
// and grows with the number of layouts that are kept.
pub type Budget = Int where it >= 0

pub type Layouts = List<Layout> where it.size >= 1

pub type Outcome =
  // One or more distinct layouts that keep to every crop limit, with the best first.
  | acceptable(Layouts)
  // Every layout that was tried crops some picture beyond its limit. This one came closest.
  | overcropped(Layout)

// Returns the score of the first acceptable layout, or else of the closest one.
pub fn Outcome.best_score(self) -> Int {
  match self {
    :acceptable(layouts) => layouts[0].score
    :overcropped(closest) => closest.score
  }
}

// Searches for up to `count` layouts of the pictures. The same arguments give the same outcome.
pub fn arrange(
  pictures: [Picture],
  frame: Frame,
  seed: Int,
  budget: Budget,
  count: Count = 5,
) -> Outcome fails Problem {
  claim never panics
  claim terminates
  claim succeeds == can_arrange(pictures, frame)
  claim if pictures.is_empty() { fails :no_pictures }
  claim if pictures.size > most_pictures(frame) {
    fails :too_many_pictures(most) and most == most_pictures(frame)
  }

  claim if 1 <= pictures.size <= most_pictures(frame)
      and frame.fold is some(at)
      and not can_arrange(pictures, frame) {
    if not leaves_two_pages(frame, at) {
      fails :page_without_pixels
    } else if any on_left: Int { can_divide_at(pictures, on_left) } {
      fails :no_room_on_pages(left, right)
        and left == most_on_left(frame, at)
        and right == most_on_right(frame, at)
    } else {
      fails :empty_page
    }
  }

  claim if succeeds and result is :acceptable(layouts) {
    1 <= layouts.size <= count
      and shortlist.are_ranked(layouts)
      and shortlist.are_distinct(layouts, frame)
  }

  claim if succeeds and result is :acceptable(layouts) {
    every i in 0..layouts.size, j in 0..layouts.size {
      i == j or not are_mirror_images(layouts[i], layouts[j], frame)
    }
  }

  claim if succeeds and result is :acceptable(layouts) {
    every offered in layouts {
      offered.is_sound(pictures, frame) and score.respects_limits(offered.tiles, pictures)
    }
  }

  claim if succeeds and result is :overcropped(closest) {
    closest.is_sound(pictures, frame) and not score.respects_limits(closest.tiles, pictures)
  }

  claim if succeeds {
    match result {
      :acceptable(layouts) => every offered in layouts {
        fold.respects_fold(offered.tiles, pictures, frame)
      }
      :overcropped(closest) => fold.respects_fold(closest.tiles, pictures, frame)
    }
  }

  claim if succeeds {
    after_steps(Search(pictures, frame, seed, count), budget) is some(last)
      and result.best_score() == last.shortlist.best_score()
      and count <= last.shortlist.capacity <= count + 5
      and is_outcome_of(result, last.shortlist.layouts, count)
  }

  refusal.check_search(pictures, frame)

  var search = Search(pictures, frame, seed, count)
  search.run(budget)
  outcome_of(search.shortlist.layouts, count)
}

// Gives each of two pictures the other's rectangle, and works out their crops and the score afresh.
// The pictures and the frame are those that the layout was made for, and positions count from 0.
pub fn swap_pictures(
  layout: Layout,
  pictures: [Picture],
  frame: Frame,
  first: Int,
  second: Int,
) -> Outcome fails SwapProblem {
  claim never panics
  claim terminates
  claim if layout.tiles.size != pictures.size {
    fails :wrong_tile_count(tiles, given) and tiles == layout.tiles.size and given == pictures.size
  } else if not (0 <= first < pictures.size and 0 <= second < pictures.size) {
    fails :no_such_position(at) and (at == first or at == second) and not (0 <= at < pictures.size)
  } else if layout.is_sound(pictures, frame) {
    if placings_allow(layout, pictures, frame, first, second) {
      succeeds
    } else {
      fails :against_placing(_)
    }
  }

  claim if succeeds { is_swap_of(first_layout(result), layout, first, second) }
  claim if succeeds and layout.is_sound(pictures, frame) {
    first_layout(result).is_sound(pictures, frame)
  }

  // These hold even of a layout that the caller made up.
  claim if succeeds {
    match result {
      :acceptable(layouts) =>
        layouts.size == 1 and score.respects_limits(layouts[0].tiles, pictures)
      :overcropped(only) => not score.respects_limits(only.tiles, pictures)
    }
  }

  claim if succeeds {
    tiles = first_layout(result).tiles
    fold.respects_fold(tiles, pictures, frame) and every i, tile in tiles {
      picture.fills_unstretched(pictures[i], tile.crop, tile.rect.width, tile.rect.height)
    }
  }

  swapped = swapping.swapped(layout, pictures, frame, min(first, second), max(first, second))
  if swapped.score >= 0 { :acceptable([swapped]) } else { :overcropped(swapped) }
}

// The best of an outcome's layouts, which for a swap is the only one.
pub spec fn first_layout(outcome: Outcome) -> Layout {
  match outcome {
    :acceptable(layouts) => layouts[0]
    :overcropped(closest) => closest
  }
}

// True of just the calls that get an answer.
pub spec fn can_arrange(pictures: [Picture], frame: Frame) -> Bool {
  refusal.can_arrange(pictures, frame)
}

// True if the pictures can be divided with that many on the left page, and both pages have room.
pub spec fn has_room_at(pictures: [Picture], frame: Frame, at: Int, on_left: Int) -> Bool {
  division.has_room_at(pictures, frame, at, on_left)
}

// The most pictures that the frame has room for, and its pages if it has a fold at `at`.
pub spec fn most_pictures(frame: Frame) -> Int { room.most_pictures(frame) }

pub spec fn most_on_left(frame: Frame, at: Int) -> Int { room.most_on_left(frame, at) }

pub spec fn most_on_right(frame: Frame, at: Int) -> Int { room.most_on_right(frame, at) }

// True if the outcome offers every acceptable one of the first `count` ranked layouts, or else
// holds the first.
pub spec fn is_outcome_of(outcome: Outcome, ranked: [Layout], count: Count) -> Bool {
  match outcome {
    :acceptable(layouts) => layouts.is_prefix_of(ranked)
      and every i, kept in ranked { (i < count and kept.score >= 0) == (i < layouts.size) }
    :overcropped(closest) => ranked.first() == closest and every kept in ranked { kept.score < 0 }
  }
}

// The layouts are ranked, so those that keep to the limits come first.
fn outcome_of(layouts: [Layout], count: Count) -> Outcome {
  require layouts.size >= 1

  size = min(layouts.find_where(kept => kept.score < 0) else layouts.size, count)
  if size == 0 { :overcropped(layouts[0]) } else { :acceptable(copy layouts[..size]) }
}
