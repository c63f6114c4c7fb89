// Rules that go beyond one call.

import ./collage {
  Budget, Count, Frame, Layout, Outcome, Picture, Rect, arrange, can_arrange, first_layout,
  has_room_at, most_on_left, most_on_right, most_pictures, swap_pictures,
}
import ./division { follows_placings }
import ./fold { leaves_two_pages }
import ./layout { even_tiles_stay, lay_out, needs_no_move }
import ./partition
import ./score { respects_limits }
import ./search { Search, after_steps }
import ./shortlist { accounts_for }
import ./tree { Tree }

pub proof fn more_budget_never_worsens_the_best_score(
  pictures: [Picture],
  frame: Frame,
  seed: Int,
  count: Count,
  less: Budget,
  more: Budget,
) {
  require less <= more
  claim if arrange(pictures, frame, seed, less, count) returns short
      and arrange(pictures, frame, seed, more, count) returns long {
    short.best_score() <= long.best_score() and (short is :overcropped(_) or long is :acceptable(_))
  } by {
    search.more_steps_never_score_worse(Search(pictures, frame, seed, count), less, more)
  }
}

// Each unit of budget tries one more tree. If that has an acceptable layout it's offered, and so
// are all that were offered before, unless one as good is like it or there are `count` as good.
pub proof fn no_layout_is_left_out_without_a_reason(
  pictures: [Picture],
  frame: Frame,
  seed: Int,
  count: Count,
  less: Budget,
  more: Budget,
) {
  require more == less + 1, can_arrange(pictures, frame), pictures.size <= Size.max_items()
  claim if arrange(pictures, frame, seed, less, count) returns short
      and arrange(pictures, frame, seed, more, count) returns long
      and short is :acceptable(before) {
    every earlier in before { is_offered_or_beaten(long, count, earlier, frame) }
  }

  claim if arrange(pictures, frame, seed, more, count) returns long
      and after_steps(Search(pictures, frame, seed, count), less) is some(so_far)
      and so_far.next_layout() is some(tried)
      and tried.score >= 0 {
    is_offered_or_beaten(long, count, tried, frame)
  }

  first = Search(pictures, frame, seed, count)
  search.a_step_accounts_for_every_layout(first, less)
  search.steps_keep_the_frame_and_capacity(first, more)
  if arrange(pictures, frame, seed, more, count) returns long
      and after_steps(first, more) is some(last) {
    prove every layout: Layout {
      if layout.score >= 0 and accounts_for(last.shortlist.layouts, count, layout, frame) {
        is_offered_or_beaten(long, count, layout, frame)
      }
    }
  }
}

spec fn is_offered_or_beaten(outcome: Outcome, count: Count, layout: Layout, frame: Frame) -> Bool {
  outcome is :acceptable(layouts) and accounts_for(layouts, count, layout, frame)
}

// So the outcome is only :overcropped if every layout that was tried is.
pub proof fn no_layout_that_was_tried_beats_the_best(
  pictures: [Picture],
  frame: Frame,
  seed: Int,
  count: Count,
  step: Budget,
  budget: Budget,
) {
  require step < budget, can_arrange(pictures, frame), pictures.size <= Size.max_items()
  claim if arrange(pictures, frame, seed, budget, count) returns outcome
      and after_steps(Search(pictures, frame, seed, count), step) is some(so_far)
      and so_far.next_layout() is some(tried) {
    tried.score <= outcome.best_score()
  } by {
    search.the_best_score_is_never_lost(Search(pictures, frame, seed, count), step, budget)
  }
}

// Each good layout is compared with all that are kept, so this keeps an ordinary call fast. The 5
// is README.md's, and is written out so that it doesn't follow `spare_layouts`.
pub proof fn a_search_keeps_at_most_five_spares(
  pictures: [Picture],
  frame: Frame,
  seed: Int,
  count: Count,
  steps: Budget,
) {
  require can_arrange(pictures, frame), pictures.size <= Size.max_items()
  claim if after_steps(Search(pictures, frame, seed, count), steps) is some(so_far) {
    so_far.shortlist.layouts.size <= count + 5
  } by {
    search.steps_keep_the_frame_and_capacity(Search(pictures, frame, seed, count), steps)
  }
}

// So pictures are only refused if they couldn't be placed at all, by straight cuts or otherwise.
pub proof fn no_more_pictures_could_fit(frame: Frame, rects: [Rect]) {
  require partition.are_visible(frame, rects), partition.are_spaced(frame, rects)
  claim rects.size <= most_pictures(frame)

  // Rule the frame into squares of a pixel and a gutter. No two rectangles begin in the same one.
  pitch = 1 + frame.gutter
  columns = 1 + (frame.width - 1) / pitch

  pigeonhole_in_range(rects, rect => square_of(rect, pitch, columns), 0, most_pictures(frame))
}

spec fn square_of(rect: Rect, pitch: Int, columns: Int) -> Int {
  require pitch >= 1

  rect.y / pitch * columns + rect.x / pitch
}

// With every limit at 100 a tree is cropped evenly. Any limits that those tiles keep give the same
// tiles, and so do any higher ones. That leaves out a tree whose cut then moves for a fifth, since
// a limit may give the picture its fifth in another way.
pub proof fn limits_that_even_cropping_keeps_move_no_tile(
  tree: Tree,
  frame: Frame,
  pictures: [Picture],
  raised: [Picture],
  free: [Picture],
) {
  require pictures.size == tree.cell_of.size
  require only_raises_limits(pictures, raised), only_raises_limits(pictures, free)
  require every picture in free { picture.max_crop_percent == 100 }
  require needs_no_move(tree, free, frame)
  claim if lay_out(tree, free, frame) is some(even) and respects_limits(even.tiles, pictures) {
    lay_out(tree, raised, frame) is some(layout)
      and layout.tiles == even.tiles
      and layout.score >= 0
  }

  // Tiles that keep the lower limits keep the higher ones too.
  prove if lay_out(tree, free, frame) is some(even) and respects_limits(even.tiles, pictures) {
    respects_limits(even.tiles, raised)
  }

  even_tiles_stay(tree, frame, free, raised)
}

// True of the same pictures with limits that are as high or higher.
spec fn only_raises_limits(before: [Picture], after: [Picture]) -> Bool {
  before.size == after.size and every i, picture in before {
    after[i].max_crop_percent >= picture.max_crop_percent
      and after[i] == Picture { ..picture, max_crop_percent: after[i].max_crop_percent }
  }
}

// The claims on `arrange` count the pictures that name each page. This says it of the pictures
// themselves: a spread isn't refused if `is_left` divides them as their placings allow, with at
// least one on each page and no more than it has room for.
pub proof fn a_spread_that_can_be_divided_is_answered(
  pictures: [Picture],
  frame: Frame,
  at: Int,
  is_left: [Bool],
) {
  require frame.fold == at, leaves_two_pages(frame, at), pictures.size <= most_pictures(frame)
  require follows_placings(is_left, pictures)
  require 1 <= is_left.count_of(true) <= most_on_left(frame, at)
  require 1 <= is_left.count_of(false) <= most_on_right(frame, at)
  claim can_arrange(pictures, frame)

  // This turns the division of the pictures into the counts that `can_arrange` goes by.
  each_page_has_those_that_name_it(is_left, pictures)
  prove has_room_at(pictures, frame, at, is_left.count_of(true))
}

proof fn each_page_has_those_that_name_it(is_left: [Bool], pictures: [Picture]) {
  require follows_placings(is_left, pictures)
  claim is_left.count_of(true) >= pictures.count(picture => picture.placing is :left_page)
  claim is_left.count_of(false) >= pictures.count(picture => picture.placing is :right_page)
  claim is_left.count_of(true) + is_left.count_of(false) == pictures.size

  if pictures.size > 0 {
    each_page_has_those_that_name_it(is_left[1..], pictures[1..])
  }
}

// `arrange` and `swap_pictures` both claim that the layouts they give are sound.
pub proof fn swapping_again_gives_the_layout_back(
  layout: Layout,
  pictures: [Picture],
  frame: Frame,
  a: Int,
  b: Int,
) {
  require layout.is_sound(pictures, frame)
  claim if swap_pictures(layout, pictures, frame, a, b) returns once {
    swap_pictures(first_layout(once), pictures, frame, a, b) returns twice
      and first_layout(twice) == layout
  }
}

pub proof fn the_same_position_twice_changes_nothing(
  layout: Layout,
  pictures: [Picture],
  frame: Frame,
  a: Int,
) {
  require layout.is_sound(pictures, frame), 0 <= a < pictures.size
  claim swap_pictures(layout, pictures, frame, a, a) returns outcome
    and first_layout(outcome) == layout
}

// Whatever pictures the swap is given. A lone picture has no gutters, so it suits any gutter.
pub proof fn a_swap_refuses_a_layout_that_was_made_for_another_frame(
  layout: Layout,
  arranged: [Picture],
  made_for: Frame,
  pictures: [Picture],
  frame: Frame,
  a: Int,
  b: Int,
) {
  require layout.is_sound(arranged, made_for)
  claim if swap_pictures(layout, pictures, frame, a, b) returns _ {
    frame.width == made_for.width
      and frame.height == made_for.height
      and (frame.gutter == made_for.gutter or pictures.size == 1)
  }
}

pub proof fn the_order_of_the_positions_does_not_matter(
  layout: Layout,
  pictures: [Picture],
  frame: Frame,
  a: Int,
  b: Int,
) {
  claim if swap_pictures(layout, pictures, frame, a, b) returns one {
    swap_pictures(layout, pictures, frame, b, a) returns other and one == other
  }
}
