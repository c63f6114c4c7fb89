// Checks which spreads are refused, and why.

import collage { Frame, Picture, Placing, Problem, Rect, arrange }
import ./helpers { room_between, spread }

const panorama = Picture { width: 3, height: 1, placing: :may_cross }

fn squares(count: Size, placing: Placing = :either_page) -> List<Picture> {
  List.filled(count, Picture { width: 1, height: 1, max_crop_percent: 100, placing })
}

fn refusal(pictures: [Picture], frame: Frame, budget: collage.Budget = 20_000) -> Problem? {
  _ = arrange(pictures, frame, seed: 1, budget: budget) catch problem { return problem }
  none
}

test "a lone picture that may cross fills the frame, if it has a fifth on each side" {
  frame = Frame { ..spread, fold: each(1204, 482, 1926) }
  expect arrange([panorama], frame, seed: 1, budget: 20_000) is :acceptable([only])
    and only.tiles[0].rect == Rect { x: 0, y: 0, width: 2408, height: 800 }
}

test "a lone picture may cross though the spine leaves no pages" {
  expect refusal([panorama], Frame { ..spread, gutter: 5000 }) is none
}

test "a spread is refused if a page would be empty" {
  expect refusal([panorama], Frame { ..spread, fold: each(481, 1927) }) == :empty_page
  expect refusal([Picture { ..panorama, placing: :either_page }], spread) == :empty_page
  expect refusal(squares(2, each(Placing.left_page, Placing.right_page)), spread) == :empty_page
}

test "a spread is refused if its fold leaves a page without a pixel" {
  fold = each(4, 2404, 2408, 0, -1, Int.min_value(), Int.max_value())
  expect refusal(squares(2), Frame { ..spread, fold }) == :page_without_pixels
  expect refusal([panorama], Frame { ..spread, fold }) == :page_without_pixels
}

test "pages take as many pictures as they have room for, whatever the budget" {
  frame = Frame { width: 22, height: 5, gutter: 2, fold: 6 }
  budget = each(0, 1000)
  expect arrange(squares(14), frame, 1, budget) is :acceptable(_)
  expect arrange(squares(10) + squares(4, :left_page), frame, 1, budget) is :acceptable(_)
  expect refusal(squares(15), frame, budget) == :no_room_on_pages(4, 10)
  expect refusal(squares(1) + squares(5, :left_page), frame, budget) == :no_room_on_pages(4, 10)
  expect refusal(squares(17), frame, budget) == :too_many_pictures(16)
}

test "a spread's refusals say what's wrong" {
  expect "{Problem.page_without_pixels}" == "the fold leaves a page without a pixel"
  expect "{Problem.empty_page}" == "a page would be empty"
  expect "{Problem.no_room_on_pages(4, 10)}"
    == "the pages have room for only 4 on the left and 10 on the right"
}

// Follows README.md's rules for refusals, and tries every way to divide the pictures.
fn expected_refusal(placings: [Placing], frame: Frame, fold: Int) -> Problem? {
  if placings.is_empty() { return :no_pictures }

  room = room_between(0, frame.width, frame)
  if placings.size > room { return :too_many_pictures(room) }
  if placings is [:may_cross] and 5 * min(fold, frame.width - fold) >= frame.width { return none }

  spine = fold - frame.gutter / 2
  left = room_between(0, spine, frame)
  right = room_between(spine + frame.gutter, frame.width, frame)
  if left == 0 or right == 0 { return :page_without_pixels }

  var problem = Problem.empty_page
  for choice in 1..(1 << placings.size) - 1 {
    var on_left = 0, is_allowed = true
    for i, placing in placings {
      is_left = ((choice >> i) & 1) == 1
      if is_left { on_left += 1 }
      if placing == if is_left { :right_page } else { :left_page } { is_allowed = false }
    }

    if not is_allowed { continue }
    if on_left <= left and placings.size - on_left <= right { return none }
    problem = :no_room_on_pages(left, right)
  }

  problem
}

type Few = Int where 0 <= it <= 6

test "a small spread is refused just when no division of its pictures would do" (
  some_placings: [Placing; 6],
  count: Few,
  height: Few,
  gutter: Few,
  budget: Few,
) {
  placings = some_placings[..count]
  pictures = placings.map(placing => Picture { width: 1, height: 1, placing })
  for width in 1..=12 {
    for fold in -1..=width + 1 {
      frame = Frame { width, height: 1 + height, gutter: gutter / 2, fold }
      expect refusal(pictures, frame, budget) == expected_refusal(placings, frame, fold)
    }
  }
}
