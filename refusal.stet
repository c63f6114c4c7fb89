// Says which searches are refused, and why.

import ./division { can_divide_at, division_by_placings, division_by_room, has_room_at }
import ./fold { is_lone_crosser, leaves_two_pages }
import ./partition { Frame }
import ./picture { Picture }
import ./room { most_on_left, most_on_right, most_pictures, room_in }

// A refusal gives the first of these that applies. The last three are only for spreads.
pub type Problem =
  | no_pictures
  | too_many_pictures(Int)
  | page_without_pixels
  | empty_page
  // The numbers of pictures that the left page and the right page have room for.
  | no_room_on_pages(Int, Int)

Problem is Shown {
  fn text(self) -> Text {
    match self {
      :no_pictures => "a collage needs at least one picture"
      :too_many_pictures(most) =>
        "the frame and its gutters have room for only {most.with_noun("picture", "pictures")}"
      :page_without_pixels => "the fold leaves a page without a pixel"
      :empty_page => "a page would be empty"
      :no_room_on_pages(left, right) =>
        "the pages have room for only {left} on the left and {right} on the right"
    }
  }
}

// True of just the calls that get an answer.
pub spec fn can_arrange(pictures: [Picture], frame: Frame) -> Bool {
  1 <= pictures.size <= most_pictures(frame)
    and (frame.fold is not some(at) or suits_the_fold(pictures, frame, at))
}

spec fn suits_the_fold(pictures: [Picture], frame: Frame, at: Int) -> Bool {
  is_lone_crosser(pictures, frame, at)
    or (leaves_two_pages(frame, at)
      and any on_left: Int { has_room_at(pictures, frame, at, on_left) })
}

// Fails with the first reason that there is to refuse a search.
pub fn check_search(pictures: [Picture], frame: Frame) fails Problem {
  claim succeeds == can_arrange(pictures, frame)

  if pictures.is_empty() { fail :no_pictures }
  if pictures.size > room_in(frame) { fail :too_many_pictures(room_in(frame)) }
  if frame.fold is some(at) { check_fold(pictures, frame, at) }
}

// Fails unless a lone picture can cross the fold, or the pictures can be divided between the pages.
fn check_fold(pictures: [Picture], frame: Frame, at: Int) fails Problem {
  proved require frame.fold == at
  claim succeeds == suits_the_fold(pictures, frame, at)
  claim if not suits_the_fold(pictures, frame, at) {
    if not leaves_two_pages(frame, at) {
      fails :page_without_pixels
    } else if any on_left: Int { can_divide_at(pictures, on_left) } {
      fails :no_room_on_pages(left, right)
        and left == most_on_left(frame, at)
        and right == most_on_right(frame, at)
    } else {
      fails :empty_page
    }
  }

  if fold.crosses_alone(pictures, frame) { return }

  pages = fold.pages_of(frame) else fail :page_without_pixels
  allowed = division_by_placings(pictures)
  if not allowed.is_possible() { fail :empty_page }
  prove can_divide_at(pictures, allowed.fewest)

  roomy = division_by_room(pictures, pages)
  prove most_pictures(pages.left) == most_on_left(frame, at)
  prove most_pictures(pages.right) == most_on_right(frame, at)
  if not roomy.is_possible() {
    fail :no_room_on_pages(room_in(pages.left), room_in(pages.right))
  }

  prove has_room_at(pictures, frame, at, roomy.fewest)
}
