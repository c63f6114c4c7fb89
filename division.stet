// How a spread's pictures can be divided between its pages, with none crossing.

import ./fold { Pages }
import ./partition { Frame }
import ./picture { Picture, Placing }
import ./room { most_on_left, most_on_right, room_in }

// True if the placings let just that many of the pictures go on the left page, and the rest on the
// right, and that leaves neither page empty.
pub spec fn can_divide_at(pictures: [Picture], on_left: Int) -> Bool {
  on_right = pictures.size - on_left
  on_left >= max(1, pictures.count(picture => picture.placing is :left_page))
    and on_right >= max(1, pictures.count(picture => picture.placing is :right_page))
}

// True if the pictures can be divided with that many on the left page, and both pages have room.
pub spec fn has_room_at(pictures: [Picture], frame: Frame, at: Int, on_left: Int) -> Bool {
  can_divide_at(pictures, on_left)
    and on_left <= most_on_left(frame, at)
    and pictures.size - on_left <= most_on_right(frame, at)
}

// True if `is_left` gives each picture a page, and that's not against its placing.
pub spec fn follows_placings(is_left: [Bool], pictures: [Picture]) -> Bool {
  is_left.size == pictures.size and every i, picture in pictures {
    picture.placing != if is_left[i] { :right_page } else { :left_page }
  }
}

// The numbers of pictures that the left page could have. There are none if `fewest` is above
// `most`.
pub data Division { fewest: Int, most: Int }

// Returns what the placings allow, if neither page is left empty.
pub fn division_by_placings(pictures: [Picture]) -> Division {
  Division {
    fewest: max(1, count_placed(pictures, :left_page)),
    most: pictures.size - max(1, count_placed(pictures, :right_page)),
  }
}

// Returns what the pages have room for, of those.
pub fn division_by_room(pictures: [Picture], pages: Pages) -> Division {
  allowed = division_by_placings(pictures)
  Division {
    fewest: max(allowed.fewest, pictures.size - room_in(pages.right)),
    most: min(allowed.most, room_in(pages.left)),
  }
}

pub fn Division.is_possible(self) -> Bool { @fewest <= @most }

// Says of each picture whether it goes on the left page, so that just `on_left` of them do. Those
// that name no page fill the left one first.
pub fn assign_pages(pictures: [Picture], on_left: Size) -> List<Bool> {
  proved require can_divide_at(pictures, on_left)
  claim follows_placings(result, pictures) and result.count_of(true) == on_left

  var spare = on_left - count_placed(pictures, :left_page), is_left = List<Bool>()
  for i, picture in pictures {
    invariant is_left.count_of(true)
        + spare
        + pictures[i..].count(later => later.placing is :left_page)
      == on_left
    invariant 0 <= spare
      and spare
          + pictures[i..].count(later => later.placing is :left_page)
          + pictures[i..].count(later => later.placing is :right_page)
        <= pictures.size - i

    takes_spare = spare > 0 and picture.placing is :either_page | :may_cross
    if takes_spare { spare -= 1 }
    is_left.push(takes_spare or picture.placing is :left_page)
  }

  is_left
}

fn count_placed(pictures: [Picture], placing: Placing) -> Size {
  pictures.count(picture => picture.placing == placing)
}
