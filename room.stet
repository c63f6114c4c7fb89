// How many pictures a frame has room for, and each page of a spread.

import ./fold { spine_end, spine_start }
import ./partition { Frame, Length }

pub spec fn most_pictures(frame: Frame) -> Int { most_within(frame.width, frame) }

pub spec fn most_on_left(frame: Frame, at: Int) -> Int {
  most_within(spine_start(frame, at), frame)
}

pub spec fn most_on_right(frame: Frame, at: Int) -> Int {
  most_within(frame.width - spine_end(frame, at), frame)
}

// A row of n pictures needs n pixels and n - 1 gutters, and so does a column.
spec fn most_within(width: Int, frame: Frame) -> Int {
  (1 + (width - 1) / (1 + frame.gutter)) * (1 + (frame.height - 1) / (1 + frame.gutter))
}

// Returns the most pictures that the frame has room for, at one pixel each.
pub fn room_in(frame: Frame) -> Int {
  claim result == most_pictures(frame)

  most_along(frame.width, frame) * most_along(frame.height, frame)
}

// Returns the most pictures that fit in a line along one of the frame's sides.
pub fn most_along(side: Length, frame: Frame) -> Length {
  (side + frame.gutter) / (1 + frame.gutter)
}
