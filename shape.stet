// The shape that a subtree takes, worked out from the shapes of its parts. Nothing here knows of
// crop limits.

import ./partition { Direction, Frame, GutterWidth }

// Gutters don't scale with the pictures, so a subtree has no one aspect ratio. But at every size,
// `width - gutters_across * gutter == aspect * (height - gutters_down * gutter)`. The two counts
// are means over the subtree, and so may be fractions.
pub data Shape { aspect: F64, gutters_across: F64 = 0.0, gutters_down: F64 = 0.0 }

// Part of a frame that cuts in this direction divide. They're `across` pixels long, and the side
// that they divide may have any length.
pub data Lane { direction: Direction, across: F64, gutter: F64 }

// What one cut divides: a stretch of a lane, in which two parts share `room` beside the gutter.
pub data Space { lane: Lane, room: F64 }

// Returns the length of the side that the cut divides, if the shape is as long as the cut. Each of
// the shape's own cuts makes it `slack` pixels wider, or that much less tall.
pub fn Shape.span(self, lane: Lane, slack: F64 = 0.0) -> F64 {
  (pictures, gutters) = @span_parts(lane, slack)
  pictures + gutters
}

// Returns how much of that span goes to pictures, and how much to gutters.
fn Shape.span_parts(self, lane: Lane, slack: F64 = 0.0) -> (F64, F64) {
  fixed_width = @gutters_across * (lane.gutter + slack)
  fixed_height = @gutters_down * (lane.gutter - slack)
  match lane.direction {
    :vertical => (@aspect * (lane.across - fixed_height), fixed_width)
    :horizontal => ((lane.across - fixed_width) / @aspect, fixed_height)
  }
}

// Returns the shape of two parts that meet at a cut, and are both as long as the cut is.
pub fn Shape.joined(self, other: Shape, direction: Direction) -> Shape {
  sum = @aspect + other.aspect
  (ours, theirs) = (@aspect / sum, other.aspect / sum)
  match direction {
    :vertical => Shape {
      aspect: sum,
      gutters_across: @gutters_across + 1.0 + other.gutters_across,
      gutters_down: ours * @gutters_down + theirs * other.gutters_down,
    }
    :horizontal => Shape {
      aspect: @aspect * theirs,
      gutters_across: theirs * @gutters_across + ours * other.gutters_across,
      gutters_down: @gutters_down + 1.0 + other.gutters_down,
    }
  }
}

// Returns what every picture's aspect ratio has to be multiplied by, for the shape to fill a frame.
pub fn Shape.factor_to_fill(self, frame: Frame) -> F64 {
  gutter = F64(frame.gutter)
  (F64(frame.width) - @gutters_across * gutter)
    / (@aspect * (F64(frame.height) - @gutters_down * gutter))
}

// Returns the first part's share of the room, which may be a fraction. Where the two shapes don't
// fit the space, all their pictures lose the same share.
pub fn share_evenly(first: Shape, second: Shape, space: Space) -> F64 {
  (first_pictures, first_gutters) = first.span_parts(space.lane)
  (second_pictures, second_gutters) = second.span_parts(space.lane)
  share = first_pictures / (first_pictures + second_pictures)
  first_gutters + share * (space.room - first_gutters - second_gutters)
}

// No frame has a side this long, so it stands for any span that's as long or longer.
pub const too_long = 0x8000_0000
type MinSpan = Int where 1 <= it <= too_long

// The size that a subtree would like, and the size that it needs.
pub type Extent {
  // With nothing cropped.
  pub readonly natural: Shape,

  // With one pixel for every picture.
  min_width: MinSpan,
  min_height: MinSpan,
}

pub fn Extent.of(aspect: F64) -> Extent {
  Extent { natural: Shape { aspect }, min_width: 1, min_height: 1 }
}

pub fn Extent.joined(self, other: Extent, direction: Direction, gutter: GutterWidth) -> Extent {
  (min_width, min_height) = match direction {
    :vertical => (@min_width + gutter + other.min_width, max(@min_height, other.min_height))
    :horizontal => (max(@min_width, other.min_width), @min_height + gutter + other.min_height)
  }

  Extent {
    natural: @natural.joined(other.natural, direction),
    min_width: min(min_width, too_long),
    min_height: min(min_height, too_long),
  }
}

// Returns the fewest pixels that the subtree needs on the side that a cut in this direction
// divides.
pub fn Extent.min_span(self, direction: Direction) -> MinSpan {
  if direction is :vertical { @min_width } else { @min_height }
}
