// The shape that a subtree takes, worked out from the shapes of its parts.

import ./partition { Direction, GutterWidth }
import ./picture { Picture }

// Gutters don't scale with the pictures, so a subtree has no one aspect ratio. But at every size,
// `width - fixed_width == aspect * (height - fixed_height)`.
data Shape { aspect: F64, fixed_width: F64 = 0.0, fixed_height: F64 = 0.0 }

// Returns the length of the side that a cut in this direction divides, given the other side's.
fn Shape.span(self, direction: Direction, across: F64) -> F64 {
  match direction {
    :vertical => @aspect * (across - @fixed_height) + @fixed_width
    :horizontal => (across - @fixed_width) / @aspect + @fixed_height
  }
}

// Returns the shape of two parts that meet at a cut, and are both as long as the cut is.
fn Shape.joined(self, other: Shape, direction: Direction, gutter: F64) -> Shape {
  sum = @aspect + other.aspect
  match direction {
    :vertical => Shape {
      aspect: sum,
      fixed_width: @fixed_width + gutter + other.fixed_width,
      fixed_height: (@aspect * @fixed_height + other.aspect * other.fixed_height) / sum,
    }
    :horizontal => Shape {
      aspect: @aspect * other.aspect / sum,
      fixed_width: (other.aspect * @fixed_width + @aspect * other.fixed_width) / sum,
      fixed_height: @fixed_height + gutter + other.fixed_height,
    }
  }
}

// No frame has a side this long, so it stands for any span that's as long or longer.
pub const too_long = 0x8000_0000
type MinSpan = Int where 1 <= it <= too_long
type Step = Int where 1 <= it <= too_long

// The shapes that a subtree can take.
pub type Extent {
  // With nothing cropped.
  natural: Shape,

  // With every picture cropped to its limit, one way or the other.
  narrowest: Shape,
  widest: Shape,

  // With one pixel for every picture.
  min_width: MinSpan,
  min_height: MinSpan,

  // A picture that may not be cropped only comes in whole multiples of its proportions. If it
  // reaches right across the subtree, so does that side. A step of 1 allows any length.
  width_step: Step,
  height_step: Step,
}

pub fn Extent.of(picture: Picture) -> Extent {
  aspect = picture.aspect()

  // A limit of 100% would make the widest shape infinite. No tile keeps less than 2^-62 of a
  // picture, so a smaller share stands in for nothing.
  kept = max(F64(100 - picture.max_crop_percent) / 100.0, 1e-19)
  (width_step, height_step) = steps_of(picture)
  Extent {
    natural: Shape { aspect },
    narrowest: Shape { aspect: aspect * kept },
    widest: Shape { aspect: aspect / kept },
    min_width: 1,
    min_height: 1,
    width_step,
    height_step,
  }
}

fn steps_of(picture: Picture) -> (Step, Step) {
  if picture.max_crop_percent > 0 { return (1, 1) }

  scale = picture.width.gcd(picture.height)
  (picture.width / scale, picture.height / scale)
}

// Returns the least common multiple. Most steps are 1, and those are spared the division.
fn common_step(a: Step, b: Step) -> Step {
  if a == 1 or b == 1 { max(a, b) } else { min(a / a.gcd(b) * b, too_long) }
}

pub fn Extent.joined(self, other: Extent, direction: Direction, gutter: GutterWidth) -> Extent {
  (min_width, min_height) = match direction {
    :vertical => (@min_width + gutter + other.min_width, max(@min_height, other.min_height))
    :horizontal => (max(@min_width, other.min_width), @min_height + gutter + other.min_height)
  }

  (width_step, height_step) = match direction {
    :vertical => (1, common_step(@height_step, other.height_step))
    :horizontal => (common_step(@width_step, other.width_step), 1)
  }

  Extent {
    natural: @natural.joined(other.natural, direction, F64(gutter)),
    narrowest: @narrowest.joined(other.narrowest, direction, F64(gutter)),
    widest: @widest.joined(other.widest, direction, F64(gutter)),
    min_width: min(min_width, too_long),
    min_height: min(min_height, too_long),
    width_step,
    height_step,
  }
}

// Returns the fewest pixels that the subtree needs on the side that a cut in this direction
// divides.
pub fn Extent.min_span(self, direction: Direction) -> MinSpan {
  if direction is :vertical { @min_width } else { @min_height }
}

fn Extent.step(self, direction: Direction) -> Step {
  if direction is :vertical { @width_step } else { @height_step }
}

// Returns the fewest and the most whole pixels that the subtree can span within its crop limits, on
// the side that a cut in this direction divides.
fn Extent.allowed_spans(self, direction: Direction, across: F64) -> (F64, F64) {
  (narrow, wide) = (@narrowest.span(direction, across), @widest.span(direction, across))
  (shortest, longest) = if direction is :vertical { (narrow, wide) } else { (wide, narrow) }

  // A crop may be exactly at its limit, so a float's error mustn't rule that pixel out.
  ((shortest * (1.0 - 1e-14)).ceil(), (longest * (1.0 + 1e-14)).floor())
}

// Returns how many of `room` pixels go to the first of two parts, on a cut that's `across` long.
// That's the whole number nearest to its share, of those that the crop limits allow if there are
// any.
pub fn place_cut(
  first: Extent,
  second: Extent,
  direction: Direction,
  room: F64,
  across: F64,
) -> F64 {
  nearest = share_room(first, second, direction, room, across).round()
  (first_least, first_most) = first.allowed_spans(direction, across)
  (second_least, second_most) = second.allowed_spans(direction, across)
  least = max(first_least, room - second_most)
  most = min(first_most, room - second_least)
  if least > most { return nearest }

  allowed = min(max(nearest, least), most)
  (first_step, second_step) = (first.step(direction), second.step(direction))
  if first_step == 1 and second_step == 1 { return allowed }

  // If both parts have a step, the shorter one is likelier to be met by chance.
  if first_step >= second_step {
    round_to_step(allowed, F64(first_step), least, most)
  } else {
    room - round_to_step(room - allowed, F64(second_step), room - most, room - least)
  }
}

// Returns the nearest multiple of `step` from `least` to `most`, or the span itself if there's
// none.
fn round_to_step(span: F64, step: F64, least: F64, most: F64) -> F64 {
  (lowest, highest) = ((least / step).ceil(), (most / step).floor())
  if lowest <= highest { step * min(max((span / step).round(), lowest), highest) } else { span }
}

// Returns the first part's share of the room, which may be a fraction.
//
// Each part gets its natural span. What's left over, or lacking, is shared by how far each can give
// before its pictures reach their crop limits. So neither passes its limits while the other could
// still give.
fn share_room(first: Extent, second: Extent, direction: Direction, room: F64, across: F64) -> F64 {
  first_span = first.natural.span(direction, across)
  second_span = second.natural.span(direction, across)
  spare = room - first_span - second_span

  is_widening = (spare > 0.0) == (direction is :vertical)
  (first_limit, second_limit) = if is_widening {
    (first.widest, second.widest)
  } else {
    (first.narrowest, second.narrowest)
  }

  first_give = (first_limit.span(direction, across) - first_span).abs()
  second_give = (second_limit.span(direction, across) - second_span).abs()

  if first_give + second_give == 0.0 { return room * first_span / (first_span + second_span) }
  first_span + spare * first_give / (first_give + second_give)
}
