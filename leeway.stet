// Places the cuts of a tree that can't be cropped evenly within its limits. Each picture that would
// pass its limit stops there, and the others share the rest evenly.
//
// To crop a picture by a factor is to give it a tile with that many times its aspect ratio.

import ./measured { Measured }
import ./partition { Direction, Frame }
import ./picture { Percent, Picture }
import ./shape { Lane, Shape, Space, share_evenly, too_long }
import ./tree { Tree }

type Step = Int where 1 <= it <= too_long

// The shapes that a subtree can take within its crop limits.
pub type Leeway {
  // With every picture cropped by the common factor, or to its limit if that comes first.
  target: Shape,

  // With every picture cropped to its limit, one way or the other.
  narrowest: Shape,
  widest: Shape,

  // A picture that may not be cropped only comes in whole multiples of its proportions. If it
  // reaches right across the subtree, so does that side. A step of 1 allows any length.
  width_step: Step,
  height_step: Step,

  // The longest step that one of the subtree's own cuts has to be rounded to.
  inner_step: Step = 1,
}

// Returns the leeway of a picture that has no share of the cropping yet.
pub fn Leeway.of(picture: Picture) -> Leeway {
  aspect = picture.aspect()
  kept = least_kept(picture.max_crop_percent)
  (width_step, height_step) = steps_of(picture)
  Leeway {
    target: Shape { aspect },
    narrowest: Shape { aspect: aspect * kept },
    widest: Shape { aspect: aspect / kept },
    width_step,
    height_step,
  }
}

// A limit of 100% would make the widest shape infinite. No tile keeps less than 2^-62 of a picture,
// so a smaller share stands in for nothing.
fn least_kept(limit: Percent) -> F64 { max(F64(100 - limit) / 100.0, 1e-19) }

fn steps_of(picture: Picture) -> (Step, Step) {
  if picture.max_crop_percent > 0 { return (1, 1) }

  scale = picture.width.gcd(picture.height)
  (picture.width / scale, picture.height / scale)
}

// Returns the least common multiple. Most steps are 1, and those are spared the division.
fn common_step(a: Step, b: Step) -> Step {
  if a == 1 or b == 1 { max(a, b) } else { min(a / a.gcd(b) * b, too_long) }
}

// Multiplies one picture's aspect ratio by the factor, as far as its limit allows.
pub fn Leeway.cropped_by(self, factor: F64) -> Shape {
  Shape { aspect: min(max(@target.aspect * factor, @narrowest.aspect), @widest.aspect) }
}

// Returns the shape, or else the nearest that's short of the subtree's limits by this share. It can
// always have its target.
pub fn Leeway.short_of_limits(self, shape: Shape, margin: F64) -> Shape {
  least = min(@narrowest.aspect * (1.0 + margin), @target.aspect)
  most = max(@widest.aspect / (1.0 + margin), @target.aspect)
  Shape { ..shape, aspect: min(max(shape.aspect, least), most) }
}

pub inline fn Leeway.joined(self, other: Leeway, direction: Direction) -> Leeway {
  (width_step, height_step) = match direction {
    :vertical => (1, common_step(@height_step, other.height_step))
    :horizontal => (common_step(@width_step, other.width_step), 1)
  }

  Leeway {
    target: @target.joined(other.target, direction),
    narrowest: @narrowest.joined(other.narrowest, direction),
    widest: @widest.joined(other.widest, direction),
    width_step,
    height_step,
    inner_step: max(
      max(@inner_step, other.inner_step),
      max(@step(direction), other.step(direction)),
    ),
  }
}

// False if all the pictures have one limit, and cropping them evenly by this factor passes it. Then
// none can take over from another, and a search is spared a second try at many of its trees.
pub fn can_shift_cropping(pictures: [Picture], even: F64) -> Bool {
  require not pictures.is_empty()

  limit = pictures[0].max_crop_percent
  min(even, 1.0 / even) >= least_kept(limit)
    or pictures.any(picture => picture.max_crop_percent != limit)
}

// Goes up the tree, and returns the leeway of every subtree. `even` is the factor that would crop
// the pictures evenly.
pub fn measure_leeway(
  tree: Tree,
  pictures: [Picture],
  frame: Frame,
  even: F64,
) -> Measured<Leeway> {
  require pictures.size == tree.cell_of.size
  claim result.is_joined_from(0) and result.cells.size == pictures.size

  var cells = List.filled(pictures.size, Leeway.of(pictures[0])), loosest: Percent = 0
  for i, cell in tree.cell_of {
    cells[cell] = Leeway.of(pictures[i])
    loosest = max(loosest, pictures[i].max_crop_percent)
  }

  factor = common_factor(tree, cells, frame, even, loosest)
  for edit cell in cells { cell.target = cell.cropped_by(factor) }

  var measured = Measured.new(cells)
  for k, cut in reverse tree.cuts {
    invariant measured.is_joined_from(k) and measured.cells.size == pictures.size

    measured.join(k, cut, (first, second) => first.joined(second, cut.direction))
  }

  measured
}

// Returns the whole tree's shape, once the picture in each cell is cropped by the factor.
fn cropped_shape(tree: Tree, cells: [Leeway], factor: F64) -> Shape {
  require cells.size == tree.cell_of.size

  var shapes = cells.map(cell => cell.cropped_by(factor))
  for k, cut in reverse tree.cuts {
    shapes[cut.cell] = shapes[cut.cell].joined(shapes[k + 1], cut.direction)
  }

  shapes[0]
}

// Returns the factor to crop all the pictures by, so that they fill the frame though some stop at
// their limits. `even` would do if none stopped.
fn common_factor(tree: Tree, cells: [Leeway], frame: Frame, even: F64, loosest: Percent) -> F64 {
  require cells.size == tree.cell_of.size

  // The level is the factor or its inverse, whichever is above 1.
  is_widening = even > 1.0
  half_pixel = 0.5 / F64(max(frame.width, frame.height))
  enough = level_to_fill(min(even, 1.0 / even), half_pixel, loosest, level => {
    shape = cropped_shape(tree, cells, if is_widening { level } else { 1.0 / level })
    left = shape.factor_to_fill(frame)
    if is_widening { 1.0 / left } else { left }
  })

  if is_widening { enough } else { 1.0 / enough }
}

// Returns the level of cropping at which `filled_at` rises to 1. At level 1, nothing is cropped and
// it's `uncropped`.
//
// This is the secant method. The further it goes, the fewer pictures still give, so it closes in
// from below and doesn't meet limits beyond its answer. It usually takes a few rounds.
pub fn level_to_fill(
  uncropped: F64,
  tolerance: F64,
  loosest: Percent,
  filled_at: fn(F64) -> F64,
) -> F64 {
  var level = 1.0, filled = uncropped, slope = filled
  for _ in 0..50 {
    rise = (1.0 - filled) / slope
    level += rise
    if (1.0 - filled).abs() < tolerance or level * least_kept(loosest) >= 1.0 { break }

    now = filled_at(level)
    (slope, filled) = ((now - filled) / rise, now)

    // No more cropping would help, so the tree can't keep its limits.
    if slope <= 0.0 { break }
  }

  level
}

// False if the subtree can't have the frame's shape within its limits, wherever its cuts go.
pub fn Leeway.can_fill(self, frame: Frame) -> Bool {
  lane = Lane { direction: :vertical, across: F64(frame.height), gutter: F64(frame.gutter) }
  (least, most) = @allowed_spans(lane, slack: 0.0)
  least <= F64(frame.width) <= most
}

fn Leeway.step(self, direction: Direction) -> Step {
  if direction is :vertical { @width_step } else { @height_step }
}

// Returns the fewest and the most whole pixels that the subtree can span within its crop limits, if
// each of its own cuts may be off by `slack` pixels.
pub fn Leeway.allowed_spans(self, lane: Lane, slack: F64) -> (F64, F64) {
  (narrow, wide) = (@narrowest.span(lane, slack), @widest.span(lane, -slack))
  var (shortest, longest) = if lane.direction is :vertical {
    (narrow, wide)
  } else {
    (wide, narrow)
  }

  // A cut with a step may be off by far more. An odd picture's step can be as long as the frame, so
  // no more than a point of cropping is given up for it.
  if @inner_step > 1 {
    shortest += slack * min(F64(@inner_step - 1), shortest / 100.0)
    longest -= slack * min(F64(@inner_step - 1), longest / 100.0)
  }

  // A crop may be exactly at its limit, so a float's error mustn't rule that pixel out.
  ((shortest * (1.0 - 1e-14)).ceil(), (longest * (1.0 + 1e-14)).floor())
}

// Returns the fewest and the most pixels that the limits of both parts allow the first.
pub fn allowed_cuts(first: Leeway, second: Leeway, space: Space, slack: F64) -> (F64, F64) {
  (first_least, first_most) = first.allowed_spans(space.lane, slack)
  (second_least, second_most) = second.allowed_spans(space.lane, slack)
  (max(first_least, space.room - second_most), min(first_most, space.room - second_least))
}

// Returns how many pixels go to the first of two parts.
pub fn place_cut(first: Leeway, second: Leeway, space: Space) -> F64 {
  share = share_evenly(first.target, second.target, space)
  round_within_limits(
    share,
    first,
    second,
    space,
    slack => allowed_cuts(first, second, space, slack),
  )
}

// Returns the whole number nearest to the first part's share, of those that keep the crop limits
// and leave later cuts some slack, if there are any. `allowed_with` gives their range for a slack.
pub fn round_within_limits(
  share: F64,
  first: Leeway,
  second: Leeway,
  space: Space,
  allowed_with: fn(F64) -> (F64, F64),
) -> F64 {
  nearest = share.round()

  // A part whose pictures were all at their limits would leave its own cuts no room to round.
  (low, high) = allowed_with(1.0)
  safest = if low <= high { min(max(nearest, low), high) } else { ((low + high) / 2.0).round() }
  (first_step, second_step) = (first.step(space.lane.direction), second.step(space.lane.direction))
  if low <= high and first_step == 1 and second_step == 1 { return safest }

  (least, most) = allowed_with(0.0)
  if least > most { return nearest }

  allowed = min(max(safest, least), most)
  steps = (first_step, second_step)
  round_to_steps(allowed, steps, space.room, low, high)
    else round_to_steps(allowed, steps, space.room, least, most)
    else allowed
}

// Returns the span from `least` to `most` that's nearest to this one and suits the two parts'
// steps.
fn round_to_steps(span: F64, steps: (Step, Step), room: F64, least: F64, most: F64) -> F64? {
  // If both parts have a step, the shorter one is likelier to be met by chance.
  if steps.0 >= steps.1 {
    nearest_multiple(span, F64(steps.0), least, most)
  } else {
    room - try nearest_multiple(room - span, F64(steps.1), room - most, room - least)
  }
}

fn nearest_multiple(span: F64, step: F64, least: F64, most: F64) -> F64? {
  (lowest, highest) = ((least / step).ceil(), (most / step).floor())
  if lowest <= highest { step * min(max((span / step).round(), lowest), highest) } else { none }
}
