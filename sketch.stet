// Draws the random trees that a walk's rounds start from.

import random { Rng }
import ./fold
import ./partition { Direction, Frame }
import ./picture { Picture, Placing }
import ./tree { Cut, Tree, between_pages }

// The numbers below only steer the search, and no rule depends on them. But changing one changes
// the layouts that a seed gives.

// How often a column is cut off beside a band, and how often a band is followed by another.
const column_chance = 0.25
const another_band_chance = 0.3

// A range that a number is drawn from, evenly.
data Range { least: F64, size: F64 }

fn Range.draw(self, edit rng: Rng) -> F64 { @least + @size * rng.float() }

// The share of a cell's importance that an ordinary cut leaves to its first part.
const first_share = Range { least: 0.3, size: 0.4 }

// A band's height, as a multiple of what its crossing picture would take.
const band_scale = Range { least: 0.7, size: 0.6 }

// The left page's share of the importance is drawn from a range of this size, around its share of
// the width.
const page_share_range = 0.2

// Some pictures that share a cell, and the aspect ratio that the cell would have if every picture
// got its fair area.
data Group { members: List<Size>, aspect: F64 }

spec fn Group.is_among(self, pictures: [Picture]) -> Bool {
  @members.size >= 1 and every i in @members { i < pictures.size }
}

// A tree that's being drawn: the cuts so far, and the group in each of the cells that they make.
type Sketch { pictures: [Picture], groups: List<Group>, cuts: List<Cut> }
  claim @groups.size == @cuts.size + 1 and every k, cut in @cuts { cut.cell <= k }
  claim @groups.sum(group => group.members.size) == @pictures.size
  claim every group in @groups { group.is_among(@pictures) }
  claim every method {
    @pictures.size == old @pictures.size and @groups.size >= old @groups.size
  }

// Returns a random tree in which areas roughly follow importance. It may not fit the frame. In a
// spread, `is_crossing` asks for a picture across the fold, though that may miss it.
pub fn random_tree(
  pictures: [Picture],
  frame: Frame,
  edit rng: Rng,
  is_crossing: Bool = false,
) -> Tree {
  require not pictures.is_empty()
  claim result.cell_of.size == pictures.size

  var members: List<Size> = List.filled_by(pictures.size, i => i)
  rng.shuffle(edit members)

  whole = Group { members, aspect: F64(frame.width) / F64(frame.height) }
  var sketch = Sketch { pictures, groups: [whole], cuts: [] }
  if fold.pages_of(frame) is some(pages) {
    left_share = pages.left_share() + page_share_range * (rng.float() - 0.5)
    sketch.cut_outline(left_share, is_crossing, edit rng)
  }

  sketch.cut_the_rest(edit rng)
  Tree(take sketch.cuts, sketch.groups.map(group => group.members[0]))
}

// Cuts each cell in turn, until every picture has its own.
fn Sketch.cut_the_rest(edit self, edit rng: Rng) {
  claim @groups.size == @pictures.size

  for cell in 0..@pictures.size {
    invariant cell <= @groups.size and every i in 0..cell { @groups[i].members.size == 1 }

    while @groups[cell].members.size > 1 {
      // Splitting this group leaves the finished ones alone.
      invariant cell < @groups.size and every i in 0..cell { @groups[i].members.size == 1 }
      decreases @groups[cell].members.size

      direction = @groups[cell].longer_way(@pictures)
      second = @groups[cell].split(@pictures, direction, first_share.draw(edit rng))
      @groups.push(second)
      @cuts.push(Cut { cell, direction })
    }
  }
}

// Makes the cuts that decide what lies on the fold, which has `left_share` of the frame to its
// left. Each picture that crosses gets a band, and any that are left over face each other.
fn Sketch.cut_outline(edit self, left_share: F64, is_crossing: Bool, edit rng: Rng) {
  // This is the cell that the fold runs through.
  var cell: Size = 0, share = left_share, wants_band = is_crossing
  for _ in 0..@pictures.size {
    if not wants_band { break }
    if rng.chance(column_chance) { (cell, share) = @cut_column(cell, share, edit rng) }

    rng.shuffle(edit @groups[cell].members)
    at = @groups[cell].members.find_where(i => @pictures[i].placing is :may_cross) else break
    @groups[cell].members.swap(0, at)

    height = @groups[cell].first_height(@pictures) * band_scale.draw(edit rng)
    size = max(@groups[cell].count_within(@pictures, height), 1)
    rest = @cut_after(size, Cut { cell, direction: :horizontal })
    @cut_around_first(cell, share)
    cell = rest else return
    wants_band = rng.chance(another_band_chance)
  }

  on_left = @groups[cell].sort_by_page(@pictures, share)
  size = max(min(on_left, @groups[cell].members.size - 1), 1)
  _ = @cut_after(size, Cut { ..between_pages, cell })
}

// Cuts a column from one side of a cell that has `share` of its width left of the fold. Returns the
// same two things for what remains.
fn Sketch.cut_column(edit self, cell: Size, share: F64, edit rng: Rng) -> (Size, F64) {
  proved require cell < @groups.size
  claim result.0 < @groups.size

  on_left = @groups[cell].sort_by_page(@pictures, share)
  size = @groups[cell].count_within(@pictures, rng.float())
  whole = @groups[cell].aspect
  beyond = @cut_after(size, Cut { cell, direction: :vertical }) else return (cell, share)

  first = @groups[cell].aspect / whole
  if size <= on_left and first < share {
    (beyond, (share - first) / (1.0 - first))
  } else {
    (cell, share / first)
  }
}

// Puts the cell's first picture on the fold, and the others to its left and right.
fn Sketch.cut_around_first(edit self, cell: Size, share: F64) {
  proved require cell < @groups.size

  if @groups[cell].members.size == 1 { return }

  crosser = @groups[cell].members.remove(0)
  on_left = @groups[cell].sort_by_page(@pictures, share)
  @groups[cell].members.insert(on_left, crosser)

  beside = Cut { cell, direction: :vertical }
  _ = @cut_after(on_left + 1, beside)
  _ = @cut_after(on_left, beside)
}

// Makes a cut that leaves the first `size` members in its cell, and returns the cell beyond it. It
// does nothing if either would be empty.
fn Sketch.cut_after(edit self, size: Size, cut: Cut) -> Size? {
  proved require cut.cell < @groups.size
  claim if result is some(beyond) { beyond < @groups.size }

  if size == 0 or size >= @groups[cut.cell].members.size { return none }

  second = @groups[cut.cell].split_at(@pictures, cut.direction, size)
  @groups.push(second)
  @cuts.push(cut)
  @cuts.size
}

// Returns the share of the cell's height that its first picture would take, uncropped and with its
// fair area.
fn Group.first_height(self, pictures: [Picture]) -> F64 {
  proved require @is_among(pictures)

  first = pictures[@members[0]]
  (F64(first.importance) / @importance(pictures) * @aspect / first.aspect()).sqrt()
}

// Returns the cut that brings the cell nearer to the typical shape of its pictures.
fn Group.longer_way(self, pictures: [Picture]) -> Direction {
  proved require @is_among(pictures)

  var log_sum = 0.0
  for i in @members { log_sum += pictures[i].aspect().ln() }
  if @aspect.ln() > log_sum / F64(@members.size) { :vertical } else { :horizontal }
}

// Keeps about `share` of the group's importance, and returns the rest. Neither part is empty.
fn Group.split(edit self, pictures: [Picture], direction: Direction, share: F64) -> Group {
  require @members.size >= 2
  proved require @is_among(pictures)
  claim @members.size < old @members.size
  claim @members.size + result.members.size == old @members.size
  claim @is_among(pictures) and result.is_among(pictures)

  @split_at(pictures, direction, @count_within(pictures, share).clamp(1, @members.size - 1))
}

// Returns how many of the first members have about `share` of the group's importance.
fn Group.count_within(self, pictures: [Picture], share: F64) -> Size {
  proved require @is_among(pictures)
  claim result <= @members.size

  wanted = share * @importance(pictures)
  var taken = 0.0
  for size, i in @members {
    next = F64(pictures[i].importance)
    if taken + next / 2.0 > wanted { return size }
    taken += next
  }

  @members.size
}

// Keeps the first `size` members, and returns the rest.
fn Group.split_at(edit self, pictures: [Picture], direction: Direction, size: Size) -> Group {
  require 1 <= size < @members.size
  proved require @is_among(pictures)
  claim @members.size == size and size + result.members.size == old @members.size
  claim @is_among(pictures) and result.is_among(pictures)

  whole = @importance(pictures)
  var rest = Group { members: @members.split_off(size), aspect: @aspect }
  @shrink(direction, @importance(pictures) / whole)
  rest.shrink(direction, rest.importance(pictures) / whole)
  rest
}

table side(placing: Placing) -> Int {
  :left_page                 => -1
  :either_page or :may_cross => 0
  :right_page                => 1
}

// Orders the members from left to right, and returns how many of them go left of the fold. Those
// have about `share` of the importance, if their placings allow.
fn Group.sort_by_page(edit self, pictures: [Picture], share: F64) -> Size {
  proved require @is_among(pictures)
  claim @is_among(pictures) and result <= @members.size == old @members.size

  sides = pictures.map(picture => side(picture.placing))
  @members.sort_by_int(i => sides[i])
  fewest = @members.count(i => sides[i] < 0)
  most = @members.count(i => sides[i] <= 0)
  min(max(@count_within(pictures, share), fewest), most)
}

fn Group.shrink(edit self, direction: Direction, share: F64) {
  @aspect = if direction is :vertical { @aspect * share } else { @aspect / share }
}

fn Group.importance(self, pictures: [Picture]) -> F64 {
  proved require @is_among(pictures)

  var total = 0.0
  for i in @members { total += F64(pictures[i].importance) }
  total
}
