// Draws the random trees that a walk's rounds start from.

import random { Rng }
import ./fold
import ./partition { Direction, Frame }
import ./picture { Picture, Placing }
import ./tree { Cut, Tree, between_pages }

// Some pictures that share a cell, and the aspect ratio that the cell would have if every picture
// got its fair area.
data Group { members: List<Size>, aspect: F64 }

spec fn Group.is_among(self, pictures: [Picture]) -> Bool {
  @members.size >= 1 and every i in @members { i < pictures.size }
}

// True if the cuts have made a cell for each group, and the groups hold as many pictures as there
// are.
spec fn share_out(groups: [Group], cuts: [Cut], pictures: [Picture]) -> Bool {
  groups.size == cuts.size + 1
    and groups.sum(group => group.members.size) == pictures.size
    and (every group in groups { group.is_among(pictures) })
    and every k, cut in cuts { cut.cell <= k }
}

// Returns a random tree in which areas roughly follow importance. It may not fit the frame. In a
// spread, `is_crossing` asks for a picture across the fold, though that may miss it.
pub fn random_tree(
  pictures: [Picture],
  frame: Frame,
  edit rng: Rng,
  is_crossing: Bool = false,
) -> Tree {
  require not pictures.is_empty()
  claim result.cell_of.size == pictures.size

  var members: List<Size> = List.filled_by(pictures.size, i => i)
  rng.shuffle(edit members)

  var groups: List<Group> = [Group { members, aspect: F64(frame.width) / F64(frame.height) }]
  var cuts = List<Cut>()
  if fold.pages_of(frame) is some(pages) {
    share = pages.left_share() + 0.2 * (rng.float() - 0.5)
    sketch_outline(edit groups, edit cuts, pictures, share, is_crossing, edit rng)
  }

  for cell in 0..pictures.size {
    invariant share_out(groups, cuts, pictures)
    invariant cell <= groups.size and every i in 0..cell { groups[i].members.size == 1 }

    while groups[cell].members.size > 1 {
      // Splitting this group leaves the finished ones alone.
      invariant cell < groups.size and every i in 0..cell { groups[i].members.size == 1 }
      decreases groups[cell].members.size

      direction = groups[cell].longer_way(pictures)
      second = groups[cell].split(pictures, direction, 0.3 + 0.4 * rng.float())
      groups.push(second)
      cuts.push(Cut { cell, direction })
    }
  }

  Tree(cuts, groups.map(group => group.members[0]))
}

// Makes the cuts that decide what lies on the fold, which has `left_share` of the frame to its
// left. Each picture that crosses gets a band, and any that are left over face each other.
fn sketch_outline(
  edit groups: List<Group>,
  edit cuts: List<Cut>,
  pictures: [Picture],
  left_share: F64,
  is_crossing: Bool,
  edit rng: Rng,
) {
  proved require share_out(groups, cuts, pictures)
  claim share_out(groups, cuts, pictures)

  // This is the cell that the fold runs through.
  var cell: Size = 0, share = left_share, wants_band = is_crossing
  for _ in 0..pictures.size {
    if not wants_band { break }
    if rng.chance(0.25) {
      (cell, share) = cut_column(edit groups, edit cuts, pictures, cell, share, edit rng)
    }

    rng.shuffle(edit groups[cell].members)
    at = groups[cell].members.find_where(i => pictures[i].placing is :may_cross) else break
    groups[cell].members.swap(0, at)

    height = groups[cell].first_height(pictures) * (0.7 + 0.6 * rng.float())
    size = max(groups[cell].count_within(pictures, height), 1)
    rest = divide(edit groups, edit cuts, pictures, Cut { cell, direction: :horizontal }, size)
    cut_around_first(edit groups, edit cuts, pictures, cell, share)
    cell = rest else return
    wants_band = rng.chance(0.3)
  }

  on_left = groups[cell].sort_by_page(pictures, share)
  size = max(min(on_left, groups[cell].members.size - 1), 1)
  _ = divide(edit groups, edit cuts, pictures, Cut { ..between_pages, cell }, size)
}

// Cuts a column from one side of a cell that has `share` of its width left of the fold. Returns the
// same two things for what remains.
fn cut_column(
  edit groups: List<Group>,
  edit cuts: List<Cut>,
  pictures: [Picture],
  cell: Size,
  share: F64,
  edit rng: Rng,
) -> (Size, F64) {
  proved require share_out(groups, cuts, pictures) and cell < groups.size
  claim share_out(groups, cuts, pictures) and result.0 < groups.size

  on_left = groups[cell].sort_by_page(pictures, share)
  size = groups[cell].count_within(pictures, rng.float())
  whole = groups[cell].aspect
  beyond = divide(edit groups, edit cuts, pictures, Cut { cell, direction: :vertical }, size)
    else return (cell, share)

  first = groups[cell].aspect / whole
  if size <= on_left and first < share {
    (beyond, (share - first) / (1.0 - first))
  } else {
    (cell, share / first)
  }
}

// Puts the cell's first picture on the fold, and the others to its left and right.
fn cut_around_first(
  edit groups: List<Group>,
  edit cuts: List<Cut>,
  pictures: [Picture],
  cell: Size,
  share: F64,
) {
  proved require share_out(groups, cuts, pictures) and cell < groups.size
  claim share_out(groups, cuts, pictures) and groups.size >= old groups.size

  if groups[cell].members.size == 1 { return }

  crosser = groups[cell].members.remove(0)
  on_left = groups[cell].sort_by_page(pictures, share)
  groups[cell].members.insert(on_left, crosser)

  beside = Cut { cell, direction: :vertical }
  _ = divide(edit groups, edit cuts, pictures, beside, on_left + 1)
  _ = divide(edit groups, edit cuts, pictures, beside, on_left)
}

// Makes a cut that leaves the first `size` members in its cell, and returns the cell beyond it. It
// does nothing if either would be empty.
fn divide(
  edit groups: List<Group>,
  edit cuts: List<Cut>,
  pictures: [Picture],
  cut: Cut,
  size: Size,
) -> Size? {
  proved require share_out(groups, cuts, pictures) and cut.cell < groups.size
  claim share_out(groups, cuts, pictures) and groups.size >= old groups.size
  claim if result is some(beyond) { beyond < groups.size }

  if size == 0 or size >= groups[cut.cell].members.size { return none }

  second = groups[cut.cell].split_at(pictures, cut.direction, size)
  groups.push(second)
  cuts.push(cut)
  cuts.size
}

// Returns the share of the cell's height that its first picture would take, uncropped and with its
// fair area.
fn Group.first_height(self, pictures: [Picture]) -> F64 {
  proved require @is_among(pictures)

  first = pictures[@members[0]]
  (F64(first.importance) / @importance(pictures) * @aspect / first.aspect()).sqrt()
}

// Returns the cut that brings the cell nearer to the typical shape of its pictures.
fn Group.longer_way(self, pictures: [Picture]) -> Direction {
  proved require @is_among(pictures)

  var log_sum = 0.0
  for i in @members { log_sum += pictures[i].aspect().ln() }
  if @aspect.ln() > log_sum / F64(@members.size) { :vertical } else { :horizontal }
}

// Keeps about `share` of the group's importance, and returns the rest. Neither part is empty.
fn Group.split(edit self, pictures: [Picture], direction: Direction, share: F64) -> Group {
  require @members.size >= 2
  proved require @is_among(pictures)
  claim @members.size < old @members.size
  claim @members.size + result.members.size == old @members.size
  claim @is_among(pictures) and result.is_among(pictures)

  @split_at(pictures, direction, @count_within(pictures, share).clamp(1, @members.size - 1))
}

// Returns how many of the first members have about `share` of the group's importance.
fn Group.count_within(self, pictures: [Picture], share: F64) -> Size {
  proved require @is_among(pictures)
  claim result <= @members.size

  wanted = share * @importance(pictures)
  var taken = 0.0
  for size, i in @members {
    next = F64(pictures[i].importance)
    if taken + next / 2.0 > wanted { return size }
    taken += next
  }

  @members.size
}

// Keeps the first `size` members, and returns the rest.
fn Group.split_at(edit self, pictures: [Picture], direction: Direction, size: Size) -> Group {
  require 1 <= size < @members.size
  proved require @is_among(pictures)
  claim @members.size == size and size + result.members.size == old @members.size
  claim @is_among(pictures) and result.is_among(pictures)

  whole = @importance(pictures)
  var rest = Group { members: @members.split_off(size), aspect: @aspect }
  @shrink(direction, @importance(pictures) / whole)
  rest.shrink(direction, rest.importance(pictures) / whole)
  rest
}

table side(placing: Placing) -> Int {
  :left_page                 => -1
  :either_page or :may_cross => 0
  :right_page                => 1
}

// Orders the members from left to right, and returns how many of them go left of the fold. Those
// have about `share` of the importance, if their placings allow.
fn Group.sort_by_page(edit self, pictures: [Picture], share: F64) -> Size {
  proved require @is_among(pictures)
  claim @is_among(pictures) and result <= @members.size == old @members.size

  sides = pictures.map(picture => side(picture.placing))
  @members.sort_by_int(i => sides[i])
  fewest = @members.count(i => sides[i] < 0)
  most = @members.count(i => sides[i] <= 0)
  min(max(@count_within(pictures, share), fewest), most)
}

fn Group.shrink(edit self, direction: Direction, share: F64) {
  @aspect = if direction is :vertical { @aspect * share } else { @aspect / share }
}

fn Group.importance(self, pictures: [Picture]) -> F64 {
  proved require @is_among(pictures)

  var total = 0.0
  for i in @members { total += F64(pictures[i].importance) }
  total
}
