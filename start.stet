// The trees that a search starts from.

part proofs/grid

import random { Rng }
import ./collage
import ./fold
import ./partition { Direction, Frame, Length }
import ./picture { Picture, Placing }
import ./tree { Cut, Tree, between_pages, needed_span }

// Returns the most pictures that the frame has room for, at one pixel each.
pub fn capacity(frame: Frame) -> Int {
  most_along(frame.width, frame) * most_along(frame.height, frame)
}

fn most_along(side: Length, frame: Frame) -> Length { (side + frame.gutter) / (1 + frame.gutter) }

// Returns a grid, or for a spread a grid on each page. It can always be laid out.
pub fn first_tree(pictures: [Picture], frame: Frame) -> Tree {
  proved require collage.can_arrange(pictures, frame)
  claim result.cell_of.size == pictures.size

  if frame.fold is none or pictures.size == 1 { return grid(pictures, frame) }

  pages = fold.pages_of(frame) else never
  allowed = fold.division_by_room(pictures, pages)
  by_width = (F64(pictures.size) * pages.left_share()).round()
  is_left = fold.divide(pictures, by_width.to_int_clamped(allowed.fewest, allowed.most))

  var left = List<Picture>(), right = List<Picture>()
  for i, picture in pictures {
    if is_left[i] { left.push(picture) } else { right.push(picture) }
  }

  Tree.facing(grid(left, pages.left).cuts, grid(right, pages.right).cuts, is_left)
}

// Returns the pictures in as many rows as suit their typical shape. It always fits the frame.
pub fn grid(pictures: [Picture], frame: Frame) -> Tree {
  require 1 <= pictures.size <= capacity(frame)
  claim result.cell_of.size == pictures.size and result.fits(frame)

  count = pictures.size
  fewest_rows = count.ceil_div(most_along(frame.width, frame))
  most_rows = min(count, most_along(frame.height, frame))
  log_aspect = pictures.sum(picture => picture.aspect().ln()) / F64(count)

  // Each further row makes the cells flatter, so add rows until half of one would overshoot.
  var rows = fewest_rows
  while rows < most_rows and cell_aspect(frame, count, F64(rows) + 0.5).ln() < log_aspect {
    rows += 1
  }

  var cuts = List<Cut>()
  for row in 0..rows - 1 { cuts.push(Cut { cell: row, direction: :horizontal }) }
  for cell in rows..count { cuts.push(Cut { cell: cell % rows, direction: :vertical }) }
  proof grid_fits(cuts, rows, most_along(frame.width, frame), frame)
  Tree(cuts, List.filled_by(count, cell => cell))
}

// Returns the aspect ratio of `count` equal cells in that many rows.
fn cell_aspect(frame: Frame, count: Size, rows: F64) -> F64 {
  (columns, gutter) = (F64(count) / rows, F64(frame.gutter))
  width = (F64(frame.width) + gutter) / columns - gutter
  height = (F64(frame.height) + gutter) / rows - gutter
  width / height
}

// Some pictures that share a cell, and the aspect ratio that the cell would have if every picture
// got its fair area.
data Group { members: List<Size>, aspect: F64 }

spec fn Group.is_among(self, pictures: [Picture]) -> Bool {
  @members.size >= 1 and every i in @members { i < pictures.size }
}

// True if the cuts have made a cell for each group, and the groups hold as many pictures as there
// are.
spec fn share_out(groups: [Group], cuts: [Cut], pictures: [Picture]) -> Bool {
  groups.size == cuts.size + 1
    and groups.sum(group => group.members.size) == pictures.size
    and (every group in groups { group.is_among(pictures) })
    and every k, cut in cuts { cut.cell <= k }
}

// Returns a random tree in which areas roughly follow importance. It may not fit the frame.
pub fn sketch(pictures: [Picture], frame: Frame, edit rng: Rng) -> Tree {
  require not pictures.is_empty()
  claim result.cell_of.size == pictures.size

  var members: List<Size> = List.filled_by(pictures.size, i => i)
  rng.shuffle(edit members)

  var groups: List<Group> = [Group { members, aspect: F64(frame.width) / F64(frame.height) }]
  var cuts = List<Cut>()
  if fold.pages_of(frame) is some(pages) and pictures.size >= 2 {
    share = pages.left_share() + 0.2 * (rng.float() - 0.5)
    on_left = groups[0].sort_by_page(pictures, share)
    right = groups[0].split_at(pictures, :vertical, on_left.clamp(1, pictures.size - 1))
    groups.push(right)
    cuts.push(between_pages)
  }

  for cell in 0..pictures.size {
    invariant share_out(groups, cuts, pictures)
    invariant cell <= groups.size and every i in 0..cell { groups[i].members.size == 1 }

    while groups[cell].members.size > 1 {
      // Splitting this group leaves the finished ones alone.
      invariant cell < groups.size and every i in 0..cell { groups[i].members.size == 1 }
      decreases groups[cell].members.size

      direction = groups[cell].longer_way(pictures)
      second = groups[cell].split(pictures, direction, 0.3 + 0.4 * rng.float())
      groups.push(second)
      cuts.push(Cut { cell, direction })
    }
  }

  Tree(cuts, groups.map(group => group.members[0]))
}

// Returns the cut that brings the cell nearer to the typical shape of its pictures.
fn Group.longer_way(self, pictures: [Picture]) -> Direction {
  proved require @is_among(pictures)

  var log_sum = 0.0
  for i in @members { log_sum += pictures[i].aspect().ln() }
  if @aspect.ln() > log_sum / F64(@members.size) { :vertical } else { :horizontal }
}

// Keeps about `share` of the group's importance, and returns the rest. Neither part is empty.
fn Group.split(edit self, pictures: [Picture], direction: Direction, share: F64) -> Group {
  require @members.size >= 2
  proved require @is_among(pictures)
  claim @members.size < old @members.size
  claim @members.size + result.members.size == old @members.size
  claim @is_among(pictures) and result.is_among(pictures)

  @split_at(pictures, direction, @count_within(pictures, share).clamp(1, @members.size - 1))
}

// Returns how many of the first members have about `share` of the group's importance.
fn Group.count_within(self, pictures: [Picture], share: F64) -> Size {
  proved require @is_among(pictures)
  claim result <= @members.size

  wanted = share * @importance(pictures)
  var taken = 0.0
  for size, i in @members {
    next = F64(pictures[i].importance)
    if taken + next / 2.0 > wanted { return size }
    taken += next
  }

  @members.size
}

// Keeps the first `size` members, and returns the rest.
fn Group.split_at(edit self, pictures: [Picture], direction: Direction, size: Size) -> Group {
  require 1 <= size < @members.size
  proved require @is_among(pictures)
  claim @members.size == size and size + result.members.size == old @members.size
  claim @is_among(pictures) and result.is_among(pictures)

  whole = @importance(pictures)
  var rest = Group { members: @members.split_off(size), aspect: @aspect }
  @shrink(direction, @importance(pictures) / whole)
  rest.shrink(direction, rest.importance(pictures) / whole)
  rest
}

table side(placing: Placing) -> Int {
  :left_page                 => -1
  :either_page or :may_cross => 0
  :right_page                => 1
}

// Orders the members from left to right, and returns how many of them go left of the fold. Those
// have about `share` of the importance, if their placings allow.
fn Group.sort_by_page(edit self, pictures: [Picture], share: F64) -> Size {
  proved require @is_among(pictures)
  claim @is_among(pictures) and result <= @members.size == old @members.size

  sides = pictures.map(picture => side(picture.placing))
  @members.sort_by_int(i => sides[i])
  fewest = @members.count(i => sides[i] < 0)
  most = @members.count(i => sides[i] <= 0)
  min(max(@count_within(pictures, share), fewest), most)
}

fn Group.shrink(edit self, direction: Direction, share: F64) {
  @aspect = if direction is :vertical { @aspect * share } else { @aspect / share }
}

fn Group.importance(self, pictures: [Picture]) -> F64 {
  proved require @is_among(pictures)

  var total = 0.0
  for i in @members { total += F64(pictures[i].importance) }
  total
}
