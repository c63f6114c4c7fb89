// Lays out each tree that a walk proposes, and keeps the best layouts.

import ./grid
import ./layout { Layout, lay_out }
import ./partition { Frame }
import ./picture { Picture }
import ./refusal { can_arrange }
import ./shortlist { Count, Shortlist, accounts_for }
import ./walk { Walk }

// A better layout can replace several at once, so a search keeps this many more than it was asked
// for, to take their places.
const spare_layouts = 5

pub type Search {
  pub readonly pictures: List<Picture>,
  pub readonly frame: Frame,
  pub readonly shortlist: Shortlist,
  walk: Walk,

  // Where some picture may cross a fold, one walk looks for layouts in which it does and another
  // for those in which none does. They take turns, so that even a small budget tries both.
  waiting: Walk?,
}
  claim every layout in @shortlist.layouts { layout.is_sound(@pictures, @frame) }
  claim @shortlist.frame == @frame
  claim @walk.tree.cell_of.size == @pictures.size
  claim if @waiting is some(other) { other.tree.cell_of.size == @pictures.size }

// Returns a search that has only the plain grid so far.
pub fn Search.new(pictures: [Picture], frame: Frame, seed: Int, count: Count) -> Search {
  proved require can_arrange(pictures, frame)
  claim never panics
  claim terminates
  claim result.pictures == pictures and result.frame == frame
  claim count <= result.shortlist.capacity <= count + 5

  first = grid.first_tree(pictures, frame)
  layout = lay_out(first, pictures, frame) else never
  can_cross = frame.fold is not none and pictures.any(picture => picture.placing is :may_cross)

  // With one seed, both walks would draw the same numbers. Flipping its bits gives another that
  // can't overflow, and isn't the `seed + 1` that a caller may try next.
  waiting = if can_cross { Walk(first, layout.score, ~seed, is_crossing: true) } else { none }
  walk = Walk(first, layout.score, seed, is_crossing: false)
  capacity = count.saturating_add(spare_layouts)
  Search { pictures, frame, shortlist: Shortlist(frame, capacity, layout), walk, waiting }
}

// Returns the layout that the next step will try, or none if its tree doesn't fit the frame or the
// fold turns it down. It's for claims and tests.
pub fn Search.next_layout(self) -> Layout? {
  claim never panics
  claim terminates

  var walk = copy @walk
  lay_out(walk.propose(@pictures, @frame), @pictures, @frame)
}

// Tries one more tree.
pub fn Search.step(edit self) {
  claim @shortlist.best_score() >= (old self).shortlist.best_score()
  claim if (old self).next_layout() is some(tried) {
    accounts_for(@shortlist.layouts, @shortlist.capacity, tried, @frame)
  }

  claim every earlier in old @shortlist.layouts {
    accounts_for(@shortlist.layouts, @shortlist.capacity, earlier, @frame)
  }

  claim @pictures == old @pictures and @frame == old @frame
  claim @shortlist.capacity == old @shortlist.capacity

  tree = @walk.propose(@pictures, @frame)
  laid_out = lay_out(tree, @pictures, @frame)
  @walk.advance(tree, laid_out?.score)
  if edit @waiting is some(other) { swap(edit @walk, edit other) }
  if laid_out is some(layout) { @shortlist.offer(layout) }
}

// Tries `budget` more trees.
pub fn Search.run(edit self, budget: Int) {
  claim identical(some(self), after_steps(old self, budget))
  claim @pictures == old @pictures and @frame == old @frame
  claim @shortlist.capacity == old @shortlist.capacity

  for done in 0..budget {
    invariant identical(some(self), after_steps(old self, done))

    @step()
  }
}

// What a search comes to after some steps, or none if one of them doesn't return. A step can't see
// the budget, so each run passes through all the shorter ones.
pub spec fn after_steps(search: Search, steps: Int) -> Search? {
  if steps <= 0 { search } else { stepped(try after_steps(search, steps - 1)) }
}

// A claim can't edit a search, so this steps a copy.
fn stepped(search: Search) -> Search? {
  claim never panics
  claim terminates

  var next = copy search
  next.step()
  next
}

pub proof fn more_steps_never_score_worse(search: Search, fewer: Int, more: Int) {
  require 0 <= fewer <= more
  claim if after_steps(search, more) is some(long) {
    after_steps(search, fewer) is some(short)
      and short.shortlist.best_score() <= long.shortlist.best_score()
  }

  if fewer < more { more_steps_never_score_worse(search, fewer, more - 1) }
}

pub proof fn steps_keep_the_frame_and_capacity(search: Search, steps: Int) {
  require steps >= 0
  claim if after_steps(search, steps) is some(last) {
    last.frame == search.frame and last.shortlist.capacity == search.shortlist.capacity
  }

  if steps > 0 { steps_keep_the_frame_and_capacity(search, steps - 1) }
}

pub proof fn a_step_accounts_for_every_layout(search: Search, steps: Int) {
  require steps >= 0
  claim if after_steps(search, steps + 1) is some(next) {
    (layouts, capacity) = (next.shortlist.layouts, next.shortlist.capacity)
    after_steps(search, steps) is some(now)
      and (every earlier in now.shortlist.layouts {
        accounts_for(layouts, capacity, earlier, next.frame)
      })
      and if now.next_layout() is some(tried) { accounts_for(layouts, capacity, tried, next.frame) }
  }
}

pub proof fn the_best_score_is_never_lost(search: Search, step: Int, steps: Int) {
  require 0 <= step < steps
  claim if after_steps(search, steps) is some(last)
      and after_steps(search, step) is some(now)
      and now.next_layout() is some(tried) {
    tried.score <= last.shortlist.best_score()
  }

  // The best score is at least the layout's after that step.
  a_step_accounts_for_every_layout(search, step)

  // It never falls from there.
  more_steps_never_score_worse(search, step + 1, steps)
}
