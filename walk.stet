// Chooses the trees to try, by simulated annealing.
//
// A walk goes in rounds. Each starts from a fresh sketch and changes it a little at a time, and is
// less and less willing to go on from a change that scored worse. A walk is never told the budget,
// so a longer search tries all that a shorter one does. To keep that, don't cool by the budget.

import random { Rng }
import ./partition { Frame }
import ./picture { Picture }
import ./sketch
import ./tree { Tree }

// The numbers in this file were tuned on sets of 3 to 500 photos.
const heat = 3_000_000.0

// A sketch often misses the fold with the picture that should cross it, so it gets this many tries.
const crossing_tries = 30

pub type Walk {
  rng: Rng,

  // The tree that the next change is made to, and its score.
  pub readonly tree: Tree,
  score: Int,

  step_in_round: Int = 0,
  round_steps: Int,

  // True if each round should start with a picture across the fold. Small changes seldom lead
  // there.
  is_crossing: Bool,
  missed_sketches: Int = 0,
}
  claim 0 <= @step_in_round < @round_steps

pub fn Walk.new(take tree: Tree, score: Int, seed: Int, is_crossing: Bool) -> Walk {
  claim result.tree == old tree

  count = tree.cell_of.size
  round_steps = count * min(5 * count, 100)
  Walk { rng: random.new(seed), tree, score, round_steps, is_crossing }
}

// Returns the next tree to try.
pub fn Walk.propose(edit self, pictures: [Picture], frame: Frame) -> Tree {
  require pictures.size == @tree.cell_of.size
  claim result.cell_of.size == pictures.size and @tree == old @tree

  if @step_in_round == 0 {
    return sketch.random_tree(pictures, frame, edit @rng, is_crossing: @wants_crossing())
  }

  var tree = copy @tree
  change(edit tree, edit @rng, @is_crossing)

  // With few pictures, every single change to an acceptable tree may break a crop limit. Several
  // changes at once can reach the next acceptable one.
  for _ in 0..2 * pictures.size {
    if not @rng.chance(min(0.7, 3.0 / F64(pictures.size))) { break }
    change(edit tree, edit @rng, @is_crossing)
  }

  tree
}

fn Walk.wants_crossing(self) -> Bool { @is_crossing and @missed_sketches < crossing_tries }

// Takes the proposed tree and its score. That's none if the tree has no layout, because it didn't
// fit the frame or the fold turned it down.
pub fn Walk.advance(edit self, take tree: Tree, score: Int?) {
  claim @tree == old tree or @tree == old @tree

  if score is none and @step_in_round == 0 and @wants_crossing() {
    @missed_sketches += 1
    return
  }

  if score is some(new_score)
      and (@step_in_round == 0 or i128(@score) - i128(new_score) <= @draw_tolerance()) {
    @tree = tree
    @score = new_score
  }

  @step_in_round += 1
  if @step_in_round == @round_steps {
    // Rounds grow, so that a large budget is spent on slower cooling and not just on restarts.
    @step_in_round = 0
    @round_steps = @round_steps.saturating_add(@round_steps.ceil_div(10))
    @missed_sketches = 0
  }
}

// Returns how much score this step may give up. With more pictures, one change moves it less.
fn Walk.draw_tolerance(edit self) -> Int {
  left = 1.0 - F64(@step_in_round) / F64(@round_steps)
  temperature = heat / F64(@tree.cell_of.size).powi(2) * left * left
  (-temperature * (1.0 - @rng.float()).ln()).to_int_clamped()
}

// Makes one random change, if the tree has any cuts.
fn change(edit tree: Tree, edit rng: Rng, is_crossing: Bool) {
  claim tree.cell_of.size == old tree.cell_of.size

  if tree.cuts.is_empty() { return }

  count = tree.cell_of.size
  cut = rng.below(tree.cuts.size)
  if is_crossing and rng.chance(0.05) {
    tree.toggle_spine(cut)
    return
  }

  // Otherwise a cut that's on the spine stays there, and pictures change pages by swaps and by
  // other cuts' moves.
  match if tree.cuts[cut].on_spine { 0 } else { rng.below(10) } {
    0..=4 => {
      a = rng.below(count)
      tree.swap_pictures(a, (a + 1 + rng.below(count - 1)) % count)
    }
    5..=6 => tree.turn_cut(cut)

    // Swaps and turns alone would never change which pictures' cells are grouped together.
    else => {
      tree.move_cut(cut, rng.below(cut + 1))
      if rng.chance(0.5) { tree.turn_cut(cut) }
    }
  }
}
