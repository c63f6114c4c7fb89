// Lays out each tree that a walk proposes, and keeps the best layouts.

import ./layout { lay_out }
import ./partition { Frame }
import ./picture { Picture }
import ./shortlist { Count, Shortlist }
import ./start
import ./walk { Walk }

pub type Search {
  pub readonly pictures: List<Picture>,
  pub readonly frame: Frame,
  pub readonly shortlist: Shortlist,
  walk: Walk,
}
  claim every layout in @shortlist.layouts { layout.is_sound(@pictures, @frame) }

// Returns a search that has only the plain grid so far.
pub fn Search.new(pictures: [Picture], frame: Frame, seed: Int, count: Count) -> Search {
  require 1 <= pictures.size <= start.capacity(frame)
  claim result.pictures == pictures and result.frame == frame
  claim result.shortlist.capacity == count

  grid = start.grid(pictures.size, frame)
  layout = lay_out(grid, pictures, frame) else panic("a grid fits any frame that has the capacity")
  walk = Walk(grid, layout.score, seed)
  Search { pictures, frame, shortlist: Shortlist(count, layout), walk }
}

// Tries one more tree.
pub fn Search.step(edit self) {
  claim @shortlist.best_score() >= (old self).shortlist.best_score()
  claim @pictures == old @pictures and @frame == old @frame
  claim @shortlist.capacity == old @shortlist.capacity

  tree = @walk.propose(@pictures, @frame)
  laid_out = lay_out(tree, @pictures, @frame)
  @walk.advance(tree, laid_out?.score)
  if laid_out is some(layout) { @shortlist.offer(layout) }
}
