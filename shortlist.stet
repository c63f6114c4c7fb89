// Keeps the best few layouts that differ from each other.

import ./layout { Layout }
import ./likeness { are_alike, is_in_range, look_alike }
import ./partition { Frame }

pub type Count = Int where it >= 1

pub type Shortlist {
  pub readonly frame: Frame,
  pub readonly capacity: Count,
  pub readonly layouts: List<Layout>,
}
  claim 1 <= @layouts.size <= @capacity
  claim are_ranked(@layouts)
  claim are_distinct(@layouts, @frame)
  claim every kept in @layouts {
    is_in_range(kept) and kept.tiles.size == @layouts[0].tiles.size
  }

  // An overcropped layout is only ever returned alone, so any others would just cost time.
  claim @layouts.size == 1 or every kept in @layouts { kept.score >= 0 }

pub spec fn are_ranked(layouts: [Layout]) -> Bool {
  every i in 0..layouts.size, j in i + 1..layouts.size { layouts[i].score >= layouts[j].score }
}

pub spec fn are_distinct(layouts: [Layout], frame: Frame) -> Bool {
  every i in 0..layouts.size, j in i + 1..layouts.size {
    not look_alike(layouts[i], layouts[j], frame)
  }
}

// True if a layout is in the list, or there's a reason to leave it out: the list has one as good
// that's like it, or is full of ones as good. For an overcropped layout, any one as good will do.
pub spec fn accounts_for(layouts: [Layout], capacity: Int, layout: Layout, frame: Frame) -> Bool {
  layouts.has(layout)
    or (any kept in layouts {
      kept.score >= layout.score and look_alike(kept, layout, frame)
    })
    or (layout.score < 0 and any kept in layouts { kept.score >= layout.score })
    or (layouts.size == capacity and every kept in layouts { kept.score >= layout.score })
}

pub fn Shortlist.new(frame: Frame, capacity: Count, take first: Layout) -> Shortlist {
  proved require is_in_range(first)
  claim result.frame == frame and result.capacity == capacity and result.layouts == [old first]

  Shortlist { frame, capacity, layouts: [first] }
}

pub fn Shortlist.best_score(self) -> Int { @layouts[0].score }

// Keeps a layout unless the list is full of ones as good, or has one as good that's like it. It
// replaces any worse ones that are like it. An overcropped layout only stays while it's the best.
pub fn Shortlist.offer(edit self, layout: Layout) {
  proved require is_in_range(layout) and layout.tiles.size == @layouts[0].tiles.size
  claim @best_score() == max((old self).best_score(), layout.score)
  claim every kept in @layouts { kept == layout or (old @layouts).has(kept) }
  claim accounts_for(@layouts, @capacity, layout, @frame)
  claim every earlier in old @layouts { accounts_for(@layouts, @capacity, earlier, @frame) }
  claim @frame == old @frame and @capacity == old @capacity

  rank = @layouts.find_where(kept => kept.score < layout.score) else @layouts.size
  if rank >= @capacity or (rank > 0 and layout.score < 0) { return }
  if @layouts[..rank].any(kept => are_alike(kept, layout, @frame)) { return }

  worse = @layouts.split_off(rank)
  @layouts.push(layout)
  spec waiting = worse
  spec front = @layouts
  for i, kept in take worse {
    // These keep the proof short enough for an importer, who doesn't get proofs/found/.
    invariant front.is_prefix_of(@layouts) and @layouts.size <= @capacity
    invariant are_distinct(@layouts, @frame)
    invariant every at in 0..@layouts.size, later in i..waiting.size {
      at == rank or not look_alike(@layouts[at], waiting[later], @frame)
    }

    invariant every placed in @layouts, later in waiting[i..] { placed.score >= later.score }
    invariant every done in waiting[..i] {
      @layouts.has(done)
        or done.score < 0
        or look_alike(layout, done, @frame)
        or (@layouts.size == @capacity and every placed in @layouts { placed.score >= done.score })
    }

    if @layouts.size < @capacity and kept.score >= 0 and not are_alike(layout, kept, @frame) {
      @layouts.push(kept)
    }
  }
}
