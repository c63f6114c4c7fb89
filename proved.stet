// Rules that compare two calls.

import ./collage { Budget, Count, Frame, Picture, arrange }
import ./search { Search }

pub proof fn more_budget_never_worsens_the_best_score(
  pictures: [Picture],
  frame: Frame,
  seed: Int,
  count: Count,
  less: Budget,
  more: Budget,
) {
  require less <= more
  claim if arrange(pictures, frame, seed, less, count) returns short
      and arrange(pictures, frame, seed, more, count) returns long {
    short.best_score() <= long.best_score() and (short is :overcropped(_) or long is :acceptable(_))
  } by {
    search.more_steps_never_score_worse(Search(pictures, frame, seed, count), less, more)
  }
}
