import random
import ./collage { arrange }
import ./likeness { are_alike }
import ./partition { Direction }
import ./picture { Placing }
import ./tests/helpers { page, photos_in_turn, random_shape, square }
import ./tree { Cut, Tree }

fn searched(pictures: [Picture], frame: Frame, steps: Int, seed: Int) -> Search {
  var search = Search(pictures, frame, seed, 3)
  search.run(steps)
  search
}

test "a search finds the one pattern that gives a large square four times the area of five others" {
  pictures = List.filled(5, square) + [Picture { ..square, importance: 4 }]
  search = searched(pictures, Frame { width: 300, height: 300 }, 3000, each(0..5))
  expect search.shortlist.best_score() == 1_000_000
}

test "a search turns a panorama's cut the only way that fits" {
  pictures = [square, Picture { width: 3, height: 1, importance: 3 }, square, square]
  search = searched(pictures, Frame { width: 300, height: 200 }, 500, each(0..5))
  expect search.shortlist.best_score() == 1_000_000
}

test "a search goes on when hardly any tree fits the frame" {
  search = searched(List.filled(12, square), Frame { width: 16, height: 11, gutter: 4 }, 2000, 1)
  expect search.shortlist.best_score() == 1_000_000
}

test "one picture has nothing to change" {
  search = searched([square], Frame { width: 10, height: 10, gutter: 3 }, 300, 1)
  expect search.shortlist.layouts.size == 1
}

// The digits of `code` choose each cut's cell and direction, and the pictures' order.
fn all_trees(count: Size) -> List<(List<Cut>, List<Size>)> {
  var tree_count = 1
  for k in 1..count { tree_count *= 2 * k * (k + 1) }

  List.filled_by(tree_count, code => {
    var rest = code, cuts = List<Cut>(), order: List<Size> = [0]
    for k in 1..count {
      cuts.push(Cut { cell: rest / 2 % k, direction: Direction.all[rest % 2] })
      rest /= 2 * k
      order.insert(rest % (k + 1), k)
      rest /= k + 1
    }

    (cuts, order)
  })
}

// This shares `lay_out` with the search, so tests/limits.tests checks where cuts land.
fn best_score_of_all_trees(pictures: [Picture], frame: Frame) -> Int {
  var best = Int.min_value()
  for (cuts, order) in all_trees(pictures.size) {
    if lay_out(Tree(cuts, order), pictures, frame) is some(layout) {
      best = max(best, layout.score)
    }
  }

  best
}

fn photos(count: Int, seed: Int) -> List<Picture> {
  var rng = random.new(seed)
  var pictures = List<Picture>()
  for _ in 0..count {
    (width, height) = random_shape(edit rng)
    pictures.push(Picture { width, height, importance: rng.between(1, 4) })
  }

  pictures
}

test "a search of four photos does as well as trying every tree" {
  seed = each(0..20)
  pictures = photos(4, seed)
  frame = Frame { width: 3000, height: 2000, gutter: 10 }
  found = searched(pictures, frame, 5000, seed).shortlist.best_score()
  expect found == best_score_of_all_trees(pictures, frame)
}

// Returns the best acceptable layouts that differ, as a search with no limit on its memory would.
fn pick_from_all(tried: [Layout], count: Int) -> List<Layout> {
  var picked = List<Layout>()
  for layout in tried.filter(layout => layout.score >= 0).sorted_by(layout => -layout.score) {
    if picked.size < count and not picked.any(kept => are_alike(kept, layout, page)) {
      picked.push(layout)
    }
  }

  picked
}

// The seeds are fixed, since a search forgets most of what it tries and could still fall short.
test "photos get as many layouts as picking from all that were tried" {
  seed = each(0..12)
  pictures = photos(each(3 + seed % 4, 12, 20, 30), seed)
  var search = Search(pictures, page, seed, 1)
  var tried = copy search.shortlist.layouts
  for budget in 1..=500 {
    if search.next_layout() is some(layout) { tried.push(layout) }
    search.step()
    if budget % 100 != 0 { continue }

    for count in [2, 5] {
      picked = pick_from_all(tried, count)
      match arrange(pictures, page, seed, budget, count) {
        :acceptable(layouts) => {
          expect layouts[0] == picked[0]

          // The first steps are one climb, on which each layout replaces the last for being like
          // it. Those don't come back (see NOTES.md), but none may be lost for lack of room.
          if budget == 100 {
            expect arrange(pictures, page, seed, budget, Int.max_value()) is :acceptable(all)
              and layouts.size == min(all.size, count)
          } else {
            expect layouts.size == picked.size
          }
        }
        :overcropped(closest) =>
          expect picked.is_empty() and closest == tried.sorted_by(layout => -layout.score)[0]
      }
    }
  }

  // Three photos seldom have a second acceptable layout.
  expect pick_from_all(tried, 5).size > 1 or pictures.size == 3
}

// Each step compares its layout with all that are kept, so keeping these would make the time grow
// with the square of the budget.
test "a search for every layout doesn't hoard those that it can never offer" {
  pictures = List.filled_by(12, i => Picture { width: 4001 + i, height: 2999, max_crop_percent: 0 })
  var search = Search(pictures, page, 1, Int.max_value())
  search.run(300)
  expect search.shortlist.best_score() < 0
  expect search.shortlist.layouts.size == 1
}

test "asking for five layouts gives five, where asking for ten shows that the search found them" {
  pictures = photos(20, 69)
  expect arrange(pictures, page, 69, 1000, count: 10) is :acceptable(many) and many.size > 5
  expect arrange(pictures, page, 69, 1000, count: 5) is :acceptable(few) and few.size == 5
}

test "twelve photos get five layouts, from a search that never keeps more than ten" {
  pictures = photos_in_turn(12)
  var search = Search(pictures, page, 1, 5), most_kept = 0
  for _ in 0..20_000 {
    search.step()
    most_kept = max(most_kept, search.shortlist.layouts.size)
  }

  expect most_kept == 10
  expect arrange(pictures, page, 1, 20_000) is :acceptable(layouts) and layouts.size == 5
}

// The bits of `spines` put each vertical cut on the spine or not.
fn best_score_of_all_spreads(pictures: [Picture], frame: Frame) -> Int {
  var best = Int.min_value()
  for (cuts, order) in all_trees(pictures.size) {
    for spines in 0..1 << cuts.size {
      placed = List.filled_by(cuts.size, k => {
        Cut { ..cuts[k], on_spine: cuts[k].direction is :vertical and ((spines >> k) & 1) == 1 }
      })

      if lay_out(Tree(placed, order), pictures, frame) is some(layout) {
        best = max(best, layout.score)
      }
    }
  }

  best
}

test "a search of a spread of four photos does as well as trying every tree" {
  seed = each(0..20)
  var pictures = photos(4, seed), rng = random.new(seed)
  pictures[0].placing = :may_cross
  pictures[1].placing = Placing.all[rng.below(4)]
  pictures[2].placing = Placing.all[rng.below(4)]
  frame = Frame {
    width: 3000,
    height: rng.between(1000, 2000),
    gutter: 10,
    fold: rng.between(1200, 1800),
  }

  found = searched(pictures, frame, 20_000, seed).shortlist.best_score()
  expect found == best_score_of_all_spreads(pictures, frame)
}
