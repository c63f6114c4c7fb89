// Runs large and awkward inputs through the built package, and prints how long each takes.
import collage { Frame, Picture, Placing }
import random
import ../tests/shapes { photo_shapes }

fn photos(count: Size) -> List<Picture> {
  var rng = random.new(count), pictures = List<Picture>()
  for _ in 0..count {
    (width, height) = photo_shapes[rng.below(photo_shapes.size)]
    pictures.push(Picture { width, height, importance: rng.between(1, 4) })
  }

  pictures
}

// Gives the pictures each placing in turn.
fn placed(take pictures: List<Picture>) -> List<Picture> {
  for i, edit picture in pictures { picture.placing = Placing.all[i % 4] }
  pictures
}

// Returns true if the best layout is acceptable, and scores at least `least_score`.
fn passes(
  name: Str,
  pictures: [Picture],
  frame: Frame,
  budget: collage.Budget,
  least_score: Int,
) -> Bool {
  start = Clock.monotonic()
  outcome = collage.arrange(pictures, frame, seed: 1, budget: budget)
  elapsed = Clock.monotonic() - start
  Console.print("{name}: budget {budget}, score {outcome.best_score()}, {elapsed.ms()} ms")
  outcome is :acceptable(_) and outcome.best_score() >= least_score
}

// Returns true if the fourth picture and the last change places, and change back.
fn swaps_back(name: Str, pictures: [Picture], frame: Frame) -> Bool {
  before = best_of(collage.arrange(pictures, frame, seed: 1, budget: 20))
  last = pictures.size - 1
  start = Clock.monotonic()
  after = best_of(collage.swap_pictures(before, pictures, frame, 3, last))
  elapsed = Clock.monotonic() - start
  Console.print("{name}: score {before.score} to {after.score}, {elapsed.ms()} ms")
  after.tiles[3].rect == before.tiles[last].rect
    and best_of(collage.swap_pictures(after, pictures, frame, 3, last)) == before
}

fn best_of(outcome: collage.Outcome) -> collage.Layout {
  match outcome {
    :acceptable(layouts) => layouts[0]
    :overcropped(closest) => closest
  }
}

fn main() -> u8 {
  poster = Frame { width: 30_000, height: 20_000, gutter: 10 }
  widest = Frame { width: 0x7fff_ffff, height: 0x7fff_ffff, gutter: 1000 }
  dots = List.filled(100_000, Picture { width: 1, height: 1 })

  // Each picture outweighs all that come after it, which makes for deep trees.
  var steep = photos(62)
  for i, edit picture in steep { picture.importance = 1 << (62 - i) }

  // The frieze is 15% too short for these, so some stop at their limits and it's cut twice.
  frieze = Frame { width: 85_000_000, height: 1000 }
  var mixed = copy dots
  for i, edit picture in mixed { picture.max_crop_percent = 1 + i % 100 }

  // Any of these may lie on the fold, and no limit stops a cut from moving to give it its fifth.
  free =
    photos(100_000).map(photo => Picture { ..photo, max_crop_percent: 100, placing: :may_cross })

  book = Frame { ..poster, fold: 14_000 }
  results = [
    passes("12 photos", photos(12), poster, 20_000, 900_000),
    passes("100 photos", photos(100), poster, 20_000, 900_000),
    passes("1,000 photos", photos(1000), poster, 20_000, 800_000),
    passes("10,000 photos", photos(10_000), poster, 2000, 500_000),
    passes("100,000 photos in the widest frame", photos(100_000), widest, 100, 500_000),
    passes("100,000 squares with mixed limits", mixed, frieze, 20, 750_000),
    passes(
      "100,000 dots in one row",
      dots,
      Frame { width: 199_999, height: 1, gutter: 1 },
      20,
      1_000_000,
    ),
    passes("steep importance", steep, poster, 20_000, 800_000),
    passes("100 photos on a spread", placed(photos(100)), book, 20_000, 850_000),
    passes("1,000 photos on a spread", placed(photos(1000)), book, 5000, 600_000),
    passes(
      "100,000 photos on the widest spread",
      placed(photos(100_000)),
      Frame { ..widest, fold: 1 << 30 },
      100,
      500_000,
    ),
    passes(
      "100,000 photos that may all cross",
      free,
      Frame { ..widest, fold: 1 << 30 },
      100,
      500_000,
    ),
    passes(
      "100,000 squares with mixed limits on a spread",
      mixed,
      Frame { ..frieze, fold: 42_500_000 },
      20,
      750_000,
    ),
    passes(
      "100,000 dots on two full pages",
      placed(dots),
      Frame { width: 199_999, height: 1, gutter: 1, fold: 99_999 },
      20,
      1_000_000,
    ),
    swaps_back("a swap among 100,000 photos", photos(100_000), widest),
    swaps_back("a swap among 100,000 photos on a spread", placed(photos(100_000)), Frame {
      ..widest,
      fold: 1 << 30,
    }),
  ]

  if results.has(false) { 1 } else { 0 }
}
