// Prints how many times as long a spread takes as the same call without its fold, for README.md.
import collage { Budget, Frame, Picture, Placing }
import ../tests/shapes { photo_shapes }

type Limits = equal | mixed
type Crossers = nobody | first | quarter | everybody

fn photos(count: Size, limits: Limits, crossers: Crossers) -> List<Picture> {
  List.filled_by(count, i => Picture {
    width: photo_shapes[i % 6].0,
    height: photo_shapes[i % 6].1,
    importance: 1 + i % 4,
    max_crop_percent: if limits is :equal { 20 } else { 5 + i % 50 * 17 % 50 },
    placing: match crossers {
      :nobody => :either_page
      :first => if i == 0 { :may_cross } else { :either_page }
      :quarter => Placing.all[i % 4]
      :everybody => :may_cross
    },
  })
}

fn seconds_for(pictures: [Picture], frame: Frame, seed: Int, budget: Budget) -> F64 {
  start = Clock.monotonic()
  _ = collage.arrange(pictures, frame, seed, budget)
  (Clock.monotonic() - start).float_seconds()
}

// Each seed's fastest run counts, since other work on the machine only adds time.
fn slowdown(pictures: [Picture], spread: Frame, budget: Budget) -> F64 {
  var folded_total = 0.0, plain_total = 0.0
  for seed in 1..=5 {
    var folded = F64.infinity(), plain = F64.infinity()
    for _ in 0..3 {
      folded = min(folded, seconds_for(pictures, spread, seed, budget))
      plain = min(plain, seconds_for(pictures, Frame { ..spread, fold: none }, seed, budget))
    }

    folded_total += folded
    plain_total += plain
  }

  folded_total / plain_total
}

fn main() {
  book = Frame { width: 7200, height: 3600, gutter: 10, fold: 3600 }
  widest = Frame { width: 0x7fff_ffff, height: 0x7fff_ffff, gutter: 9, fold: 1 << 30 }
  sizes: List<(Size, Frame, Budget)> = [
    (12, book, 20_000),
    (30, book, 20_000),
    (100, book, 20_000),
    (1000, book, 2000),
    (10_000, widest, 100),
  ]

  for (count, frame, budget) in sizes {
    for limits in Limits.all {
      ratios = Crossers.all.map(crossers => {
        "{crossers.name} {slowdown(photos(count, limits, crossers), frame, budget).to_fixed(1)}"
      })

      Console.print("{count} photos, {limits.name} limits, who may cross: {ratios.join(", ")}")
    }
  }
}
