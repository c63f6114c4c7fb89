// Arranges nine photos on a page and on a two-page spread, and prints an SVG picture of the best
// layouts. Each tile shows its photo's name, importance and cropping.
import collage { Frame, Layout, Picture, Tile }
import markup

data Photo { name: Text, picture: Picture }

const page = Frame { width: 900, height: 600, gutter: 8 }
const fold = 920
const spread = Frame { width: 2 * fold, height: 760, gutter: 8, fold }
const margin = 40

const photos: List<Photo> = [
  Photo {
    name: "Summit",
    picture: Picture { width: 6000, height: 4000, importance: 5, placing: :may_cross },
  },
  Photo {
    name: "Family",
    picture: Picture {
      width: 3,
      height: 4,
      importance: 3,
      max_crop_percent: 5,
      placing: :left_page,
    },
  },
  Photo {
    name: "Valley",
    picture: Picture {
      width: 3,
      height: 1,
      importance: 2,
      max_crop_percent: 30,
      placing: :may_cross,
    },
  },
  Photo { name: "Hut", picture: Picture { width: 4, height: 3 } },
  Photo { name: "Goat", picture: Picture { width: 1, height: 1 } },
  Photo { name: "Falls", picture: Picture { width: 2, height: 3 } },
  Photo { name: "Lake", picture: Picture { width: 16, height: 9 } },
  Photo { name: "Boots", picture: Picture { width: 3, height: 2 } },
  Photo { name: "Pine", picture: Picture { width: 3, height: 4 } },
]

fn main() -> u8 {
  // Without a fold, the photos' placings are ignored.
  pictures = photos.map(photo => photo.picture)
  on_page = collage.arrange(pictures, page, seed: 1, budget: 20_000, count: 4)
  on_spread = collage.arrange(pictures, spread, seed: 1, budget: 20_000, count: 1)
  if on_page is :acceptable(layouts) and on_spread is :acceptable(spreads) {
    Console.print(draw_sheet(layouts, spreads[0]).text())
    return 0
  }

  Log.line("no layout keeps to the crop limits, so raise them or choose other photos")
  1
}

// Draws the pages two to a row, and the spread below them.
fn draw_sheet(layouts: [Layout], two_pages: Layout) -> Html {
  (across, down) = (page.width + margin, page.height + margin)
  pages = List.filled_by(layouts.size, i => {
    draw_page(layouts[i], margin + i % 2 * across, margin + i / 2 * down)
  })

  top = margin + layouts.size.ceil_div(2) * down
  (width, height) = (margin + 2 * across, top + spread.height + margin)
  """
    <svg xmlns="http://www.w3.org/2000/svg" width="{width}" height="{height}" font-family="sans-serif" font-size="18">
    <rect width="{width}" height="{height}" fill="white"/>{pages}{draw_page(two_pages, margin, top)}{draw_fold(margin + fold, top)}</svg>
    """
}

fn draw_page(layout: Layout, x: Int, y: Int) -> Html {
  tiles = List.filled_by(photos.size, i => draw_tile(layout.tiles[i], i))
  """
    <g transform="translate({x} {y})"><text y="-8">Score {layout.score.with_commas()}</text>{tiles}</g>
    """
}

fn draw_fold(x: Int, top: Int) -> Html {
  """
    <line x1="{x}" y1="{top}" x2="{x}" y2="{top + spread.height}" stroke="black" stroke-width="2" stroke-dasharray="10 6"/>
    <text x="{x}" y="{top - 8}" text-anchor="middle">Fold</text>
    """
}

fn draw_tile(tile: Tile, index: Size) -> Html {
  (rect, photo) = (tile.rect, photos[index])
  (x, y) = (rect.x + rect.width / 2, rect.y + rect.height / 2)
  hue = index * 360 / photos.size
  """
    <rect x="{rect.x}" y="{rect.y}" width="{rect.width}" height="{rect.height}" fill="hsl({hue}, 55%, 75%)"/>
    <text x="{x}" y="{y - 4}" text-anchor="middle">{photo.name} ({photo.picture.importance})</text>
    <text x="{x}" y="{y + 18}" text-anchor="middle">{(100.0 * tile.crop.lost()).to_fixed(1)}% cropped</text>
    """
}
