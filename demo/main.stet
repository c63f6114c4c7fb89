// Arranges nine photos on a page, and prints an SVG picture of the best layouts. Each tile shows
// its photo's name, importance and cropping.
import collage { Frame, Layout, Picture, Tile }
import markup

data Photo { name: Text, picture: Picture }

const page = Frame { width: 900, height: 600, gutter: 8 }
const margin = 40

const photos: List<Photo> = [
  Photo { name: "Summit", picture: Picture { width: 6000, height: 4000, importance: 5 } },
  Photo {
    name: "Family",
    picture: Picture { width: 3, height: 4, importance: 3, max_crop_percent: 5 },
  },
  Photo {
    name: "Valley",
    picture: Picture { width: 3, height: 1, importance: 2, max_crop_percent: 30 },
  },
  Photo { name: "Hut", picture: Picture { width: 4, height: 3 } },
  Photo { name: "Goat", picture: Picture { width: 1, height: 1 } },
  Photo { name: "Falls", picture: Picture { width: 2, height: 3 } },
  Photo { name: "Lake", picture: Picture { width: 16, height: 9 } },
  Photo { name: "Boots", picture: Picture { width: 3, height: 2 } },
  Photo { name: "Pine", picture: Picture { width: 3, height: 4 } },
]

fn main() -> u8 {
  match collage.arrange(
    photos.map(photo => photo.picture),
    page,
    seed: 1,
    budget: 20_000,
    count: 4,
  ) {
    :acceptable(layouts) => {
      Console.print(draw_sheet(layouts).text())
      0
    }
    :overcropped(_) => {
      Log.line("no layout keeps to the crop limits, so raise them or choose other photos")
      1
    }
  }
}

// Draws the layouts two to a row.
fn draw_sheet(layouts: [Layout]) -> Html {
  (across, down) = (page.width + margin, page.height + margin)
  pages = List.filled_by(layouts.size, i => {
    draw_page(layouts[i], margin + i % 2 * across, margin + i / 2 * down)
  })

  (width, height) = (margin + 2 * across, margin + layouts.size.ceil_div(2) * down)
  """
    <svg xmlns="http://www.w3.org/2000/svg" width="{width}" height="{height}" font-family="sans-serif" font-size="18">
    <rect width="{width}" height="{height}" fill="white"/>{pages}</svg>
    """
}

fn draw_page(layout: Layout, x: Int, y: Int) -> Html {
  tiles = List.filled_by(photos.size, i => draw_tile(layout.tiles[i], i))
  """
    <g transform="translate({x} {y})"><text y="-8">Score {layout.score.with_commas()}</text>{tiles}</g>
    """
}

fn draw_tile(tile: Tile, index: Size) -> Html {
  (rect, photo) = (tile.rect, photos[index])
  (x, y) = (rect.x + rect.width / 2, rect.y + rect.height / 2)
  hue = index * 360 / photos.size
  """
    <rect x="{rect.x}" y="{rect.y}" width="{rect.width}" height="{rect.height}" fill="hsl({hue}, 55%, 75%)"/>
    <text x="{x}" y="{y - 4}" text-anchor="middle">{photo.name} ({photo.picture.importance})</text>
    <text x="{x}" y="{y + 18}" text-anchor="middle">{(100.0 * tile.crop.lost()).to_fixed(1)}% cropped</text>
    """
}
