import ./tests/helpers { five, page, square }

test "no pictures are refused" {
  expect arrange([], page, seed: 1, budget: 10) fails :no_pictures
}

test "a frame takes as many pictures as can have a pixel each, and says so if given more" {
  frame = Frame { width: 11, height: 6, gutter: 4 }
  expect arrange(List.filled(6, square), frame, seed: 1, budget: 0) is :acceptable(_)
  expect arrange(List.filled(7, square), frame, seed: 1, budget: 0) fails :too_many_pictures(6)
  expect "{Problem.too_many_pictures(6)}"
    == "the frame and its gutters have room for only 6 pictures"
}

test "one picture fills the frame, with no gutter" {
  :acceptable([only]) =
    arrange([Picture { width: 3, height: 2 }], page, seed: 1, budget: 10) else panic("one layout")
  expect only.tiles[0].rect == Rect { x: 0, y: 0, width: 1200, height: 800 }
  expect only.gutters.is_empty() and only.score == 1_000_000
}

test "a square in a 3 by 2 frame is acceptable only if it may lose a third" {
  strict = arrange([Picture { ..square, max_crop_percent: 33 }], page, seed: 1, budget: 10)
  expect strict is :overcropped(closest) and closest.score == -3333
  expect arrange([Picture { ..square, max_crop_percent: 34 }], page, seed: 1, budget: 10)
    is :acceptable(_)
}

test "overcropped layouts don't make up the count" {
  outcome =
    arrange([square, square], Frame { width: 200, height: 100 }, seed: 1, budget: 500, count: 5)
  expect outcome is :acceptable([_])
}

test "two pictures that may be cropped freely are offered both side by side and stacked" {
  free = Picture { ..square, max_crop_percent: 100 }
  :acceptable(layouts) = arrange([free, free], page, seed: 1, budget: 50) else panic("no limits")
  expect layouts.map(layout => layout.gutters[0].direction) == [:vertical, :horizontal]
}

fn offered(pictures: [Picture], count: Count = 5) -> List<Layout> {
  :acceptable(layouts) = arrange(pictures, page, 1, 20_000, count) else panic("acceptable")
  layouts
}

test "five photos get five layouts, and a count of 1 gives just the first" {
  layouts = offered(five)
  expect layouts.map(layout => layout.score) == [891_580, 868_017, 865_791, 862_509, 849_246]
  expect offered(five, count: 1) == layouts[..1]
}

// This leaves out the crops, whose `kept` and `whole` are in each picture's own numbers.
fn without_crops(layouts: [Layout]) -> List<(List<Rect>, List<Gutter>, Int)> {
  layouts.map(layout => (layout.tiles.map(tile => tile.rect), layout.gutters, layout.score))
}

test "a search goes by the ratios of a picture's sides, and of the importances" {
  expected = without_crops(offered(five))
  var reduced = copy five
  reduced[0] = Picture { ..five[0], width: 3, height: 2 }
  expect without_crops(offered(reduced)) == expected

  tenfold = five.map(picture => Picture { ..picture, importance: 10 * picture.importance })
  expect without_crops(offered(tenfold)) == expected
}
