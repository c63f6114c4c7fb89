const landscape = Picture { width: 4, height: 3 }

test "a picture isn't cropped in a rectangle of its own proportions" {
  crop = landscape.crop_to(400, 300)
  expect crop.trim == :nothing and crop.lost() == 0.0
  expect crop.centered() == Window { x: 0.0, y: 0.0, width: 1.0, height: 1.0 }
}

test "a narrower rectangle trims the left and right" {
  crop = landscape.crop_to(300, 300)
  expect crop.trim == :left_and_right and crop.lost() == 0.25
  expect crop.centered() == Window { x: 0.125, y: 0.0, width: 0.75, height: 1.0 }
}

test "a wider rectangle trims the top and bottom" {
  crop = landscape.crop_to(800, 300)
  expect crop.trim == :top_and_bottom and crop.lost() == 0.5
  expect crop.centered() == Window { x: 0.0, y: 0.25, width: 1.0, height: 0.5 }
}

test "a crop may reach the limit, but not pass it by one pixel in two billion" {
  square = Picture { width: 0x7fff_ffff, height: 0x7fff_ffff, max_crop_percent: 20 }
  expect square.allows(square.crop_to(1_600_000_000, 2_000_000_000))
  expect not square.allows(square.crop_to(1_599_999_999, 2_000_000_000))
  expect square.allows(square.crop_to(2_000_000_000, 1_600_000_000))
  expect not square.allows(square.crop_to(2_000_000_000, 1_599_999_999))
}

test "a limit of 0 allows only the picture's own proportions" {
  whole = Picture { ..landscape, max_crop_percent: 0 }
  expect whole.allows(whole.crop_to(4000, 3000))
  expect not whole.allows(whole.crop_to(4001, 3000))
}

test "a limit of 100 allows any crop" (picture: Picture, width: Length, height: Length) {
  free = Picture { ..picture, max_crop_percent: 100 }
  expect free.allows(free.crop_to(width, height))
}
