// Checks pictures that all have one shape, as a contact sheet's or a yearbook's do.

import collage { Frame, Picture, arrange }

test "sixteen photos that may not be cropped fill a frame that's made for four rows of four" {
  photos = List.filled(16, Picture { width: 3, height: 2, max_crop_percent: 0 })
  frame = Frame { width: 4 * 120 + 3 * 8, height: 4 * 80 + 3 * 8, gutter: 8 }
  expect arrange(photos, frame, seed: 1, budget: 20_000).best_score() == 1_000_000
}
