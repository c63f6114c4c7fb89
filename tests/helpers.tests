import collage { Picture }

// Scales the picture until it covers the rectangle, and asks whether enough of it shows.
pub fn is_within_limit(picture: Picture, width: Int, height: Int) -> Bool {
  a = i128(picture.width * height)
  b = i128(picture.height * width)
  100 * min(a, b) >= i128(100 - picture.max_crop_percent) * max(a, b)
}
