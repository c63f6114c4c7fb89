import collage { Frame, Picture, Rect }

// Scales the picture until it covers the rectangle, and asks whether enough of it shows.
pub fn is_within_limit(picture: Picture, width: Int, height: Int) -> Bool {
  a = i128(picture.width * height)
  b = i128(picture.height * width)
  100 * min(a, b) >= i128(100 - picture.max_crop_percent) * max(a, b)
}

pub fn is_clear_of_the_fold(picture: Picture, rect: Rect, frame: Frame, fold: Int) -> Bool {
  spine = fold - frame.gutter / 2
  (left, right) = (rect.x, rect.x + rect.width)
  if right <= spine {
    picture.placing is not :right_page
  } else if left >= spine + frame.gutter {
    picture.placing is not :left_page
  } else {
    picture.placing is :may_cross and 5 * min(fold - left, right - fold) >= rect.width
  }
}
