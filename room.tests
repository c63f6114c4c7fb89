test "a frame has room for a pixel and a gutter per picture, less the last gutter" {
  expect room_in(Frame { width: 7, height: 5 }) == 35
  expect room_in(Frame { width: 11, height: 10, gutter: 4 }) == 3 * 2
  expect room_in(Frame { width: 3, height: 3, gutter: 0x7fff_ffff }) == 1
}
