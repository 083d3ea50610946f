test "a full breath lowers the diaphragm, and leaves the mouth where it is" {
  expect (stretched(vec2(0, dome_top), 1).y - dome_top - diaphragm_travel).abs() < 0.001
  expect stretched(mouth, 1) == mouth
}

test "a stretched point can be traced back" (x: i8, y: u8) {
  at = vec2(F32(x), F32(y))
  expect (at_rest(stretched(at, 0.7), 0.7) - at).length() < 0.001
}
