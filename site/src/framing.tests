import extra/gestures { Motion }

test "zooming keeps the place under the pointer there" {
  var framing = Framing { width: 1000.0, height: 600.0 }
  before = framing.place_at(300.0, 200.0)
  framing.follow(Motion { x: 300.0, y: 200.0, scale: 4.0 })
  expect (framing.point_of(before) - vec2(300, 200)).length() < 0.01
  expect (framing.camera().size.y - 30).abs() < 0.01
}

test "both lenses fit on a canvas of any shape" (width: u8, height: u8) {
  framing = Framing { width: F64(width) + 1.0, height: F64(height) + 1.0 }
  corner = framing.point_of(framing.lens_center(each(0, 1)) + lens_radius * F32(each(-1, 1)))
  expect 0 < corner.x < F32(framing.width) and 0 < corner.y < F32(framing.height)
}

// The words are at most 12 times as wide as their font's size, and their three lines 4.05 as high.
test "the words under the lenses have room on every canvas that a big enough window gives" {
  set_time_limit(5m)
  for width in 307..=1000 {
    for height in 360..=1000 {
      if height < 375 and width < 380 { continue }
      framing = Framing { width: F64(width), height: F64(height) }
      words = vec2(12, 4.05) * max(F32(min(width, height)) * 0.018, 10)
      drop = vec2(0, lens_radius + 1.2)
      first = framing.point_of(framing.lens_center(0) + drop)
      second = framing.point_of(framing.lens_center(1) + drop)
      second_top = framing.point_of(framing.lens_center(1) - vec2(0, lens_radius)).y
      expect first.x >= words.x / 2 and second.x + words.x / 2 <= F32(width)
      expect second.y + words.y <= F32(height)
      expect first.x + words.x <= second.x or first.y + words.y <= second_top
    }
  }
}
