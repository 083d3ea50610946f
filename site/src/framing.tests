import extra/gestures { Motion }

test "zooming keeps the place under the pointer there" {
  var framing = Framing { width: 1000.0, height: 600.0 }
  before = framing.place_at(300.0, 200.0)
  framing.follow(Motion { x: 300.0, y: 200.0, scale: 4.0 })
  expect (framing.point_of(before) - vec2(300, 200)).length() < 0.01
  expect (framing.camera().size.y - 30).abs() < 0.01
}

test "both lenses fit on a canvas of any shape" (width: u8, height: u8) {
  framing = Framing { width: F64(width) + 1.0, height: F64(height) + 1.0 }
  corner = framing.point_of(framing.lens_center(each(0, 1)) + lens_radius * F32(each(-1, 1)))
  expect 0 < corner.x < F32(framing.width) and 0 < corner.y < F32(framing.height)
}
