test "it stays in sight, however it's steered and however the canvas shrinks" (dx: i16, dy: i16) {
  var world = World(), framing = Framing { width: 800.0, height: 600.0 }, crosshair = Crosshair()
  crosshair.move(edit world, edit framing, F64(dx), F64(dy))
  for canvas in [framing, Framing { width: 300.0, height: 200.0 }] {
    (x, y) = crosshair.point(canvas)
    expect 0.0 < x < canvas.width and 0.0 < y < canvas.height
  }
}

test "it takes hold of a ring by its number" {
  var world = World(), framing = Framing { width: 390.0, height: 557.0 }, crosshair = Crosshair()
  home = copy world.ring(0)
  crosshair.move(edit world, edit framing, 68.0, -188.0)
  crosshair.press(edit world, framing)
  expect crosshair.hand.is_gripping() and world.ring(0) == home
  crosshair.move(edit world, edit framing, -150.0, 100.0)
  crosshair.press(edit world, framing)
  expect world.ring(0).x < 0 and world.pinched_cells() == []
}

test "it pinches a tube that's beside a ring" {
  var world = World(), framing = Framing { width: 800.0, height: 600.0 }, crosshair = Crosshair()
  crosshair.move(edit world, edit framing, 115.0, 110.0)
  crosshair.press(edit world, framing)
  expect world.pinched_cells().map(cell => world.anatomy.shapes[cell].feeds) == [32]
  expect not crosshair.hand.is_gripping()
}
