test "it stays in sight, however it's steered and however the canvas shrinks" (dx: i16, dy: i16) {
  var world = World(), framing = Framing { width: 800.0, height: 600.0 }, crosshair = Crosshair()
  crosshair.move(edit world, edit framing, F64(dx), F64(dy))
  for canvas in [framing, Framing { width: 300.0, height: 200.0 }] {
    (x, y) = crosshair.point(canvas)
    expect 0.0 < x < canvas.width and 0.0 < y < canvas.height
  }
}
