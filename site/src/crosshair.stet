// The keyboard's pointer. Arrows move it over the canvas, and one key stands for a mouse's button.
import shading { Vec2 }
import extra/gestures { Motion }
import ./framing { Framing }
import ./hand { Hand }
import ./targets { Target }
import ./world { World }

// It stays this many pixels inside the canvas.
const margin = 20.0

// `x` and `y` are in pixels from the middle of the canvas.
pub type Crosshair { pub readonly hand: Hand = Hand(), x: F64 = 0.0, y: F64 = 0.0 }

pub fn Crosshair.new() -> Crosshair { Crosshair {} }

// Its point of the canvas, which may have shrunk since it last moved.
pub fn Crosshair.point(self, framing: Framing) -> (F64, F64) {
  (inside(@x, framing.width), inside(@y, framing.height))
}

fn inside(offset: F64, size: F64) -> F64 { max(min(size / 2.0 + offset, size - margin), margin) }

fn Crosshair.place(self, framing: Framing) -> Vec2 {
  (x, y) = @point(framing)
  framing.place_at(x, y)
}

pub fn Crosshair.over(self, world: World, framing: Framing) -> Target {
  @hand.over(world, framing, @place(framing))
}

// At an edge of the canvas, it moves a zoomed picture the other way.
pub fn Crosshair.move(edit self, edit world: World, edit framing: Framing, dx: F64, dy: F64) {
  claim world.simulation.person == old world.simulation.person

  (from_x, from_y) = @point(framing)
  (@x, @y) = (from_x + dx - framing.width / 2.0, from_y + dy - framing.height / 2.0)
  (x, y) = @point(framing)
  framing.follow(Motion { x, y, dx: x - from_x - dx, dy: y - from_y - dy })
  @hand.move(edit world, @place(framing))
}

// Lets go of what it holds. Otherwise it takes hold of what's under it, or taps a tube. A key can't
// tell a drag from a tap, so a number is taken at once, and a press beside a ring is always a tap.
pub fn Crosshair.press(edit self, edit world: World, framing: Framing) {
  if @hand.is_gripping() {
    @let_go(edit world)
    return
  }

  @hand.press(edit world, framing, @place(framing))
  @hand.take_number()
  if not @hand.is_gripping() { @hand.let_go(edit world, is_tap: true) }
}

pub fn Crosshair.let_go(edit self, edit world: World) {
  claim world.simulation.person == old world.simulation.person

  @hand.let_go(edit world)
}
