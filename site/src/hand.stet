// What a pointer does to the world. Its places are in the figure's units.
import shading { Vec2 }
import ./anatomy/branching { Shape }
import ./anatomy/chest
import ./diaphragm { max_depth }
import ./rules/airway { room }
import ./world { World, ring_radius }

// A tap can miss a tube by this much, and only pinches one that feeds this many sacs.
const reach: F32 = 2
const thinnest = 8

pub type Target = nothing | diaphragm | ring(index: Size) | tube(cell: Size)

// `relaxed_y` is where the pointer would be if the diaphragm were relaxed, so that taking hold of
// it doesn't make it jump, and `y` is where it is.
type Grip = nothing | diaphragm(relaxed_y: F32, y: F32) | ring(index: Size)

pub type Hand { pub readonly over: Target = :nothing, grip: Grip = :nothing }

pub fn Hand.new() -> Hand { Hand {} }

// Whether what it points at and holds is in this world.
fn Hand.is_in(self, world: World) -> Bool {
  if @grip is :ring(index) and index >= world.probes.size { return false }
  if @over is :tube(cell) { room < cell < world.anatomy.shapes.size } else { true }
}

pub fn Hand.is_gripping(self) -> Bool { @grip is not :nothing }

pub fn Hand.press(edit self, edit world: World, at: Vec2) {
  require @is_in(world)
  claim never panics
  claim @is_in(world)
  claim world.simulation.person == old world.simulation.person

  @over = target_at(world, at)
  if @over is :diaphragm { @grip = :diaphragm(at.y - world.handle_drop(), at.y) }
  if @over is :ring(index) { @grip = :ring(index) }
  @move(edit world, at)
}

pub fn Hand.move(edit self, edit world: World, at: Vec2) {
  require @is_in(world)
  claim never panics
  claim @is_in(world)
  claim world.simulation.person == old world.simulation.person

  match @grip {
    :nothing => @over = target_at(world, at)
    :ring(index) => world.move_ring(index, at)
    :diaphragm(relaxed_y, _) => @grip = :diaphragm(relaxed_y, at.y)
  }

  @keep_hold(edit world)
}

// Call this before each step too, since something else may have let the diaphragm go.
pub fn Hand.keep_hold(self, edit world: World) {
  claim never panics
  claim world.simulation.person == old world.simulation.person

  if @grip is :diaphragm(relaxed_y, y) {
    world.hold_diaphragm((y - relaxed_y) / chest.diaphragm_travel * max_depth)
  }
}

// A tap is a press that ends where it began.
pub fn Hand.let_go(edit self, edit world: World, is_tap: Bool = false) {
  require @is_in(world)
  claim never panics
  claim @is_in(world)
  claim if is_tap and (old @over) is :tube(cell) {
    world.pinches() == (old world).pinches().with_item_at(cell, not (old world).pinches()[cell])
  } else {
    world.simulation.person == old world.simulation.person
  }

  if is_tap and @over is :tube(cell) { world.toggle_pinch(cell) }
  if @grip is :diaphragm(_, _) { world.let_diaphragm_go() }
  self = Hand()
}

fn target_at(world: World, at: Vec2) -> Target {
  claim never panics
  claim if result is :ring(index) { index < world.probes.size }
  claim if result is :tube(cell) { room < cell < world.anatomy.shapes.size }

  if pinch_at(world, at) is some(cell) { return :tube(cell) }
  for index in 0..world.probes.size {
    if (at - world.ring(index)).length() < ring_radius + reach { return :ring(index) }
  }

  resting = chest.at_rest(at, world.fullness())
  below = resting.y - chest.diaphragm_y(resting.x)
  is_on_muscle = resting.x.abs() < 50 and 0 < below < 7
  if is_on_muscle or (at - world.handle()).length() < 8 { return :diaphragm }
  tube_at(world, resting)
}

// The pinch whose fingers or cell are at a point. It covers the rings, and earlier pinches.
fn pinch_at(world: World, at: Vec2) -> Size? {
  resting = chest.at_rest(at, world.fullness())
  for cell in reverse world.pinched() {
    shape = world.anatomy.shapes[cell]
    middle = chest.stretched(shape.middle(), world.fullness())
    if shape.outside_fingers(at - middle) < 0 or gap(shape, resting) < 0 { return cell }
  }

  none
}

fn tube_at(world: World, resting: Vec2) -> Target {
  // A pinch comes before the tubes beside it, so that it's easy to let go.
  shapes = world.anatomy.shapes
  pinch = world.pinched().min_by(cell => gap(shapes[cell], resting))
  if pinch is some(cell) and gap(shapes[cell], resting) < reach { return :tube(cell) }

  var nearest = Target.nothing, least = reach
  for cell, shape in shapes {
    if shape.feeds >= thinnest and gap(shape, resting) < least {
      (nearest, least) = (:tube(cell), gap(shape, resting))
    }
  }

  nearest
}

// How far a point is outside a cell of tube, which is negative inside it.
fn gap(shape: Shape, at: Vec2) -> F32 {
  (span, offset) = (shape.to - shape.from, at - shape.from)
  heading = span.normalize_or_zero()
  along = min(max(offset.dot(heading), 0), span.length())
  (offset - heading * along).length() - shape.radius()
}
