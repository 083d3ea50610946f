// What a pointer does to the world. Its places are in the figure's units.
import shading { Vec2 }
import ./anatomy/chest
import ./diaphragm { max_depth }
import ./framing { Framing }
import ./targets { Target, ring_beside, target_at }
import ./world { World }

// `relaxed_y` is where the pointer would be if the diaphragm were relaxed, so that taking hold of
// it doesn't make it jump, and `y` is where it is. A press that's `beside` a ring or on its number
// only takes hold once it turns out to be a drag. `offset` runs from the pointer to the ring, so
// that a number stays under the finger that drags it.
type Grip =
  | nothing
  | diaphragm(relaxed_y: F32, y: F32)
  | ring(index: Size, offset: Vec2)
  | beside(index: Size, offset: Vec2)

// `pressed` is what it went down on, for as long as it's down.
pub type Hand { pub readonly pressed: Target? = none, grip: Grip = :nothing }

pub fn Hand.new() -> Hand { Hand {} }

// Whether what it pressed and holds is in this world.
fn Hand.is_in(self, world: World) -> Bool {
  if @grip is :ring(index, _) | :beside(index, _) and index >= world.probes.size { return false }
  (@pressed else :nothing).is_in(world)
}

pub fn Hand.is_gripping(self) -> Bool { @grip is :diaphragm(_, _) | :ring(_, _) }

// What a tap at this place goes to. It's never kept, since the chest and the picture move.
pub fn Hand.over(self, world: World, framing: Framing, at: Vec2) -> Target {
  @pressed else target_at(world, framing, at)
}

pub fn Hand.press(edit self, edit world: World, framing: Framing, at: Vec2) {
  require @is_in(world)
  claim never panics
  claim @is_in(world)
  claim world.simulation.person == old world.simulation.person

  // It goes down on just what the faint fingers were showing.
  claim if old @pressed is none { @pressed == (old self).over(old world, framing, at) }

  target = target_at(world, framing, at)
  @pressed = target
  match ring_beside(world, framing, at) {
    :ring(index) => @grip = :beside(index, Vec2.zero())
    :number(index) => @grip = :beside(index, world.ring(index) - at)
    else => {}
  }

  if target is :diaphragm { @grip = :diaphragm(at.y - world.handle_drop(), at.y) }
  if target is :ring(index) { @grip = :ring(index, Vec2.zero()) }
  @move(edit world, at)
}

// Call this once a press can't be a tap. Two touches zoom, even beside a ring.
pub fn Hand.start_drag(edit self, touches: Size = 1) {
  claim never panics

  if @pressed is some(:tube(_)) { @pressed = Target.nothing }
  if @grip is :beside(index, offset) {
    @grip = if touches == 1 { :ring(index, offset) } else { :nothing }
  }
}

pub fn Hand.move(edit self, edit world: World, at: Vec2) {
  require @is_in(world)
  claim never panics
  claim @is_in(world) and @pressed == old @pressed
  claim world.simulation.person == old world.simulation.person

  match @grip {
    :nothing | :beside(_, _) => {}
    :ring(index, offset) => world.move_ring(index, at + offset)
    :diaphragm(relaxed_y, _) => @grip = :diaphragm(relaxed_y, at.y)
  }

  @keep_hold(edit world)
}

// Call this before each step too, since something else may have let the diaphragm go.
pub fn Hand.keep_hold(self, edit world: World) {
  claim never panics
  claim world.simulation.person == old world.simulation.person

  if @grip is :diaphragm(relaxed_y, y) {
    world.hold_diaphragm((y - relaxed_y) / chest.diaphragm_travel * max_depth)
  }
}

// A tap is a press that ends where it began.
pub fn Hand.let_go(edit self, edit world: World, is_tap: Bool = false) {
  require @is_in(world)
  claim never panics
  claim @is_in(world)
  claim if is_tap and (old @pressed) is some(:tube(cell)) {
    world.pinches() == (old world).pinches().with_item_at(cell, not (old world).pinches()[cell])
  } else {
    world.simulation.person == old world.simulation.person
  }

  if is_tap and @pressed is some(:tube(cell)) { world.toggle_pinch(cell) }
  if @grip is :diaphragm(_, _) { world.let_diaphragm_go() }
  self = Hand()
}
