// What a pointer does to the world. Its places are in the scene's units.
import shading { Vec2 }
import ./anatomy/chest
import ./diaphragm { max_depth }
import ./framing { Framing }
import ./targets { Target, Targets, targets_at }
import ./world { World }

// While it's down, it keeps what a tap would go to, so that the chest can't move that from under
// it.
type Button = up | down(on: Target)

// `relaxed_y` is where the pointer would be if the diaphragm were relaxed, so that taking hold of
// it doesn't make it jump, and `y` is where it is. `offset` runs from the pointer to the ring, so
// that a number stays under the finger that drags it.
type Grip =
  | nothing
  | diaphragm(relaxed_y: F32, y: F32)
  | ring(index: Size, offset: Vec2)
  | ring_if_dragged(index: Size, offset: Vec2)

// The diaphragm and a ring are taken at once. A press beside a ring or on its number may still be a
// tap, so it waits to be dragged.
fn grip_for(found: Targets, world: World, at: Vec2) -> Grip? {
  match (found.tap, found.ring) {
    (:diaphragm, _) => Grip.diaphragm(at.y - world.handle_drop(), at.y)
    (:ring(index), _) => Grip.ring(index, Vec2.zero())
    (_, :ring(index)) => Grip.ring_if_dragged(index, Vec2.zero())
    (_, :number(index)) => Grip.ring_if_dragged(index, world.ring(index) - at)
    else => none
  }
}

pub type Hand { button: Button = :up, grip: Grip = :nothing }

pub fn Hand.new() -> Hand { Hand {} }

// Whether what it pressed and holds is in this world.
fn Hand.is_in(self, world: World) -> Bool {
  if @grip is :ring(index, _) | :ring_if_dragged(index, _) and index >= world.probes.size {
    return false
  }

  if @button is :down(target) { target.is_in(world) } else { true }
}

pub fn Hand.is_gripping(self) -> Bool { @grip is :diaphragm(_, _) | :ring(_, _) }

// What a tap at this place goes to. While the button is up that's never kept, since the chest and
// the picture move.
pub fn Hand.over(self, world: World, framing: Framing, at: Vec2) -> Target {
  if @button is :down(target) { target } else { targets_at(world, framing, at).tap }
}

pub fn Hand.press(edit self, edit world: World, framing: Framing, at: Vec2) {
  require @is_in(world)
  claim never panics
  claim @is_in(world)
  claim world.simulation.person == old world.simulation.person

  // It goes down on just what the faint fingers were showing.
  claim if old @button is :up { @button == :down((old self).over(old world, framing, at)) }

  found = targets_at(world, framing, at)
  @button = :down(found.tap)
  if grip_for(found, world, at) is some(grip) { @grip = grip }
  @move(edit world, at)
}

// Call this once a press can't be a tap. Two touches zoom, even beside a ring.
pub fn Hand.start_drag(edit self, touches: Size = 1) {
  claim never panics

  if @button is :down(:tube(_)) { @button = :down(:nothing) }
  if @grip is :ring_if_dragged(index, offset) {
    @grip = if touches == 1 { :ring(index, offset) } else { :nothing }
  }
}

// If it went down on a ring's number, it takes that ring without waiting for a drag.
pub fn Hand.take_number(edit self) {
  claim never panics

  if @button is :down(:number(_)) and @grip is :ring_if_dragged(index, offset) {
    @grip = :ring(index, offset)
  }
}

pub fn Hand.move(edit self, edit world: World, at: Vec2) {
  require @is_in(world)
  claim never panics
  claim @is_in(world) and @button == old @button
  claim world.simulation.person == old world.simulation.person

  match @grip {
    :nothing | :ring_if_dragged(_, _) => {}
    :ring(index, offset) => world.move_ring(index, at + offset)
    :diaphragm(relaxed_y, _) => @grip = :diaphragm(relaxed_y, at.y)
  }

  @keep_hold(edit world)
}

// Call this before each step too, since something else may have let the diaphragm go.
pub fn Hand.keep_hold(self, edit world: World) {
  claim never panics
  claim world.simulation.person == old world.simulation.person

  if @grip is :diaphragm(relaxed_y, y) {
    world.hold_diaphragm((y - relaxed_y) / chest.diaphragm_travel * max_depth)
  }
}

// A tap is a press that ends where it began.
pub fn Hand.let_go(edit self, edit world: World, is_tap: Bool = false) {
  require @is_in(world)
  claim never panics
  claim @is_in(world)
  claim if is_tap and (old @button) is :down(:tube(cell)) {
    world.pinch_flags()
      == (old world).pinch_flags().with_item_at(cell, not (old world).pinch_flags()[cell])
  } else {
    world.simulation.person == old world.simulation.person
  }

  if is_tap and @button is :down(:tube(cell)) { world.toggle_pinch(cell) }
  if @grip is :diaphragm(_, _) { world.let_diaphragm_go() }
  self = Hand()
}
