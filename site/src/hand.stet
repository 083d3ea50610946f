// What a pointer does to the world. Its places are in the figure's units.
import shading { Vec2 }
import ./anatomy/chest
import ./diaphragm { max_depth }
import ./world { World }

pub type Target = nothing | diaphragm

// `relaxed_y` is where the pointer would be if the diaphragm were relaxed, so that taking hold of
// it doesn't make it jump.
type Grip = nothing | diaphragm(relaxed_y: F32)

pub type Hand { pub readonly over: Target = :nothing, grip: Grip = :nothing }

pub fn Hand.new() -> Hand { Hand {} }

pub fn Hand.is_gripping(self) -> Bool { @grip is not :nothing }

pub fn Hand.press(edit self, edit world: World, at: Vec2) {
  @over = target_at(world, at)
  if @over is :diaphragm { @grip = :diaphragm(at.y - world.handle_drop()) }
  @move(edit world, at)
}

pub fn Hand.move(edit self, edit world: World, at: Vec2) {
  match @grip {
    :nothing => @over = target_at(world, at)
    :diaphragm(relaxed_y) =>
      world.simulation.diaphragm.hold((at.y - relaxed_y) / chest.diaphragm_travel * max_depth)
  }
}

pub fn Hand.let_go(edit self, edit world: World) {
  if @grip is :diaphragm(_) { world.simulation.diaphragm.let_go() }
  self = Hand()
}

fn target_at(world: World, at: Vec2) -> Target {
  resting = chest.at_rest(at, world.fullness())
  below = resting.y - chest.diaphragm_y(resting.x)
  is_on_muscle = resting.x.abs() < 50 and 0 < below < 7
  if is_on_muscle or (at - world.handle()).length() < 8 { :diaphragm } else { :nothing }
}
