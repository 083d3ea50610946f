// What's drawn at a place, for a tap or a drag to go to. Places and gaps are in the scene's units,
// and a gap is negative inside a thing.
import shading { Vec2, mix, saturate, vec2 }
import ./anatomy/chest
import ./framing { Framing }
import ./outlines { number_disc, outside_fingers, outside_number, outside_ring, ring_half_width }
import ./rules/airway { room }
import ./world { World }

// A pointer can miss by this many pixels on the screen.
const reach_in_pixels: F32 = 10

// Over the diaphragm, a ring comes first this far from the middle of its line, which is about the
// usual 10 pixels on a laptop. It's in units so that a small screen leaves as much of the muscle.
const ring_reach_on_diaphragm: F32 = 2

// The diaphragm is taken in a band that's as wide as its muscle. The band starts at the foot of the
// lungs, and is deeper than the muscle, so that a press just under that takes it too.
const muscle_half_width: F32 = 50
const muscle_band_depth: F32 = 7

// It's also taken this far from the middle of its handle, which covers the words under the knob.
const handle_reach: F32 = 8

pub type Target = nothing | diaphragm | ring(index: Size) | number(index: Size) | tube(cell: Size)

pub fn Target.is_in(self, world: World) -> Bool {
  match self {
    :ring(index) | :number(index) => index < world.probes.size
    :tube(cell) => room < cell < world.anatomy.shapes.size
    else => true
  }
}

// The nearest thing of some kind, if any is within reach.
data Nearest { target: Target = :nothing, gap: F32 }

fn Nearest.consider(edit self, target: Target, gap: F32) {
  if gap < @gap { self = Nearest { target, gap } }
}

fn reach(framing: Framing) -> F32 { reach_in_pixels * framing.pixel() }

// `tap` is what a tap goes to. `ring` is the nearest ring or number within reach, which a drag may
// take though a tap would go to a tube.
pub data Targets { tap: Target, ring: Target }

pub fn targets_at(world: World, framing: Framing, at: Vec2) -> Targets {
  claim never panics
  claim result.tap.is_in(world) and result.ring.is_in(world)

  // Unless it's on that one's fingers, a tap on a ring or its number changes no pinch, and a tap on
  // a tube changes none on a different tube.
  claim if result.tap is :tube(cell) and not is_on_fingers(world, cell, at) {
    every index in 0..world.probes.size { not is_on_ring(world, framing, index, at) }
  }

  claim if result.tap is :tube(cell) and not is_on_fingers(world, cell, at) {
    if any under in 0..world.anatomy.shapes.size { is_on_tube(world, under, at) } {
      any under in 0..world.anatomy.shapes.size {
        is_on_tube(world, under, at) and world.anatomy.is_one_tube(cell, under)
      }
    }
  }

  ring = nearest_ring(world, framing, at)
  Targets { tap: tap_target(world, framing, at, ring), ring: ring.target }
}

// A pinch's fingers come first, then a ring or its number, then the diaphragm, and then whatever is
// nearest, which is a tube if the place is inside one.
fn tap_target(world: World, framing: Framing, at: Vec2, ring: Nearest) -> Target {
  proved require ring.target.is_in(world)

  // A pinch is drawn over the earlier ones.
  for cell in reverse world.pinched_cells() {
    if fingers_gap(world, cell, at) < 0 { return :tube(cell) }
  }

  if ring.gap < 0 { return ring.target }

  is_by_ring = ring.target is :ring(_) and ring.gap < ring_reach_on_diaphragm - ring_half_width
  if is_on_diaphragm(world, at) and not is_by_ring { return :diaphragm }

  var nearest = copy ring
  for cell in world.pinched_cells() {
    invariant identical(nearest, ring) or 0 <= nearest.gap < ring.gap
    invariant nearest.target.is_in(world)

    nearest.consider(:tube(cell), fingers_gap(world, cell, at))
  }

  nearest.consider_tubes(world, at)
  if nearest.target is :tube(cell) {
    pinch_beside(world, framing, cell, at)
  } else {
    nearest.target
  }
}

// A tap that goes to a cell lets go of a pinch on the same tube instead, if one is within reach.
fn pinch_beside(world: World, framing: Framing, cell: Size, at: Vec2) -> Target {
  require Target.tube(cell).is_in(world)
  claim never panics
  claim result.is_in(world) and result is :tube(picked) and world.anatomy.is_one_tube(picked, cell)

  var nearest = Nearest { target: :tube(cell), gap: reach(framing) }
  for pinch in world.pinched_cells() {
    if world.anatomy.is_one_tube(pinch, cell) {
      nearest.consider(:tube(pinch), fingers_gap(world, pinch, at))
    }
  }

  nearest.target
}

spec fn is_on_fingers(world: World, cell: Size, at: Vec2) -> Bool {
  world.pinch_flags()[cell] and fingers_gap(world, cell, at) < 0
}

spec fn is_on_ring(world: World, framing: Framing, index: Size, at: Vec2) -> Bool {
  ring_gap(world, index, at) < 0
    or (not framing.is_wide() and number_gap(world, framing, index, at) < 0)
}

spec fn is_on_tube(world: World, cell: Size, at: Vec2) -> Bool {
  world.anatomy.shapes[cell].is_in_front() and tube_gap(world, cell, at) < 0
}

fn nearest_ring(world: World, framing: Framing, at: Vec2) -> Nearest {
  claim never panics
  claim result.target.is_in(world) and result.target is :nothing | :ring(_) | :number(_)
  claim if result.gap >= 0 {
    every index in 0..world.probes.size { not is_on_ring(world, framing, index, at) }
  }

  var nearest = Nearest { gap: reach(framing) }
  for index in 0..world.probes.size { nearest.consider(:ring(index), ring_gap(world, index, at)) }
  if framing.is_wide() { return nearest }

  // A number is drawn over the rings, and over the earlier number.
  for index in reverse 0..world.probes.size {
    invariant every other in 0..world.probes.size { not (ring_gap(world, other, at) < nearest.gap) }
    invariant every later in index + 1..world.probes.size {
      not (number_gap(world, framing, later, at) < 0)
    }

    gap = number_gap(world, framing, index, at)
    if gap < 0 { return Nearest { target: :number(index), gap } }
    nearest.consider(:number(index), gap)
  }

  nearest
}

// Where tubes overlap, the nearest is the one that the place is deepest inside.
fn Nearest.consider_tubes(edit self, world: World, at: Vec2) {
  claim never panics
  claim every cell, shape in world.anatomy.shapes {
    if shape.is_in_front() { not (tube_gap(world, cell, at) < @gap) }
  }

  claim identical(self, old self) or (@gap < old @gap and @is_tube(world, at))

  for cell, shape in world.anatomy.shapes {
    if shape.is_in_front() { @consider(:tube(cell), tube_gap(world, cell, at)) }
  }
}

spec fn Nearest.is_tube(self, world: World, at: Vec2) -> Bool {
  @target.is_in(world)
    and @target is :tube(cell)
    and world.anatomy.shapes[cell].is_in_front()
    and @gap == tube_gap(world, cell, at)
}

fn fingers_gap(world: World, cell: Size, at: Vec2) -> F32 {
  require cell < world.anatomy.shapes.size
  claim never panics

  shape = world.anatomy.shapes[cell]
  outside_fingers(shape, at - chest.stretched(shape.middle(), world.fullness()))
}

fn ring_gap(world: World, index: Size, at: Vec2) -> F32 {
  require index < world.probes.size
  claim never panics

  outside_ring(world.ring(index), at)
}

// Whether any pinch's fingers reach a ring's number.
pub fn is_number_covered(world: World, framing: Framing, index: Size) -> Bool {
  (middle, radius) = number_disc(world.ring(index), framing)
  world.pinched_cells().any(cell => fingers_gap(world, cell, middle) < radius)
}

fn number_gap(world: World, framing: Framing, index: Size, at: Vec2) -> F32 {
  require index < world.probes.size
  claim never panics

  outside_number(world.ring(index), framing, at)
}

// A breath moves a cell's ends, but doesn't widen it.
fn tube_gap(world: World, cell: Size, at: Vec2) -> F32 {
  require room < cell < world.anatomy.shapes.size
  claim never panics

  (shape, fullness) = (world.anatomy.shapes[cell], world.fullness())
  (from, to) = (chest.stretched(shape.from, fullness), chest.stretched(shape.to, fullness))
  progress = saturate((at - from).dot(to - from) / (to - from).length_squared())
  radius = mix(world.anatomy.start_radius(cell), shape.radius(), progress)
  max((at - from.mix(to, progress)).length() - radius, chest.mouth.y - chest.mouth_fade - at.y)
}

fn is_on_diaphragm(world: World, at: Vec2) -> Bool {
  resting = chest.at_rest(at, world.fullness())
  below = resting.y - chest.diaphragm_y(resting.x)
  is_on_muscle = resting.x.abs() < muscle_half_width and 0 < below < muscle_band_depth
  is_on_muscle or (at - world.handle()).length() < handle_reach
}
