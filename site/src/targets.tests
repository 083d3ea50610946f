// The rule for a tap, written plainly, and the tests that hold targets.stet to it. It measures
// tubes as their shader does. It checks that file, so it must not borrow its functions or its
// constants.
import shading { direction, random }
import extra/zoomable/zoom { Zoom }
import ./hand { Hand }
import ./helpers/stepping { laptop, run }
import ./outlines { finger_radius }
import ./scene/paint { Stage }
import ./scene/tubes { Tube }

const screens = [
  laptop,
  Framing { ..laptop, zoom: Zoom(8.0) },
  Framing { width: 390.0, height: 557.0 },
]

// The diaphragm is left to spring back, which it doesn't until the next step.
fn world_pulled_to(milliliters: F64) -> World {
  var world = World()
  world.hold_diaphragm(milliliters)
  run(edit world, 40)
  world.let_diaphragm_go()
  world
}

fn tubes_in_front(world: World) -> List<Tube> {
  tubes.lay(world.anatomy).filter(tube => world.anatomy.shapes[tube.cell].feeds >= 4)
}

type Part = fingers(cell: Size) | ring | tube(cell: Size)

// A part of the picture, and how many pixels outside it a point is.
data Sighting { part: Part, pixels: F32 }

// There's a list for each kind of part, in the order that they take a tap.
fn sightings(world: World, framing: Framing, drawn: [Tube], at: Vec2) -> List<List<Sighting>> {
  stage =
    Stage(world, framing.camera(), framing.height.to_int_clamped(1, 9999), shows_breath: false)
  fingers = world.pinched_cells().map(cell => {
    shape = world.anatomy.shapes[cell]
    outside = outside_fingers(shape, at - stage.place(shape.middle()))
    Sighting { part: :fingers(cell), pixels: outside / stage.pixel }
  })

  // On a phone, a number is 17.55 pixels wide inside its rim.
  rings = [0, 1].map(index => {
    off_ring = ((at - world.ring(index)).length() - 2.28) / stage.pixel
    from_top = (at - world.ring(index) - vec2(0, 2.5)) / stage.pixel
    off_number = (from_top - vec2(0, 8.775)).length() - 10.275
    Sighting {
      part: :ring,
      pixels: if framing.is_wide() { off_ring } else { min(off_ring, off_number) },
    }
  })

  // The windpipe has faded away a unit and a half above the mouth.
  branches = drawn.map(tube => Sighting {
    part: :tube(tube.cell),
    pixels: max(tube.locate(at, stage).outside, chest.mouth.y - 1.5 - at.y) / stage.pixel,
  })

  [fingers, rings, branches]
}

// The parts that a tap may go to. There's more than one only if they tie.
fn due_parts(seen: [List<Sighting>]) -> List<Part> {
  if seen[0].last_where(fingers => fingers.pixels < 0) is some(top) { return [top.part] }
  under = seen.first_where(kind => kind.any(sighting => sighting.pixels < 0))
  rivals = under else seen.flat_map(kind => kind.filter(sighting => sighting.pixels <= 10))
  least = rivals.map(sighting => sighting.pixels).min() else return []
  rivals.filter(sighting => sighting.pixels < least + 0.01).map(sighting => sighting.part)
}

// The cell that comes just after the last fork.
fn tube_start(world: World, cell: Size) -> Size {
  shapes = world.anatomy.shapes
  if shapes[shapes[cell].parent].feeds == shapes[cell].feeds {
    tube_start(world, shapes[cell].parent)
  } else {
    cell
  }
}

// The cell whose pinch changes if a tap goes to this part.
fn due_cell(world: World, part: Part, fingers: [Sighting]) -> Size? {
  match part {
    :fingers(cell) => cell
    :ring => none
    :tube(cell) => {
      beside = fingers.filter(
        seen => seen.pixels <= 10
          and seen.part is :fingers(pinch)
          and tube_start(world, pinch) == tube_start(world, cell)
      )
      if beside.min_by(seen => seen.pixels)?.part is some(:fingers(pinch)) { pinch } else { cell }
    }
  }
}

// Taps a place, checks which pinches changed, and puts them back.
fn check_tap(edit world: World, framing: Framing, drawn: [Tube], at: Vec2) {
  seen = sightings(world, framing, drawn, at)
  before = world.pinched_cells()
  var hand = Hand()
  hand.press(edit world, framing, at)
  took_diaphragm = world.simulation.diaphragm.is_held()
  hand.let_go(edit world, is_tap: true)
  after = world.pinched_cells()
  changed = before.filter(cell => not after.has(cell)) + after.filter(cell => not before.has(cell))

  due = due_parts(seen)
  if took_diaphragm {
    expect changed == [] and seen.all(kind => kind.all(sighting => sighting.pixels >= 0))
  } else if changed is [cell] {
    world.toggle_pinch(cell)
    expect due.map(part => due_cell(world, part, seen[0])).has(cell)
  } else {
    expect changed == [] and (due == [] or due.has(:ring))
  }
}

// A place that's up to some distance from another, and always the same for a seed.
fn near(center: Vec2, distance: F32, seed: Int) -> Vec2 {
  center + direction(random(2 * seed) * 6.283) * (random(2 * seed + 1) * distance)
}

test "a tap on or near any tube goes to what's drawn there, at any zoom and however full the chest" {
  set_time_limit(10m)
  framing = screens[each(0..screens.size)]
  var world = world_pulled_to(each(0.0, 1500.0))
  drawn = tubes_in_front(world)
  for seed, tube in drawn {
    (from, to) =
      (chest.stretched(tube.from, world.fullness()), chest.stretched(tube.to, world.fullness()))
    on_tube = [0.1, 0.5, 0.9].map(along => from.mix(to, F32(along)))
    for at in on_tube + [near(on_tube[1], tube.to_radius + 2, seed)] {
      check_tap(edit world, framing, drawn, at)
    }
  }

  for seed in 0..200 {
    for center in [world.ring(0), world.ring(1), chest.mouth] {
      check_tap(edit world, framing, drawn, near(center, 8, seed))
    }
  }
}

test "a tap near some pinches goes to what's drawn there, or lets go of one on its own tube" {
  set_time_limit(10m)
  framing = screens[each(0..screens.size)]
  var world = world_pulled_to(each(0.0, 1500.0))
  drawn = tubes_in_front(world)

  // The widest tubes come last. Every other time, there's a ring and a second pinch close by.
  for index in reverse 0..drawn.size {
    if index < drawn.size - 30 and index % 19 != 0 { continue }
    (cell, shape) = (drawn[index].cell, copy world.anatomy.shapes[drawn[index].cell])
    middle = chest.stretched(shape.middle(), world.fullness())
    world.toggle_pinch(cell)
    if index % 2 == 0 and shape.parent > 0 {
      world.toggle_pinch(shape.parent)
      world.move_ring(0, middle)
    }

    for seed in index * 20..index * 20 + 20 {
      distance = finger_radius(shape) * 3 + 12 * framing.pixel()
      check_tap(edit world, framing, drawn, near(middle, distance, seed))
    }

    world.release_all()
  }
}

test "the diaphragm can be taken on its muscle or near its handle, but by a ring or on a number" {
  set_time_limit(10m)
  framing = screens[each(0..screens.size)]
  var world = world_pulled_to(each(0.0, 1500.0))
  muscle = List.filled_by(1000, seed => {
    x = random(2 * seed) * 99 - 49.5
    below = 0.01 + random(2 * seed + 1) * 6.98
    chest.stretched(vec2(x, chest.diaphragm_y(x) + below), world.fullness())
  })

  for at in muscle + List.filled_by(100, seed => near(world.handle(), 7.99, seed)) {
    is_covered = sightings(world, framing, [], at).any(kind => kind.any(seen => seen.pixels < 0))
    if is_covered or (at - world.ring(1)).length() < 4 { continue }
    var hand = Hand()
    hand.press(edit world, framing, at)
    expect world.simulation.diaphragm.is_held()
    hand.let_go(edit world)
  }
}

test "a drag moves a ring if it begins within 10 pixels of it, and changes no pinch" {
  set_time_limit(10m)
  framing = screens[each(0..screens.size)]
  var world = world_pulled_to(each(0.0, 1500.0))
  (home, away) = (world.ring(0), vec2(-30, 60))
  for seed in 0..1000 {
    at = near(home, 2.28 + 35 * framing.pixel(), seed)
    is_beside = sightings(world, framing, [], at).any(kind => kind.any(seen => seen.pixels <= 10))
    var hand = Hand()
    hand.press(edit world, framing, at)
    hand.start_drag()
    hand.move(edit world, away)
    hand.let_go(edit world)
    expect (world.ring(0).x < 0) == is_beside and world.pinched_cells() == []
    world.move_ring(0, home)
  }
}

test "of two numbers in one place, a drag takes the one on top" {
  var world = World(), hand = Hand()
  home = copy world.ring(0)
  world.move_ring(1, home)
  hand.press(edit world, screens[2], home + vec2(0, 5))
  hand.start_drag()
  hand.move(edit world, vec2(-30, 60))
  expect world.ring(0) == home and world.ring(1).x < 0
}

test "every part of a pinch that's drawn can be tapped, in a full chest or an empty one" {
  set_time_limit(120s)
  var world = World()
  world.hold_diaphragm(each(0.0, 1500.0))
  run(edit world, 40)

  for cell in 1..world.anatomy.first_sac by 7 {
    shape = copy world.anatomy.shapes[cell]
    if shape.feeds < 4 { continue }
    middle = chest.stretched(shape.middle(), world.fullness())
    world.toggle_pinch(cell)
    world.move_ring(0, middle)

    spacing = finger_radius(shape) / 4.2
    grid = List.filled_by(900, k => (vec2(F32(k % 30), F32(k / 30)) - 14.5) * spacing)
    drawn = grid.filter(offset => outside_fingers(shape, offset) < -0.01)
    expect drawn.size > 20
    for offset in drawn {
      expect targets_at(world, laptop, middle + offset).tap == :tube(cell)
    }

    world.release_all()
  }
}
