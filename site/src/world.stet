// The simulation, and where its parts are. It has nothing on the GPU, so it outlives a lost one.
import shading { Vec2, vec2 }
import ./anatomy/branching { Anatomy }
import ./anatomy/chest
import ./diaphragm { Rhythm, max_depth }
import ./motes { Motes }
import ./probe { Probe }
import ./rules/airway { sac_volume }
import ./rules/gas { milliliter, pooled }
import ./simulation { Activity, Simulation, step_seconds }

// `inhaled` is the milliliters that the sacs hold beyond their resting volume, and `draft` is how
// fast air is coming in from the room, in liters a second.
pub type World {
  pub readonly anatomy: Anatomy,
  pub readonly sacs_by_distance: List<Int>,
  pub readonly simulation: Simulation,
  pub readonly probes: List<Probe>,
  pub readonly motes: Motes = Motes(),
  pub readonly inhaled: F64 = 0.0,
  pub readonly draft: F64 = 0.0,
  pub readonly blood_travel: F64 = 0.0,
}
  // The airway that's drawn is the one that's counted.
  claim @anatomy.depicts(@simulation.person.airway.tree)
  claim @probes.size == 2 and every watcher in @probes { @anatomy.is_sac(watcher.cell) }
  claim @sacs_by_distance.size > 0 and every cell in @sacs_by_distance { @anatomy.is_sac(cell) }

pub fn World.new() -> World {
  anatomy = Anatomy()
  probes: List<Probe> = [Probe(anatomy, vec2(21, 23)), Probe(anatomy, vec2(46, 84))]
  World {
    simulation: Simulation(anatomy.tree()),
    sacs_by_distance: anatomy.sacs_by_distance(),
    anatomy,
    probes,
  }
}

// Whether each cell is pinched shut.
pub spec fn World.pinch_flags(self) -> [Bool] { @simulation.person.airway.is_pinched }

pub fn World.step(edit self) {
  require @simulation.steps < Int.max_value()  // That would take five billion years.
  claim never panics
  claim @simulation.person.at_start == old @simulation.person.at_start
  claim @simulation.person.has_held_pinches_since(old @simulation.person)

  // Once the air has moved, gas only crosses as the wall allows, and each close-up shows which way.
  spec aired = (old @simulation).after_air()
  claim @simulation.has_moved_blood_since(aired)
  claim @probes.size == old @probes.size
  claim every index, watcher in @probes {
    watcher.shows(
      (old @probes)[index],
      aired.airway.air[watcher.cell],
      @simulation.person.airway.air[watcher.cell],
    )
  }

  in_room = @simulation.person.airway.air[airway.room].volume()
  @simulation.move_air()
  before = @probes.map(watcher => @simulation.person.airway.air[watcher.cell])
  @simulation.move_blood()
  for index, edit watcher in @probes {
    watcher.step(step_seconds, before[index], @simulation.person.airway.air[watcher.cell])
  }

  @follow_flows(in_room - @simulation.person.airway.air[airway.room].volume())
}

// The draft follows the nanoliters that left the room, and not the sacs' swelling, since the blood
// changes that even behind a pinch.
fn World.follow_flows(edit self, drawn_in: Int) {
  sacs = @simulation.person.airway.sacs()
  @inhaled = (F64(pooled(sacs).volume()) - F64(sacs.size) * F64(sac_volume)) / F64(milliliter)
  @draft += (F64(drawn_in) / F64(1000 * milliliter) / step_seconds - @draft) * 0.25
  @blood_travel += step_seconds * 3.0 / F64(@simulation.activity.steps_per_flow)
  @motes.step(step_seconds, F32(@draft), @simulation.person.airway.air[airway.room + 1])
}

pub fn World.set_rhythm(edit self, rhythm: Rhythm) {
  claim identical(@simulation, Simulation { ..old @simulation, rhythm })

  @simulation.rhythm = rhythm
}

pub fn World.set_activity(edit self, activity: Activity) {
  claim identical(@simulation, Simulation { ..old @simulation, activity })

  @simulation.activity = activity
}

pub fn World.hold_diaphragm(edit self, pull: F64) { @simulation.diaphragm.hold(pull) }

pub fn World.let_diaphragm_go(edit self) { @simulation.let_diaphragm_go() }

pub fn World.clear_air(edit self) {
  claim never panics
  claim @simulation.person.is_cleared_from(old @simulation.person)

  // All that a pupil has set stays as it is, and so does the chest.
  claim identical(self, World { ..old self, simulation: @simulation })
  claim identical(@simulation, Simulation {
    ..old @simulation,
    person: @simulation.person,
    meter: @simulation.meter,
  })

  // The last finished breath can still be kept, and it's the one whose figures are up.
  spec finished = (old @simulation).meter.last_finished((old @simulation).diaphragm)
  claim identical(@simulation.meter.last_finished(@simulation.diaphragm), finished)
  claim identical(@simulation.meter.shown(@simulation.diaphragm), finished)

  @simulation.clear_air()
}

// The cells that are pinched shut.
pub fn World.pinched_cells(self) -> List<Size> {
  claim every cell in result { cell < @pinch_flags().size and @pinch_flags()[cell] }
  claim every cell in 0..@pinch_flags().size {
    if @pinch_flags()[cell] { result.has(cell) }
  }

  var cells = List<Size>()
  for cell, is_pinched in @simulation.person.airway.is_pinched {
    if is_pinched { cells.push(cell) }
  }

  cells
}

pub fn World.toggle_pinch(edit self, cell: Size) {
  require airway.room < cell < @anatomy.shapes.size
  claim never panics
  claim @pinch_flags()
    == (old self).pinch_flags().with_item_at(cell, not (old self).pinch_flags()[cell])

  @simulation.person.set_pinched(cell, not @simulation.person.airway.is_pinched[cell])
}

pub fn World.release_all(edit self) {
  claim never panics
  claim not @pinch_flags().has(true)

  for cell in @pinched_cells() { @simulation.person.set_pinched(cell, false) }
}

// The open cells whose pinching would plainly show: each feeds a good patch of sacs, and is clear
// of the fork before it.
pub fn World.worth_pinching(self) -> List<Size> {
  claim never panics
  claim every cell in result {
    airway.room < cell < @pinch_flags().size and not @pinch_flags()[cell]
  }

  var cells = List<Size>()
  for cell, shape in @anatomy.shapes {
    if @simulation.person.airway.is_cut_off[cell] or not 60 <= shape.feeds <= 500 { continue }
    if @anatomy.shapes[shape.parent].feeds == shape.feeds { cells.push(cell) }
  }

  cells
}

// Where the ring that marks a probe's sac is now.
pub fn World.ring(self, index: Size) -> Vec2 {
  chest.stretched(@anatomy.shapes[@probes[index].cell].to, @fullness())
}

pub fn World.move_ring(edit self, index: Size, at: Vec2) {
  moved = Probe(@anatomy, chest.at_rest(at, @fullness()))
  if moved.cell != @probes[index].cell { @probes[index] = moved }
}

// How far the chest is stretched, from 0.0 to 1.0.
pub fn World.fullness(self) -> F32 { F32(@inhaled) / max_depth }

pub fn World.handle_drop(self) -> F32 {
  F32(@simulation.diaphragm.pull) / max_depth * chest.diaphragm_travel
}

// Air that's trapped behind a pinch keeps the diaphragm down, and its handle with it.
pub fn World.handle(self) -> Vec2 {
  vec2(0, 88 + max(@handle_drop(), @fullness() * chest.diaphragm_travel))
}
