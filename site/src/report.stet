// What the page says about the lungs, in readouts and in words.
import ./rules/gas { Gas }
import ./rules/wall
import ./simulation { step_seconds }
import ./world { World }

const band_count = 30

// Breaths of fewer milliliters than this miss the farthest sacs, or barely reach them.
const shallow_depth = 350

// From this many milliliters a breath is called deep, and about four fifths of it reach the sacs.
const deep_depth = 800

const seconds_to_read = 3.0

pub table Story | words: Str {
  calm          | "Fresh air has to fill the tubes before it reaches any sac. Drag the diaphragm, tap a tube to pinch it, or try quick, shallow breaths."
  by_hand       | "Pull a little, and fresh air only fills the tubes. Pull farther, and watch it reach the near sacs first and the far tips last."
  shallow       | "The tubes hold about 150 mL. A small breath turns back before it reaches the far tips, so they get their own used air again."
  deep          | "A deep breath fills the tubes once, and all the rest of it goes to the sacs. It reaches even the farthest tips."
  held          | "Hardly any air moves, but the blood goes on taking oxygen and leaving carbon dioxide. Every sac goes stale."
  pinched       | "No air passes a pinch. Blood still flows round the sacs beyond it, until they have no oxygen to give. Tap the pinch to let go."
  starved       | "The body has burned oxygen faster than its breaths brought it in. A real person would be gasping: breathe deeper and faster."
}

// A sac in a close-up. `distance` is in cells from the room, and the gases are in percent.
pub data Watched { distance: Int, oxygen: F64, carbon_dioxide: F64 }

// `bands` has the percent of oxygen in equal groups of sacs, from the nearest to the farthest.
// While the body is short of air, `starved_at` is the last step when nearly every sac was stale.
pub data Report {
  story: Story,
  blood_percent: F64,
  stale_sacs: Int,
  sacs: Int,
  bands: List<F64>,
  watched: List<Watched>,
  starved_at: Int?,
}

pub fn Report.new(world: World, earlier: Report? = none) -> Report {
  claim never panics

  oxygen = world.sacs_by_distance.map(cell => percent(world, cell, :oxygen))
  stale_sacs = world.simulation.person.airway.stale_sacs()
  starved_at = last_starved(world, F64(stale_sacs) / F64(oxygen.size), earlier?.starved_at)
  Report {
    story: story_of(world, starved_at is not none),
    starved_at,
    blood_percent: world.simulation.person.blood_percent(),
    stale_sacs,
    sacs: oxygen.size,
    bands: oxygen.chunks(oxygen.size.ceil_div(band_count)).map(band => band.sum() / F64(band.size)),
    watched: world.probes.map(probe => Watched {
      distance: world.anatomy.shapes[probe.cell].distance,
      oxygen: percent(world, probe.cell, :oxygen),
      carbon_dioxide: percent(world, probe.cell, :carbon_dioxide),
    }),
  }
}

fn percent(world: World, cell: Size, kind: Gas) -> F64 {
  F64(wall.level_in_air(world.simulation.person.airway.air[cell], kind)) / 10_000.0
}

// Each breath keeps some sacs from being stale for a moment. So that the warning doesn't flicker,
// it lasts until a whole breath has gone by without cause for it, and then long enough to be read.
fn last_starved(world: World, stale_share: F64, earlier: Int?) -> Int? {
  if stale_share > 0.9 { return world.simulation.steps }
  step = try earlier
  seconds_since = (F64(world.simulation.steps) - F64(step)) * step_seconds
  one_breath = 60.0 / F64(max(world.simulation.rhythm.rate, 1))
  if seconds_since < one_breath + seconds_to_read { step } else { none }
}

fn story_of(world: World, is_starved: Bool) -> Story {
  rhythm = world.simulation.rhythm
  if not world.pinched_cells().is_empty() { return :pinched }
  if not world.simulation.diaphragm.follows_rhythm() { return :by_hand }
  if rhythm.rate == 0 or rhythm.depth == 0 { return :held }
  if is_starved { return :starved }
  if rhythm.depth < shallow_depth { return :shallow }
  if rhythm.depth < deep_depth { :calm } else { :deep }
}
