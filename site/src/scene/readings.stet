// Turns the whole numbers of the rules into the fractions that the shaders draw.
import shading { smoothstep }
import ../anatomy/branching { Anatomy }
import ../rules/airway { room, sac_volume }
import ../rules/gas { used_air }
import ../rules/person { Person }
import ../rules/wall { full_load }

// The air that a sac has drawn in is measured by its nitrogen, since the blood changes the rest.
const resting_nitrogen = F32(used_air(sac_volume).nitrogen)

// `swell` is a sac's volume over its resting volume, and `saturation` is how full of oxygen its
// blood is. `intake` rises by about 1.0 as a sac draws in its resting volume, and carries the
// molecules along the tubes. A tube has the average saturation and intake of its sacs. `fresh`
// is the share of the air that came in with the latest breath.
pub data Reading {
  oxygen: F32,
  carbon_dioxide: F32,
  swell: F32,
  saturation: F32,
  intake: F32,
  fresh: F32,
  is_cut_off: Bool,
}

// How strongly air that's rich in oxygen is pouring into a sac from its stalk, from 0.0 to 1.0.
pub fn Reading.oxygen_inflow(self, stalk: Reading, draft: F32) -> F32 {
  if @is_cut_off {
    0
  } else {
    smoothstep(0, 0.15, draft) * smoothstep(0.17, 0.205, stalk.oxygen)
  }
}

// How strongly a sac is marked with the breath's color. Even a little fresh air has to show, so
// this jumps at the 1% where a sac counts as reached. It fades as the sac empties.
pub fn Reading.sac_mark(self) -> F32 {
  if @fresh < 0.01 { @fresh } else { 0.35 + min(@fresh * @swell * 1.5, 0.65) }
}

// There's a reading for each cell of the airway.
pub fn read_cells(person: Person, anatomy: Anatomy) -> List<Reading> {
  proved require anatomy.depicts(person.airway.tree)
  claim never panics

  var readings = List.filled_by(anatomy.shapes.size, cell => read_cell(person, cell))
  for cell in reverse 2..readings.size {
    shape = anatomy.shapes[cell]
    share = F32(shape.feeds) / F32(anatomy.shapes[shape.parent].feeds)
    readings[shape.parent].intake += readings[cell].intake * share
    readings[shape.parent].saturation += readings[cell].saturation * share
  }

  // The windpipe's top blends into the room, whose air is no part of a breath until it comes in.
  readings[room].fresh = readings[room + 1].fresh
  readings
}

pub fn read_cell(person: Person, cell: Size) -> Reading {
  air = person.airway.air[cell]
  volume = F32(max(air.volume(), 1))
  sac = cell - person.airway.tree.first_sac
  Reading {
    oxygen: F32(air.oxygen) / volume,
    carbon_dioxide: F32(air.carbon_dioxide) / volume,
    swell: if sac < 0 { 0 } else { volume / sac_volume },
    saturation: if sac < 0 { 0 } else { F32(person.blood.capillaries[sac].oxygen) / full_load },
    intake: if sac < 0 { 0 } else { F32(air.nitrogen) / resting_nitrogen },
    fresh: F32(person.airway.fresh.in_cell[cell]) / volume,
    is_cut_off: person.airway.is_cut_off[cell],
  }
}

// Whatever a step does, it carries no molecule to or from a sac that's behind a pinch.
pub proof fn no_air_is_shown_passing_a_pinch(before: Person, after: Person, cell: Size) {
  require after.has_held_pinches_since(before)
  require cell < after.airway.air.size and after.airway.is_cut_off[cell]
  claim identical(read_cell(after, cell).intake, read_cell(before, cell).intake)
}
