// Turns the whole numbers of the rules into the fractions that the shaders draw.
import shading { smoothstep }
import ../anatomy/branching { Anatomy }
import ../rules/airway { sac_volume }
import ../rules/gas { used_air }
import ../rules/person { Person }
import ../rules/wall { full_load }

// The air that a sac has drawn in is measured by its nitrogen, since the blood changes the rest.
const resting_nitrogen = F32(used_air(sac_volume).nitrogen)

// `swell` is a sac's volume over its resting volume, and `saturation` is how full of oxygen its
// blood is. `intake` rises by about 1.0 as a sac draws in its resting volume, and carries the
// molecules along the tubes. A tube has the average saturation and intake of its sacs.
pub data Reading {
  oxygen: F32,
  carbon_dioxide: F32,
  swell: F32,
  saturation: F32,
  intake: F32,
  is_cut_off: Bool,
}

// How strongly the room's air is pouring into a sac from its stalk, from 0.0 to 1.0.
pub fn Reading.freshening(self, stalk: Reading, draft: F32) -> F32 {
  if @is_cut_off {
    0
  } else {
    smoothstep(0, 0.15, draft) * smoothstep(0.17, 0.205, stalk.oxygen)
  }
}

// There's a reading for each cell of the airway.
pub fn read_cells(person: Person, anatomy: Anatomy) -> List<Reading> {
  proved require anatomy.depicts(person.airway.tree)
  claim never panics

  var readings = List.filled_by(anatomy.shapes.size, cell => read_cell(person, cell))
  for cell in reverse 2..readings.size {
    shape = anatomy.shapes[cell]
    share = F32(shape.feeds) / F32(anatomy.shapes[shape.parent].feeds)
    readings[shape.parent].intake += readings[cell].intake * share
    readings[shape.parent].saturation += readings[cell].saturation * share
  }

  readings
}

pub fn read_cell(person: Person, cell: Size) -> Reading {
  air = person.airway.air[cell]
  volume = F32(max(air.volume(), 1))
  sac = cell - person.airway.tree.first_sac
  Reading {
    oxygen: F32(air.oxygen) / volume,
    carbon_dioxide: F32(air.carbon_dioxide) / volume,
    swell: if sac < 0 { 0 } else { volume / sac_volume },
    saturation: if sac < 0 { 0 } else { F32(person.blood.capillaries[sac].oxygen) / full_load },
    intake: if sac < 0 { 0 } else { F32(air.nitrogen) / resting_nitrogen },
    is_cut_off: person.airway.is_cut_off[cell],
  }
}

// Whatever a step does, it carries no molecule to or from a sac that's behind a pinch.
pub proof fn no_air_is_shown_passing_a_pinch(before: Person, after: Person, cell: Size) {
  require after.has_held_pinches_since(before)
  require cell < after.airway.air.size and after.airway.is_cut_off[cell]
  claim identical(read_cell(after, cell).intake, read_cell(before, cell).intake)
}
