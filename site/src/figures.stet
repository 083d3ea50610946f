// Where the fresh air of the latest breath is now.
import ./rules/airway { Airway, room }
import ./rules/gas { milliliter }

// The volumes are in whole milliliters.
pub data Figures { came_in: Size, in_tubes: Size, in_sacs: Size, sacs_reached: Size }
  where came_in == in_tubes + in_sacs

// These three are in nanoliters.
spec fn from_room(lungs: Airway) -> Int { lungs.fresh.at_start - lungs.fresh.in_cell[room] }

spec fn stayed(lungs: Airway) -> Int { lungs.fresh.in_cell[room + 1..lungs.tree.first_sac].sum() }

spec fn reached(lungs: Airway) -> Int {
  lungs.fresh.in_cell[lungs.tree.first_sac..].sum() + lungs.fresh.taken
}

pub proof fn fresh_air_is_counted_exactly(lungs: Airway) {
  claim from_room(lungs) == stayed(lungs) + reached(lungs)
  claim stayed(lungs) >= 0 and reached(lungs) >= 0
}

pub fn Figures.new(lungs: Airway) -> Figures {
  claim never panics

  // Two are rounded to the nearest milliliter, and the third the way that makes them add up.
  claim 2 * (result.came_in * milliliter - from_room(lungs)).abs() <= milliliter
  claim 2 * (result.in_tubes * milliliter - stayed(lungs)).abs() <= milliliter
  claim (result.in_sacs * milliliter - reached(lungs)).abs() < milliliter

  // A sac is reached if at least 1% of its air is fresh.
  claim result.sacs_reached == range_list(lungs.tree.first_sac, lungs.air.size)
    .count(sac => 100 * lungs.fresh.in_cell[sac] >= lungs.air[sac].volume())

  (fresh, first_sac) = (lungs.fresh, lungs.tree.first_sac)
  came_in = to_milliliters(fresh.at_start - fresh.in_cell[room])
  in_tubes = to_milliliters(fresh.in_cell[room + 1..first_sac].sum())

  var sacs_reached = 0
  for sac in first_sac..lungs.air.size {
    if fresh.in_cell[sac] >= lungs.air[sac].volume().ceil_div(100) { sacs_reached += 1 }
  }

  Figures { came_in, in_tubes, in_sacs: came_in - in_tubes, sacs_reached }
}

fn to_milliliters(nanoliters: Int) -> Int { (nanoliters + milliliter / 2) / milliliter }
