// Where the fresh air of the latest breath is now.
import ./rules/airway { Airway, room }
import ./rules/gas { milliliter }

// The volumes are in whole milliliters.
pub data Figures { came_in: Size, in_tubes: Size, in_sacs: Size, sacs_reached: Size }
  where came_in == in_tubes + in_sacs

pub fn Figures.new(lungs: Airway) -> Figures {
  spec marks = lungs.fresh.in_cell
  spec from_room = lungs.fresh.at_start - marks[room]
  spec stayed = marks[room + 1..lungs.tree.first_sac].sum()
  spec reached = marks[lungs.tree.first_sac..].sum() + lungs.fresh.taken
  claim never panics

  // The count is exact, to the nanoliter. Two figures are rounded to the nearest milliliter, and
  // the third the way that makes them add up.
  claim from_room == stayed + reached
  claim 2 * (result.came_in * milliliter - from_room).abs() <= milliliter
  claim 2 * (result.in_tubes * milliliter - stayed).abs() <= milliliter
  claim (result.in_sacs * milliliter - reached).abs() < milliliter

  (fresh, first_sac) = (lungs.fresh, lungs.tree.first_sac)
  came_in = to_milliliters(fresh.at_start - fresh.in_cell[room])
  in_tubes = to_milliliters(fresh.in_cell[room + 1..first_sac].sum())

  // A sac is reached if at least 1% of its air is fresh.
  var sacs_reached = 0
  for sac in first_sac..lungs.air.size {
    if fresh.in_cell[sac] >= lungs.air[sac].volume().ceil_div(100) { sacs_reached += 1 }
  }

  Figures { came_in, in_tubes, in_sacs: came_in - in_tubes, sacs_reached }
}

fn to_milliliters(nanoliters: Int) -> Int { (nanoliters + milliliter / 2) / milliliter }
