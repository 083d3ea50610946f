// The gas in the blood. It runs from the sacs through a ring of vessels, which passes through the
// body halfway round, and is then shared out among the sacs again.
import ./gas { Gas, Mix, max_amount, no_place_has_more_than_all, pour, total }
import ./wall { full_load }

pub const vessel_count = 20
pub const in_body = 10

// What one sac's worth of blood carries in a resting person, before the body and after it.
const bright = Mix { oxygen: 6200, carbon_dioxide: 7400 }
const spent = Mix { oxygen: 5000, carbon_dioxide: 8600 }

// There's a capillary for each sac, and each vessel holds half as much blood as all of them.
pub data Blood { capillaries: List<Mix>, vessels: List<Mix> } where vessels.size == vessel_count

pub fn Blood.new(sac_count: Size) -> Blood {
  vessels = List.filled_by(vessel_count, at => {
    load = if at < in_body { bright } else { spent }
    Mix { oxygen: load.oxygen * sac_count / 2, carbon_dioxide: load.carbon_dioxide * sac_count / 2 }
  })

  Blood { capillaries: List.filled(sac_count, bright), vessels }
}

pub spec fn Blood.holds(self, gas: Gas) -> Int { total(@capillaries, gas) + total(@vessels, gas) }

// How full of oxygen a vessel's blood is, from 0.0 to 1.0.
pub fn Blood.saturation(self, vessel: Size) -> F64 {
  F64(@vessels[vessel].oxygen) / F64(full_load * @capillaries.size / 2)
}

// The share of carbon dioxide in air that would balance a vessel's blood, from 0.0 to 1.0.
pub fn Blood.carbon_dioxide_share(self, vessel: Size) -> F64 {
  F64(wall.carbon_dioxide_level(@vessels[vessel])) / F64(1_000_000 * @capillaries.size / 2)
}

spec fn is_topped_up(before: Mix, after: Mix, source: Mix) -> Bool {
  every gas: Gas {
    kept = before.amount(gas) * 15 / 16
    kept <= after.amount(gas) <= kept + 1 + source.amount(gas)
  }
}

// Moves the same volume of blood past every point: an eighth of a vessel, which is a sixteenth of
// each capillary.
pub fn Blood.flow(edit self) {
  proved require every gas: Gas { @holds(gas) <= max_amount }
  claim never panics
  claim every gas: Gas { @holds(gas) == (old self).holds(gas) }
  claim @capillaries.size == old @capillaries.size

  // A sac keeps the rest of its own blood, and gains only from what's coming back from the body.
  claim every sac in 0..@capillaries.size {
    is_topped_up((old @capillaries)[sac], @capillaries[sac], (old @vessels)[vessel_count - 1])
  }

  var returning = @vessels[vessel_count - 1].remove(1.0 / 8.0)
  for at in reverse 1..vessel_count { pour(edit @vessels, at - 1, at, 1.0 / 8.0) }

  var leaving = Mix {}
  for at in 0..@capillaries.size {
    invariant every gas: Gas {
      @holds(gas) + returning.amount(gas) + leaving.amount(gas) == (old self).holds(gas)
    }

    invariant every gas: Gas {
      returning.amount(gas) <= (old @vessels)[vessel_count - 1].amount(gas)
    }

    // This is why none of these sums can overflow.
    proof no_place_has_more_than_all(@capillaries)

    leaving.add(@capillaries[at].remove(1.0 / 16.0))
    share = returning.remove(1.0 / F64(@capillaries.size - at))
    @capillaries[at].add(share)
  }

  // The last capillary takes all that's left, so this is nothing unless there are no sacs.
  leaving.add(returning)
  @vessels[0].add(leaving)
}

// The blood as it will be after a flow. It's for claims, which can't call a function that edits.
pub fn Blood.flowed(self) -> Blood {
  proved require every gas: Gas { @holds(gas) <= max_amount }
  claim never panics

  var moved = copy self
  moved.flow()
  moved
}
