// Gas is counted in whole nanoliters, so that rounding can never make or lose any.

pub const milliliter = 1_000_000

// No place can hold more of a gas than this, which is more than there is in the whole room.
pub const max_amount = 100_000_000 * milliliter
pub type Amount = Int where 0 <= it <= max_amount

// An amount of all three gases together.
pub type Volume = Int where 0 <= it <= 3 * max_amount

pub type Gas = oxygen | carbon_dioxide | nitrogen

// The gas that's in one place.
pub data Mix { oxygen: Amount = 0, carbon_dioxide: Amount = 0, nitrogen: Amount = 0 }

// Outdoor air is 20.9% oxygen and 0.04% carbon dioxide. Its argon is counted as nitrogen.
pub fn outdoor_air(volume: Amount) -> Mix { air(volume, volume * 209 / 1000, volume / 2500) }

// The air in a resting person's sacs is about 14% oxygen and 6% carbon dioxide.
pub fn used_air(volume: Amount) -> Mix { air(volume, volume * 14 / 100, volume * 6 / 100) }

fn air(volume: Amount, oxygen: Amount, carbon_dioxide: Amount) -> Mix {
  Mix { oxygen, carbon_dioxide, nitrogen: volume - oxygen - carbon_dioxide }
}

pub fn Mix.amount(self, gas: Gas) -> Amount {
  // Every count goes through this, so a slip here would hide a gas from all of their claims.
  claim if gas == :oxygen { result == @oxygen }
  claim if gas == :carbon_dioxide { result == @carbon_dioxide }
  claim if gas == :nitrogen { result == @nitrogen }

  match gas {
    :oxygen => @oxygen
    :carbon_dioxide => @carbon_dioxide
    :nitrogen => @nitrogen
  }
}

pub inline fn Mix.volume(self) -> Volume { @oxygen + @carbon_dioxide + @nitrogen }

// How much of one gas there is in all of these places.
pub spec fn total(places: [Mix], gas: Gas) -> Int { places.sum(mix => mix.amount(gas)) }

pub proof fn no_place_has_more_than_all(places: [Mix]) {
  claim every gas: Gas { total(places, gas) >= 0 }
  claim every at in 0..places.size {
    every gas: Gas { places[at].amount(gas) <= total(places, gas) }
  }
}

// Whether one place could hold all the gas that's in these.
pub spec fn can_pool(places: [Mix]) -> Bool {
  every gas: Gas { total(places, gas) <= max_amount }
}

pub inline fn Mix.add(edit self, more: Mix) {
  claim every gas: Gas { @amount(gas) == old @amount(gas) + more.amount(gas) }

  @oxygen += more.oxygen
  @carbon_dioxide += more.carbon_dioxide
  @nitrogen += more.nitrogen
}

pub fn Mix.add_all(edit self, places: [Mix]) {
  claim every gas: Gas { @amount(gas) == old @amount(gas) + total(places, gas) }

  for at, mix in places {
    invariant every gas: Gas { @amount(gas) == old @amount(gas) + total(places[..at], gas) }

    // No part of the sum is more than the whole, which is why `pooled` can't overflow.
    prove every gas: Gas {
      total(places[..at], gas) + mix.amount(gas) <= total(places, gas)
    }

    @add(mix)
  }
}

// Takes out the same share of each gas, from 0.0 to 1.0, and returns what it took.
pub inline fn Mix.remove(edit self, share: F64) -> Mix {
  claim every gas: Gas { @amount(gas) + result.amount(gas) == old @amount(gas) }

  // A sixteenth, which is what a flow takes from a capillary, is exact but for rounding.
  claim if share == 1.0 / 16.0 {
    every gas: Gas { -16 < 16 * result.amount(gas) - old @amount(gas) < 16 }
  }

  part = Mix {
    oxygen: share_of(@oxygen, share),
    carbon_dioxide: share_of(@carbon_dioxide, share),
    nitrogen: share_of(@nitrogen, share),
  }

  @oxygen -= part.oxygen
  @carbon_dioxide -= part.carbon_dioxide
  @nitrogen -= part.nitrogen
  part
}

inline fn share_of(amount: Amount, share: F64) -> Amount {
  (F64(amount) * share + 0.5).to_int_clamped(0, amount)
}

// Moves a share of the gas in one place to another.
pub inline fn pour(edit places: [Mix], from: Size, to: Size, share: F64) {
  proved require from < places.size and to < places.size and can_pool(places)
  claim never panics
  claim every gas: Gas { total(places, gas) == total(old places, gas) }
  claim every other in 0..places.size {
    other == from or other == to or places[other] == (old places)[other]
  }

  part = places[from].remove(share)
  places[to].add(part)
}

// Mixes the gas in two places, and gives each back exactly as much as it had.
pub fn blend(edit places: [Mix], first: Size, second: Size) {
  proved require first < second < places.size and can_pool(places)
  claim never panics
  claim every gas: Gas { total(places, gas) == total(old places, gas) }
  claim every at in 0..places.size { places[at].volume() == (old places)[at].volume() }
  claim every other in 0..places.size {
    other == first or other == second or places[other] == (old places)[other]
  }

  var both = copy places[first]
  both.add(places[second])
  places[second] = both.remove_exactly(places[second].volume())
  places[first] = both
}

// Takes out just this volume, which `remove` could miss by a nanoliter, and returns what it took.
fn Mix.remove_exactly(edit self, volume: Volume) -> Mix {
  proved require volume <= @volume()
  claim result.volume() == volume
  claim every gas: Gas { @amount(gas) + result.amount(gas) == old @amount(gas) }

  // Each gas is within two nanoliters of its share.
  spec whole = old @volume()
  claim every gas: Gas {
    (result.amount(gas) * whole - old @amount(gas) * volume).abs() <= 2 * whole
  }

  oxygen = part_of(volume, @oxygen, @volume())
  carbon_dioxide = part_of(volume - oxygen, @carbon_dioxide, @carbon_dioxide + @nitrogen)
  part = Mix { oxygen, carbon_dioxide, nitrogen: volume - oxygen - carbon_dioxide }
  proof rounding_twice_stays_close(self, part)

  @oxygen -= part.oxygen
  @carbon_dioxide -= part.carbon_dioxide
  @nitrogen -= part.nitrogen
  part
}

// How much of a gas is in this volume of a mix, if there's `amount` of it in the `whole`.
fn part_of(volume: Volume, amount: Amount, whole: Volume) -> Amount {
  proved require volume <= whole and amount <= whole
  claim is_rounded_down(result, volume * amount, whole)
  claim result <= amount and 0 <= volume - result <= whole - amount

  if whole == 0 { 0 } else { Int(i128(volume) * i128(amount) / i128(whole)) }
}

spec fn is_rounded_down(part: Int, numerator: Int, denominator: Int) -> Bool {
  0 <= numerator - part * denominator <= denominator
}

// The oxygen is a share of the whole mix, and the carbon dioxide is a share of the rest.
proof fn rounding_twice_stays_close(mix: Mix, part: Mix) {
  spec whole = mix.volume()
  spec rest = mix.carbon_dioxide + mix.nitrogen
  spec left = part.volume() - part.oxygen

  require part.carbon_dioxide <= mix.carbon_dioxide and part.nitrogen <= mix.nitrogen
  require is_rounded_down(part.oxygen, part.volume() * mix.oxygen, whole)
  require is_rounded_down(part.carbon_dioxide, left * mix.carbon_dioxide, rest)

  claim every gas: Gas {
    (part.amount(gas) * whole - mix.amount(gas) * part.volume()).abs() <= 2 * whole
  }

  spec first = part.volume() * mix.oxygen - part.oxygen * whole
  spec second = left * mix.carbon_dioxide - part.carbon_dioxide * rest
  spec error = part.carbon_dioxide * whole - mix.carbon_dioxide * part.volume()
  prove error * rest == first * mix.carbon_dioxide - second * whole
  prove 0 <= second * whole <= whole * rest
  prove -whole <= error <= whole

  // The nitrogen makes up the volume, so it has both of their errors.
  prove part.nitrogen * whole - mix.nitrogen * part.volume() == first - error
}

// All the gas in these places, added together.
pub fn pooled(places: [Mix]) -> Mix {
  proved require can_pool(places)
  claim never panics
  claim every gas: Gas { result.amount(gas) == total(places, gas) }

  var pool = Mix {}
  pool.add_all(places)
  pool
}
