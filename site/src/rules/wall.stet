// The wall between a sac's air and the blood that's wrapped around it.
//
// A liter of blood and a liter of air hold gas differently, so their counts can't be compared.
// "Less" means a lower level, which a textbook calls partial pressure. Air's level is the gas's
// share of it, in parts per million, and blood's is the level of the air that it would balance.
import ./gas { Amount, Gas, Mix, Volume, max_amount, milliliter }
import ./pressure

// The oxygen in one sac's blood when its hemoglobin is full.
pub const full_load = 6400

// With more of a gas than this in one place, working out its level could overflow.
pub const max_measured = 9_000_000 * milliliter

// In a sac with less air than this, a nanoliter could move the air's level by more than it moves
// the blood's, and so tip the balance. It's about two fifths of a resting sac.
const least_air = 125_000

pub spec fn can_measure(air: Mix) -> Bool {
  air.oxygen <= max_measured and air.carbon_dioxide <= max_measured
}

pub fn level_in_air(air: Mix, gas: Gas) -> Int {
  claim result == pressure.in_air(air.amount(gas), air)

  air.amount(gas) * 1_000_000 / max(air.volume(), 1)
}

// Hemoglobin takes its first oxygen easily and its last with difficulty. These four lines follow
// its curve, and meet where it's 75%, 90% and 97% full.
pub fn oxygen_level(blood: Mix) -> Int {
  claim result == pressure.of_oxygen_in_blood(blood.oxygen)

  held = blood.oxygen
  max(max(12 * held, 28 * held - 76_800), max(94 * held - 456_960, 435 * held - 2_573_888))
}

pub fn carbon_dioxide_level(blood: Mix) -> Int {
  claim result == pressure.of_carbon_dioxide_in_blood(blood.carbon_dioxide)

  8 * blood.carbon_dioxide
}

// The most oxygen that blood can hold without passing this level.
fn oxygen_held_at(level: Size) -> Size {
  min(
    min(level / 12, (level + 76_800) / 28),
    min((level + 456_960) / 94, (level + 2_573_888) / 435),
  )
}

// The blood only gains if it has less than the air, and only loses if it has more. And the wall
// isn't sealed: a difference of a tenth of a percent of an atmosphere always moves some gas.
spec fn goes_toward_less(in_air: Int, in_blood: Int, gain: Int) -> Bool {
  if gain > 0 { return in_blood < in_air }
  if gain < 0 { return in_blood > in_air }
  -1000 < in_air - in_blood < 1000
}

// Whether blood could become `after`, beside this air, if each gas only crossed toward less.
spec fn is_downhill(air: Mix, blood: Mix, after: Mix) -> Bool {
  goes_toward_less(
    pressure.in_air(air.oxygen, air),
    pressure.of_oxygen_in_blood(blood.oxygen),
    after.oxygen - blood.oxygen,
  )
    and goes_toward_less(
      pressure.in_air(air.carbon_dioxide, air),
      pressure.of_carbon_dioxide_in_blood(blood.carbon_dioxide),
      after.carbon_dioxide - blood.carbon_dioxide,
    )
    and after.nitrogen == blood.nitrogen
}

// The side that gained a gas doesn't end with more of it than the other. In a sac that has shrunk,
// a single nanoliter may, since no less can cross.
spec fn is_short_of_balance(air: Mix, in_air: Int, in_blood: Int, gain: Int) -> Bool {
  if air.volume() < least_air and gain.abs() == 1 { return true }
  (gain <= 0 or in_blood <= in_air) and (gain >= 0 or in_blood >= in_air)
}

// Each gas is judged by itself, since one that leaves a sac makes the other a larger share of it.
spec fn does_not_overshoot(air: Mix, blood: Mix, air_after: Mix, blood_after: Mix) -> Bool {
  is_short_of_balance(
    air,
    pressure.in_air(air_after.oxygen, Mix { ..air, oxygen: air_after.oxygen }),
    pressure.of_oxygen_in_blood(blood_after.oxygen),
    blood_after.oxygen - blood.oxygen,
  )
    and is_short_of_balance(
      air,
      pressure.in_air(air_after.carbon_dioxide, Mix {
        ..air,
        carbon_dioxide: air_after.carbon_dioxide,
      }),
      pressure.of_carbon_dioxide_in_blood(blood_after.carbon_dioxide),
      blood_after.carbon_dioxide - blood.carbon_dioxide,
    )
}

// Whether the two sides have as much of each gas between them as they had.
spec fn is_a_trade(air: Mix, blood: Mix, air_after: Mix, blood_after: Mix) -> Bool {
  every gas: Gas {
    air_after.amount(gas) + blood_after.amount(gas) == air.amount(gas) + blood.amount(gas)
  }
}

// The wall's whole rule: what one side loses the other gains, and that's the side that had less.
// It goes no farther than a balance, or the last of it would cross toward the side with more.
pub spec fn allows(air: Mix, blood: Mix, air_after: Mix, blood_after: Mix) -> Bool {
  is_a_trade(air, blood, air_after, blood_after)
    and is_downhill(air, blood, blood_after)
    and does_not_overshoot(air, blood, air_after, blood_after)
}

// Takes the blood halfway to a balance with the air, or less far if the sac has shrunk.
pub fn exchange(edit air: Mix, edit blood: Mix) {
  proved require can_measure(air) and can_measure(blood)
  claim never panics
  claim allows(old air, old blood, air, blood)

  // However pressure is worked out, the room's air has to renew spent blood.
  claim if old air.oxygen * 5 > old air.volume() and old blood.oxygen < full_load * 9 / 10 {
    blood.oxygen > old blood.oxygen
  }

  claim if old air.carbon_dioxide * 100 < old air.volume() and old blood.carbon_dioxide > 7000 {
    blood.carbon_dioxide < old blood.carbon_dioxide
  }

  usual_oxygen = crossing(air.oxygen, blood.oxygen, oxygen_held_at(level_in_air(air, :oxygen)))
  usual_carbon_dioxide =
    crossing(air.carbon_dioxide, blood.carbon_dioxide, level_in_air(air, :carbon_dioxide) / 8)
  oxygen = eased(usual_oxygen, air.volume())
  carbon_dioxide = eased(usual_carbon_dioxide, air.volume())
  proof air_changes_gently(air.oxygen, air.volume(), oxygen, usual_oxygen)
  proof air_changes_gently(air.carbon_dioxide, air.volume(), carbon_dioxide, usual_carbon_dioxide)

  air.oxygen -= oxygen
  blood.oxygen += oxygen
  air.carbon_dioxide -= carbon_dioxide
  blood.carbon_dioxide += carbon_dioxide
}

// How much of a gas crosses into the blood, which is negative if it crosses out. The balance was
// rounded down, so gas that leaves aims one higher, or it could overshoot.
fn crossing(in_air: Amount, in_blood: Amount, balance: Size) -> Int {
  if in_blood > balance { return (balance + 1 - in_blood) / 2 }
  min((balance - in_blood) / 2, in_air)
}

// Less crosses in a sac that has shrunk, as one can if it's cleared and pinched again and again.
fn eased(usual: Int, volume: Volume) -> Int {
  proved require -max_amount <= usual <= max_amount
  claim usual == result == 0 or 0 < result <= usual or usual <= result < 0
  claim if volume >= least_air { result == usual }
  claim if volume >= least_air or result.abs() > 1 { is_gentle(result, usual, volume) }

  if volume >= least_air or usual == 0 { return usual }
  less = max(usual.abs() / least_air.ceil_div(max(volume, 1)), 1)
  if usual > 0 { less } else { -less }
}

// Whether a sac loses or gains no larger a share of its air than one of `least_air` usually would.
spec fn is_gentle(lost: Int, usual: Int, volume: Int) -> Bool {
  lost.abs() * least_air <= usual.abs() * max(volume, 1)
}

// For each nanoliter that would usually cross, the air's level moves by eight at most, and the
// blood's by no less.
proof fn air_changes_gently(amount: Int, volume: Int, lost: Int, usual: Int) {
  require lost <= amount and 0 <= amount <= volume

  spec before = amount * 1_000_000 / max(volume, 1)
  spec after = (amount - lost) * 1_000_000 / max(volume - lost, 1)
  claim if is_gentle(lost, usual, volume) and lost > 0 { before <= after + 8 * usual.abs() }
  claim if is_gentle(lost, usual, volume) and lost < 0 { after <= before + 8 * usual.abs() }
}
