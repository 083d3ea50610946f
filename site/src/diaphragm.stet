// The diaphragm, which follows a rhythm unless a hand is pulling it. Its volumes are in
// milliliters.
import math { tau }

pub const max_depth = 1500

pub type Rate = Int where 0 <= it <= 60
pub type Depth = Int where 0 <= it <= max_depth

// `rate` is in breaths a minute.
pub data Rhythm { rate: Rate, depth: Depth }

pub fn Rhythm.liters_a_minute(self) -> F64 { F64(@rate * @depth) / 1000.0 }

// How fast the air moves halfway through breathing in, in milliliters a second.
fn Rhythm.peak_flow(self) -> F64 { F64(@rate * @depth) / 60.0 * tau / 2.0 }

// The first three move the same eight liters a minute, so only the size of a breath sets them
// apart.
pub table Pattern | label: Str       | rhythm: Rhythm {
  calm            | "Calm"           | Rhythm { rate: 16, depth: 500 }
  shallow         | "Quick, shallow" | Rhythm { rate: 40, depth: 200 }
  deep            | "Slow, deep"     | Rhythm { rate: 8, depth: 1000 }
  held            | "Hold"           | Rhythm { rate: 0, depth: 500 }
}

// No breath can be faster than this many milliliters a second, unless the rhythm needs more.
const max_flow = 3200.0

// After a hand lets go, the rhythm waits this many seconds in case the hand takes another breath.
const wait_for_hand = 3.0

// `phase` runs from 0.0 to 1.0 through a breath, which is fullest halfway.
type Driver = rhythm(phase: F64) | hand(pull: F64) | resting(seconds_left: F64)

// `pull` is the air that it would have drawn in if no branch were pinched.
pub type Diaphragm { pub readonly pull: F64 = 0.0, driver: Driver = :rhythm(0.0) }

pub fn Diaphragm.new() -> Diaphragm { Diaphragm {} }

pub fn Diaphragm.hold(edit self, pull: F64) { @driver = :hand(pull.clamp(0.0, F64(max_depth))) }

pub fn Diaphragm.let_go(edit self) {
  if @is_held() { @driver = :resting(wait_for_hand) }
}

pub fn Diaphragm.is_held(self) -> Bool { @driver is :hand(_) }

pub fn Diaphragm.follows_rhythm(self) -> Bool { @driver is :rhythm(_) }

pub fn Diaphragm.step(edit self, rhythm: Rhythm, seconds: F64) {
  @driver = match @driver {
    :rhythm(phase) => :rhythm((phase + F64(rhythm.rate) / 60.0 * seconds) % 1.0)
    :hand(pull) => :hand(pull)
    :resting(left) => if left > seconds { :resting(left - seconds) } else { :rhythm(0.0) }
  }

  goal = match @driver {
    :rhythm(_) if rhythm.rate == 0 => @pull
    :rhythm(phase) => F64(rhythm.depth) * (1.0 - (phase * tau).cos()) / 2.0
    :hand(pull) => pull
    :resting(_) => 0.0
  }

  // It follows a hand or a rhythm closely, and springs back gently when it's let go.
  eagerness = if @driver is :resting(_) { 2.5 } else { 30.0 }
  limit = max(max_flow, rhythm.peak_flow())
  @pull += ((goal - @pull) * eagerness).clamp(-limit, limit) * seconds
}
