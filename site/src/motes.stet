// Molecules in the room, which are drawn into the windpipe and puffed out of it. They only show the
// flow, and take no part in the count.
import math { tau }
import shading { Vec2, direction, noise, random, smoothstep, vec2 }
import ./anatomy/chest { mouth }
import ./rules/gas { Gas, Mix }

const lifetime: F32 = 5
const drifting_count = 130
const puffed_per_liter: F32 = 330

pub data Mote { at: Vec2, velocity: Vec2 = Vec2.zero(), kind: Gas = :oxygen, age: F32 = 0 }

pub fn Mote.opacity(self) -> F32 { smoothstep(0, 0.2, @age) * smoothstep(lifetime, 1.5, @age) }

// `owed` is the fraction of a mote that has been breathed out, but not yet shown.
pub type Motes { pub readonly floating: List<Mote> = [], owed: F32 = 0, seed: Int = 0 }

pub fn Motes.new() -> Motes {
  var motes = Motes {}
  for k in 0..drifting_count { motes.add_drifting(age: lifetime * F32(k) / drifting_count) }
  motes
}

// `draft` is the liters a second that are going in, and `breath` is the air at the windpipe's top.
pub fn Motes.step(edit self, seconds: F32, draft: F32, breath: Mix) {
  for edit mote in @floating { mote.drift(seconds, max(draft, 0)) }
  @floating.retain(mote => mote.age < lifetime and (draft <= 0 or (mote.at - mouth).length() > 2))
  if @floating.size < drifting_count { @add_drifting() }

  @owed += max(-draft, 0) * seconds * puffed_per_liter
  while @owed >= 1 {
    @owed -= 1
    @puff(breath)
  }
}

fn Mote.drift(edit self, seconds: F32, suction: F32) {
  to_mouth = mouth - @at
  pull = to_mouth.normalize_or_zero() * min(suction * 300 / (to_mouth.length() + 1), 90)
  eddy = direction(noise(@at * 0.12 + @age * 0.2) * 2 * tau) * 1.5
  @velocity -= @velocity * vec2(0.9, 2.2) * seconds
  @at += (@velocity + pull + eddy) * seconds
  @age += seconds
}

fn Motes.add_drifting(edit self, age: F32 = 0) {
  across = @roll() + @roll() - 1
  at = vec2(across * 55, @roll() * (mouth.y + across.abs() * 8))
  @floating.push(Mote { at, age })
}

fn Motes.puff(edit self, breath: Mix) {
  across = @roll() * 2 - 1
  is_oxygen = @roll() * F32(breath.oxygen + breath.carbon_dioxide) < F32(breath.oxygen)
  velocity = vec2(across * 0.9, -1) * (8 + @roll() * 16)
  kind: Gas = if is_oxygen { :oxygen } else { :carbon_dioxide }
  @floating.push(Mote { at: mouth + vec2(across * 1.8, 0), velocity, kind, age: 0.1 })
}

fn Motes.roll(edit self) -> F32 {
  @seed = @seed +% 1
  random(@seed)
}
