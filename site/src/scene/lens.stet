// A close-up of one sac. Its stalk comes in from the top, and its blood runs round it from left to
// right. Places inside a lens are measured from the sac's center, in units of the lens's radius.
import shading { Rgb, Rgba, Vec2, abs, cos, floor, fract, mix, rgb, sign, sin, smoothstep, vec2 }
import ../anatomy/chest { oval_distance, smooth_max }
import ../framing { lens_radius }
import ../probe { Crossing }
import ./paint { Stage, air_color, blood_color, hash, ivory, molecules, oxygen_glow, tissue_color }
import ./readings { Reading }
import ./sparks { Spark }

const vessel_radius: F32 = 0.115
const wall_width: F32 = 0.022
const red_cell_spacing: F32 = 0.19

// The vessel hugs the sac for this angle on each side of the bottom, and then bends away.
const hug: F32 = 2.05
const bend_radius: F32 = 0.4

pub data Lens { center: Vec2, sac: Reading, stalk: Reading, arriving_saturation: F32 }

fn Lens.sac_radius(self) -> F32 { 0.52 * max(@sac.swell, 0.1).pow(0.28) }

pub fn Lens.spark(self, crossing: Crossing) -> Spark {
  toward_blood = if crossing.is_into_blood { crossing.progress } else { 1 - crossing.progress }
  angle = crossing.side * hug * 0.85 + (crossing.progress - 0.5) * 0.2
  at = vec2(sin(angle), cos(angle)) * (@sac_radius() + mix(-0.17, 0.17, toward_blood))
  opacity = smoothstep(0.5, 0.35, abs(crossing.progress - 0.5))
  Spark(@center + at * lens_radius, 0.42, crossing.kind, opacity)
}

pub fn Lens.color_at(self, place: Vec2, stage: Stage) -> Rgba {
  at = (place - @center) / lens_radius
  behind = rgb(0.035, 0.008, 0.025) * (1.2 - at.length())
  inside = @with_sac(@with_vessel(behind, at, stage), at, stage)
  outside = (at.length() - 1) * lens_radius
  (ivory * 0.5).mix(inside, stage.cover(outside + 0.3)).with_alpha(stage.cover(outside))
}

fn Lens.with_sac(self, behind: Rgb, at: Vec2, stage: Stage) -> Rgb {
  in_stalk = min(0.13 - abs(at.x), -at.y)
  depth = smooth_max(@sac_radius() - at.length(), in_stalk, 0.12)
  walled = behind.mix(tissue_color * 0.8, stage.cover((-depth - wall_width) * lens_radius))
  walled.mix(@air_at(at, depth, stage), stage.cover(-depth * lens_radius))
}

fn Lens.air_at(self, at: Vec2, depth: F32, stage: Stage) -> Rgb {
  inlet = at + vec2(0, @sac_radius())
  is_stalk = smoothstep(0.05, -0.1, inlet.y)
  rim = smoothstep(0.25, -0.05, depth).powi(2)
  air = air_color(@sac.oxygen).mix(air_color(@stalk.oxygen), is_stalk) * (0.16 + rim * 0.6)
  plume =
    smoothstep(0.8, 0, (inlet * vec2(1.7, 1)).length()) * @sac.oxygen_inflow(@stalk, stage.draft)

  blur = stage.pixel / lens_radius * 6
  (in_sac, in_stalk) = (at / @sac_radius() * 5.5 + @center, at * 10 - vec2(0.5, @sac.intake * 40))
  roaming = molecules(in_sac, @sac.oxygen, @sac.carbon_dioxide, stage.time, blur)
  passing = molecules(in_stalk, @stalk.oxygen, @stalk.carbon_dioxide, stage.time, blur)
  dotted = air
    .mix(oxygen_glow * 0.6, plume * 0.7)
    .mix(roaming.rgb(), roaming.a * smoothstep(0.02, 0.12, @sac_radius() - at.length()))
    .mix(passing.rgb(), passing.a * is_stalk)

  // At full strength, the mark would hide the molecules.
  stage.marked(dotted, min(mix(@sac.sac_mark(), @stalk.fresh, is_stalk), 0.55))
}

// On their way round, the red cells go from the color of the blood that arrives to the sac's own.
fn Lens.with_vessel(self, behind: Rgb, at: Vec2, stage: Stage) -> Rgb {
  spot = @on_vessel(at)
  color = blood_color(mix(@arriving_saturation, @sac.saturation, smoothstep(-1.4, 0.9, spot.x)))
  plasma = color * (0.12 + smoothstep(0.6, 1, abs(spot.y) / vessel_radius) * 0.3)

  flowed = spot.x / red_cell_spacing - stage.blood_travel * 3 - sin(stage.heartbeat()) * 0.2
  lot = hash(vec2(floor(flowed), 7))
  tilt = (lot - 0.5) * 1.2 + sin(spot.x * 2 + lot * 9) * 0.3
  from_cell = vec2((fract(flowed) - 0.5) * red_cell_spacing, spot.y).rotate(shading.direction(tilt))
  outside_cell = oval_distance(from_cell, vec2(0.055 + lot * 0.02, 0.088))
  rim = smoothstep(0.05, 0, abs(outside_cell + 0.018))

  filled = plasma.mix(color * (0.55 + rim * 0.6), stage.cover(outside_cell * lens_radius))
  behind.mix(filled, stage.cover((abs(spot.y) - vessel_radius) * lens_radius))
}

// How far a point is along the vessel from the bottom of the sac, and how far off its middle.
fn Lens.on_vessel(self, at: Vec2) -> Vec2 {
  ring = @sac_radius() + wall_width + vessel_radius
  angle = abs(at.x).atan2(at.y + 0.0001)
  if angle < hug { return vec2(sign(at.x) * angle * 0.7, at.length() - ring) }

  outward = vec2(sin(hug), cos(hug))
  from_bend = vec2(abs(at.x), at.y) - outward * (ring + bend_radius)
  turned = abs(from_bend.cross(outward)).atan2(-from_bend.dot(outward))
  vec2(sign(at.x) * (hug * 0.7 + turned * bend_radius), bend_radius - from_bend.length())
}
