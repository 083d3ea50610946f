// The colors and small helpers that all the shaders share. style.css has the same colors.
import shading { Camera2d, Rgb, Rgba, Vec2, floor, fract, rgb, sin, smoothstep, step, vec2 }
import ../anatomy/chest
import ../simulation { step_seconds }
import ../world { World }

pub const oxygen_color = rgb(0.04, 0.66, 1)
pub const carbon_dioxide_color = rgb(1, 0.45, 0.03)
pub const oxygen_glow = rgb(0.16, 0.9, 1.3)
pub const tissue_color = rgb(0.8, 0.4, 0.42)

// Only a breath's fresh air is this color, and only while it's shown.
const breath_color = rgb(1.25, 0.15, 1.05)

// Whatever a pupil can move or has put there is this color.
pub const ivory = rgb(0.95, 0.88, 0.78)

// What every shader needs to know of this frame. `pixel` is the size of one, in the scene's units.
// `fullness` runs from 0.0 to 1.0, and `draft` is the liters a second that are being breathed in.
// `blood_travel` counts seconds, but runs faster when the blood does.
pub data Stage {
  camera: Camera2d,
  pixel: F32,
  time: F32,
  fullness: F32,
  draft: F32,
  blood_travel: F32,
  shows_breath: Bool,
}

// The clocks start over every hour, since an F32 would grow too coarse to move things smoothly.
pub fn Stage.new(world: World, camera: Camera2d, pixels_high: Size, shows_breath: Bool) -> Stage {
  Stage {
    camera,
    pixel: camera.size.y / F32(pixels_high),
    time: F32(F64(world.simulation.steps) * step_seconds % 3600.0),
    fullness: world.fullness(),
    draft: F32(world.draft),
    blood_travel: F32(world.blood_travel % 3600.0),
    shows_breath,
  }
}

// Where a point of the resting chest is now.
pub fn Stage.place(self, at: Vec2) -> Vec2 { chest.stretched(at, @fullness) }

// The angle that the heart has reached in its cycle, which it goes round 66 times a minute at rest.
pub fn Stage.heartbeat(self) -> F32 { @blood_travel * 6.9 }

// How much of a pixel a shape covers, from the pixel's distance outside it.
pub fn Stage.cover(self, distance: F32) -> F32 { smoothstep(@pixel * 0.7, @pixel * -0.7, distance) }

// While a breath is shown, all else in the lungs is dimmed, so that it stands out from afar.
pub fn Stage.dimmed(self, color: Rgb) -> Rgb {
  color * (if @shows_breath { 0.12 } else { 1 })
}

// Paints air with the breath's color, at a strength from 0.0 to 1.0, if the breath is shown.
pub fn Stage.marked(self, air: Rgb, strength: F32) -> Rgb {
  @dimmed(air).mix(breath_color, if @shows_breath { strength } else { 0 })
}

// Air goes from oxygen's color to carbon dioxide's as it trades one for the other. It passes
// through green on the way, since a plain blend of the two is gray.
pub fn air_color(oxygen: F32) -> Rgb {
  stale = rgb(0.55, 0.13, 0.005).mix(carbon_dioxide_color * 0.9, smoothstep(0.01, 0.085, oxygen))
  turning = stale.mix(rgb(0.3, 0.6, 0.1), smoothstep(0.09, 0.112, oxygen))
  used = turning.mix(rgb(0.01, 0.44, 0.52), smoothstep(0.102, 0.118, oxygen))
  used.mix(oxygen_color, smoothstep(0.125, 0.2, oxygen))
}

// Blood is drawn as a textbook draws it: scarlet when it's full of oxygen, and violet when spent.
pub fn blood_color(saturation: F32) -> Rgb {
  spent = rgb(0.04, 0.03, 0.24).mix(rgb(0.15, 0.05, 0.42), smoothstep(0.3, 0.75, saturation))
  spent.mix(rgb(0.8, 0.025, 0.05), smoothstep(0.78, 0.995, saturation))
}

// A number from 0.0 to 1.0 that looks random, for each square of a grid.
pub fn hash(square: Vec2) -> F32 {
  spread = (square * vec2(0.1031, 0.1237)).map(fract)
  mixed = spread + spread.dot(vec2(spread.y, spread.x) + 33.33)
  fract((mixed.x + mixed.y) * mixed.x)
}

// Molecules that jiggle, one at most in each unit square. There are as many of each color as there
// is of its gas. `blur` is the size of a pixel in the same units.
pub fn molecules(at: Vec2, oxygen: F32, carbon_dioxide: F32, time: F32, blur: F32) -> Rgba {
  square = at.map(floor)
  lot = hash(square)
  jiggle = vec2(sin(time * (1 + lot) + lot * 91), sin(time * (2 - lot) + lot * 57)) * 0.25
  dot = smoothstep(0.17 + blur, 0.17 - blur, (at - square - 0.5 - jiggle).length())

  is_oxygen = step(lot, oxygen * 4)
  is_there = max(is_oxygen, step(1 - lot, carbon_dioxide * 4))
  color = (carbon_dioxide_color * 1.2).mix(oxygen_color * 1.2 + 0.3, is_oxygen)
  color.with_alpha(dot * is_there * smoothstep(0.3, 0.15, blur))
}
