// The outlines of a ring, its number and a pinch's fingers, which both the picture and a tap go by.
// They're in the scene's units, and each distance outside one is negative inside it.
import shading { Vec2, vec2 }
import ./anatomy/branching { Shape }
import ./framing { Framing }

// The radius runs to the middle of the ring's line.
pub const ring_radius: F32 = 2
pub const ring_half_width: F32 = 0.28

// A ring's inside counts as part of it.
pub fn outside_ring(ring: Vec2, at: Vec2) -> F32 {
  (at - ring).length() - ring_radius - ring_half_width
}

// On a tall canvas, a ring's number hangs from this far under its middle.
pub const number_drop = vec2(0, ring_radius + 0.5)

// A number's middle and its radius, which takes in a dark rim of a pixel and a half.
pub fn number_disc(ring: Vec2, framing: Framing) -> (Vec2, F32) {
  radius = number_pixels(framing) / 2 * framing.pixel()
  (ring + number_drop + vec2(0, radius), radius + 1.5 * framing.pixel())
}

// How wide a number is inside its rim, as style.css has it.
fn number_pixels(framing: Framing) -> F32 {
  font_size = F32(min(framing.width, framing.height) * 0.018).clamp(10, 20)
  font_size * 1.3 * 1.35
}

pub fn outside_number(ring: Vec2, framing: Framing, at: Vec2) -> F32 {
  (middle, radius) = number_disc(ring, framing)
  (at - middle).length() - radius
}

// A pinch is two fingers, which lie across a cell and meet in its middle.
pub fn finger_radius(cell: Shape) -> F32 { 0.65 + cell.radius() * 0.5 }

// Each finger is drawn back by `apart`.
pub fn outside_fingers(cell: Shape, from_middle: Vec2, apart: F32 = 0) -> F32 {
  (heading, radius) = ((cell.to - cell.from).normalize_or_zero(), finger_radius(cell))
  from_tip = from_middle.cross(heading).abs() - apart
  vec2(from_middle.dot(heading), from_tip - from_tip.clamp(radius, radius * 2.2)).length() - radius
}
