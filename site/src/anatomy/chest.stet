// The shape of the chest at rest, and how a breath stretches it. The windpipe runs down x = 0, and
// the whole body is about 120 units high.
import shading { Vec2, abs, sqrt, vec2 }

pub const mouth = vec2(0, 11)
pub const windpipe_end = vec2(0, 37)
pub const heart = vec2(2.5, 67)

// The windpipe has faded away this far above the mouth.
pub const mouth_fade: F32 = 1.5

const lung_top: F32 = 19
const dome_top: F32 = 78

// How far the middle of the diaphragm drops in the deepest breath.
pub const diaphragm_travel: F32 = 11

// Where a lung's airway enters it. The side is -1.0 on the left of the picture and 1.0 on the
// right.
pub fn lung_root(side: F32) -> Vec2 { vec2(12 * side, 47) }

// The diaphragm has a dome under each lung, and dips a little under the heart.
pub fn diaphragm_y(x: F32) -> F32 { dome_top + 14 * ((sqrt(x * x + 36) - 15) / 33).powi(2) }

// Roughly how far a point is outside the lungs, which is negative inside them.
pub fn lung_distance(at: Vec2) -> F32 {
  under_ribs = oval_distance(vec2(abs(at.x) - 16, at.y - 82), vec2(33, 82 - lung_top))
  clear_of_heart = -oval_distance(at - heart, vec2(11, 15))
  clear_of_middle = smooth_max(4.6 - abs(at.x), clear_of_heart, 5)
  smooth_max(smooth_max(under_ribs, clear_of_middle, 7), at.y - diaphragm_y(at.x), 3)
}

// Roughly how far a point is outside an oval around the origin.
pub fn oval_distance(at: Vec2, radii: Vec2) -> F32 {
  scaled = max((at / radii).length(), 0.01)
  scaled * (scaled - 1) / max((at / (radii * radii)).length(), 0.0001)
}

// The greater of two distances, which is where two shapes overlap, with the corner rounded off.
pub fn smooth_max(a: F32, b: F32, rounding: F32) -> F32 {
  max(a, b) + max(rounding - abs(a - b), 0).powi(2) / (4 * rounding)
}

// Where a point of the resting chest is during a breath. `fullness` runs from 0.0 to 1.0.
pub fn stretched(at: Vec2, fullness: F32) -> Vec2 {
  vec2(at.x * widening(fullness), at.y + max(at.y - lung_top, 0) * (lengthening(fullness) - 1))
}

// The reverse of `stretched`.
pub fn at_rest(at: Vec2, fullness: F32) -> Vec2 {
  vec2(at.x / widening(fullness), at.y + max(at.y - lung_top, 0) * (1 / lengthening(fullness) - 1))
}

fn widening(fullness: F32) -> F32 { 1 + 0.08 * fullness }
fn lengthening(fullness: F32) -> F32 { 1 + diaphragm_travel / (dome_top - lung_top) * fullness }
