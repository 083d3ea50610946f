// What's behind the lungs: the dark room, a glassy chest with its ribs, and the diaphragm.
import shading {
  Rgb, Rgba, Vec2, abs, exp, modulo, noise, rgb, saturate, sin, smoothstep, sqrt, vec2,
}
import ../anatomy/chest { oval_distance, smooth_max }
import ./paint { Stage, tissue_color }

const glass_color = rgb(0.16, 0.26, 0.55)
const bone_color = rgb(0.3, 0.36, 0.55)
const muscle_color = rgb(0.62, 0.1, 0.1)
const tendon_color = rgb(0.85, 0.5, 0.45)

pub fn color_at(at: Vec2, stage: Stage) -> Rgb {
  resting = chest.at_rest(at, stage.fullness)
  room = rgb(0.003, 0.005, 0.014) + rgb(0.004, 0.016, 0.04) * exp((at - chest.mouth).length() / -38)
  behind = room + skin(resting, stage) + ribs(resting, stage)
  with_lung_bed(behind, resting, stage)
}

// Roughly how far a point of the resting body is outside its neck, shoulders and waist.
fn skin_distance(at: Vec2) -> F32 {
  side = abs(at.x) - 54 + smoothstep(85, 135, at.y) * 12
  shoulder = 12 + abs(at.x) * 0.12 + (at.x / 54).powi(4) * 9 - at.y
  neck = abs(at.x) - 10
  -smooth_max(-smooth_max(side, shoulder, 22), -neck, 9)
}

fn skin(at: Vec2, stage: Stage) -> Rgb {
  outside = skin_distance(at)
  sheen = 0.025 + exp(min(outside, 0) / 2.5) * 0.1 + exp(min(outside, 0) * 4) * 0.3
  glass_color * (sheen * stage.cover(outside) * smoothstep(2, 16, at.y) * smoothstep(116, 84, at.y))
}

// The ribs sweep round from behind the lungs.
fn ribs(at: Vec2, stage: Stage) -> Rgb {
  cage = oval_distance(vec2(abs(at.x) - 16, at.y - 82), vec2(35.6, 65))
  from_rib = abs(modulo(at.y - (abs(at.x) / 50).powi(3) * 11, 7) - 3.5)
  outside = smooth_max(from_rib - 1.5, cage, 2)
  shown = smoothstep(10, 30, abs(at.x)) * smoothstep(0, -3, at.y - chest.diaphragm_y(at.x))
  bone_color * ((0.12 + exp(min(outside, 0) * 2) * 0.2) * stage.cover(outside) * shown)
}

fn with_lung_bed(behind: Rgb, at: Vec2, stage: Stage) -> Rgb {
  outside = chest.lung_distance(at) - 0.2
  bed = rgb(0.02, 0.003, 0.012) + tissue_color * (exp(min(outside, 0) * 5) * 0.3)
  behind.mix(bed, stage.cover(outside))
}

// It's a sheet of muscle with a pale tendon in the middle, and it thickens as it pulls.
pub fn diaphragm_at(place: Vec2, stage: Stage) -> Rgba {
  at = chest.at_rest(place, stage.fullness)
  half = (1.9 + stage.fullness * 0.3) * sqrt(saturate(1 - (at.x / 49.5).powi(4))) + 0.001
  below = at.y - chest.diaphragm_y(at.x) - 0.5 - half
  across = saturate(below / half / 2 + 0.5)

  fibers = 0.8 + sin(across * 30 + noise(vec2(at.x * 0.12, across * 4)) * 7) * 0.2
  flesh = muscle_color.mix(tendon_color, smoothstep(20, 2, abs(at.x)) * 0.6)
  lit = flesh * fibers * (0.25 + sin(across * 2.6 + 0.5) * 0.75)
  lit.with_alpha(stage.cover(abs(below) - half) * saturate(half * 4 - 0.01))
}
