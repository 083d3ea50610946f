// The knob that hangs from the diaphragm. The knob shows how hard the diaphragm is pulled, and the
// muscle shows how much air came in, so the cord between them stretches when a branch is pinched.
import gpu
import graphics { RenderPass }
import shading { Quad, Rgba, Vec2, abs, fract, rgb, smoothstep, vec2 }
import ../anatomy/chest
import ./paint { Stage, ivory }

pub data Handle { at: Vec2, is_lit: Bool }

pub fn draw(edit pass: RenderPass, stage: Stage, shown: Handle) {
  anchor = stage.place(vec2(0, chest.diaphragm_y(0) + 3))
  pass.draw_quads(
    gpu.Buffer.of([shown]),
    :alpha,
    knob => Quad.stroke(anchor, knob.at, 7),
    (pixel, knob) => knob.color_at(pixel.position_2d(), anchor, stage),
  )
}

fn Handle.color_at(self, at: Vec2, anchor: Vec2, stage: Stage) -> Rgba {
  local = at - @at
  radius: F32 = if @is_lit { 3.6 } else { 3.1 }
  knob = stage.cover(local.length() - radius)
  cord = stage.cover(max(abs(at.x) - 0.3, max(anchor.y - at.y, local.y)))
  stud = stage.cover((at - anchor).length() - 0.8)
  arrow =
    stage.cover(max(abs(local.y - 1 + abs(local.x)) - 0.45, abs(local.x) - local.y - 2.3) * 0.7)

  // A ripple spreads from it, to invite a pull.
  age = fract(stage.time / 2)
  ripple = smoothstep(0.3, 0, abs(local.length() - radius - age * 3)) * (1 - age).powi(2) * 0.4

  color = (ivory * (0.85 - local.y * 0.05 * knob)).mix(rgb(0.3, 0.03, 0.04), arrow)
  color.with_alpha(max(max(knob, ripple), max(cord, stud)))
}
