// The heart, and the patch of cells that stands for the rest of the body.
import gpu
import graphics { RenderPass }
import shading { Quad, Rgba, Vec2, abs, floor, rgb, saturate, sin, smoothstep, sqrt, vec2, white }
import ../anatomy/chest { oval_distance, smooth_max }
import ../rules/blood { Blood, in_body, vessel_count }
import ./paint { Stage, blood_color, hash, molecules }

// Each side has the saturation of the blood that it's pumping.
data Heart { to_lungs: F32, to_body: F32 }

pub fn draw_heart(edit pass: RenderPass, stage: Stage, stream: Blood) {
  center = stage.place(chest.heart)
  size = 1 - saturate(sin(stage.heartbeat() + 1.5)).powi(3) * 0.06
  pass.draw_quads(
    gpu.Buffer.of([
      Heart {
        to_lungs: F32(stream.saturation(vessel_count - 2)),
        to_body: F32(stream.saturation(1)),
      },
    ]),
    :alpha,
    _ => Quad.square(center, 12),
    (pixel, heart) => heart.color_at((pixel.position_2d() - center) / size, stage),
  )
}

// It's two round chambers and a tip, melted together.
fn Heart.color_at(self, at: Vec2, stage: Stage) -> Rgba {
  chambers =
    smooth_max(5.4 - (at - vec2(-2.6, -1.4)).length(), 4.6 - (at - vec2(3, -3)).length(), 1.5)
  inside = smooth_max(chambers, 4.6 - (at - vec2(3, 4)).length(), 5)
  past_wall = at.x - 0.6 - at.y * 0.2 + sin(at.y * 0.4) * 0.7

  color = blood_color(@to_lungs).mix(blood_color(@to_body), smoothstep(-0.2, 0.2, past_wall))
  bulge = sqrt(saturate(inside / 4)) * (0.35 + smoothstep(0, 1.6, abs(past_wall)) * 0.65)
  fibers = 1 + sin((at - vec2(7, 10)).length() * 5) * 0.05
  shine = smoothstep(2.6, 0, min((at - vec2(-4, -3.5)).length(), (at - vec2(3, -5)).length()))
  (color * (0.15 + bulge * fibers * 0.75) + white * (shine * 0.07)).with_alpha(stage.cover(-inside))
}

// The tissue has the same levels as the blood that has just passed through it.
data Tissue { saturation: F32, carbon_dioxide: F32 }

const body_center = vec2(0, 111)
const body_radii = vec2(29, 7.2)

pub fn draw_body(edit pass: RenderPass, stage: Stage, stream: Blood) {
  shown = Tissue {
    saturation: F32(stream.saturation(in_body)),
    carbon_dioxide: F32(stream.carbon_dioxide_share(in_body)),
  }

  pass.draw_quads(
    gpu.Buffer.of([shown]),
    :alpha,
    _ => Quad.rectangle(body_center, body_radii * 2 + 1, 0),
    (pixel, tissue) => tissue.color_at(pixel.position_2d() - body_center, stage),
  )
}

// Each cell flickers as it burns its oxygen, and goes dull when there's little to burn.
fn Tissue.color_at(self, at: Vec2, stage: Stage) -> Rgba {
  (nucleus, to_edge) = nearest_cell(at / 2.8)
  flicker = 0.8 + sin(stage.blood_travel * 3 + hash(nucleus * 9) * 40) * 0.2
  flesh =
    rgb(0.03, 0.03, 0.06).mix(rgb(0.42, 0.08, 0.17) * flicker, smoothstep(0.1, 0.75, @saturation))
  cell = flesh * (
    0.45 + smoothstep(0.3, 0.05, to_edge) * 0.55
      + smoothstep(0.16, 0.1, (at / 2.8 - nucleus).length()) * 0.5
  )

  dots = molecules(at * 0.8, @saturation * 0.07, @carbon_dioxide, stage.time, stage.pixel * 0.5)
  outside = smooth_max(oval_distance(at, body_radii), 0.08 - to_edge * 1.4, 0.5)
  cell.mix(dots.rgb(), dots.a).with_alpha(stage.cover(outside))
}

// Each unit square has a nucleus. This finds the nearest, and how much nearer it is than the next.
fn nearest_cell(at: Vec2) -> (Vec2, F32) {
  var nearest = at, least: F32 = 9, second: F32 = 9
  for row in -1..=1 {
    for column in -1..=1 {
      square = at.map(floor) + vec2(F32(column), F32(row))
      nucleus = square + vec2(hash(square), hash(square + 31)) * 0.7 + 0.15
      distance = (at - nucleus).length()
      second = min(second, max(distance, least))
      if distance < least { (nearest, least) = (nucleus, distance) }
    }
  }

  (nearest, second - least)
}
