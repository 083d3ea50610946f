// The great vessels, which run from the lungs to the heart, round the body and back.
import gpu
import graphics { RenderPass }
import shading { Quad, Rgba, Vec2, floor, mix, saturate, sin, smoothstep, sqrt, vec2 }
import ../rules/blood { Blood, in_body, vessel_count }
import ./paint { Stage, blood_color, hash }

const pieces_per_curve = 16

// `place` is how far round the blood's ring of vessels a piece is, and `path` is how far along its
// own curve.
pub data Piece { from: Vec2, to: Vec2, radius: F32, path: F32, place: F32 }

pub fn lay() -> List<Piece> {
  (last, body) = (F32(vessel_count - 1), F32(in_body))
  var pieces = List<Piece>()
  for strand in -1..=1 {
    y = 111 + F32(strand) * 5
    pieces += curve(
      [vec2(33, 111), vec2(22, y), vec2(-22, y), vec2(-33, 111)],
      0.55,
      body - 1,
      body,
    )
  }

  pieces
    + curve([vec2(-20, 64), vec2(-12, 58), vec2(-2, 56), vec2(6, 62)], 1.2, 0, 1)
    + curve([vec2(22, 64), vec2(17, 58), vec2(10, 57), vec2(6, 63)], 1.2, 0, 1)
    + curve([vec2(6, 70), vec2(7, 80), vec2(8, 94), vec2(24, 100)], 1.5, 2, 6)
    + curve([vec2(24, 100), vec2(36, 104.5), vec2(42, 111), vec2(32, 111)], 1.5, 6, body - 1)
    + curve([vec2(-32, 111), vec2(-42, 111), vec2(-36, 104.5), vec2(-24, 100)], 1.5, body, 13)
    + curve([vec2(-24, 100), vec2(-8, 94), vec2(-7, 80), vec2(-2, 69)], 1.5, 13, last - 2)
    + curve([vec2(0, 63), vec2(1, 52), vec2(-5, 47), vec2(-14, 53)], 1.4, last - 1, last)
    + curve([vec2(0, 63), vec2(-1, 52), vec2(5, 47), vec2(14, 53)], 1.4, last - 1, last)
}

// A cubic Bézier curve, in the direction that the blood flows.
fn curve(points: [Vec2; 4], radius: F32, first_place: F32, last_place: F32) -> List<Piece> {
  var pieces = List<Piece>(), from = points[0], path: F32 = 0
  for step in 1..=pieces_per_curve {
    t = F32(step) / pieces_per_curve
    middle = points[1].mix(points[2], t)
    to = points[0]
      .mix(points[1], t)
      .mix(middle, t)
      .mix(middle.mix(points[2].mix(points[3], t), t), t)
    pieces.push(Piece { from, to, radius, path, place: mix(first_place, last_place, t) })
    path += (to - from).length()
    from = to
  }

  pieces
}

pub fn draw(edit pass: RenderPass, stage: Stage, pieces: [Piece], stream: Blood) {
  pass.draw_quads(
    gpu.Buffer.of(pieces.map(piece => (piece, saturation_at(stream, piece.place)))),
    :alpha,
    ((piece, _)) => Quad.stroke(
      sway(piece.from, stage),
      sway(piece.to, stage),
      piece.radius + stage.pixel,
    ),
    (pixel, filled) => filled.0.color_at(pixel.position_2d(), filled.1, stage),
  )
}

fn saturation_at(stream: Blood, place: F32) -> F32 {
  vessel = place.to_int_clamped(0, vessel_count - 2)
  mix(F32(stream.saturation(vessel)), F32(stream.saturation(vessel + 1)), place - F32(vessel))
}

// A vessel moves with the chest at its top, and stays put where it meets the body.
fn sway(at: Vec2, stage: Stage) -> Vec2 { at.mix(stage.place(at), smoothstep(106, 70, at.y)) }

fn Piece.color_at(self, at: Vec2, saturation: F32, stage: Stage) -> Rgba {
  (from, to) = (sway(@from, stage), sway(@to, stage))
  heading = (to - from).normalize_or_zero()
  progress = (at - from).dot(heading) / (to - from).length()
  across = (at - from).cross(heading)
  outside = (at - from.mix(to, saturate(progress))).length() - @radius

  // The red cells surge forward with each heartbeat.
  flowed = stage.blood_travel * 9 + sin(stage.heartbeat()) * 0.9
  grid = vec2(@path + progress * (@to - @from).length() - flowed, across + 0.5)
  lot = hash(grid.map(floor))
  red_cell =
    smoothstep(0.42, 0.25, (grid - grid.map(floor) - vec2(0.35 + lot * 0.3, 0.5)).length()) * lot

  roundness = sqrt(saturate(1 - (across / @radius).powi(2)))
  (blood_color(saturation) * (0.15 + roundness * (0.5 + red_cell * 0.8))).with_alpha(
    stage.cover(outside)
  )
}
