// A pinch is two fingertips that meet in the middle of a tube.
import gpu
import graphics { RenderPass }
import shading { Quad, Rgba, Vec2, black, saturate, smoothstep, sqrt }
import ../anatomy/branching { Shape }
import ../outlines { finger_radius, outside_fingers }
import ../targets { Target }
import ../world { World }
import ./paint { Stage, ivory }

// `closed` is 1.0, or 0.0 if the fingers only hover beside the tube to show where a tap would
// pinch.
data Pinch { shape: Shape, closed: F32 }

pub fn draw(edit pass: RenderPass, stage: Stage, world: World, target: Target) {
  var shown =
    world.pinched_cells().map(cell => Pinch { shape: world.anatomy.shapes[cell], closed: 1 })
  if target is :tube(cell) and not world.simulation.person.airway.is_pinched[cell] {
    shown.push(Pinch { shape: world.anatomy.shapes[cell], closed: 0 })
  }

  pass.draw_quads(
    gpu.Buffer.of(shown),
    :alpha,
    pinch => Quad.square(stage.place(pinch.shape.middle()), finger_radius(pinch.shape) * 5),
    (pixel, pinch) => pinch.color_at(pixel.position_2d(), stage),
  )
}

fn Pinch.color_at(self, at: Vec2, stage: Stage) -> Rgba {
  local = at - stage.place(@shape.middle())
  radius = finger_radius(@shape)
  outside = outside_fingers(@shape, local, apart: @shape.radius() * (1 - @closed))

  finger = ivory * (0.35 + sqrt(saturate(-outside / radius)) * 0.65)
  shadow = smoothstep(radius * 0.7, 0, outside) * 0.9 * @closed
  black.mix(finger, stage.cover(outside))
    .with_alpha(max(stage.cover(outside) * (0.5 + @closed / 2), shadow))
}
