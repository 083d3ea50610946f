// The tubes of the airway, which are drawn a cell at a time.
import gpu
import graphics { Frame, RenderPass, Texture }
import shading {
  Quad, Rgb, Rgba, Vec2, black, gray, mix, saturate, sin, smoothstep, transparent, vec2,
}
import ../anatomy/branching { Anatomy }
import ../anatomy/chest
import ./paint { Stage, air_color, molecules, tissue_color }
import ./readings { Reading }

// `path` is the length of tube between the room and `from`.
pub data Tube {
  from: Vec2,
  to: Vec2,
  from_radius: F32,
  to_radius: F32,
  path: F32,
  cell: u32,
  parent: u32,
}

// There's a tube for every cell but the room, and a sac's is its stalk. The wide ones come last, to
// be drawn on top.
pub fn lay(anatomy: Anatomy) -> List<Tube> {
  var tubes = List<Tube>(), path_ends: List<F32> = [0]
  for cell in 1..anatomy.shapes.size {
    shape = anatomy.shapes[cell]
    (path, radius) = (path_ends[shape.parent], shape.radius())
    path_ends.push(path + (shape.to - shape.from).length())

    // A stalk stops at its sac's wall.
    span = shape.to - shape.from
    length = if cell < anatomy.first_sac { span.length() } else { max(span.length() - 0.55, 0.01) }
    tubes.push(Tube {
      from: shape.from,
      to: shape.from + span.normalize_or_zero() * length,
      from_radius: anatomy.start_radius(cell),
      to_radius: radius,
      path,
      cell: u32(cell),
      parent: shape.parent,
    })
  }

  tubes.sorted_by(tube => tube.to_radius)
}

// How deep inside the airway each pixel is, from 0.0 at the edge to 1.0 in the middle of a tube.
// Keeping the greatest depth joins the cells, so that no wall is drawn across a fork.
pub fn render_depths(edit frame: Frame, stage: Stage, tubes: gpu.Buffer<Tube>) -> Texture {
  frame.render_to_texture(frame.width, frame.height, transparent, format: :r8, (edit pass) => {
    pass.camera = stage.camera
    pass.draw_quads(
      tubes,
      :max,
      tube => tube.quad(stage),
      (pixel, tube) => {
        spot = tube.locate(pixel.position_2d(), stage)
        gray(saturate(-spot.outside / spot.radius)).opaque()
      },
    )
  })
}

pub fn draw(
  edit pass: RenderPass,
  stage: Stage,
  tubes: gpu.Buffer<Tube>,
  cells: gpu.Buffer<Reading>,
  depths: Texture,
) {
  draw_shadows(edit pass, stage, tubes)
  pass.draw_quads(
    tubes,
    :alpha,
    tube => tube.quad(stage),
    (pixel, tube) => {
      spot = tube.locate(pixel.position_2d(), stage)
      depth = depths.load(pixel.column(), pixel.row()).r
      air = tube.air_at(spot, depth, stage, cells.items()[tube.cell], cells.items()[tube.parent])
      is_air = stage.cover((0.2 - depth) * spot.radius)
      wall = air.mix(
        stage.dimmed(tube.wall_at(spot, depth)),
        smoothstep(0.5, 2.5, spot.radius / stage.pixel),
      )
      wall.mix(air, is_air).with_alpha(stage.cover(spot.outside) * tube.past_mouth(spot))
    },
  )
}

// A twig is too thin to show its wall or its molecules.
pub fn draw_twigs(
  edit pass: RenderPass,
  stage: Stage,
  twigs: gpu.Buffer<Tube>,
  cells: gpu.Buffer<Reading>,
) {
  pass.draw_quads(
    twigs,
    :alpha,
    twig => twig.quad(stage),
    (pixel, twig) => {
      spot = twig.locate(pixel.position_2d(), stage)
      reading = cells.items()[twig.cell]
      stage.marked(air_color(reading.oxygen) * 0.6, reading.fresh * 0.6)
        .with_alpha(stage.cover(spot.outside))
    },
  )
}

// A soft shadow lifts the tubes off the sacs behind them.
fn draw_shadows(edit pass: RenderPass, stage: Stage, tubes: gpu.Buffer<Tube>) {
  pass.draw_quads(
    tubes,
    :alpha,
    tube => Quad.stroke(stage.place(tube.from), stage.place(tube.to), tube.from_radius * 1.7 + 0.3),
    (pixel, tube) => {
      spot = tube.locate(pixel.position_2d(), stage)
      strength = saturate(spot.radius * 3 - 0.25) * tube.past_mouth(spot) * 0.8
      black.with_alpha(smoothstep(spot.radius * 0.7 + 0.3, 0, spot.outside) * strength)
    },
  )
}

pub fn Tube.quad(self, stage: Stage) -> Quad {
  Quad.stroke(stage.place(@from), stage.place(@to), @from_radius + stage.pixel)
}

// A point as a tube sees it. `progress` runs from 0.0 to 1.0 through the cell.
pub data Spot { along: F32, across: F32, progress: F32, radius: F32, outside: F32 }

pub fn Tube.locate(self, at: Vec2, stage: Stage) -> Spot {
  (from, to) = (stage.place(@from), stage.place(@to))
  heading = (to - from).normalize_or_zero()
  along = (at - from).dot(heading)
  progress = saturate(along / max((to - from).length(), 0.001))
  radius = mix(@from_radius, @to_radius, progress)
  outside = (at - from.mix(to, progress)).length() - radius
  Spot { along, across: (at - from).cross(heading), progress, radius, outside }
}

// The windpipe's first cell has no cap, but fades away into the room.
fn Tube.past_mouth(self, spot: Spot) -> F32 { smoothstep(-chest.mouth_fade, 1, @path + spot.along) }

// Rings of cartilage hold the wide tubes open.
fn Tube.wall_at(self, spot: Spot, depth: F32) -> Rgb {
  ring = smoothstep(-0.4, 0.4, sin((@path + spot.along) * 4)) * smoothstep(0.7, 1.6, spot.radius)
  (tissue_color + gray(ring * 0.3)) * (0.4 + smoothstep(0, 0.15, depth) * 0.5)
}

fn Tube.air_at(self, spot: Spot, depth: F32, stage: Stage, here: Reading, before: Reading) -> Rgb {
  entered = smoothstep(0, 0.4, spot.progress)
  oxygen = mix(before.oxygen, here.oxygen, entered)
  carbon_dioxide = mix(before.carbon_dioxide, here.carbon_dioxide, entered)
  air = air_color(oxygen) * mix(0.85, 0.3, smoothstep(0.2, 0.8, depth) * saturate(spot.radius))

  // The molecules move with the air, though more slowly, or they'd be a blur.
  drifted = vec2(@path + spot.along - here.intake * 70, spot.across)
  dots = molecules(drifted * 0.95, oxygen, carbon_dioxide, stage.time, stage.pixel * 0.6)
  dotted = air.mix(dots.rgb(), dots.a * smoothstep(0.4, 0.7, spot.radius))
  stage.marked(dotted, mix(before.fresh, here.fresh, entered))
    * (if here.is_cut_off { 0.3 } else { 1 })
}
