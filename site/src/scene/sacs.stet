// The sacs, each a bubble of air in a ring of blood.
import gpu
import graphics { RenderPass }
import shading { Quad, Rgb, Rgba, Vec2, mix, saturate, sin, smoothstep, sqrt, vec2, white }
import ../anatomy/branching { Shape, sac_spacing }
import ./paint { Stage, air_color, blood_color, hash, molecules, oxygen_glow }
import ./readings { Reading }

// The air reaches this far from a sac's center, where its blood reaches 1.0.
const wall: F32 = 0.76

// `inlet` points toward the sac's stalk, and `lot` is a random number that sets it apart.
pub data Sac { at: Vec2, inlet: Vec2, lot: F32, cell: u32, parent: u32 }

pub fn Sac.new(shape: Shape, cell: Size) -> Sac {
  inlet = (shape.from - shape.to).normalize_or_zero()
  Sac { at: shape.to, inlet, lot: hash(shape.to * 50), cell: u32(cell), parent: shape.parent }
}

pub fn draw(
  edit pass: RenderPass,
  stage: Stage,
  sacs: gpu.Buffer<Sac>,
  cells: gpu.Buffer<Reading>,
) {
  pass.draw_quads(
    sacs,
    :alpha,
    sac => Quad.square(stage.place(sac.at), sac.radius(cells.items()[sac.cell]) + stage.pixel),
    (pixel, sac) => sac.color_at(
      pixel.position_2d(),
      stage,
      cells.items()[sac.cell],
      cells.items()[sac.parent],
    ),
  )
}

// Each sac's blood also fills the gaps around it, so that its color shows from afar.
pub fn draw_blood(
  edit pass: RenderPass,
  stage: Stage,
  sacs: gpu.Buffer<Sac>,
  cells: gpu.Buffer<Reading>,
) {
  pass.draw_quads(
    sacs,
    :alpha,
    sac => Quad.square(stage.place(sac.at), 1.6),
    (pixel, sac) => {
      nearness = smoothstep(0.5, 0.2, (pixel.uv - 0.5).length())
      stage.dimmed(blood_color(cells.items()[sac.cell].saturation) * 0.12).with_alpha(nearness)
    },
  )
}

fn Sac.radius(self, reading: Reading) -> F32 {
  sac_spacing * (0.44 + @lot * 0.08) * max(reading.swell, 0.1).pow(0.3)
}

fn Sac.color_at(self, at: Vec2, stage: Stage, reading: Reading, stalk: Reading) -> Rgba {
  radius = @radius(reading)
  local = (at - stage.place(@at)) / radius
  blood = stage.dimmed(@blood_at(local, stage, reading))
  air = @air_at(local, stage, reading, stalk)
  color = blood.mix(air, stage.cover((local.length() - wall) * radius))
  (color * (0.7 + @lot * 0.3)).with_alpha(stage.cover((local.length() - 1) * radius))
}

// The red cells circle the sac like beads on a string.
fn Sac.blood_at(self, local: Vec2, stage: Stage, reading: Reading) -> Rgb {
  bead = sin(local.y.atan2(local.x + 0.0001) * 11 - stage.blood_travel * 9 + @lot * 40)
  ridge = smoothstep(0.17, 0, (local.length() - 0.88).abs())
  blood_color(reading.saturation) * (0.25 + ridge * (0.5 + bead * 0.3))
}

fn Sac.air_at(self, local: Vec2, stage: Stage, reading: Reading, stalk: Reading) -> Rgb {
  dome = sqrt(saturate(1 - local.length_squared() / (wall * wall)))
  shine = smoothstep(0.3, 0, (local + vec2(0.25, 0.3)).length())

  // A sac lights up from its stalk while air that's rich in oxygen is arriving.
  plume = smoothstep(1.7, 0.2, (local - @inlet * 0.6).length())
  inflow = reading.oxygen_inflow(stalk, stage.draft) * plume
  air = air_color(mix(reading.oxygen, stalk.oxygen, inflow)).mix(oxygen_glow, inflow * inflow)
  lit = air * (0.2 + dome * 0.8 + inflow * 0.25) + white * (shine * 0.15)

  blur = stage.pixel / @radius(reading) * 2.2
  dots =
    molecules(local * 2.6 + @lot * 90, reading.oxygen, reading.carbon_dioxide, stage.time, blur)
  stage.marked(lit.mix(dots.rgb(), dots.a), reading.sac_mark() * (0.6 + dome * 0.4))
}
