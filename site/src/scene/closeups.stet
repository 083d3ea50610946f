// Each probe is drawn as a ring on its sac, with a line to the lens that shows that sac close up.
// On a tall canvas the lines would cross the chest, so labels.stet numbers them instead.
import gpu
import graphics { RenderPass }
import shading { Quad, Rgba, Vec2, abs, black, smoothstep }
import ../framing { Framing, lens_radius }
import ../outlines { ring_half_width, ring_radius }
import ../rules/blood { vessel_count }
import ../world { World }
import ./lens { Lens }
import ./paint { Stage, ivory }
import ./readings { read_cell }
import ./sparks { Spark }

data Leader { ring: Vec2, lens: Vec2, line_opacity: F32 }

pub fn draw(edit pass: RenderPass, stage: Stage, world: World, framing: Framing) {
  person = world.simulation.person
  line_opacity: F32 = if framing.is_wide() { 0.4 } else { 0 }
  var leaders = List<Leader>(), lenses = List<Lens>(), crossing = List<Spark>()
  for index, probe in world.probes {
    closeup = Lens {
      center: framing.lens_center(index),
      sac: read_cell(person, probe.cell),
      stalk: read_cell(person, world.anatomy.shapes[probe.cell].parent),
      arriving_saturation: F32(person.blood.saturation(vessel_count - 1)),
    }

    leaders.push(Leader { ring: world.ring(index), lens: closeup.center, line_opacity })
    crossing += probe.crossings.map(molecule => closeup.spark(molecule))
    lenses.push(closeup)
  }

  pass.draw_quads(
    gpu.Buffer.of(leaders),
    :alpha,
    leader => Quad.stroke(leader.ring, leader.lens, ring_radius + 1.5),
    (pixel, leader) => leader.color_at(pixel.position_2d(), stage),
  )
  pass.draw_quads(
    gpu.Buffer.of(lenses),
    :alpha,
    closeup => Quad.square(closeup.center, lens_radius + 1),
    (pixel, closeup) => closeup.color_at(pixel.position_2d(), stage),
  )
  sparks.draw(edit pass, stage, crossing)
}

fn Leader.color_at(self, at: Vec2, stage: Stage) -> Rgba {
  (local, heading) = (at - @ring, (@lens - @ring).normalize_or_zero())
  off_ring = abs(local.length() - ring_radius) - ring_half_width
  off_line = max(abs(local.cross(heading)) - stage.pixel / 2, ring_radius - local.dot(heading))
  ink = max(stage.cover(off_ring), stage.cover(off_line) * @line_opacity)
  cover = max(ink, smoothstep(0.9, 0, off_ring) * 0.9)
  black.mix(ivory, ink / max(cover, 0.001)).with_alpha(cover)
}
