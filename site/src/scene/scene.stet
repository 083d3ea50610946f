// Draws the whole picture, from back to front.
import browser
import gpu
import graphics { Frame, RenderPass, Texture }
import shading { transparent }
import ../anatomy/branching { Anatomy }
import ../framing { Framing }
import ../rules/blood { Blood }
import ../targets { Target }
import ../world { World }
import ./closeups
import ./glow
import ./handle { Handle }
import ./organs
import ./paint { Stage }
import ./pinches
import ./readings { Reading }
import ./sacs { Sac }
import ./sparks { Spark }
import ./torso
import ./tubes { Tube }
import ./vessels

// The shapes that stay on the GPU. They can be made again from the anatomy if it's lost.
pub type Scene {
  branches: gpu.Buffer<Tube>,
  twigs: gpu.Buffer<Tube>,
  sacs: gpu.Buffer<Sac>,
  vessels: List<vessels.Piece>,
}

pub fn Scene.new(anatomy: Anatomy) -> Scene {
  first = anatomy.first_sac
  bubbles = List.filled_by(
    anatomy.shapes.size - first,
    sac => Sac(anatomy.shapes[first + sac], first + sac),
  )

  laid = tubes.lay(anatomy)
  twig_count = laid.partition_point(tube => not anatomy.shapes[tube.cell].is_in_front())
  Scene {
    twigs: gpu.Buffer.of(laid[..twig_count]),
    branches: gpu.Buffer.of(laid[twig_count..]),
    sacs: gpu.Buffer.of(bubbles.sorted_by(sac => sac.lot)),
    vessels: vessels.lay(),
  }
}

pub fn Scene.draw(
  self,
  canvas: HTMLCanvasElement,
  world: World,
  target: Target,
  framing: Framing,
  shows_breath: Bool,
) {
  var frame = Frame.new(canvas)
  stage = Stage(world, framing.camera(), frame.height, shows_breath)
  cells = gpu.Buffer.of(readings.read_cells(world.simulation.person, world.anatomy))
  motes = world.motes.floating.map(mote => Spark(mote.at, 0.2, mote.kind, mote.opacity()))
  depths = tubes.render_depths(edit frame, stage, @branches)
  picture = frame.render_to_texture(frame.width, frame.height, transparent, (edit pass) => {
    pass.camera = stage.camera
    @draw_chest(edit pass, stage, world.simulation.person.blood)
    @draw_lungs(edit pass, stage, cells, depths)
    sparks.draw(edit pass, stage, motes)
    closeups.draw(edit pass, stage, world, framing)
    pinches.draw(edit pass, stage, world, target)
    handle.draw(edit pass, stage, Handle { at: world.handle(), is_lit: target is :diaphragm })
  })

  glow.finish(frame, picture)
}

fn Scene.draw_chest(self, edit pass: RenderPass, stage: Stage, stream: Blood) {
  pass.fill(pixel => torso.color_at(pixel.position_2d(), stage))
  organs.draw_body(edit pass, stage, stream)
  vessels.draw(edit pass, stage, @vessels, stream)
  organs.draw_heart(edit pass, stage, stream)
  pass.fill_with_alpha(:alpha, pixel => torso.diaphragm_at(pixel.position_2d(), stage))
}

fn Scene.draw_lungs(
  self,
  edit pass: RenderPass,
  stage: Stage,
  cells: gpu.Buffer<Reading>,
  depths: Texture,
) {
  sacs.draw_blood(edit pass, stage, @sacs, cells)
  tubes.draw_twigs(edit pass, stage, @twigs, cells)
  sacs.draw(edit pass, stage, @sacs, cells)
  tubes.draw(edit pass, stage, @branches, cells, depths)
}
