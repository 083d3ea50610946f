// The simulation, and where its parts are. It has nothing on the GPU, so it outlives a lost one.
import shading { Camera2d }
import ./anatomy/branching { Anatomy }
import ./diaphragm { max_depth }
import ./rules/airway { sac_volume }
import ./rules/gas { milliliter }
import ./scene/paint { Stage }
import ./simulation { Simulation, step_seconds }

// `inhaled` is the milliliters that the sacs hold beyond their resting volume, and `draft` is how
// fast that's rising, in liters a second.
pub type World {
  pub readonly anatomy: Anatomy,
  pub simulation: Simulation,
  pub readonly inhaled: F64 = 0.0,
  draft: F64 = 0.0,
  blood_travel: F64 = 0.0,
}

pub fn World.new() -> World {
  anatomy = Anatomy()
  World { simulation: Simulation(anatomy.tree()), anatomy }
}

pub fn World.step(edit self) {
  @simulation.step()
  extra = @simulation.person.airway.sacs().sum(sac => sac.volume() - sac_volume)
  inhaled = F64(extra) / F64(milliliter)
  @draft += ((inhaled - @inhaled) / 1000.0 / step_seconds - @draft) * 0.25
  @inhaled = inhaled
  @blood_travel += step_seconds * 3.0 / F64(@simulation.activity.steps_per_flow)
}

pub fn World.stage(self, camera: Camera2d, pixels_high: Size) -> Stage {
  Stage {
    camera,
    pixel: camera.size.y / F32(pixels_high),
    time: F32(F64(@simulation.steps) * step_seconds),
    fullness: F32(@inhaled) / max_depth,
    draft: F32(@draft),
    blood_travel: F32(@blood_travel),
  }
}
