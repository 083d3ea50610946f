// A probe watches one sac, and turns the gas that crosses its wall into molecules for a close-up.
import shading { Vec2, random }
import ./anatomy/branching { Anatomy }
import ./rules/gas { Gas, Mix }

// One molecule in a close-up stands for this many nanoliters.
const per_molecule = 170
const seconds_to_cross: F32 = 1.6

// `side` runs from -1.0 to 1.0 along the wall, and `progress` from 0.0 to 1.0 through it.
pub data Crossing { kind: Gas, is_into_blood: Bool, side: F32, progress: F32 = 0 }

// `unshown` has what has crossed of each gas, and doesn't yet make up a molecule.
pub type Probe {
  pub readonly cell: Size,
  pub readonly crossings: List<Crossing> = [],
  unshown: Map<Gas, Int> = Map(),
  seed: Int = 0,
}

// It watches the sac that's nearest to a place in the resting chest.
pub fn Probe.new(anatomy: Anatomy, at: Vec2) -> Probe {
  shapes = anatomy.shapes
  var cell = anatomy.first_sac
  for other in anatomy.first_sac..shapes.size {
    if (shapes[other].to - at).length() < (shapes[cell].to - at).length() { cell = other }
  }

  Probe { cell, seed: cell }
}

// Takes the sac's air from just before it traded with its blood, and just after.
pub fn Probe.step(edit self, seconds: F32, before: Mix, after: Mix) {
  for edit crossing in @crossings { crossing.progress += seconds / seconds_to_cross }
  @crossings.retain(crossing => crossing.progress < 1)

  for kind in Gas.all {
    crossed = (@unshown.get(kind) else 0) + before.amount(kind) - after.amount(kind)
    @unshown[kind] = crossed % per_molecule
    for _ in 0..crossed.abs() / per_molecule {
      @seed += 1
      @crossings.push(Crossing { kind, is_into_blood: crossed > 0, side: random(@seed) * 2 - 1 })
    }
  }
}
