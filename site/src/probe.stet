// A probe watches one sac, and turns the gas that crosses its wall into molecules for a close-up.
import shading { Vec2, random }
import ./anatomy/branching { Anatomy }
import ./rules/gas { Gas, Mix }

// One molecule in a close-up stands for this many nanoliters.
const per_molecule = 170
const seconds_to_cross: F32 = 1.6

// `side` runs from -1.0 to 1.0 along the wall, and `progress` from 0.0 to 1.0 through it.
pub data Crossing { kind: Gas, is_into_blood: Bool, side: F32, progress: F32 = 0 }

type Remainder = Int where -per_molecule < it < per_molecule

// `unshown` has what has crossed of each gas, and doesn't yet make up a molecule.
pub type Probe {
  pub readonly cell: Size,
  pub readonly crossings: List<Crossing> = [],
  unshown: Map<Gas, Remainder> = Map(),
  seed: Int = 0,
}

// It watches the sac that's nearest to a place in the resting chest.
pub fn Probe.new(anatomy: Anatomy, at: Vec2) -> Probe {
  claim anatomy.is_sac(result.cell)

  shapes = anatomy.shapes
  var cell = anatomy.first_sac
  for other in anatomy.first_sac..shapes.size {
    if (shapes[other].to - at).length() < (shapes[cell].to - at).length() { cell = other }
  }

  Probe { cell, seed: cell }
}

// Whether a molecule goes the way that its gas did, as a sac's air changed.
spec fn Crossing.follows(self, before: Mix, after: Mix) -> Bool {
  lost = before.amount(@kind) - after.amount(@kind)
  if @is_into_blood { lost > 0 } else { lost < 0 }
}

spec fn Crossing.continues(self, earlier: Crossing) -> Bool {
  identical(self, Crossing { ..earlier, progress: @progress })
}

// Each molecule was already on its way, or else goes the way that its gas just did. And one sets
// out whenever a molecule's worth has crossed.
pub spec fn Probe.shows(self, earlier: Probe, before: Mix, after: Mix) -> Bool {
  is_true = every crossing in @crossings {
    crossing.follows(before, after) or any other in earlier.crossings { crossing.continues(other) }
  }

  is_complete = every kind: Gas {
    @has_paid(kind, earlier.owed(kind) + before.amount(kind) - after.amount(kind))
  }

  @cell == earlier.cell and is_true and is_complete
}

spec fn Probe.owed(self, kind: Gas) -> Int { @unshown.get(kind) else 0 }

spec fn Probe.has_paid(self, kind: Gas, due: Int) -> Bool {
  has_started = any crossing in @crossings { crossing.kind == kind and crossing.progress == 0 }
  @owed(kind) == due % per_molecule and (due.abs() < per_molecule or has_started)
}

// Takes the sac's air from just before it traded with its blood, and just after.
pub fn Probe.step(edit self, seconds: F32, before: Mix, after: Mix) {
  claim never panics
  claim @shows(old self, before, after)

  for edit crossing in @crossings { crossing.progress += seconds / seconds_to_cross }
  @crossings.retain(crossing => crossing.progress < 1)

  for done, kind in Gas.all {
    invariant every other: Gas {
      if Int(other) < done {
        @has_paid(other, (old self).owed(other) + before.amount(other) - after.amount(other))
      } else {
        @owed(other) == (old self).owed(other)
      }
    }

    crossed = (@unshown.get(kind) else 0) + before.amount(kind) - after.amount(kind)
    @unshown[kind] = crossed % per_molecule
    @launch(crossed.abs() / per_molecule, kind, crossed > 0)
    prove if crossed.abs() >= per_molecule { @crossings[@crossings.size - 1].kind == kind }
  }
}

fn Probe.launch(edit self, count: Size, kind: Gas, is_into_blood: Bool) {
  spec earlier = old @crossings
  claim @cell == old @cell and identical(@unshown, old @unshown)
  claim @crossings.size == earlier.size + count
  claim every at in 0..earlier.size { identical(@crossings[at], earlier[at]) }
  claim every at in earlier.size..@crossings.size {
    @crossings[at].kind == kind
      and @crossings[at].is_into_blood == is_into_blood
      and @crossings[at].progress == 0
  }

  for _ in 0..count {
    @seed = @seed +% 1
    @crossings.push(Crossing { kind, is_into_blood, side: random(@seed) * 2 - 1 })
  }
}
