import ./anatomy/branching { Anatomy }
import ./rules/wall

// The percent of oxygen in the nearest and the farthest 250 sacs, and how full the blood leaves.
type Outcome { near: Int, far: Int, blood: F64 }

fn after(seconds: Int, rhythm: Rhythm, activity: Activity = :sitting) -> Outcome {
  anatomy = Anatomy()
  var simulation = Simulation { ..Simulation(anatomy.tree()), rhythm, activity }
  for _ in 0..seconds * 60 {
    simulation.move_air()
    simulation.move_blood()
  }

  levels = List
    .filled_by(simulation.person.airway.sacs().size, sac => anatomy.first_sac + sac)
    .sorted_by(cell => anatomy.shapes[cell].distance)
    .map(cell => wall.level_in_air(simulation.person.airway.air[cell], :oxygen))
  Outcome {
    near: levels[..250].sum() / 2_500_000,
    far: levels[levels.size - 250..].sum() / 2_500_000,
    blood: simulation.person.blood.saturation(1),
  }
}

test "quick, shallow breaths leave the far tips stale, and the near ones rich in oxygen" {
  set_time_limit(120s)
  outcome = after(21, Pattern.shallow.rhythm)
  expect outcome.near >= 14 and outcome.far <= 8 and outcome.blood < 0.95
}

test "the same air in deeper breaths keeps every tip rich in oxygen" {
  set_time_limit(120s)
  outcome = after(21, each(Pattern.calm, Pattern.deep).rhythm)
  expect outcome.near >= 14 and outcome.far >= 14 and outcome.blood > 0.96
}

test "a runner needs more than calm breaths" {
  set_time_limit(120s)
  expect after(15, Pattern.calm.rhythm, :running).blood < 0.8
  expect after(15, Rhythm { rate: 30, depth: 1200 }, :running).blood > 0.95
}

test "a sitter burns 240 mL of oxygen a minute, a walker 540 and a runner 1,260" {
  (activity, a_minute) =
    each((Activity.sitting, 240), (Activity.walking, 540), (Activity.running, 1260))
  var simulation = Simulation { ..Simulation(Anatomy().tree()), activity }
  while F64(simulation.steps) * step_seconds < 0.999 {
    simulation.move_air()
    simulation.move_blood()
  }

  expect simulation.person.burned * 60 == a_minute * milliliter
}

test "on the same breaths, a walker's sacs are staler than a sitter's, but not than a runner's" {
  set_time_limit(120s)
  far = Activity.all.map(activity => after(8, Pattern.calm.rhythm, activity).far)
  expect far[0] > far[1] > far[2]
}
