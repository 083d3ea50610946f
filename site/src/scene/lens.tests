import ../rules/gas { Gas }

fn resting_lens() -> Lens {
  sac = Reading {
    oxygen: 0.14,
    carbon_dioxide: 0.06,
    swell: 1,
    saturation: 1,
    intake: 1,
    fresh: 0,
    is_cut_off: false,
  }

  Lens { center: vec2(0, 0), sac, stalk: sac, arriving_saturation: 0.75 }
}

test "a molecule starts on the side of the wall that it leaves, and ends on the other" {
  lens = resting_lens()
  is_into_blood = each(true, false)
  start = Crossing { kind: :oxygen, is_into_blood, side: 0.3 }

  wall = lens.sac_radius() * lens_radius
  expect (lens.spark(start).at.length() < wall) == is_into_blood
  expect (lens.spark(Crossing { ..start, progress: 1 }).at.length() > wall) == is_into_blood
}

test "a crossing molecule is blue if it's oxygen, and amber if it's carbon dioxide" {
  kind = each(Gas.oxygen, Gas.carbon_dioxide)
  color = resting_lens().spark(Crossing { kind, is_into_blood: each(true, false), side: 0 }).color
  expect if kind == :oxygen { color.r < color.g < color.b } else { color.r > color.g > color.b }
}
