test "a molecule starts on the side of the wall that it leaves, and ends on the other" {
  sac = Reading { oxygen: 0.14, carbon_dioxide: 0.06, swell: 1, saturation: 1, is_cut_off: false }
  lens = Lens { center: vec2(0, 0), sac, stalk: sac, arriving_saturation: 0.75 }
  is_into_blood = each(true, false)
  start = Crossing { kind: :oxygen, is_into_blood, side: 0.3 }

  wall = lens.sac_radius() * lens_radius
  expect (lens.spark(start).at.length() < wall) == is_into_blood
  expect (lens.spark(Crossing { ..start, progress: 1 }).at.length() > wall) == is_into_blood
}
