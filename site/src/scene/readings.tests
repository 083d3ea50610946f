import ../rules/samples { far_branch, far_sac, fork, near_sac }

test "each sac is drawn with its own air, its own blood and its own pinch" {
  var person = Person(fork())
  resting = read_cell(person, far_sac)
  expect (resting.oxygen - 0.14).abs() < 0.0001 and (resting.carbon_dioxide - 0.06).abs() < 0.0001
  expect resting.swell == 1 and resting.saturation == 0.96875

  person.set_pinched(far_branch, true)
  for step in 0..=800 {
    person.breathe(step % 2 * sac_volume)
    person.circulate(150)
  }

  person.breathe(sac_volume)
  (near, far) = (read_cell(person, near_sac), read_cell(person, far_sac))
  expect far.is_cut_off and not near.is_cut_off
  expect (near.swell - 2).abs() < 0.01 and far.swell < 1
  expect near.oxygen > 0.19 and far.oxygen < 0.08
  expect near.saturation > 0.98 and far.saturation < 0.9
}

test "the windpipe is drawn with the average of all the sacs" {
  anatomy = Anatomy()
  var person = Person(anatomy.tree())
  person.breathe(sac_volume / 2)
  windpipe = read_cells(person, anatomy)[1]
  expect (windpipe.saturation - 0.96875).abs() < 0.001

  // The sacs had 671 mL of nitrogen, and have drawn 127 from the tubes and 206 from the room.
  expect (windpipe.intake - 1.496).abs() < 0.001
}

test "the molecules in a pinched windpipe stay where they are, while the blood shrinks the sacs" {
  anatomy = Anatomy()
  var person = Person(anatomy.tree())
  person.set_pinched(5, true)
  before = read_cells(person, anatomy)[5]
  for _ in 0..300 { person.circulate(350_000) }

  after = read_cells(person, anatomy)
  expect after[anatomy.first_sac].swell < 0.97 and after[5].intake == before.intake
}
