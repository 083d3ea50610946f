import ./samples { far_branch, far_sac, fork, near_sac }

fn take_breaths(edit person: Person, count: Int) {
  for stretch in List.filled(count, 0).flat_map(_ => [200_000, 0]) {
    person.breathe(stretch)
    for _ in 0..40 { person.circulate(150) }
  }
}

test "oxygen goes from the room to the body, and carbon dioxide comes back" {
  var person = Person(fork())
  before = person.tally().room
  take_breaths(edit person, 50)

  expect person.burned == 50 * 80 * 150
  expect (before.oxygen - person.tally().room.oxygen - person.burned).abs() < person.burned / 4
  expect (person.tally().room.carbon_dioxide - before.carbon_dioxide - person.burned).abs()
    < person.burned / 4
}

test "a sac behind a pinch goes stale, and sends its blood back spent" {
  var person = Person(fork())
  person.set_pinched(far_branch, true)
  take_breaths(edit person, 10)

  (near, far) = (person.airway.air[near_sac], person.airway.air[far_sac])
  expect far.oxygen < near.oxygen / 2 and far.carbon_dioxide > near.carbon_dioxide
  expect person.blood.capillaries[1].oxygen < person.blood.capillaries[0].oxygen - 1000
}

test "a body with no air burns only the oxygen that it had" {
  var person = Person(fork())
  inside = person.at_start.oxygen - person.tally().room.oxygen
  person.set_pinched(1, true)
  take_breaths(edit person, 30)
  expect inside * 9 / 10 < person.burned <= inside
}

test "blood leaves the body in balance with it, so that the tissue has three times as much" {
  var person = Person(fork())
  person.circulate(8000)

  // The tissue had 15,000 of oxygen and 25,800 of carbon dioxide, and an eighth of a vessel of
  // bright blood has come to bring the vessel's to 5,150 and 8,450.
  expect person.blood.vessels[in_body] == Mix { oxygen: 3038, carbon_dioxide: 10_563 }
  expect person.tally().body == Mix { oxygen: 9112, carbon_dioxide: 31_687 }
}
