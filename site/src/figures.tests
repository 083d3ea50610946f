import ./anatomy/branching { Anatomy }
import ./rules/airway { Stretch, sip }
import ./rules/person { Person }
import ./rules/samples { fork }

test "the tubes fill first, and the rest of a breath reaches the sacs" {
  var lungs = Airway(Anatomy().tree())
  lungs.begin_breath()

  // Each of the 2,620 sacs draws this many nanoliters, and the tubes hold 158.7 mL.
  lungs.breathe(20_000)
  expect Figures(lungs) == Figures { came_in: 52, in_tubes: 52, in_sacs: 0, sacs_reached: 0 }
  lungs.breathe(200_000)
  expect Figures(lungs) == Figures { came_in: 524, in_tubes: 159, in_sacs: 365, sacs_reached: 2620 }
}

fn sacs_reached_at(stretch: Stretch) -> Int {
  var lungs = Airway(fork())
  lungs.begin_breath()
  lungs.breathe(stretch)
  Figures(lungs).sacs_reached
}

// The near sac is past three cells of tube, and the far one past six. A sac then holds about
// 328,100 or 332,900 nanoliters, of which 1% has to be fresh.
test sacs_reached_at {
  3 * sip + 3270 => 0
  3 * sip + 3290 => 1
  6 * sip + 3320 => 1
  6 * sip + 3340 => 2
}

test "what the blood has taken still counts as having reached the sacs" {
  var person = Person(Anatomy().tree())
  person.begin_breath()
  person.breathe(200_000)
  before = Figures(person.airway)
  for _ in 0..300 { person.circulate(350_000) }
  expect person.airway.fresh.taken > 20 * milliliter and Figures(person.airway) == before
}
