// What's recorded of one breath.
import ./diaphragm { Rhythm }
import ./figures { Figures }
import ./rules/person { Person }
import ./simulation { Activity }

// A steady breath is a whole one, at one rate and depth.
pub type Manner = steady(Rhythm) | mixed | by_hand

pub data Breath {
  manner: Manner,
  figures: Figures,
  activity: Activity,
  pinches: Size,
  stale_sacs: Size,
  blood_percent: F64,
}

// The breath that a person is taking, as it is now.
pub fn Breath.new(manner: Manner, person: Person, activity: Activity) -> Breath {
  Breath {
    manner,
    figures: Figures(person.airway),
    activity,
    pinches: person.airway.is_pinched.count(is_shut => is_shut),
    stale_sacs: person.airway.stale_sacs(),
    blood_percent: person.blood_percent(),
  }
}
