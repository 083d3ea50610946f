// What's recorded of one breath.
import ./diaphragm { Rhythm }
import ./figures { Figures }
import ./rules/person { Person }
import ./simulation { Activity }

// A steady breath is a whole one, at one rate and depth.
pub type Manner = steady(Rhythm) | mixed | by_hand

pub data Breath {
  manner: Manner,
  figures: Figures,
  activity: Activity,
  pinches: Size,
  stale_sacs: Size,
  blood_percent: F64,
}

// The breath that a person is taking, as it is now.
pub fn Breath.new(manner: Manner, person: Person, activity: Activity) -> Breath {
  Breath {
    manner,
    figures: Figures(person.airway),
    activity,
    pinches: person.airway.is_pinched.count(is_shut => is_shut),
    stale_sacs: person.airway.stale_sacs(),
    blood_percent: person.blood_percent(),
  }
}

// The milliliters of fresh air that reach the sacs in a minute of breaths like this one.
pub fn Breath.flow_to_sacs(self) -> Int? {
  if @manner is :steady(rhythm) { @figures.in_sacs * rhythm.rate } else { none }
}

pub const dash = "–"

// Liters to one decimal, or a dash.
pub fn in_liters(milliliters: Int?) -> Text {
  exact = milliliters else return dash
  tenths = (exact + 50) / 100
  "{tenths / 10}.{tenths % 10}"
}

test in_liters {
  none   => "–"
  0      => "0.0"
  2249   => "2.2"
  2250   => "2.3"
  79_960 => "80.0"
}
