// Whether the last breath still speaks for the rate and depth that are set. All that this decides
// is whether "Fresh air to the sacs" is a dash, in `Meter.flow_to_sacs`:
// - While it does, a whole breath gives its liters a minute, and a hand's breath gives a dash.
// - Once it doesn't, there's a dash until another breath, or 0.0 if the rate or the depth is zero.
import ./breath { Manner }
import ./diaphragm { Rhythm }

// Each rhythm is the one that was set as the breath was drawn. A hand's breath counts before it has
// ended, but only for the time being, since a clearing may yet drop it.
pub type FlowBasis = outdated | ended_at(Rhythm) | being_pulled_at(Rhythm)

pub fn FlowBasis.speaks_for(self, rhythm: Rhythm) -> Bool {
  self is :ended_at(drawn) | :being_pulled_at(drawn) and drawn == rhythm
}

// Any change outdates it, and changing back doesn't undo that.
pub fn FlowBasis.note_rhythm(edit self, rhythm: Rhythm) {
  if not @speaks_for(rhythm) { self = :outdated }
}

// A hand is holding a breath that's deep enough to report.
pub fn FlowBasis.note_pull(edit self, rhythm: Rhythm) {
  if self is :outdated { self = :being_pulled_at(rhythm) }
}

pub fn FlowBasis.note_end(edit self, manner: Manner) {
  if manner is :steady(rhythm) { self = :ended_at(rhythm) } else { @settle() }
}

// A clearing drops a breath that a hand still holds, but one that it has let go is finished.
pub fn FlowBasis.note_clearing(edit self, is_held: Bool) {
  if is_held and self is :being_pulled_at(_) { self = :outdated } else { @settle() }
}

fn FlowBasis.settle(edit self) {
  if self is :being_pulled_at(rhythm) { self = :ended_at(rhythm) }
}
