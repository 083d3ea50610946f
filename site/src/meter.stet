// Watches the diaphragm, to tell where each breath begins and ends. Its volumes are in milliliters.
import ./breath { Breath, Manner }
import ./diaphragm { Diaphragm, Rhythm }
import ./flow_basis { FlowBasis }
import ./rules/person { Person }
import ./simulation { Activity }

// A hand's place is an F32, so one that's held still can stir the diaphragm by up to this much.
const stir = 0.01

// A hand wavers, so its pulls and rises only count once they come to 50.
const least_by_hand = 50.0 - stir

// The diaphragm lags its rhythm a little, but a whole breath covers this share of the depth.
const whole_share = 0.98

// A breath that hasn't ended. `highest` and `deepest` are the diaphragm's least and greatest pull.
// `latest` is how the last step left it, and `fullest` is what would be recorded if it ended now.
type Inhale {
  manner: Manner,
  highest: F64,
  deepest: F64,
  latest: Breath? = none,
  fullest: Breath? = none,
}

// Once a hand has had a part in a breath, all of it is by hand.
fn Inhale.relabel(edit self, now: Manner) {
  if @manner == now or @manner is :by_hand { return }
  @manner = if now is :by_hand { :by_hand } else { :mixed }
}

// A rhythm's breath ends as soon as the diaphragm rises. A hand's ends once it has risen far
// enough, or the rhythm has taken over.
fn Inhale.goes_on(self, diaphragm: Diaphragm, descent: F64) -> Bool {
  if @manner is :by_hand {
    not diaphragm.follows_rhythm() and @deepest - diaphragm.pull < least_by_hand
  } else {
    descent >= 0.0
  }
}

fn Inhale.extend_to(edit self, pull: F64) {
  @highest = min(@highest, pull)
  @deepest = max(@deepest, pull)
}

fn Inhale.is_reported(self) -> Bool {
  @manner is not :by_hand or @deepest - @highest >= least_by_hand
}

// A new rhythm can send the diaphragm down from partway through a breath, which isn't a whole one.
fn Inhale.record(self) -> Breath? {
  is_partial = @manner is :steady(rhythm) and @deepest - @highest < F64(rhythm.depth) * whole_share
  Breath { ..try @fullest, manner: if is_partial { :mixed } else { @manner } }
}

// What's still drawing the rest of a breath that was dropped.
type Dropped = by_rhythm | by_hand

// A hand's pull is over once it stops, but a rhythm that's held goes on with the same breath.
fn Dropped.goes_on(self, diaphragm: Diaphragm, descent: F64) -> Bool {
  match self {
    :by_rhythm => diaphragm.follows_rhythm() and descent >= 0.0
    :by_hand => diaphragm.is_held() and descent > stir
  }
}

// `pull` is where the diaphragm was at the last step, and `descent` is how far that step lowered
// it. `ended` is the last breath that ended and was reported.
pub type Meter {
  pull: F64 = 0.0,
  descent: F64 = 0.0,
  inhale: Inhale? = none,
  dropped: Dropped? = none,
  ended: Breath? = none,
  flow_basis: FlowBasis = :outdated,
}

pub fn Meter.new() -> Meter { Meter {} }

// Call this once the diaphragm has moved, and before the air does. Returns true if a breath begins.
pub fn Meter.follow(edit self, diaphragm: Diaphragm, rhythm: Rhythm) -> Bool {
  @descent = diaphragm.pull - @pull
  @pull = diaphragm.pull
  @flow_basis.note_rhythm(rhythm)

  // Nothing is measured while the rest of a dropped breath is drawn.
  if @dropped is some(rest) and rest.goes_on(diaphragm, @descent) { return false }
  @dropped = none

  manner: Manner = if diaphragm.follows_rhythm() { :steady(rhythm) } else { :by_hand }
  if edit @inhale is some(inhale) {
    inhale.relabel(manner)
    if inhale.goes_on(diaphragm, @descent) {
      inhale.extend_to(@pull)
      if diaphragm.is_held() and inhale.is_reported() { @flow_basis.note_pull(rhythm) }
      return false
    }
  }

  @end_breath()
  @begin_breath(manner)
}

fn Meter.end_breath(edit self) {
  inhale = @inhale.take() else return
  if inhale.is_reported() { @ended = inhale.record() }
  @flow_basis.note_end(inhale.manner)
}

// Returns false if the diaphragm isn't on its way down.
fn Meter.begin_breath(edit self, manner: Manner) -> Bool {
  is_descending = @descent > if manner is :by_hand { stir } else { 0.0 }
  if is_descending {
    @inhale = Inhale { manner, highest: @pull - @descent, deepest: @pull }
  }

  is_descending
}

// Call this once the air has moved.
pub fn Meter.measure(edit self, person: Person, activity: Activity) {
  if edit @inhale is some(inhale) {
    now = Breath(inhale.manner, person, activity)

    // More can come in after a hand has eased back, as when a pinch is let go.
    has_grown = inhale.fullest is some(fullest) and now.figures.came_in > fullest.figures.came_in
    if @pull >= inhale.deepest or has_grown { inhale.fullest = now }
    inhale.latest = now
  }
}

// Forgets a breath that's still being drawn, and takes no notice of the rest of it.
pub fn Meter.drop_breath(edit self, diaphragm: Diaphragm) {
  claim never panics
  claim identical(@last_finished(diaphragm), (old self).last_finished(diaphragm))
  claim identical(@shown(diaphragm), @last_finished(diaphragm))

  inhale = copy @inhale else return
  @ended = @last_finished(diaphragm)
  @inhale = none
  @flow_basis.note_clearing(diaphragm.is_held())

  rest: Dropped = if inhale.manner is :by_hand { :by_hand } else { :by_rhythm }
  if rest.goes_on(diaphragm, @descent) { @dropped = rest }
}

// Call this when a hand lets go, since during a pause there's no step to show it.
pub fn Meter.let_go(edit self) {
  if @dropped == :by_hand { @dropped = none }
}

// A hand's breath counts as soon as it's let go, since during a pause the diaphragm can't rise.
pub fn Meter.last_finished(self, diaphragm: Diaphragm) -> Breath? {
  if not diaphragm.is_held() and @by_hand() is some(inhale) { inhale.record() } else { @ended }
}

// The breath whose figures are up.
pub fn Meter.shown(self, diaphragm: Diaphragm) -> Breath? {
  if diaphragm.is_held() and @by_hand() is some(inhale) {
    inhale.latest
  } else {
    @last_finished(diaphragm)
  }
}

// The milliliters of fresh air that this rhythm brings to the sacs in a minute, if that's known.
pub fn Meter.flow_to_sacs(self, diaphragm: Diaphragm, rhythm: Rhythm) -> Int? {
  // One rhythm is never given the credit for another's breath, or for a hand's.
  claim if result is some(flow) and flow != 0 {
    @shown(diaphragm) is some(last)
      and last.manner == :steady(rhythm)
      and flow == last.figures.in_sacs * rhythm.rate
  }

  last = if @flow_basis.speaks_for(rhythm) { @last_finished(diaphragm) } else { none }
  if diaphragm.is_held() or last?.manner == :by_hand { return none }
  if rhythm.rate == 0 or rhythm.depth == 0 { return 0 }
  if last is some(whole) and whole.manner == :steady(rhythm) { whole.flow_to_sacs() } else { none }
}

// The breath that a hand has drawn far enough to report, if it hasn't ended.
fn Meter.by_hand(self) -> Inhale? {
  inhale = try @inhale
  if inhale.manner is :by_hand and inhale.is_reported() { inhale } else { none }
}
