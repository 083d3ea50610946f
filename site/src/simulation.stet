// Runs a person through time: the diaphragm moves the air, and the heart moves the blood.
import ./diaphragm { Diaphragm, Pattern, Rhythm }
import ./meter { Meter }
import ./rules/airway { Tree, max_stretch }
import ./rules/gas { Amount, milliliter }
import ./rules/person { Person }

pub const step_seconds = 1.0 / 60.0

// A busier body has faster blood, and takes more from it. `need` is the oxygen that it burns at
// each flow of the blood, which comes to 240, 540 or 1,260 mL a minute.
pub table Activity | label: Str | steps_per_flow: Int | need: Amount {
  sitting          | "Sitting"  | 3                   | 200_000
  walking          | "Walking"  | 2                   | 300_000
  running          | "Running"  | 1                   | 350_000
}

spec fn Activity.need_a_minute(self) -> Int { @need * 3600 / @steps_per_flow }

pub proof fn a_busier_body_needs_more(calmer: Activity, busier: Activity) {
  require Int(calmer) < Int(busier)
  claim 0 < calmer.need_a_minute() < busier.need_a_minute()
  claim busier.steps_per_flow < calmer.steps_per_flow
}

pub data Simulation {
  person: Person,
  diaphragm: Diaphragm = Diaphragm(),
  rhythm: Rhythm = Pattern.calm.rhythm,
  activity: Activity = :sitting,
  meter: Meter = Meter(),
  steps: Int = 0,
}

pub fn Simulation.new(take tree: Tree) -> Simulation { Simulation { person: Person(tree) } }

// Each step is a call of this, and then one of `move_blood`.
pub fn Simulation.move_air(edit self) {
  require @steps < Int.max_value()
  claim never panics

  // Nothing crosses a wall in this half of a step, so nothing at all changes behind a pinch.
  claim @person.blood == old @person.blood and @person.tissue == old @person.tissue
  claim every cell, air in old @person.airway.air {
    if (old @person).airway.is_cut_off[cell] { @person.airway.air[cell] == air }
  }

  @steps += 1
  @diaphragm.step(@rhythm, step_seconds)
  if @meter.follow(@diaphragm, @rhythm) { @person.begin_breath() }
  stretch = @diaphragm.pull * F64(milliliter) / F64(@person.airway.sacs().size)
  @person.breathe(stretch.to_int_clamped(0, max_stretch))
  @meter.measure(@person, @activity)
}

pub fn Simulation.clear_air(edit self) {
  @person.clear_air()
  @meter.drop_breath(@diaphragm)
}

pub fn Simulation.let_diaphragm_go(edit self) {
  @diaphragm.let_go()
  @meter.let_go()
}

// The person halfway through the next step. It's for claims, which can't call a function that
// edits.
pub fn Simulation.after_air(self) -> Person {
  require @steps < Int.max_value()
  claim never panics

  var moved = copy self
  moved.move_air()
  moved.person
}

// The blood moves at every few steps, and then each sac trades with it as the wall allows, and the
// body burns what its activity needs, or all that it has.
pub spec fn Simulation.has_moved_blood_since(self, before: Person) -> Bool {
  if @steps % @activity.steps_per_flow == 0 {
    @person.has_traded_since(before)
      and @person.burned == before.burned + min(@activity.need, before.tissue.oxygen)
  } else {
    @person == before
  }
}

pub fn Simulation.move_blood(edit self) {
  claim never panics
  claim @has_moved_blood_since(old @person)

  if @steps % @activity.steps_per_flow == 0 { @person.circulate(@activity.need) }
}
