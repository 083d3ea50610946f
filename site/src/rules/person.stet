// A person in a closed room. Other modules can only change one through these methods, so the count
// of each gas holds whatever they do.
import ./airway { Airway, Stretch, Tree, room }
import ./blood { Blood, in_body }
import ./gas { Amount, Gas, Mix, max_amount, no_place_has_more_than_all, pooled, total }
import ./wall

pub data Tally { room: Mix, airway: Mix, blood: Mix, body: Mix }

// The body's tissue holds as much gas as this many vessels of blood would.
const tissue_vessels = 3

// Burning sugar makes one molecule of carbon dioxide for each one of oxygen that it uses.
pub table made_by_burning(gas: Gas) -> Int {
  :oxygen         => -1
  :carbon_dioxide => 1
  :nitrogen       => 0
}

// The gas that there is to begin with. Since it's conserved, this one test keeps every later sum in
// range, even if all the oxygen were burned and it all ended up in one sac.
type Supply = Mix where it.oxygen + it.carbon_dioxide <= wall.max_measured

// `burned` is all the oxygen that the body has used.
pub type Person {
  pub readonly airway: Airway,
  pub readonly blood: Blood,
  pub readonly tissue: Mix,
  pub readonly burned: Size = 0,
  pub readonly at_start: Supply,
}
  claim @blood.capillaries.size == @airway.air.size - @airway.tree.first_sac
  // Burning is the only way that any gas is made or lost.
  claim every gas: Gas {
    total(@airway.air, gas) + @blood.holds(gas) + @tissue.amount(gas)
      == @at_start.amount(gas) + made_by_burning(gas) * @burned
  }

pub fn Person.new(take tree: Tree) -> Person {
  claim result.burned == 0
  claim result.airway.tree == tree and not result.airway.is_pinched.has(true)

  lungs = Airway(tree)
  stream = Blood(lungs.sacs().size)
  var tissue = Mix {}
  for _ in 0..tissue_vessels { tissue.add(stream.vessels[in_body]) }

  var at_start = copy tissue
  at_start.add_all(lungs.air)
  at_start.add_all(stream.capillaries)
  at_start.add_all(stream.vessels)
  Person { airway: lungs, blood: stream, tissue, at_start }
}

// Whether the same cells are pinched, and no air has passed one of them. A sac's other gases may
// have crossed its wall, so there it's the nitrogen that shows this. Nor is any more of the air
// behind a pinch counted as fresh.
pub spec fn Person.has_held_pinches_since(self, before: Person) -> Bool {
  (now, then) = (@airway, before.airway)
  now.tree == then.tree
    and now.is_pinched == then.is_pinched
    and now.is_cut_off == then.is_cut_off
    and every cell in 0..now.air.size {
      if now.is_cut_off[cell] {
        if cell < now.tree.first_sac {
          now.air[cell] == then.air[cell]
        } else {
          now.air[cell].nitrogen == then.air[cell].nitrogen
        }
      }
    }
    and every cell in 0..now.air.size {
      if now.is_cut_off[cell] { now.fresh.in_cell[cell] <= then.fresh.in_cell[cell] }
    }
}

pub fn Person.begin_breath(edit self) {
  claim never panics

  // It only changes which air counts as fresh, and moves no gas.
  claim identical(self, Person { ..old self, airway: @airway })
  claim @airway.air == (old @airway).air and @airway.stretch == (old @airway).stretch
  claim @has_held_pinches_since(old self)

  @airway.begin_breath()
}

// Whether the air is all that has changed, as a clearing may change it: each cell has as much as it
// had, nothing has passed a pinch, and none of it counts as a breath's.
pub spec fn Person.is_cleared_from(self, before: Person) -> Bool {
  (now, then) = (@airway, before.airway)
  @blood == before.blood
    and @tissue == before.tissue
    and @burned == before.burned
    and @at_start == before.at_start
    and now.stretch == then.stretch
    and @has_held_pinches_since(before)
    and now.fresh.at_start == 0
    and every cell in 0..now.air.size {
      now.air[cell].volume() == then.air[cell].volume()
        and now.fresh.in_cell[cell] == 0
        and (not now.is_cut_off[cell] or now.air[cell] == then.air[cell])
    }
}

pub fn Person.clear_air(edit self) {
  claim never panics
  claim @is_cleared_from(old self)

  @airway.clear_air()
}

pub fn Person.breathe(edit self, stretch: Stretch) {
  claim never panics
  claim @burned == old @burned and @at_start == old @at_start
  claim @blood == old @blood and @tissue == old @tissue
  claim @airway.stretch == stretch and @has_held_pinches_since(old self)
  claim every cell in 0..@airway.air.size {
    if (old @airway).is_cut_off[cell] { @airway.air[cell] == (old @airway).air[cell] }
  }

  @airway.breathe(stretch)
}

pub fn Person.set_pinched(edit self, cell: Size, is_shut: Bool) {
  claim @burned == old @burned and @at_start == old @at_start
  claim @airway.is_pinched == (old @airway).is_pinched.with_item_at(cell, is_shut)

  // Pinching moves no gas.
  claim @airway.air == (old @airway).air and @airway.tree == (old @airway).tree
  claim @blood == old @blood and @tissue == old @tissue

  @airway.set_pinched(cell, is_shut)
}

// Whether each sac has traded as the wall allows, and with its own capillary, once the blood that
// was in `before` had moved on.
pub spec fn Person.has_traded_since(self, before: Person) -> Bool {
  arrived = before.blood.flowed().capillaries
  @airway.tree == before.airway.tree and every sac in 0..@blood.capillaries.size {
    cell = @airway.tree.first_sac + sac
    wall.allows(before.airway.air[cell], arrived[sac], @airway.air[cell], @blood.capillaries[sac])
  }
}

// Moves the blood on, and lets it trade gas with the sacs and the body, which burns the oxygen that
// it needs if it has that much.
pub fn Person.circulate(edit self, need: Amount) {
  claim never panics
  claim @burned == old @burned + min(need, old @tissue.oxygen) and @at_start == old @at_start
  claim @has_traded_since(old self) and @has_held_pinches_since(old self)

  // The blood is no way round a pinch for air: it reaches no tube, and carries no nitrogen.
  claim every tube in 0..@airway.tree.first_sac { @airway.air[tube] == (old @airway).air[tube] }
  claim every cell in 0..@airway.air.size {
    @airway.air[cell].nitrogen == (old @airway).air[cell].nitrogen
  }

  fuel = min(need, @tissue.oxygen)
  @tissue.oxygen -= fuel
  @tissue.carbon_dioxide += fuel
  @burned += fuel

  @blood.flow()
  @airway.exchange(edit @blood.capillaries)
  even_out(edit @tissue, edit @blood.vessels[in_body])
}

fn even_out(edit tissue: Mix, edit vessel: Mix) {
  proved require every gas: Gas { tissue.amount(gas) + vessel.amount(gas) <= max_amount }
  claim never panics

  tissue.add(vessel)
  vessel = tissue.remove(1.0 / F64(tissue_vessels + 1))
}

// How full of oxygen the blood is as it leaves the lungs.
pub fn Person.blood_percent(self) -> F64 { @blood.saturation(0) * 100.0 }

// Counts the gas afresh, cell by cell.
pub fn Person.tally(self) -> Tally {
  claim never panics

  // The four counts that a pupil sees leave nothing out, and have nothing twice.
  claim every gas: Gas {
    total([result.room, result.airway, result.blood, result.body], gas)
      == @at_start.amount(gas) + made_by_burning(gas) * @burned
  }

  // Each is the count of the place that it's named for.
  claim result.room == @airway.air[room] and result.body == @tissue
  claim every gas: Gas {
    result.airway.amount(gas) == total(@airway.air[room + 1..], gas)
  }

  claim every gas: Gas { result.blood.amount(gas) == @blood.holds(gas) }

  var in_blood = pooled(@blood.capillaries)
  in_blood.add(pooled(@blood.vessels))
  in_airway = pooled(@airway.air[room + 1..])
  Tally { room: @airway.air[room], airway: in_airway, blood: in_blood, body: @tissue }
}
