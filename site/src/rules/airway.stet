// The air in the room, the tubes and the sacs. They form a tree of cells, with the room at its root
// and a sac at each tip, and a breath only ever moves air between a cell and its parent.
import ./fresh { Fresh }
import ./gas {
  Amount, Gas, Mix, Volume, blend, can_pool, milliliter, outdoor_air, pour, total, used_air,
}
import ./wall

pub const room = 0
pub const room_volume = 40_000_000 * milliliter

// What a sac holds when the diaphragm is relaxed, and the most that a breath can add to that.
pub const sac_volume = 320_000
pub const max_stretch = 600_000
pub type Stretch = Int where 0 <= it <= max_stretch

// A cell of tube holds this much for each sac that it feeds. So when every sac draws this much, all
// the air in the tubes moves on by one cell.
pub const sip = 1600

// A sac is stale if it has less than this percent of oxygen, which is about half of what the room
// has.
pub const stale_percent = 10

// `volume` is what the cell holds when nothing stretches it.
pub data Cell { parent: Size, volume: Amount }

// The room comes first, each cell comes after its parent, and the sacs come last.
pub data Tree { cells: List<Cell>, first_sac: Size }
  where 0 < first_sac <= cells.size and every cell in 1..cells.size { cells[cell].parent < cell }

// A pinch shuts the way between a cell and its parent.
pub type Airway {
  pub readonly tree: Tree,
  pub readonly air: List<Mix>,
  pub readonly is_pinched: List<Bool>,
  pub readonly is_cut_off: List<Bool>,
  pub readonly stretch: Stretch = 0,
  pub readonly fresh: Fresh,
}
  claim @air.size == @is_pinched.size == @is_cut_off.size == @tree.cells.size
  // A cell is cut off just when there's a pinch somewhere between it and the room.
  claim not @is_cut_off[room] and not @is_pinched[room]
  claim every cell in 1..@air.size {
    @is_cut_off[cell] == (@is_pinched[cell] or @is_cut_off[@tree.cells[cell].parent])
  }
  claim @fresh.is_part_of(@air)

// It begins as it would be after a breath out, with used air in every tube.
pub fn Airway.new(take tree: Tree) -> Airway {
  claim result.tree == tree and not result.is_pinched.has(true)

  var air = tree.cells.map(cell => used_air(cell.volume))
  air[room] = outdoor_air(tree.cells[room].volume)
  all_open = List.filled(air.size, false)
  Airway { tree, air, is_pinched: all_open, is_cut_off: all_open, fresh: Fresh(all_open.size, 0) }
}

pub fn Airway.sacs(self) -> [Mix] { @air[@tree.first_sac..] }

pub fn Airway.stale_sacs(self) -> Size {
  @sacs().count(sac => sac.oxygen < (sac.volume() * stale_percent).ceil_div(100))
}

pub fn Airway.set_pinched(edit self, pinched: Size, is_shut: Bool) {
  require room < pinched < @air.size
  claim @is_pinched == (old @is_pinched).with_item_at(pinched, is_shut)
  claim @air == old @air and @tree == old @tree and @fresh == old @fresh

  @is_pinched[pinched] = is_shut
  for cell in 1..@air.size {
    @is_cut_off[cell] = @is_pinched[cell] or @is_cut_off[@tree.cells[cell].parent]
  }
}

// From here on, all the air that's inside counts as old, and all that's in the room as fresh.
pub fn Airway.begin_breath(edit self) {
  claim never panics
  claim identical(self, Airway { ..old self, fresh: @fresh })
  claim @fresh.in_cell[room] == @fresh.at_start == @air[room].volume() and @fresh.taken == 0
  claim every cell in 1..@air.size { @fresh.in_cell[cell] == 0 }

  @fresh = Fresh(@air.size, @air[room].volume())
}

// Blends each cell that isn't cut off with the room, which is so large that the blend is like the
// room's air. Then no air counts as fresh, not even the room's, until a breath begins.
pub fn Airway.clear_air(edit self) {
  proved require can_pool(@air)
  claim never panics
  claim every gas: Gas { total(@air, gas) == total(old @air, gas) }
  claim identical(self, Airway { ..old self, air: @air, fresh: @fresh })

  for cell in 1..@air.size {
    if not @is_cut_off[cell] { blend(edit @air, room, cell) }
  }

  @fresh = Fresh(@air.size, 0)
}

// Stretches or relaxes every sac that air can reach. It's done a sip at a time, so that no air
// skips a cell on its way in.
pub fn Airway.breathe(edit self, stretch: Stretch) {
  proved require can_pool(@air)
  claim never panics
  claim every gas: Gas { total(@air, gas) == total(old @air, gas) }

  // No air passes a pinch, in either direction.
  claim every cell in 0..@air.size {
    if @is_cut_off[cell] { @air[cell] == (old @air)[cell] }
  }

  claim every cell in 0..@air.size {
    if @is_cut_off[cell] { @fresh.in_cell[cell] == (old @fresh).in_cell[cell] }
  }

  claim @fresh.at_start == old @fresh.at_start and @fresh.taken == old @fresh.taken
  claim identical(self, Airway { ..old self, air: @air, fresh: @fresh, stretch })

  sips = max((stretch - @stretch).abs().ceil_div(sip), 1)
  @stretch = stretch
  for _ in 0..sips {
    for cell in reverse 1..@air.size {
      if not @is_cut_off[cell] {
        draw(edit @air, edit @fresh, cell, @tree.cells[cell].parent, @shortfall(cell))
      }
    }
  }
}

// How much air a cell lacks, which is negative if it has too much. A sac asks for a sip at most,
// and a tube asks for whatever its children have just taken.
inline fn Airway.shortfall(self, cell: Size) -> Int {
  missing = @tree.cells[cell].volume - @air[cell].volume()
  if cell < @tree.first_sac { missing } else { (missing + @stretch).clamp(-sip, sip) }
}

// Draws air into a cell from its parent, or pushes it back if the amount is negative. The
// hardest breathing does this 70,000 times a frame, which is why it and all that it calls are
// inline.
inline fn draw(edit air: [Mix], edit marked: Fresh, cell: Size, parent: Size, amount: Int) {
  proved require parent < cell < air.size and can_pool(air) and marked.is_part_of(air)
  claim marked.is_part_of(air)

  (from, to) = if amount > 0 { (parent, cell) } else { (cell, parent) }
  held = air[from].volume()
  pour(edit air, from, to, F64(amount.abs()) / F64(max(held, 1)))
  marked.carry(from, to, held, held - air[from].volume())
}

// Lets gas cross the wall of every sac, to or from that sac's own blood.
pub fn Airway.exchange(edit self, edit blood: [Mix]) {
  require blood.size == @air.size - @tree.first_sac
  proved require @air.all(wall.can_measure) and blood.all(wall.can_measure)
  claim never panics
  claim every gas: Gas {
    total(@air, gas) + total(blood, gas) == total(old @air, gas) + total(old blood, gas)
  }

  claim every sac in 0..blood.size {
    wall.allows(
      (old @air)[@tree.first_sac + sac],
      (old blood)[sac],
      @air[@tree.first_sac + sac],
      blood[sac],
    )
  }

  claim every tube in 0..@tree.first_sac { @air[tube] == (old @air)[tube] }
  claim every cell in 0..@air.size { @air[cell].nitrogen == (old @air)[cell].nitrogen }
  claim every cell in 0..@air.size { @fresh.in_cell[cell] <= (old @fresh).in_cell[cell] }
  claim every tube in 0..@tree.first_sac { @fresh.in_cell[tube] == (old @fresh).in_cell[tube] }
  claim @fresh.at_start == old @fresh.at_start
  claim identical(self, Airway { ..old self, air: @air, fresh: @fresh })

  for sac in 0..blood.size {
    cell = @tree.first_sac + sac
    before = copy @air[cell]
    wall.exchange(edit @air[cell], edit blood[sac])
    @fresh.absorb(cell, before.volume(), given_up(before, @air[cell]))
  }
}

// The gas that a sac has given its blood. Whatever it got back is old air, so that isn't taken off.
fn given_up(before: Mix, after: Mix) -> Volume {
  max(before.oxygen - after.oxygen, 0) + max(before.carbon_dioxide - after.carbon_dioxide, 0)
}
