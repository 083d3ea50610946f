// How much of the air in each cell is fresh, which means that it was in the room when this breath
// began. It's a mark on the air and not a gas: it's told how the air moved, and can't move any.
//
// The word has only this meaning in the code. It says nothing of how much oxygen the air has.
import ./gas { Mix, Volume }

// `taken` is what the blood has taken from the sacs, and `at_start` is what the room had.
pub type Fresh {
  pub readonly in_cell: List<Volume>,
  pub readonly taken: Volume = 0,
  pub readonly at_start: Volume,
}
  // None is ever made or lost.
  claim @in_cell.sum() + @taken == @at_start

// It's all in the first cell, which is the room.
pub fn Fresh.new(cell_count: Size, at_start: Volume) -> Fresh {
  proved require cell_count > 0
  claim never panics

  var in_cell: List<Volume> = List.filled(cell_count, 0)
  in_cell[0] = at_start
  Fresh { in_cell, at_start }
}

// No cell has more fresh air than it has air.
pub spec fn Fresh.is_part_of(self, air: [Mix]) -> Bool {
  @in_cell.size == air.size and every cell in 0..air.size { @in_cell[cell] <= air[cell].volume() }
}

// One cell held this much air, and has just passed some of it to another.
pub inline fn Fresh.carry(edit self, from: Size, to: Size, held: Volume, moved: Volume) {
  proved require from < @in_cell.size and to < @in_cell.size
  proved require @in_cell[from] <= held and moved <= held
  claim never panics

  part = fresh_part(@in_cell[from], held, moved)
  @in_cell[from] -= part
  @in_cell[to] += part
}

// A sac held this much air, and its blood has just taken some of it.
pub fn Fresh.absorb(edit self, sac: Size, held: Volume, moved: Volume) {
  proved require sac < @in_cell.size and @in_cell[sac] <= held and moved <= held
  claim never panics

  part = fresh_part(@in_cell[sac], held, moved)
  @in_cell[sac] -= part
  @taken += part
}

// Air that leaves a cell is as fresh as the rest. However that's rounded, no more fresh air leaves
// than there was, and no more old.
inline fn fresh_part(fresh: Volume, held: Volume, moved: Volume) -> Volume {
  proved require fresh <= held and moved <= held
  claim result <= fresh and 0 <= moved - result <= held - fresh

  if fresh == 0 { return 0 }
  if fresh == held { return moved }
  exact = F64(fresh) / F64(held) * F64(moved)
  (exact + 0.5).to_int_clamped(max(moved - (held - fresh), 0), min(moved, fresh))
}
