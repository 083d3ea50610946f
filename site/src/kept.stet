// The breaths that a pupil has kept, to compare.
import fields
import ./breath { Breath }

const max_rows = 6

pub data Row { id: Int, breath: Breath }
pub Row is fields.Fields

pub type Kept { pub readonly rows: List<Row> = [], next_id: Int = 1 }
  claim @rows.size <= max_rows
  // No two rows have the same id, so removing one leaves the others.
  claim every later, row in @rows {
    row.id < @next_id and every earlier in 0..later { @rows[earlier].id < row.id }
  }

pub fn Kept.new() -> Kept { Kept {} }

pub fn Kept.is_full(self) -> Bool { @rows.size == max_rows }

pub fn Kept.add(edit self, finished: Breath) {
  spec earlier = old @rows
  claim @rows.size == min(earlier.size + 1, 6)
  claim every at, row in earlier { identical(@rows[at], row) }
  claim if earlier.size < 6 { identical(@rows[earlier.size].breath, finished) }

  if @is_full() { return }
  @rows.push(Row { id: @next_id, breath: finished })
  @next_id += 1
}

pub fn Kept.remove(edit self, id: Int) {
  claim identical(@rows, (old @rows).filter(row => row.id != id))

  @rows.retain(row => row.id != id)
}

// The milliliters that fill a row's bar, which are the same for every row.
pub fn Kept.scale(self) -> Size {
  claim every row in @rows { row.breath.figures.came_in <= result }

  @rows.map(row => row.breath.figures.came_in).max() else 0
}
