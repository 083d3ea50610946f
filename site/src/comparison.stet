// The table of kept breaths.
import icons { Icon }
import extra/data_table
import ./breath { Breath, in_liters }
import ./breath_panel { Bar }
import ./session

pub view Comparison() {
  live columns = [
    data_table.column("setting", "Kept breath", has_data: false),
    data_table.column("outcome", "Where it went", has_data: false),
    data_table.actions_column("Remove", width: 48),
  ]
  live rows = data_table.table(session.kept_breaths.rows, row => "{row.id}", @columns)

  <div class="kept">
    <data_table.Table table={@rows} label="Kept breaths" cards={false}>
      view cell(row, field) {
        match field {
          "setting" => <Setting shown={row.breath}/>
          "outcome" => <Outcome shown={row.breath}/>
          else => <Remove id={row.id}/>
        }
      }
    </data_table.Table>
  </div>
}

view Setting(shown: Breath) {
  match shown.manner {
    :steady(rhythm) => {
      <p><b>"{rhythm.rate} a minute"</b></p>
      <p><b>"{rhythm.depth.with_commas()} mL"</b></p>
    }
    :mixed => <p><b>"Mixed"</b></p>
    :by_hand => <p><b>"By hand"</b></p>
  }
  <p>{shown.activity.label}</p>
  <p>{shown.pinches.with_noun("pinch", "pinches")}</p>
}

view Outcome(shown: Breath) {
  found = shown.figures

  <Bar shown={found} full={session.kept_breaths.scale()}/>
  <p>
    <b>"{found.came_in.with_commas()} mL: "</b>
    <span class="in-tubes">"{found.in_tubes.with_commas()} in tubes"</span>
    ", "
    <span class="in-sacs">"{found.in_sacs.with_commas()} in sacs"</span>
  </p>
  <p>"{found.sacs_reached.with_noun("sac", "sacs")} reached"</p>
  <p>"{in_liters(shown.flow_to_sacs())} liters a minute to the sacs"</p>
  <p>"{shown.stale_sacs.with_commas()} stale, blood oxygen {shown.blood_percent.to_fixed(0)}%"</p>
}

view Remove(id: Int) {
  at = session.kept_breaths.rows.find_where(row => row.id == id) else return

  <button
    class="ghost icon small"
    aria-label="Remove breath {at + 1}"
    on.click={session.remove_breath(id)}
  >
    <Icon name={icons.x}/>
  </button>
}
