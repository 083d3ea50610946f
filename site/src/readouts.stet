// The panel's figures.
import extra/data_table
import ./ledger
import ./session

pub view Ledger() {
  live columns = [
    data_table.column("place", "In mL", sortable: false),
    data_table.column("oxygen", "Oxygen", sortable: false, numeric: true),
    data_table.column("carbon_dioxide", "Carbon dioxide", sortable: false, numeric: true),
  ]
  live counts = data_table.table(session.counts, line => line.place, @columns)

  <section class="ledger">
    <data_table.Table table={@counts} label="Where each gas is" cards={false}>
      view cell(line, field) {
        match field {
          "oxygen" => <Milliliters amount={line.oxygen}/>
          "carbon_dioxide" => <Milliliters amount={line.carbon_dioxide}/>
          else => "{line.place}"
        }
      }
    </data_table.Table>
    <small>
      "The body burns oxygen into carbon dioxide, one for one. Count that in, and the totals never change."
    </small>
  </section>
}

view Milliliters(amount: Int) {
  (whole, decimals) = ledger.in_milliliters(amount)

  <span>{whole}<span class="decimals">{decimals}</span></span>
}
