// The panel's readouts of the lungs and the blood. breath_panel.stet has a breath's figures.
import extra/data_table
import ./ledger
import ./rules/airway { stale_percent }
import ./scene/paint { air_color }
import ./session

pub view Sacs() {
  summary = session.summary

  <section class="vitals">
    <dl>
      <dt>"Stale sacs"</dt>
      <dd class="carbon-dioxide">
        {summary.stale_sacs.with_commas()}<small>" of {summary.sacs.with_commas()}"</small>
      </dd>
    </dl>
    <div class="choices">
      <button class="small" on.click={session.clear_air()}>"Clear the air"</button>
    </div>
    <dl>
      <dt>"Oxygen in the blood"</dt>
      <dd class="blood">"{summary.blood_percent.to_fixed(0)}%"<small>" full"</small></dd>
    </dl>
  </section>
}

pub view Bands() {
  <section>
    <div class="bands" role="img" aria-label="Oxygen in the sacs, from the nearest to the farthest">
      for index, percent in session.summary.bands key index { <Band percent={percent}/> }
    </div>
    <p class="axis">
      <span>"Nearest"</span><span>"Oxygen in the sacs"</span><span>"Farthest"</span>
    </p>
  </section>
}

// A bar is full at the room's 21%, and has the color that its sacs have in the picture.
view Band(percent: F64) {
  color = air_color(F32(percent / 100.0)).to_srgb() * 255

  <div
    style.height="{percent / 0.21}%"
    style.background-color="rgb({color.r} {color.g} {color.b})"
  ></div>
}

pub view Key() {
  <ul class="key" aria-label="Key to the colors">
    <li><i class="oxygen"></i>"Oxygen, and air that's rich in it"</li>
    <li>
      <i class="carbon-dioxide"></i>"Carbon dioxide, and stale air: under {stale_percent}% oxygen"
    </li>
    <li><i class="blood"></i>"Blood full of oxygen"</li>
    <li><i class="spent-blood"></i>"Blood low in oxygen"</li>
    <li><i class="in-sacs"></i>"This breath's fresh air, when it's shown"</li>
  </ul>
}

pub view Ledger() {
  live columns = [
    data_table.column("place", "In mL", sortable: false),
    data_table.column("oxygen", "Oxygen", sortable: false, numeric: true),
    data_table.column("carbon_dioxide", "Carbon dioxide", sortable: false, numeric: true),
  ]
  live counts = data_table.table(session.counts, line => line.place, @columns)

  <section class="ledger">
    <data_table.Table table={@counts} label="Where each gas is" cards={false}>
      view cell(line, field) {
        match field {
          "oxygen" => <Milliliters amount={line.oxygen}/>
          "carbon_dioxide" => <Milliliters amount={line.carbon_dioxide}/>
          else => "{line.place}"
        }
      }
    </data_table.Table>
    <small>
      "The body burns oxygen into carbon dioxide, one for one. Count that in, and the totals never change."
    </small>
  </section>
}

view Milliliters(amount: Int) {
  (whole, decimals) = ledger.in_milliliters(amount)

  <span>{whole}<span class="decimals">{decimals}</span></span>
}
