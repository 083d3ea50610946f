// The panel's account of one breath.
import ./breath { in_liters }
import ./figures { Figures }
import ./session

pub view Latest() {
  shown = session.breath_figures

  <section class="breath" aria-label="Where this breath went">
    <dl><Figure name="Came in with this breath" count={shown?.came_in} unit="mL"/></dl>
    <Bar shown={shown} full={shown?.came_in else 0}/>
    <dl>
      <Figure class="in-tubes" name="Stayed in the tubes" count={shown?.in_tubes} unit="mL"/>
      <Figure class="in-sacs" name="Reached the sacs" count={shown?.in_sacs} unit="mL"/>
      <Figure
        name="Sacs reached"
        count={shown?.sacs_reached}
        unit="of {session.summary.sacs.with_commas()}"
      />
      <div>
        <dt>"Fresh air to the sacs"</dt>
        <dd>{in_liters(session.flow_to_sacs)}<small>" liters a minute"</small></dd>
      </div>
    </dl>
  </section>
}

pub view Actions() {
  <div class="breath-actions">
    <label>
      <input
        type="checkbox"
        role="switch"
        checked={session.shows_breath}
        on.change={session.show_breath(checked)}
      />
      "Show this breath"
    </label>
    <div class="choices">
      <button class="small" disabled={not session.can_keep} on.click={session.keep_breath()}>
        "Keep this breath"
      </button>
    </div>
  </div>
}

view Figure(name: Str, count: Size?, unit: Str, ...div) {
  <div ...>
    <dt>{name}</dt>
    <dd>{count?.with_commas() else breath.dash}<small>" {unit}"</small></dd>
  </div>
}

// `full` is the milliliters that would fill it. The figures beside it say all that it does.
pub view Bar(shown: Figures?, full: Size) {
  <div class="breath-bar" aria-hidden="true">
    if shown is some(parts) and full > 0 {
      <div class="in-tubes" style.width="{F64(parts.in_tubes) / F64(full) * 100.0}%"></div>
      <div class="in-sacs" style.width="{F64(parts.in_sacs) / F64(full) * 100.0}%"></div>
    }
  </div>
}
