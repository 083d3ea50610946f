// The panel's buttons and sliders.
import icons { Icon }
import ./diaphragm { Pattern, Rhythm, max_depth }
import ./session
import ./simulation { Activity }

pub view Breathing() {
  live rhythm = session.rhythm

  <section>
    <h2>"Rhythm set to {@rhythm.liters_a_minute().to_fixed(1)} liters a minute"</h2>
    <div class="choices" role="group" aria-label="Way of breathing">
      for pattern in Pattern.all {
        <button
          class="small"
          aria-pressed={pattern.rhythm == @rhythm}
          on.click={session.set_rhythm(pattern.rhythm)}
        >
          {pattern.label}
        </button>
      }
    </div>
    <label class="slider">
      "Rate"
      <input
        type="range"
        aria-label="Rate"
        min="0"
        max="60"
        value={@rhythm.rate}
        on.input={session.set_rhythm(Rhythm { ..@rhythm, rate: value })}
      />
      <span>"{@rhythm.rate} a minute"</span>
    </label>
    <label class="slider">
      "Depth"
      <input
        type="range"
        aria-label="Depth"
        min="0"
        max={max_depth}
        step="10"
        value={@rhythm.depth}
        on.input={session.set_rhythm(Rhythm { ..@rhythm, depth: value })}
      />
      <span>"{@rhythm.depth.with_commas()} mL"</span>
    </label>
  </section>
}

pub view Experiments() {
  <section>
    <div class="choices" role="group" aria-label="What the body is doing">
      for activity in Activity.all {
        <button
          class="small"
          aria-pressed={activity == session.activity}
          on.click={session.set_activity(activity)}
        >
          {activity.label}
        </button>
      }
    </div>
    <div class="choices">
      <button class="small" on.click={session.pinch_any()}>"Pinch a branch"</button>
      <button class="small" disabled={not session.has_pinch} on.click={session.release_all()}>
        "Let all go"
      </button>
      <button class="small" on.click={session.toggle_pause()}>
        if session.is_paused {
          <Icon name={icons.play}/>"Play"
        } else {
          <Icon name={icons.pause}/>"Pause"
        }
      </button>
    </div>
  </section>
}
