// The page: a panel of controls beside the picture that the GPU draws.
import browser
import extra/zoomable/buttons
import ./breath_panel
import ./comparison { Comparison }
import ./controls
import ./display
import ./framing { max_zoom }
import ./hand { Hand }
import ./labels
import ./readouts
import ./rules/person { Person }
import ./session
import ./world { World }

// Only a tap and the two buttons change a pinch, and only a step of the world or a press of "Clear
// the air" moves any gas.
claim never uses Person.set_pinched except [Hand.let_go, session.pinch_any, session.release_all]
claim never uses Person.breathe except [World.step]
claim never uses Person.circulate except [World.step]
claim never uses Person.clear_air except [session.clear_air]
claim never uses session.clear_air except [readouts.Sacs]

// Nor can anything else change which air counts as fresh.
claim never uses Person.begin_breath except [World.step]

// Starting again with a new person would be a way round those, and round the count.
claim never uses Person.new except [session.world]

view Page() {
  <main class="dark">
    <aside class="panel">
      <section>
        <h1>"One Breath at a Time"</h1>
        <p class="story" role="status">{session.summary.story.words}</p>
      </section>
      <controls.Breathing/>
      <controls.Experiments/>
      <readouts.Sacs/>
      <breath_panel.Latest/>
      // This takes the focus from a row that's removed.
      <section tabindex="-1">
        <breath_panel.Actions/>
        if not session.kept_breaths.rows.is_empty() { <Comparison/> }
      </section>
      <readouts.Bands/>
      <readouts.Key/>
      <readouts.Ledger/>
    </aside>
    <div class="picture">
      <Canvas/>
      <Aim/>
      if display.has_gpu == true {
        <labels.Labels/>
        <ZoomButtons/>
      }
      if display.has_gpu == false { <p class="alert">"This page needs WebGPU."</p> }
    </div>
  </main>
}

view Canvas() {
  <canvas
    role="img"
    aria-label="Two lungs, whose airway branches out to thousands of sacs. Drag the diaphragm down, or hold the down arrow, to breathe in."
    tabindex="0"
    class.can-grip={session.under_pointer is :diaphragm | :ring(_) | :number(_)}
    class.can-pinch={session.under_pointer is :tube(_)}
    class.gripping={session.pointer.hand.is_gripping()}
    on.mount={display.show_on(element)}
    on.pointerdown={session.press(event)}
    on.pointermove={session.move(event)}
    on.pointerup={session.lift(event)}
    on.pointercancel={session.cancel(event)}
    on.pointerleave={session.cancel(event)}
    on.wheel.prevent={session.turn_wheel(event)}
    on.keydown.down.prevent={session.pull_by_key(true)}
    on.keyup={if event.key == "ArrowDown" { session.pull_by_key(false) }}
    on.blur={session.pull_by_key(false)}
  ></canvas>
}

// The crosshair and its keys only show while it has the focus.
view Aim() {
  (x, y) = session.keyboard.crosshair.point(session.framing)

  <div
    class="crosshair"
    class.gripping={session.keyboard.crosshair.hand.is_gripping()}
    role="application"
    aria-label="Crosshair"
    aria-describedby="crosshair-keys"
    tabindex="0"
    style.transform="translate({x}px, {y}px)"
    on.keydown={session.aim_by_key(event)}
    on.focus={session.start_aiming()}
    on.blur={session.stop_aiming()}
  ></div>
  <p id="crosshair-keys">
    "Arrows aim, faster with Shift. Enter pinches a tube, takes a ring or the diaphragm, or lets go."
  </p>
}

view ZoomButtons() {
  scale = session.framing.zoom.scale

  <div class="zoom">
    <buttons.Buttons
      can_zoom_in={scale < max_zoom}
      can_zoom_out={scale > 1.0}
      on.zoom={session.zoom_by(value)}
    />
  </div>
}
