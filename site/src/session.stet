// The page's state, and each way to change it. Only this file can write its vars, so it lends them
// to the types that do the work.
import browser
import extra/gestures
import ./diaphragm { Rhythm }
import ./framing { Framing }
import ./kept { Kept }
import ./keyboard { Keyboard }
import ./ledger
import ./pointer { Pointer }
import ./report { Report }
import ./scene/scene { Scene }
import ./simulation { Activity }
import ./targets { is_number_covered }
import ./world { World }

var world = World()
pub var pointer = Pointer()
pub var keyboard = Keyboard()
pub var framing = Framing {}
pub var is_paused = false
pub var shows_breath = false
pub var summary = Report(@world)
pub var counts = ledger.lines(@world.simulation.person)
pub var kept_breaths = Kept()

pub live rhythm = @world.simulation.rhythm
pub live activity = @world.simulation.activity
pub live fullness = @world.fullness()
pub live handle = @world.handle()
pub live rings = [@world.ring(0), @world.ring(1)]
pub live covered_numbers = [0, 1].map(index => is_number_covered(@world, @framing, index))
pub live has_pinch = @world.simulation.person.airway.is_pinched.has(true)

pub live under_pointer = @pointer.over(@world, @framing)

// The picture shows where a tap would go, for whichever of the two was used last.
live shown_target = if @keyboard.is_aiming and not @pointer.is_in_use() {
  @keyboard.crosshair.over(@world, @framing)
} else {
  @under_pointer
}

live last_breath = @world.simulation.meter.last_finished(@world.simulation.diaphragm)
pub live can_keep = @last_breath is not none and not @kept_breaths.is_full()
pub live breath_figures = @world.simulation.meter.shown(@world.simulation.diaphragm)?.figures
pub live flow_to_sacs = @world.simulation.meter.flow_to_sacs(@world.simulation.diaphragm, @rhythm)

// The milliliters that have come in, to the nearest ten, while someone holds the diaphragm.
pub live drawn_by_hand: Int? = if @world.simulation.diaphragm.is_held() {
  max((@world.inhaled / 10.0).round().to_int_clamped(), 0) * 10
} else {
  none
}

pub fn set_rhythm(chosen: Rhythm) { @world.set_rhythm(chosen) }

pub fn set_activity(chosen: Activity) { @world.set_activity(chosen) }

pub fn toggle_pause() { @is_paused = not @is_paused }

pub fn show_breath(is_on: Bool) { @shows_breath = is_on }

pub fn keep_breath() {
  if @last_breath is some(last) { @kept_breaths.add(last) }
}

pub fn remove_breath(id: Int) { @kept_breaths.remove(id) }

pub fn pinch_any() {
  cells = @world.worth_pinching()
  if not cells.is_empty() { @world.toggle_pinch(cells[Random.below(cells.size)]) }
}

pub fn release_all() { @world.release_all() }

pub fn clear_air() {
  @world.clear_air()
  update_readouts()
}

pub fn update_readouts() {
  @summary = Report(@world, earlier: @summary)
  @counts = ledger.lines(@world.simulation.person)
}

pub fn press(event: PointerEvent) { @pointer.press(edit @world, @framing, event) }

pub fn move(event: PointerEvent) { @pointer.move(edit @world, edit @framing, event) }

pub fn lift(event: PointerEvent) { @pointer.lift(edit @world, event) }

pub fn cancel(event: PointerEvent) { @pointer.cancel(edit @world, event) }

pub fn pull_by_key(is_down: Bool) { @keyboard.pull(edit @world, is_down) }

pub fn aim_by_key(event: KeyEvent) {
  if @keyboard.aim(edit @world, edit @framing, event) {
    event.prevent_default()
    start_aiming()
  }
}

pub fn start_aiming() {
  @keyboard.start_aiming()
  @pointer.give_way()
}

pub fn stop_aiming() { @keyboard.stop_aiming(edit @world) }

pub fn turn_wheel(event: PointerEvent) {
  @framing.follow(gestures.wheel(event, always_zooms: true))
}

// The buttons zoom toward the first ring, since the middle of the picture has few sacs.
pub fn zoom_by(scale: F64) { @framing.zoom_toward(@world.ring(0), scale) }

pub fn resize(width: F64, height: F64) { (@framing.width, @framing.height) = (width, height) }

// Time goes on during a pause for as long as someone holds the diaphragm.
pub fn step() {
  @pointer.hand.keep_hold(edit @world)
  @keyboard.keep_hold(edit @world)
  if not @is_paused or @world.simulation.diaphragm.is_held() { @world.step() }
}

pub fn new_scene() -> Scene { Scene(@world.anatomy) }

pub fn draw(picture: Scene, canvas: HTMLCanvasElement) {
  picture.draw(canvas, @world, @shown_target, @framing, @shows_breath)
}
