// The page's state, and all that can change it.
import browser
import extra/gestures
import ./crosshair { Crosshair }
import ./diaphragm { Rhythm }
import ./framing { Framing }
import ./hand { Hand }
import ./kept { Kept }
import ./ledger
import ./report { Report }
import ./scene/scene { Scene }
import ./simulation { Activity }
import ./targets { Target, is_number_covered }
import ./world { World }

var world = World()
pub var pointer = Hand()
pub var aim = Crosshair()
var is_aiming = false

// The pointer's point of the canvas. It's none if the crosshair has been used since it moved.
var pointer_at: (F64, F64)? = none
var fingers = gestures.Pointers()
var first_finger = 0
pub var framing = Framing {}
pub var is_paused = false
pub var shows_breath = false
var is_key_down = false
pub var summary = Report(@world)
pub var counts = ledger.lines(@world.simulation.person)
pub var kept_breaths = Kept()

pub live rhythm = @world.simulation.rhythm
pub live activity = @world.simulation.activity
pub live fullness = @world.fullness()
pub live handle = @world.handle()
pub live rings = [@world.ring(0), @world.ring(1)]
pub live covered_numbers = [0, 1].map(index => is_number_covered(@world, @framing, index))
pub live has_pinch = @world.simulation.person.airway.is_pinched.has(true)

pub live under_pointer: Target = if @pointer_at is some((x, y)) {
  @pointer.over(@world, @framing, @framing.place_at(x, y))
} else {
  :nothing
}

// The picture shows where a tap would go, for whichever of the two was used last.
live shown_target = if @is_aiming and @pointer_at is none {
  @aim.over(@world, @framing)
} else {
  @under_pointer
}

live last_breath = @world.simulation.meter.last_finished(@world.simulation.diaphragm)
pub live can_keep = @last_breath is not none and not @kept_breaths.is_full()
pub live breath_figures = @world.simulation.meter.shown(@world.simulation.diaphragm)?.figures
pub live flow_to_sacs = @world.simulation.meter.flow_to_sacs(@world.simulation.diaphragm, @rhythm)

// The milliliters that have come in, to the nearest ten, while someone holds the diaphragm.
pub live drawn_by_hand: Int? = if @world.simulation.diaphragm.is_held() {
  max((@world.inhaled / 10.0).round().to_int_clamped(), 0) * 10
} else {
  none
}

pub fn set_rhythm(chosen: Rhythm) { @world.set_rhythm(chosen) }

pub fn set_activity(chosen: Activity) { @world.set_activity(chosen) }

pub fn toggle_pause() { @is_paused = not @is_paused }

pub fn show_breath(is_on: Bool) { @shows_breath = is_on }

pub fn keep_breath() {
  if @last_breath is some(last) { @kept_breaths.add(last) }
}

pub fn remove_breath(id: Int) { @kept_breaths.remove(id) }

pub fn pull_by_key(is_down: Bool) {
  if @is_key_down and not is_down { @world.let_diaphragm_go() }
  @is_key_down = is_down
}

pub fn pinch_any() {
  cells = @world.worth_pinching()
  if not cells.is_empty() { @world.toggle_pinch(cells[Random.below(cells.size)]) }
}

pub fn release_all() { @world.release_all() }

pub fn clear_air() {
  @world.clear_air()
  update_readouts()
}

// The first finger down is the hand. Any other only helps to zoom.
pub fn press(event: PointerEvent) {
  if event.button != 0 { return }
  @fingers.press(event)
  if @fingers.count() > 1 { return }
  @first_finger = event.id
  @pointer_at = (event.x, event.y)
  @pointer.press(edit @world, @framing, @framing.place_at(event.x, event.y))
}

fn is_hand(event: PointerEvent) -> Bool { @fingers.count() == 0 or event.id == @first_finger }

pub fn move(event: PointerEvent) {
  if @fingers.move(event) is some(motion) {
    @pointer.start_drag(fingers: motion.pointer_count)
    if not @pointer.is_gripping() { @framing.follow(motion) }
  }

  if is_hand(event) {
    @pointer_at = (event.x, event.y)
    @pointer.move(edit @world, @framing.place_at(event.x, event.y))
  }
}

pub fn lift(event: PointerEvent) {
  is_tap = @fingers.lift(event)
  if is_hand(event) { @pointer.let_go(edit @world, is_tap) }
}

pub fn cancel(event: PointerEvent) {
  @fingers.cancel(event)
  if is_hand(event) {
    @pointer.let_go(edit @world)
    @pointer_at = none
  }
}

pub fn aim_by_key(event: KeyEvent) {
  if event.ctrl or event.alt or event.meta { return }
  pixels = if event.shift { 50.0 } else { 5.0 }
  match event.key {
    "ArrowLeft" => @aim.move(edit @world, edit @framing, -pixels, 0.0)
    "ArrowRight" => @aim.move(edit @world, edit @framing, pixels, 0.0)
    "ArrowUp" => @aim.move(edit @world, edit @framing, 0.0, -pixels)
    "ArrowDown" => @aim.move(edit @world, edit @framing, 0.0, pixels)
    "Enter" | " " => if not event.repeat { @aim.press(edit @world, @framing) }
    else => return
  }

  event.prevent_default()
  start_aiming()
}

pub fn start_aiming() { (@is_aiming, @pointer_at) = (true, none) }

pub fn stop_aiming() {
  @aim.let_go(edit @world)
  @is_aiming = false
}

pub fn resize(width: F64, height: F64) { (@framing.width, @framing.height) = (width, height) }

pub fn turn_wheel(event: PointerEvent) {
  @framing.follow(gestures.wheel(event, always_zooms: true))
}

// The buttons zoom toward the first ring, since the middle of the picture has few sacs.
pub fn zoom_by(scale: F64) {
  ring = @framing.point_of(@world.ring(0)).to_f64()
  (x, y) = (ring.x.clamp(0.0, @framing.width), ring.y.clamp(0.0, @framing.height))
  @framing.follow(gestures.Motion { x, y, scale })
}

pub fn update_readouts() {
  @summary = Report(@world, earlier: @summary)
  @counts = ledger.lines(@world.simulation.person)
}

// Time goes on during a pause for as long as someone holds the diaphragm.
pub fn step() {
  @pointer.keep_hold(edit @world)
  @aim.hand.keep_hold(edit @world)

  // A key keeps a little ahead of the diaphragm, which makes a slow and steady breath.
  if @is_key_down {
    @world.hold_diaphragm(@world.simulation.diaphragm.pull + 15.0)
  }

  if not @is_paused or @world.simulation.diaphragm.is_held() { @world.step() }
}

pub fn new_scene() -> Scene { Scene(@world.anatomy) }

pub fn draw(picture: Scene, canvas: HTMLCanvasElement) {
  picture.draw(canvas, @world, @shown_target, @framing, @shows_breath)
}
