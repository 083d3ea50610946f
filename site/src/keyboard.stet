// Turns keys into the crosshair's moves, or into a pull on the diaphragm.
import browser
import ./crosshair { Crosshair }
import ./framing { Framing }
import ./world { World }

// An arrow moves the crosshair by this many pixels, or with Shift by the second.
const short_hop = 5.0
const long_hop = 50.0

// The down arrow keeps this many milliliters ahead of the diaphragm, which makes a slow and steady
// breath.
const lead = 15.0

// It's aiming while the crosshair has the focus, and pulling while the picture has it and the down
// arrow is held.
pub type Keyboard {
  pub readonly crosshair: Crosshair = Crosshair(),
  pub readonly is_aiming: Bool = false,
  is_pulling: Bool = false,
}

pub fn Keyboard.new() -> Keyboard { Keyboard {} }

pub fn Keyboard.start_aiming(edit self) { @is_aiming = true }

pub fn Keyboard.stop_aiming(edit self, edit world: World) {
  @crosshair.let_go(edit world)
  @is_aiming = false
}

// Returns false if the key isn't one of the crosshair's.
pub fn Keyboard.aim(edit self, edit world: World, edit framing: Framing, event: KeyEvent) -> Bool {
  if event.ctrl or event.alt or event.meta { return false }
  pixels = if event.shift { long_hop } else { short_hop }
  match event.key {
    "ArrowLeft" => @crosshair.move(edit world, edit framing, -pixels, 0.0)
    "ArrowRight" => @crosshair.move(edit world, edit framing, pixels, 0.0)
    "ArrowUp" => @crosshair.move(edit world, edit framing, 0.0, -pixels)
    "ArrowDown" => @crosshair.move(edit world, edit framing, 0.0, pixels)
    "Enter" | " " => if not event.repeat { @crosshair.press(edit world, framing) }
    else => return false
  }

  true
}

pub fn Keyboard.pull(edit self, edit world: World, is_down: Bool) {
  if @is_pulling and not is_down { world.let_diaphragm_go() }
  @is_pulling = is_down
}

// Call this before each step.
pub fn Keyboard.keep_hold(self, edit world: World) {
  @crosshair.hand.keep_hold(edit world)
  if @is_pulling { world.hold_diaphragm(world.simulation.diaphragm.pull + lead) }
}
