// Helpers for the tests that work a world without a page.
import ../framing { Framing }
import ../world { World }

// The canvas of a window that's 1160 by 600.
pub const laptop = Framing { width: 800.0, height: 600.0 }

pub fn run(edit world: World, steps: Int) {
  for _ in 0..steps { world.step() }
}
