// Helpers for page tests, which open the page, let time pass, and do what a pupil would.
import test_tabs { BrowserTab, css, open_blank_tab, wait }

// Beside the panel, the canvas is 800 by 600, so the scene fills it at five pixels to a unit.
pub fn open_lungs() -> BrowserTab {
  tab = open_blank_tab()
  tab.add_gpu()
  tab.resize(1160, 600)
  tab.set_gpu_drawing(false)
  tab.visit("/")
  tab
}

pub fn open_paused() -> BrowserTab {
  tab = open_lungs()
  tab.click("Pause")
  wait(50ms)
  tab
}

// Drawing is slow here, so only the last two frames of a wait are drawn.
pub fn watch(tab: BrowserTab, time: Duration) {
  wait(time - 35ms)
  tab.set_gpu_drawing(true)
  wait(35ms)
  tab.set_gpu_drawing(false)
}

// A frame can take four steps, so a quarter of the frames still keep time.
pub fn skip(tab: BrowserTab, time: Duration) {
  tab.set_frame_rate(15)
  wait(time)
  tab.set_frame_rate(60)
}

// Pixels from the picture's top left.
pub data Point { x: F64, y: F64 }

pub fn pixel(x: F64, y: F64) -> Point { Point { x, y } }

// The point where `open_lungs` shows a place in the scene, which is given in the scene's units.
pub fn place(x: F64, y: F64) -> Point { pixel((x + 60.0) * 5.0, y * 5.0) }

pub fn point_to(tab: BrowserTab, at: Point) { tab.point_at(css("canvas"), at.x, at.y) }

// The mouse doesn't move.
pub fn click_in_place(tab: BrowserTab) {
  tab.pointer_down()
  tab.pointer_up()
}

pub fn click(tab: BrowserTab, at: Point) {
  point_to(tab, at)
  click_in_place(tab)
}

// The mouse's button stays down.
pub fn start_drag(tab: BrowserTab, from: Point, to: Point) {
  point_to(tab, from)
  tab.pointer_down()
  point_to(tab, to)
}

pub fn drag(tab: BrowserTab, from: Point, to: Point) {
  start_drag(tab, from, to)
  tab.pointer_up()
}

// The finger stays down.
pub fn start_slide(tab: BrowserTab, from: Point, to: Point) {
  tab.finger_down(css("canvas"), from.x, from.y)
  tab.finger_move(css("canvas"), to.x, to.y)
}

pub fn slide(tab: BrowserTab, from: Point, to: Point) {
  start_slide(tab, from, to)
  tab.finger_up()
}

// Moves the crosshair by whole units. It starts in the middle of the canvas, at (20, 60).
pub fn steer(tab: BrowserTab, right: Int, down: Int) {
  for (units, less, more) in [(right, "left", "right"), (down, "up", "down")] {
    key = if units < 0 { less } else { more }
    for _ in 0..units.abs() / 10 { tab.press("shift+{key}") }
    for _ in 0..units.abs() % 10 { tab.press(key) }
  }
}

// Someone who works the picture by a mouse, or by the crosshair.
pub data Pupil { tab: BrowserTab, by_keys: Bool, x: Int = 20, y: Int = 60 }

pub fn Pupil.go_to(edit self, x: Int, y: Int) {
  if @by_keys { steer(@tab, x - @x, y - @y) } else { point_to(@tab, place(F64(x), F64(y))) }
  (@x, @y) = (x, y)
}

pub fn Pupil.grip(edit self, x: Int, y: Int) {
  @go_to(x, y)
  if @by_keys { @tab.press("enter") } else { @tab.pointer_down() }
}

pub fn Pupil.let_go(self) {
  if @by_keys { @tab.press("enter") } else { @tab.pointer_up() }
}
