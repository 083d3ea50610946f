// Helpers for the tests that look at the picture. Places are in the figure's units.
import test_tabs { BrowserTab, css, open_blank_tab, wait }

// Beside the panel, the canvas is 800 by 600, so the figure fills it at five pixels to a unit.
pub fn open_lungs() -> BrowserTab {
  tab = open_blank_tab()
  tab.add_gpu()
  tab.resize(1160, 600)
  tab.set_gpu_drawing(false)
  tab.visit("/")
  tab
}

// Drawing is slow here, so only the last two frames of a wait are drawn.
pub fn watch(tab: BrowserTab, time: Duration) {
  wait(time - 35ms)
  tab.set_gpu_drawing(true)
  wait(35ms)
  tab.set_gpu_drawing(false)
}

// A frame can take four steps, so a quarter of the frames still keep time.
pub fn skip(tab: BrowserTab, time: Duration) {
  tab.set_frame_rate(15)
  wait(time)
  tab.set_frame_rate(60)
}

pub fn point_to(tab: BrowserTab, x: F64, y: F64) {
  tab.point_at(css("canvas"), (x + 60.0) * 5.0, y * 5.0)
}

// Moves the crosshair by whole units. It starts in the middle of the canvas, at (20, 60).
pub fn steer(tab: BrowserTab, right: Int, down: Int) {
  for (units, less, more) in [(right, "left", "right"), (down, "up", "down")] {
    key = if units < 0 { less } else { more }
    for _ in 0..units.abs() / 10 { tab.press("shift+{key}") }
    for _ in 0..units.abs() % 10 { tab.press(key) }
  }
}

// Someone who works the picture by a mouse, or by the crosshair.
pub data Pupil { tab: BrowserTab, by_keys: Bool, x: Int = 20, y: Int = 60 }

pub fn Pupil.go_to(edit self, x: Int, y: Int) {
  if @by_keys { steer(@tab, x - @x, y - @y) } else { point_to(@tab, F64(x), F64(y)) }
  (@x, @y) = (x, y)
}

pub fn Pupil.grip(edit self, x: Int, y: Int) {
  @go_to(x, y)
  if @by_keys { @tab.press("enter") } else { @tab.pointer_down() }
}

pub fn Pupil.let_go(self) {
  if @by_keys { @tab.press("enter") } else { @tab.pointer_up() }
}

fn color_at(tab: BrowserTab, x: F64, y: F64) -> test_tabs.TestColor {
  tab.color_at(css("canvas"), (x + 60.0) * 5.0, y * 5.0)
}

pub type Hue = dark | ivory | cyan | amber | red | violet | magenta | other

pub fn hue_at(tab: BrowserTab, x: F64, y: F64) -> Hue {
  color = color_at(tab, x, y)
  (r, g, b) = (color.r, color.g, color.b)

  // Cartilage and oxygen can be as pale as a finger, but they're pink or blue.
  if min(r, min(g, b)) > 200 {
    return if r >= g > b { :ivory } else { :other }
  }

  if min(r, b) > max(g + 70, 160) { return :magenta }
  if b > r + 50 and g > r + 30 { return :cyan }
  if r > g + 20 and g > b + 40 { return :amber }
  if r > g + 50 and r > b + 30 { return :red }
  if b > g + 40 and b > r and r >= g { return :violet }
  if r + g + b < 170 { :dark } else { :other }
}

// How many of 25 points near a place have this hue. They span a few sacs.
pub fn count_near(tab: BrowserTab, x: F64, y: F64, hue: Hue) -> Int {
  points_near(x, y).map(point => hue_at(tab, point.0, point.1)).count(seen => seen == hue)
}

// The average blue of the same 25 points, from 0 to 255.
pub fn blue_near(tab: BrowserTab, x: F64, y: F64) -> Int {
  points_near(x, y).map(point => color_at(tab, point.0, point.1).b).sum() / 25
}

fn points_near(x: F64, y: F64) -> List<(F64, F64)> {
  List.filled_by(25, k => (x + F64(k % 5 - 2) * 0.8, y + F64(k / 5 - 2) * 0.8))
}

// How many of 60 points on the lower half of a circle have this hue.
pub fn count_under(tab: BrowserTab, x: F64, y: F64, radius: F64, hue: Hue) -> Int {
  List
    .filled_by(60, k => F64(k) / 19.0)
    .map(angle => hue_at(tab, x + angle.cos() * radius, y + angle.sin() * radius))
    .count(seen => seen == hue)
}

// A column of the ledger, in nanoliters.
pub fn column(tab: BrowserTab, cells: Str) -> List<Int> {
  tab.texts(cells)
    .filter_map(text => text.replace(",", "").replace(".", "").replace("−", "-").to_int())
}

// The number that each of these elements begins with.
pub fn numbers(tab: BrowserTab, target: Str) -> List<F64> {
  tab.texts(target).filter_map(text => text.replace(",", "").replace("%", "").cut(' ').0.to_float())
}

// Whether all of an element is in a window of this size.
pub fn is_in_sight(tab: BrowserTab, target: Str, width: Int, height: Int) -> Bool {
  box = tab.bounding_box(target)
  0.0 <= box.x <= F64(width) - box.width and 0.0 <= box.y <= F64(height) - box.height
}
