// Helpers for page tests, which look at the picture. Places are in the scene's units.
import test_tabs { BrowserTab, css }
import ./acting { place }

fn color_at(tab: BrowserTab, x: F64, y: F64) -> test_tabs.TestColor {
  point = place(x, y)
  tab.color_at(css("canvas"), point.x, point.y)
}

pub type Hue = dark | ivory | cyan | amber | red | violet | magenta | other

pub fn hue_at(tab: BrowserTab, x: F64, y: F64) -> Hue {
  color = color_at(tab, x, y)
  (r, g, b) = (color.r, color.g, color.b)

  // Cartilage and oxygen can be as pale as a finger, but they're pink or blue.
  if min(r, min(g, b)) > 200 {
    return if r >= g > b { :ivory } else { :other }
  }

  if min(r, b) > max(g + 70, 160) { return :magenta }
  if b > r + 50 and g > r + 30 { return :cyan }
  if r > g + 20 and g > b + 40 { return :amber }
  if r > g + 50 and r > b + 30 { return :red }
  if b > g + 40 and b > r and r >= g { return :violet }
  if r + g + b < 170 { :dark } else { :other }
}

// How many of 25 points near a place have this hue. They span a few sacs.
pub fn count_near(tab: BrowserTab, x: F64, y: F64, hue: Hue) -> Int {
  points_near(x, y).map(point => hue_at(tab, point.0, point.1)).count(seen => seen == hue)
}

// The average blue of the same 25 points, from 0 to 255.
pub fn blue_near(tab: BrowserTab, x: F64, y: F64) -> Int {
  points_near(x, y).map(point => color_at(tab, point.0, point.1).b).sum() / 25
}

fn points_near(x: F64, y: F64) -> List<(F64, F64)> {
  List.filled_by(25, k => (x + F64(k % 5 - 2) * 0.8, y + F64(k / 5 - 2) * 0.8))
}

// How many of 60 points on the lower half of a circle have this hue.
pub fn count_under(tab: BrowserTab, x: F64, y: F64, radius: F64, hue: Hue) -> Int {
  List
    .filled_by(60, k => F64(k) / 19.0)
    .map(angle => hue_at(tab, x + angle.cos() * radius, y + angle.sin() * radius))
    .count(seen => seen == hue)
}

// Whether all of an element is in a window of this size.
pub fn is_in_sight(tab: BrowserTab, target: Str, width: Int, height: Int) -> Bool {
  box = tab.bounding_box(target)
  0.0 <= box.x <= F64(width) - box.width and 0.0 <= box.y <= F64(height) - box.height
}
