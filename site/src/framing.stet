// How the scene fits in the canvas, and which part of it someone has zoomed in on.
import shading { Camera2d, Vec2, vec2 }
import extra/gestures
import extra/zoomable/zoom { Extent, Zoom }

must not panic

// There's room for close-ups beside the chest on a wide canvas, and under it on a tall one. The
// words under them stop shrinking at 10 pixels, so a small canvas has to leave them more room.
table Layout | top_left: Vec2 | size: Vec2     | first_lens: Vec2 | to_next_lens: Vec2 {
  wide       | vec2(-60, 0)   | vec2(160, 120) | vec2(78, 28)     | vec2(0, 56)
  small_wide | vec2(-60, 0)   | vec2(168, 130) | vec2(78, 28)     | vec2(0, 61)
  tall       | vec2(-58, 0)   | vec2(116, 174) | vec2(-28, 140)   | vec2(56, 0)
  small_tall | vec2(-58, 0)   | vec2(116, 182) | vec2(-30, 140)   | vec2(60, 0)
}

pub const lens_radius: F32 = 19
pub const max_zoom = 8.0

// The canvas's size is in CSS pixels.
pub data Framing { width: F64 = 1.0, height: F64 = 1.0, zoom: Zoom = Zoom() }

pub fn Framing.is_wide(self) -> Bool { @width > @height * 0.92 }

// The usual layouts have room for the words down to this many pixels to a unit.
fn Framing.layout(self) -> Layout {
  if @is_wide() {
    if @fits(:wide, 2.8) { :wide } else { :small_wide }
  } else {
    if @fits(:tall, 3.1) { :tall } else { :small_tall }
  }
}

fn Framing.fits(self, layout: Layout, pixels_to_a_unit: F32) -> Bool {
  needed = layout.size * pixels_to_a_unit
  needed.x <= F32(@width) and needed.y <= F32(@height)
}

pub fn Framing.lens_center(self, index: Size) -> Vec2 {
  @layout().first_lens + @layout().to_next_lens * F32(index)
}

pub fn Framing.camera(self) -> Camera2d {
  layout = @layout()
  size = @size() * max(layout.size.x / F32(@width), layout.size.y / F32(@height))
  middle = layout.top_left + layout.size / 2 + (vec2(F32(@zoom.x), F32(@zoom.y)) - 0.5) * size
  zoomed = size / F32(@zoom.scale)
  Camera2d { top_left: middle - zoomed / 2, size: zoomed }
}

// The size of a pixel, in the scene's units.
pub fn Framing.pixel(self) -> F32 { @camera().size.y / F32(@height) }

pub fn Framing.follow(edit self, motion: gestures.Motion) {
  @zoom.follow(motion, Extent(@width, @width), Extent(@height, @height), max_zoom)
}

// It zooms toward the nearest point of the canvas, if the place is out of sight.
pub fn Framing.zoom_toward(edit self, place: Vec2, scale: F64) {
  point = @point_of(place).to_f64()
  (x, y) = (min(max(point.x, 0.0), @width), min(max(point.y, 0.0), @height))
  @follow(gestures.Motion { x, y, scale })
}

// The place in the scene that's drawn at a point of the canvas.
pub fn Framing.place_at(self, x: F64, y: F64) -> Vec2 {
  camera = @camera()
  camera.top_left + vec2(F32(x), F32(y)) / @size() * camera.size
}

// The reverse of `place_at`.
pub fn Framing.point_of(self, place: Vec2) -> Vec2 {
  camera = @camera()
  (place - camera.top_left) / camera.size * @size()
}

fn Framing.size(self) -> Vec2 { vec2(F32(@width), F32(@height)) }
