// How the figure fits in the canvas, and which part of it someone has zoomed in on.
import shading { Camera2d, Vec2, vec2 }
import extra/gestures
import extra/zoomable/zoom { Extent, Zoom }

must not panic

// There's room for close-ups beside the chest on a wide canvas, and under it on a tall one.
const wide_figure = Camera2d { top_left: vec2(-60, 0), size: vec2(160, 120) }
const tall_figure = Camera2d { top_left: vec2(-58, 0), size: vec2(116, 174) }

pub const lens_radius: F32 = 19
pub const max_zoom = 8.0

// The canvas's size is in CSS pixels.
pub data Framing { width: F64 = 1.0, height: F64 = 1.0, zoom: Zoom = Zoom() }

pub fn Framing.is_wide(self) -> Bool { @width > @height * 0.92 }

pub fn Framing.lens_center(self, index: Size) -> Vec2 {
  if @is_wide() { vec2(78, 28 + F32(index) * 56) } else { vec2(-28 + F32(index) * 56, 140) }
}

// The width in pixels of the disc that a ring's number is on, as style.css has it.
pub fn Framing.number_width(self) -> F32 {
  font_size = F32(min(@width, @height) * 0.018).clamp(10, 20)
  font_size * 1.3 * 1.35
}

pub fn Framing.camera(self) -> Camera2d {
  figure = if @is_wide() { wide_figure } else { tall_figure }
  size = @size() * max(figure.size.x / F32(@width), figure.size.y / F32(@height))
  middle = figure.top_left + figure.size / 2 + (vec2(F32(@zoom.x), F32(@zoom.y)) - 0.5) * size
  zoomed = size / F32(@zoom.scale)
  Camera2d { top_left: middle - zoomed / 2, size: zoomed }
}

// The size of a pixel, in the figure's units.
pub fn Framing.pixel(self) -> F32 { @camera().size.y / F32(@height) }

pub fn Framing.follow(edit self, motion: gestures.Motion) {
  @zoom.follow(motion, Extent(@width, @width), Extent(@height, @height), max_zoom)
}

// The place in the figure that's drawn at a point of the canvas.
pub fn Framing.place_at(self, x: F64, y: F64) -> Vec2 {
  camera = @camera()
  camera.top_left + vec2(F32(x), F32(y)) / @size() * camera.size
}

// The reverse of `place_at`.
pub fn Framing.point_of(self, place: Vec2) -> Vec2 {
  camera = @camera()
  (place - camera.top_left) / camera.size * @size()
}

fn Framing.size(self) -> Vec2 { vec2(F32(@width), F32(@height)) }
