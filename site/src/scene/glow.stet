// The last passes, which make bright things glow.
import graphics { Fragment, Frame, Texture }
import shading { Rgb, Vec2, black, direction, smoothstep, sqrt, tanh, transparent, vec2 }

const samples = 24

// Turning by this much each time spreads samples evenly around a point.
const golden_angle: F32 = 2.4

pub fn finish(take frame: Frame, picture: Texture) {
  // The glow spreads by a fiftieth of the picture's height.
  reach = vec2(F32(frame.height) / F32(frame.width), 1) / 50
  near = frame.render_to_texture(256, 256, transparent, (edit pass) => {
    pass.fill(pixel => highlights(blurred(pixel, picture, reach * 0.35)))
  })

  far = frame.render_to_texture(128, 128, transparent, (edit pass) => {
    pass.fill(pixel => blurred(pixel, near, reach))
  })

  frame.render_to_screen(black, (edit pass) => pass.fill(pixel => {
    (pixel.sample(picture, pixel.uv) + pixel.sample(far, pixel.uv) * 0.07).rgb().map(soften)
  }))
}

fn blurred(pixel: Fragment, texture: Texture, reach: Vec2) -> Rgb {
  var sum = black
  for k in 0..samples {
    offset = direction(F32(k) * golden_angle) * sqrt((F32(k) + 0.5) / samples)
    sum += pixel.sample(texture, pixel.uv + offset * reach).rgb()
  }

  sum / samples
}

fn highlights(color: Rgb) -> Rgb { color * smoothstep(0.4, 1.3, color.r + color.g + color.b) }

// Lets a very bright color fade gently toward white.
fn soften(amount: F32) -> F32 { min(amount, 0.7) + tanh(max(amount - 0.7, 0) / 0.3) * 0.3 }
