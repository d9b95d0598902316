// The sheet that everything lies on, and the shadows that fall on it.
import graphics { Frame, Texture }
import shading { Camera2d, Rgb, Vec2, direction, noise, rgb, sqrt, vec2, white }
import ./colors

const shadow_samples = 16
const shadow_offset = vec2(7, 9)
const shadow_radius: F32 = 13

// Turning by this much each time spreads samples evenly round a point.
pub const golden_angle: F32 = 2.399963

// Ends the frame, by laying a picture that has a clear background on the paper.
pub fn show(take frame: Frame, camera: Camera2d, picture: Texture) {
  (width, height) = (frame.width / 4 + 1, frame.height / 4 + 1)
  lit_sheet = frame.render_to_texture(width, height, shading.transparent, (edit pass) => {
    pass.camera = camera
    pass.fill(
      pixel => sheet(pixel.position_2d(), pixel.uv) * daylight(picture, pixel.uv, camera.size)
    )
  })

  frame.render_to_screen(colors.paper, (edit pass) => pass.fill(pixel => {
    tooth = 0.975 + noise(vec2(pixel.x, pixel.y) * 0.7) * 0.05
    top = pixel.sample(picture, pixel.uv)
    pixel.sample(lit_sheet, pixel.uv).rgb() * (tooth * (1 - top.a)) + top.rgb()
  }))
}

fn sheet(at: Vec2, uv: Vec2) -> Rgb {
  mottle = noise(at * 0.006) * 0.2 + noise(at * 0.03) * 0.07
  age = (uv - vec2(0.55, 0.42)).length_squared() * 1.1 + mottle - 0.2
  colors.paper * white.mix(rgb(0.8, 0.72, 0.6), age)
}

fn daylight(picture: Texture, uv: Vec2, board_size: Vec2) -> Rgb {
  var blocked: F32 = 0
  for k in 0..shadow_samples {
    spread = direction(F32(k) * golden_angle) * (sqrt(F32(k) / shadow_samples) * shadow_radius)
    blocked += picture.sample(uv + (spread - shadow_offset) / board_size).a
  }

  white.mix(rgb(0.58, 0.54, 0.53), blocked / shadow_samples)
}
