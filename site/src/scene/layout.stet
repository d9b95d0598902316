// Where things are. They're laid out on a board, which is scaled to fit in the canvas.
import shading { Camera2d, Vec2, mix, sin, smoothstep, vec2 }
import ../rules/ring
import ./dial { Dial }
import ./pose { Pose }

// `fan_size` is how far the fan reaches from the ring's center, sideways and upward. The tube and
// the two feathers stand side by side with their tips at `top`, and `scale` is a moment's length.
// `pixel` is the length of a CSS pixel.
pub data Layout {
  camera: Camera2d,
  face: Dial,
  fan_size: Vec2,
  is_fan_folded: Bool = true,
  top: F32,
  scale: F32,
  tube_x: F32,
  feather_x: F32,
  target_x: F32,
  pixel: F32 = 1,
}

// The headings stop shrinking with the picture once their words are as small as can be read. This
// is the room that they then need, in CSS pixels. The target's holds the longest name and both
// arrows.
const heading_height: F32 = 38
const tube_heading_width: F32 = 74
const feather_heading_width: F32 = 70
const target_heading_width: F32 = 178

// The line under the spread fan has arrows too, and needs this much room below the ring.
const fan_line_height: F32 = 34

// The smallest marker reaches this far past its moment.
const marker_overhang: F32 = 9

// The ring's radius once the fan is spread.
const hub_radius: F32 = 105

// `canvas` is its width and height in CSS pixels.
pub fn Layout.new(canvas: Vec2, is_reworking: Bool = false) -> Layout {
  aspect = canvas.x / canvas.y

  // A narrow canvas has no room for the headings beside the fan, so it keeps them above the ring
  // for as long as that makes the ring no smaller. A rework's markers need the room even after
  // that.
  is_wide =
    aspect > (if canvas.x < 680 { 1.21 } else { 1.05 }) and not (is_reworking and canvas.x < 500)
  var board = if is_wide { wide(aspect) } else { tall(aspect) }
  board.pixel = board.camera.size.x / canvas.x

  // A rework needs long feathers, so the fan tucks in behind the ring and leaves them its room.
  if is_reworking and not is_wide { (board.fan_size, board.scale) = (vec2(170, 170), 1.8) }

  // When the fan is beside the tube, the tube can't give way.
  leftmost = if is_wide {
    board.tube_x
  } else {
    board.camera.top_left.x + tube_heading_width / 2 * board.pixel
  }

  board = board.below_headings().with_headings_apart(leftmost)
  if is_reworking { board.above_foot() } else { board }
}

fn wide(aspect: F32) -> Layout {
  Layout {
    camera: fit(vec2(1500, 800), aspect),
    face: Dial { center: vec2(420, 545), radius: 190 },
    fan_size: vec2(385, 485),
    top: 76,
    scale: 2.15,
    tube_x: 865,
    feather_x: 1075,
    target_x: 1345,
  }
}

fn tall(aspect: F32) -> Layout {
  Layout {
    camera: fit(vec2(780, 1230), aspect),
    face: Dial { center: vec2(390, 935), radius: 190 },
    fan_size: vec2(385, 375),
    top: 104,
    scale: 1.5,
    tube_x: 105,
    feather_x: 345,
    target_x: 620,
  }
}

fn fit(board: Vec2, aspect: F32) -> Camera2d {
  size = vec2(max(board.x, board.y * aspect), max(board.y, board.x / aspect))
  Camera2d { top_left: (board - size) / 2, size }
}

// Shortens the feathers from the top, if the headings need that.
fn Layout.below_headings(self) -> Layout {
  drop = max(heading_height * @pixel - @top, 0)
  Layout { ..self, top: @top + drop, scale: @scale - drop / F32(ring.moment_count) }
}

// Shortens the feathers from the foot, so that a slider or a marker at the last moment is whole.
fn Layout.above_foot(self) -> Layout {
  length = @size().y - marker_overhang * @pixel - @top
  Layout { ..self, scale: min(@scale, length / F32(ring.moment_count)) }
}

// Moves the feathers to the right until their headings are clear, and then back from the canvas's
// edge. If there's too little room between `leftmost` and that edge, the headings share what there
// is.
fn Layout.with_headings_apart(self, leftmost: F32) -> Layout {
  right = @camera.top_left.x + @camera.size.x
  needed = tube_heading_width / 2 + feather_heading_width + target_heading_width
  unit = min(@pixel, (right - leftmost) / needed)

  // However crowded they are, the tube needs room to unroll.
  widest_feather = F32(ring.place_count + 1) * @scale
  first_gap = max((tube_heading_width + feather_heading_width) / 2 * unit, widest_feather)
  second_gap = (feather_heading_width + target_heading_width) / 2 * unit

  pushed = max(@feather_x, @tube_x + first_gap)
  target_x = min(max(@target_x, pushed + second_gap), right - target_heading_width / 2 * unit)
  feather_x = min(pushed, target_x - second_gap)
  Layout { ..self, tube_x: min(@tube_x, feather_x - first_gap), feather_x, target_x }
}

// `share` runs from (0, 0) to (1, 1) across the canvas.
pub fn Layout.from_canvas(self, share: Vec2) -> Vec2 { @camera.top_left + share * @camera.size }

pub fn Layout.to_canvas(self, at: Vec2) -> Vec2 { (at - @camera.top_left) / @camera.size }

pub fn Layout.upright(self, x: F32) -> Pose {
  Pose { base: vec2(x, @top + F32(ring.moment_count) * @scale), scale: @scale }
}

// How far down the feathers a moment begins.
pub fn Layout.level(self, moment: Int) -> F32 { @top + F32(moment) * @scale }

// The dotted line from the ring turns here, which is also where a rework has its slider.
pub fn Layout.slider_x(self) -> F32 { @tube_x - 30 * @scale }

pub fn Layout.swaying(self, x: F32, time: F32) -> Pose {
  Pose { ..@upright(x), bend: sin(time * 0.5) * 3.5 + sin(time * 1.13) * 1.2, time }
}

fn Layout.size(self) -> Vec2 { @camera.top_left * 2 + @camera.size }

// Halfway between the ring and the foot of the board.
pub fn Layout.below_ring(self) -> Vec2 {
  vec2(@face.center.x, (@face.center.y + @face.radius + @size().y) / 2)
}

// As `amount` goes from 0 to 1, the fan takes the whole board and the feathers slide out of sight.
pub fn Layout.spread(self, amount: F32) -> Layout {
  eased = smoothstep(0, 1, amount)
  lowest = @size().y - hub_radius - fan_line_height * @pixel
  hub = vec2(@size().x / 2, min(@size().y * 0.79, lowest))
  reach = vec2(min(hub.x - 8, 680), min(hub.y - 24, 680))
  aside = @camera.size.x * eased
  Layout {
    ..self,
    face: Dial {
      center: @face.center.mix(hub, eased),
      radius: mix(@face.radius, hub_radius, eased),
    },
    fan_size: @fan_size.mix(reach, eased),
    is_fan_folded: amount == 0,
    tube_x: @tube_x + aside,
    feather_x: @feather_x + aside,
    target_x: @target_x + aside,
  }
}
