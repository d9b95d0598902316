// Plain marks, such as dots, lines and circles, which are all drawn by one shader.
import gpu
import graphics { RenderPass }
import shading { Quad, Rgba, Vec2, abs, saturate }

// All the points within `width` of a line, or with a `hollow`, of the outline that far round it.
pub data Mark { from: Vec2, to: Vec2, width: F32, color: Rgba, hollow: F32 = 0 }

pub fn line(from: Vec2, to: Vec2, width: F32, color: Rgba) -> Mark {
  Mark { from, to, width, color }
}

pub fn dot(at: Vec2, radius: F32, color: Rgba) -> Mark { line(at, at, radius, color) }

pub fn circle(at: Vec2, radius: F32, width: F32, color: Rgba) -> Mark {
  Mark { from: at, to: at, width, color, hollow: radius }
}

pub fn dotted(from: Vec2, to: Vec2, color: Rgba) -> List<Mark> {
  count = ((to - from).length() / 7).to_int_clamped(1, 1000)
  List.filled_by(count, k => dot(from.mix(to, F32(k) / F32(count)), 1.1, color))
}

pub fn draw(edit pass: RenderPass, marks: [Mark]) {
  pass.draw_quads(
    gpu.Buffer.of(marks),
    :alpha,
    mark => mark.quad(),
    (pixel, mark) => {
      outside = abs(mark.distance_to(pixel.position_2d()) - mark.hollow) - mark.width
      mark.color.rgb().with_alpha(mark.color.a * coverage(pixel, outside))
    },
  )
}

// How much of a pixel is inside a shape, from how far outside the shape its center is.
pub fn coverage(pixel: graphics.Fragment, outside: F32) -> F32 {
  saturate(0.5 - outside / pixel.gradients_of(pixel.position_2d()).0.length())
}

// The margin leaves room for a smooth edge.
fn Mark.quad(self) -> Quad {
  radius = @width + @hollow + 2
  if (@to - @from).length() < 0.01 {
    Quad.square(@from, radius)
  } else {
    Quad.stroke(@from, @to, radius)
  }
}

fn Mark.distance_to(self, point: Vec2) -> F32 {
  span = @to - @from
  along = saturate((point - @from).dot(span) / max(span.length_squared(), 0.0001))
  (point - @from - span * along).length()
}
