// Where things are in the picture, which depends on its size, and on how long they've been swaying.
import shading { Vec2, vec2 }
import ../scene/layout { Layout }
import ./sitting
import ./spread

var canvas_size = vec2(1500, 800)
pub var time = 0.0

pub live board = Layout(@canvas_size, is_reworking: sitting.is_reworking).spread(F32(spread.extent))

pub fn resize(size: Vec2) { @canvas_size = size }

internal fn pass_time(seconds: F64) { @time += seconds }

internal fn on_board(event: PointerEvent) -> Vec2 {
  share = vec2(F32(event.x / max(event.width, 1.0)), F32(event.y / max(event.height, 1.0)))
  @board.from_canvas(share)
}
