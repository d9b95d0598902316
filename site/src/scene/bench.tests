import shading { Vec2 }
import ../rules/ring { Tick }

type Pixels = Int where 200 <= it <= 4000

fn grown_to(moment: Tick) -> Game {
  var game = Game()
  game.start_over()
  for _ in 0..moment { game.step() }
  game
}

fn comes_within(dots: [Mark], distance: F32, point: Vec2) -> Bool {
  dots.any(dot => (dot.from - point).length() < distance)
}

test "the dotted line shows when the fan is folded, and never without its ends in sight" (
  width: Pixels,
  height: Pixels,
  moment: Tick,
) {
  game = grown_to(moment)
  for twentieths in 0..=20 {
    board = Layout(vec2(F32(width), F32(height))).spread(F32(twentieths) / 20)
    dots = leader(game, board).filter(dot => dot.color.a > 0)
    if twentieths > 0 and dots.is_empty() { continue }

    expect comes_within(dots, board.face.radius, board.face.center)
    expect comes_within(dots, 7, tube.collar(board, F32(moment)))
    expect dots.map(dot => board.to_canvas(dot.from)).all(at => 0 <= at.x <= 1 and 0 <= at.y <= 1)
  }
}
