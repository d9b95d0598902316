// Draws each frame, and keeps what that needs on the GPU.
import browser
import graphics { Frame, RenderPass }
import shading
import ../rules/game { Game }
import ../rules/ring { Place }
import ./bench { Bench }
import ./ink
import ./layout { Layout }
import ./paper
import ./pointers
import ./probe { Trace }
import ./section
import ./train { Train }

// What the pointer is on.
pub type Attention = nothing | aiming(Place) | tracing(Trace)

pub fn Attention.place(self) -> Place? {
  if self is :aiming(place) { place } else { none }
}

pub type Scene { feathers: Bench, finished: Train = Train() }

pub fn Scene.new(game: Game) -> Scene { Scene { feathers: Bench(game) } }

pub fn Scene.follow(
  edit self,
  game: Game,
  attention: Attention,
  shows_misses: Bool,
  chosen: Int?,
  seconds: F64,
) {
  @feathers.follow(game, attention.place(), shows_misses)
  @finished.follow(game.fan, chosen, F32(seconds))
}

pub fn Scene.draw(
  self,
  canvas: HTMLCanvasElement,
  game: Game,
  attention: Attention,
  board: Layout,
  time: F32,
) {
  var frame = Frame.new(canvas)
  picture = frame.render_to_texture(frame.width, frame.height, shading.transparent, (edit pass) => {
    pass.camera = board.camera
    ink.draw(edit pass, bench.leader(game, board))
    @finished.draw(edit pass, board, time, game.is_in_farewell())
    @feathers.draw(edit pass, game, board, time, @finished.landing(board, time))
    draw_ring(edit pass, game, attention, board, time)
  })

  paper.show(frame, board.camera, picture)
}

// While a speck is being traced, the ring goes back to the moment that made it.
fn draw_ring(edit pass: RenderPass, game: Game, attention: Attention, board: Layout, time: F32) {
  if attention is :tracing(found) {
    section.draw(edit pass, board.face, found.past, 0.5, time)
    ink.draw(edit pass, pointers.thread(found, board, time))
    return
  }

  section.draw(edit pass, board.face, game.at_ring(), F32(game.progress), time)
  ink.draw(edit pass, pointers.beckon(game, board.face, time))
  if attention is :aiming(place) { ink.draw(edit pass, pointers.aim(game, place, board, time)) }
}
