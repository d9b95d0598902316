// Draws each frame, and keeps what that needs on the GPU.
import browser
import graphics { Frame }
import shading
import ../rules/game { Game }
import ./bench { Bench }
import ./ink
import ./layout { Layout }
import ./paper
import ./pointers
import ./section
import ./train { Train }

pub type Scene { feathers: Bench, finished: Train = Train(), time: F64 = 0.0 }

pub fn Scene.new(game: Game) -> Scene { Scene { feathers: Bench(game) } }

pub fn Scene.follow(edit self, game: Game, seconds: F64) {
  @time += seconds
  @feathers.follow(game)
  @finished.follow(game.fan, F32(seconds))
}

pub fn Scene.draw(self, canvas: HTMLCanvasElement, game: Game, board: Layout) {
  var frame = Frame.new(canvas)
  time = F32(@time)
  picture = frame.render_to_texture(frame.width, frame.height, shading.transparent, (edit pass) => {
    pass.camera = board.camera
    bench.draw_leader(edit pass, game, board)
    @finished.draw(edit pass, board, time, game.is_in_farewell())
    @feathers.draw(edit pass, game, board, time, @finished.landing(board, time))
    section.draw(edit pass, board.face, game.follicle, F32(game.progress), time)
    ink.draw(edit pass, pointers.beckon(game, board.face, time))
  })

  paper.show(frame, board.camera, picture)
}
