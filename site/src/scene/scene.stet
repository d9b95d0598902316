// Draws each frame, and keeps what that needs on the GPU.
import browser
import graphics { Frame }
import shading
import ../rules/target { Target }
import ./layout { Layout }
import ./paper
import ./plume { Plume }

pub type Scene { wanted: Plume }

pub fn Scene.new(wanted: Target) -> Scene { Scene { wanted: Plume(wanted.feather) } }

pub fn Scene.draw(self, canvas: HTMLCanvasElement, board: Layout) {
  var frame = Frame.new(canvas)
  picture = frame.render_to_texture(frame.width, frame.height, shading.transparent, (edit pass) => {
    pass.camera = board.camera
    @wanted.draw(edit pass, board.upright(board.target_x))
  })

  paper.show(frame, board.camera, picture)
}
