// The page, which finds a GPU and draws a frame whenever the browser wants one.
import browser
import gpu
import graphics
import ./rules/target { Target }
import ./scene/layout { Layout }
import ./scene/scene { Scene }

var screen: HTMLCanvasElement? = none
var has_gpu: Bool? = none

// A browser may take its GPU away, as after a long sleep, and then have none for a while.
task find_gpu {
  loop {
    @has_gpu = await gpu.start()
    if @has_gpu == true {
      await gpu.lost()
      @has_gpu = none
    }

    await sleep(2s)
  }
}

task animate {
  run while @has_gpu == true and @screen is some(canvas)

  shown = Scene(Target.numbered(0))
  loop {
    _ = await Window.next_frame()
    graphics.resize_to_display(canvas)
    shown.draw(canvas, Layout(F32(canvas.width) / F32(max(canvas.height, 1))))
  }
}

view Page() {
  <main>
    <canvas role="img" aria-label="A feather" on.mount={@screen = element}></canvas>
    if @has_gpu == false { <p>"This page needs WebGPU."</p> }
  </main>
}
