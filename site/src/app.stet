// The page, which finds a GPU and draws a frame whenever the browser wants one.
import browser
import gpu
import graphics
import ./play
import ./scene/layout { Layout }
import ./scene/scene { Scene }

var screen: HTMLCanvasElement? = none
var has_gpu: Bool? = none

// A browser may take its GPU away, as after a long sleep, and then have none for a while.
task find_gpu {
  loop {
    @has_gpu = await gpu.start()
    if @has_gpu == true {
      await gpu.lost()
      @has_gpu = none
    }

    await sleep(2s)
  }
}

task animate {
  run while @has_gpu == true and @screen is some(canvas)

  var shown = Scene(play.game), last_frame = await Window.next_frame()
  loop {
    now = await Window.next_frame()

    // A hidden tab gets no frames, so the gap is limited.
    seconds = min((now - last_frame) / 1000.0, 0.25)
    last_frame = now
    play.pass_time(seconds)
    graphics.resize_to_display(canvas)
    shown.follow(play.game, seconds)
    shown.draw(canvas, play.game, Layout(F32(canvas.width) / F32(max(canvas.height, 1))))
  }
}

view Page() {
  <main>
    <canvas role="img" aria-label="A feather" on.mount={@screen = element}></canvas>
    if @has_gpu == false { <p>"This page needs WebGPU."</p> }
  </main>
}
