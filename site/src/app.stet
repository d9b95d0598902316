// The page, which finds a GPU and draws a frame whenever the browser wants one.
import browser
import gpu
import graphics
import shading { vec2 }
import widgets/shortcuts
import widgets/tooltips
import ./panels/captions
import ./panels/keys
import ./panels/masthead
import ./panels/toolbox
import ./panels/warnings
import ./play/clock
import ./play/hands
import ./play/keeping
import ./play/picture
import ./play/pointing
import ./play/reworking
import ./play/sitting
import ./play/spread
import ./scene/scene { Scene }

var screen: HTMLCanvasElement? = none
var has_gpu: Bool? = none

// A browser may take its GPU away, as after a long sleep, and then have none for a while.
task find_gpu {
  loop {
    @has_gpu = await gpu.start()
    if @has_gpu == true {
      await gpu.lost()
      @has_gpu = none
    }

    await sleep(2s)
  }
}

task animate {
  run while @has_gpu == true and @screen is some(canvas)

  var shown = Scene(sitting.game), last_frame = await Window.next_frame()
  loop {
    now = await Window.next_frame()

    // A hidden tab gets no frames, so the gap is limited.
    seconds = min((now - last_frame) / 1000.0, 0.25)
    last_frame = now
    clock.pass_time(seconds)
    graphics.resize_to_display(canvas)
    picture.resize(vec2(F32(max(canvas.client_width, 1)), F32(max(canvas.client_height, 1))))
    shown.follow(
      sitting.game,
      pointing.attention,
      reworking.shows_misses,
      spread.chosen_feather?.serial,
      seconds,
    )
    shown.draw(canvas, sitting.game, pointing.attention, picture.board, F32(picture.time))
  }
}

view Page() {
  if keeping.has_begun { <Plate/> }
}

view Plate() {
  var listener = shortcuts.Listener()

  <div
    class="plate light"
    class.reworking={sitting.is_reworking}
    on.keydown={if @listener.press(event, keys.commands) is some(key) { keys.run(key, event) }}
    on.keyup={hands.follow_key_up(event)}
  >
    <masthead.Masthead/>
    <main>
      <canvas
        class.pointing={pointing.attention is not :nothing}
        role="img"
        aria-label="A ring of cells to paint, the feather that it's growing, a target, and a fan of finished feathers"
        on.mount={@screen = element}
        on.pointerdown={if event.button == 0 { hands.follow_pointer(event, :down) }}
        on.pointermove={hands.follow_pointer(event, :move)}
        on.pointerup={hands.follow_pointer(event, :up)}
        on.pointercancel={hands.follow_pointer(event, :away)}
        on.pointerleave={hands.follow_pointer(event, :away)}
      ></canvas>
      if @has_gpu == false {
        <p class="apology" role="alert">"This page needs a browser that has WebGPU."</p>
      } else {
        <captions.Captions/>
      }
    </main>
    <toolbox.Toolbox/>
    <tooltips.Tooltips/>
    <warnings.Warnings/>
  </div>
}
