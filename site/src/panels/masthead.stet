// The bar along the top of the page.
import icons { Icon }
import ../play/controls
import ../play/sitting
import ../play/spread
import ../rules/game { Pace }
import ../rules/mode { Mode }
import ./buttons { NamedButton }
import ./help
import ./rework_controls

pub view Masthead() {
  <header>
    <h1>"A Feather Takes Shape"</h1>
    <div class="segmented" role="group" aria-label="Mode">
      for mode in Mode.all {
        <button
          aria-pressed={sitting.game.mode == mode}
          data-tip={mode.note}
          on.click={controls.choose_mode(mode)}
        >
          {mode.label}
        </button>
      }
    </div>
    <Transport/>
    if sitting.game.rework is some(open) { <rework_controls.FeatherControls open={open}/> }
    <div class="segmented">
      <button
        aria-pressed={spread.is_open}
        data-tip="Spread the fan"
        on.click={controls.toggle_fan()}
      >
        "Fan"
      </button>
    </div>
    <NamedButton class="ghost icon" name="How it works" on.click={controls.show_help(true)}>
      <Icon name={icons.info}/>
    </NamedButton>
  </header>
  if controls.shows_help { <help.Help on.close={controls.show_help(false)}/> }
}

view Transport() {
  <div class="cluster" role="group" aria-label="Time">
    <NamedButton class="ghost icon" name="Start over" on.click={sitting.start_over()}>
      <Icon name={icons.rotate_ccw}/>
    </NamedButton>
    <NamedButton
      class="ghost icon"
      name="Rewind"
      disabled={sitting.game.unrolled().feather.is_finished()}
      on.click={sitting.rewind()}
    >
      <Icon name={icons.rewind}/>
    </NamedButton>
    if not sitting.is_reworking { <Growth/> }
  </div>
}

view Growth() {
  <NamedButton
    class="ghost icon"
    name={if sitting.game.pause.is_on { "Grow" } else { "Pause" }}
    on.click={sitting.toggle_pause()}
  >
    <Icon name={if sitting.game.pause.is_on { icons.play } else { icons.pause }}/>
  </NamedButton>
  <NamedButton
    class="ghost icon"
    name="One moment"
    disabled={sitting.game.is_finished()}
    on.click={sitting.inch()}
  >
    <Icon name={icons.step_forward}/>
  </NamedButton>
  <div class="segmented pace" role="group" aria-label="Pace">
    for pace in Pace.all {
      <button aria-pressed={sitting.game.pace == pace} on.click={sitting.choose_pace(pace)}>
        {pace.label}
      </button>
    }
  </div>
}
