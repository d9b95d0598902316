// The bar along the top of the page.
import icons { Icon }
import ../play
import ../rules/game { Pace }
import ../rules/mode { Mode }
import ./buttons { NamedButton }
import ./help
import ./rework_controls

pub view Masthead() {
  <header>
    <h1>"A Feather Takes Shape"</h1>
    <div class="segmented" role="group" aria-label="Mode">
      for mode in Mode.all {
        <button
          aria-pressed={play.game.mode == mode}
          data-tip={mode.note}
          on.click={play.choose_mode(mode)}
        >
          {mode.label}
        </button>
      }
    </div>
    <Transport/>
    if play.game.rework is some(open) { <rework_controls.FeatherControls open={open}/> }
    <div class="segmented">
      <button
        aria-pressed={play.is_fan_spread}
        data-tip="Spread the fan"
        on.click={play.toggle_fan()}
      >
        "Fan"
      </button>
    </div>
    <NamedButton class="ghost icon" name="How it works" on.click={play.show_help(true)}>
      <Icon name={icons.info}/>
    </NamedButton>
  </header>
  if play.shows_help { <help.Help on.close={play.show_help(false)}/> }
}

view Transport() {
  <div class="cluster" role="group" aria-label="Time">
    <NamedButton class="ghost icon" name="Start over" on.click={play.start_over()}>
      <Icon name={icons.rotate_ccw}/>
    </NamedButton>
    <NamedButton
      class="ghost icon"
      name="Rewind"
      disabled={play.game.unrolled().feather.is_finished()}
      on.click={play.rewind()}
    >
      <Icon name={icons.rewind}/>
    </NamedButton>
    if not play.is_reworking { <Growth/> }
  </div>
}

view Growth() {
  <NamedButton
    class="ghost icon"
    name={if play.game.pause.is_on { "Grow" } else { "Pause" }}
    on.click={play.toggle_pause()}
  >
    <Icon name={if play.game.pause.is_on { icons.play } else { icons.pause }}/>
  </NamedButton>
  <NamedButton
    class="ghost icon"
    name="One moment"
    disabled={play.game.is_finished()}
    on.click={play.inch()}
  >
    <Icon name={icons.step_forward}/>
  </NamedButton>
  <div class="segmented pace" role="group" aria-label="Pace">
    for pace in Pace.all {
      <button aria-pressed={play.game.pace == pace} on.click={play.choose_pace(pace)}>
        {pace.label}
      </button>
    }
  </div>
}
