// The bar along the top of the page.
import ../play
import ../rules/game { Mode }

pub view Masthead() {
  <header>
    <h1>"A Feather Takes Shape"</h1>
    <div class="segmented" role="group" aria-label="Mode">
      for mode in Mode.all {
        <button
          aria-pressed={play.game.mode == mode}
          data-tip={mode.note}
          on.click={play.choose_mode(mode)}
        >
          {mode.label}
        </button>
      }
    </div>
  </header>
}
