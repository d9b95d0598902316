// The words that are laid over the picture.
import icons { Icon }
import shading { Vec2, vec2 }
import ../album/album
import ../play/keeping
import ../play/picture
import ../play/pointing
import ../play/reworking
import ../play/sitting
import ../play/spread
import ../rules/fan
import ./buttons { NamedButton }
import ./narration
import ./timeline

pub view Captions() {
  if spread.is_open {
    <FanLine/>
  } else {
    <Headings/>
    <RingLabels/>
    if sitting.game.rework is some(open) { <timeline.Timeline open={open}/> }
    <Narration/>
  }
}

view Headings() {
  board = picture.board
  heading_y = board.top * 0.45

  if sitting.game.rework is some(open) {
    <Caption at={vec2(board.tube_x, heading_y)}>
      <h2>"Rework"</h2>
      <p class="moves">{open.sheet.draft.gestures().size.with_noun("move", "moves")}</p>
    </Caption>
  } else if not sitting.game.has_reached_fan() {
    <Caption at={vec2(board.tube_x, heading_y)}><h2>"In its tube"</h2><p>"as it grows"</p></Caption>
  }
  <Caption at={vec2(board.feather_x, heading_y)}>
    <h2>"Unrolled"</h2>
    <p class="score">
      if sitting.game.unrolled().now() == 0 { "not yet begun" } else { "{sitting.score}% match" }
    </p>
  </Caption>
  <Caption at={vec2(board.target_x, heading_y)}>
    <div class="cluster">
      <NamedButton
        class="ghost icon"
        name="Previous target"
        disabled={sitting.game.number == 0}
        on.click={sitting.turn_target(-1)}
      >
        <Icon name={icons.chevron_left}/>
      </NamedButton>
      <div class="target">
        <h2>"Target {sitting.game.number + 1}"</h2><p>{sitting.game.target.name}</p>
      </div>
      <NamedButton class="ghost icon" name="Next target" on.click={sitting.turn_target(1)}>
        <Icon name={icons.chevron_right}/>
      </NamedButton>
    </div>
  </Caption>
}

view RingLabels() {
  (center, down) = (picture.board.face.center, vec2(0, picture.board.face.radius))

  <Caption at={center - down * 0.72}><p class="part shaft">"shaft"</p></Caption>
  <Caption at={center - down * 0.37}><p class="part">"pigment store"</p></Caption>
  <Caption at={center + down * 0.5}><p class="part">"seam"</p></Caption>
}

view Narration() {
  <Caption at={picture.board.below_ring()}>
    <p class="narration" role="status">
      if pointing.attention is :tracing(found) {
        {narration.of_speck(found.speck)}
      } else {
        {narration.of(sitting.game)}
      }
      if sitting.game.is_finished() and sitting.game.mode != :watch {
        <wbr/>
        <span class="offers">
          <button class="link" on.click={sitting.start_over()}>"Try again"</button>
          <button class="link" on.click={reworking.open()}>"Rework"</button>
          <button class="link" on.click={sitting.turn_target(1)}>"Next feather"</button>
        </span>
      }
    </p>
  </Caption>
}

view FanLine() {
  live words: Text = if spread.chosen_feather is some(chosen) {
    narration.of_feather(chosen)
  } else {
    "Choose a feather to rework it."
  }

  <Caption at={picture.board.below_ring()}>
    <div class="cluster fan-line">
      <NamedButton class="ghost icon" name="Older feather" on.click={spread.step(:back)}>
        <Icon name={icons.chevron_left}/>
      </NamedButton>
      <p class="narration" role="status">
        "{@words} "
        if spread.chosen_feather is some(chosen) {
          if chosen.maker == :player {
            <OwnOffers is_starred={chosen.attempt.is_starred}/>
          } else {
            <button class="link" on.click={reworking.open()}>"Rework"</button>
          }
        }
      </p>
      <NamedButton class="ghost icon" name="Newer feather" on.click={spread.step(:on)}>
        <Icon name={icons.chevron_right}/>
      </NamedButton>
    </div>
  </Caption>
}

// These have a row of their own, so that starring can't slide Rework under the pointer.
view OwnOffers(is_starred: Bool) {
  <span class="own-offers">
    <span>
      if is_starred { "Starred. " }
      if album.is_unavailable {
        "Saves couldn't be read. "
      } else if not is_starred and keeping.is_out_of_stars {
        "All {fan.most_starred} stars are in use. "
      }
    </span>
    <button class="link" on.click={reworking.open()}>"Rework"</button>
    " "
    <button class="link" disabled={not keeping.can_toggle_star} on.click={keeping.toggle_star()}>
      if is_starred { "Unstar" } else { "Star" }
    </button>
  </span>
}

// Centers its children on a point of the board.
view Caption(at: Vec2, children: view()) {
  percent = picture.board.to_canvas(at) * 100

  <div class="caption" style.left="{percent.x}%" style.top="{percent.y}%">children()</div>
}
