// Beside a feather that's being reworked: a slider for the moment, and a marker for each move.
import shading { vec2 }
import ../play/picture
import ../play/reworking
import ../rules/rework { Rework }
import ../rules/ring { moment_count }
import ../scene/markers { Marker }
import ./buttons { Glyph }
import ./narration

pub view Timeline(open: Rework) {
  board = picture.board
  top = board.to_canvas(vec2(board.slider_x(), board.level(0))) * 100

  <div class="timeline" style.font-size="{markers.width(board) / board.pixel}px">
    <input
      type="range"
      aria-label="Moment shown"
      min="1"
      max={moment_count}
      autofocus
      value={Int(open.sheet.moment) + 1}
      on.input={reworking.revise(:go_to(value - 1))}
      style.left="{top.x}%"
      style.top="{top.y}%"
      style.height="{(board.level(moment_count - 1) - board.level(0)) / board.pixel}px"
    />
    for marker in markers.arrange(open.sheet.draft.gestures(), board) key marker.gesture.id {
      <MarkerButton marker={marker} is_chosen={open.sheet.chosen == marker.gesture.id}/>
    }
  </div>
}

// There may be hundreds, so Tab passes them by. The keyboard has Previous move and Next move.
view MarkerButton(marker: Marker, is_chosen: Bool) {
  (top, name) = (picture.board.to_canvas(marker.at) * 100, narration.of_move(marker.gesture))

  <button
    class="plain marker"
    tabindex="-1"
    aria-label={name}
    data-tip={name}
    aria-pressed={is_chosen}
    on.click={reworking.revise(:choose(marker.gesture.id))}
    style.left="{top.x}%"
    style.top="{top.y}%"
    style.height="{marker.length / picture.board.pixel}px"
  >
    match marker.gesture.move {
      :feed(feeding) => <span class="meal meal-{feeding.name}"></span>
      :paint(tool, _) => <span class="swatch-{tool.pigment.name}">
        <Glyph shape={tool.shape}/>
      </span>
    }
  </button>
}
