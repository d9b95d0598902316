// The controls that the two bars gain during a rework.
import icons { Icon }
import ../play/reworking
import ../rules/draft { Change }
import ../rules/rework { Rework }
import ../rules/ring
import ./buttons { Group, NamedButton }

pub view FeatherControls(open: Rework) {
  <div class="feather-controls" role="group" aria-label="Reworked feather">
    <label>
      <input
        type="checkbox"
        role="switch"
        checked={reworking.shows_misses}
        on.change={reworking.toggle_misses()}
      />
      "Misses"
    </label>
    <div class="segmented">
      <button disabled={not open.allows(:undo)} on.click={reworking.revise(:undo)}>"Undo"</button>
    </div>
    <button class="primary" disabled={not open.is_changed()} on.click={reworking.keep()}>
      "Keep"
    </button>
  </div>
}

pub view MoveControls(open: Rework) {
  moment = open.sheet.moment + 1

  <div class="move-controls">
    <Group name="Moment">
      <NamedButton
        name="Previous moment"
        disabled={moment == 1}
        on.click={reworking.step_moment(-1)}
      >
        <Icon name={icons.minus}/>
      </NamedButton>
      <span class="moment">{moment}</span>
      <NamedButton
        name="Next moment"
        disabled={moment == ring.moment_count}
        on.click={reworking.step_moment(1)}
      >
        <Icon name={icons.plus}/>
      </NamedButton>
    </Group>
    <Group name="Choose">
      <NamedButton
        name="Previous move"
        disabled={open.neighbor(:back) is none}
        on.click={reworking.step_move(:back)}
      >
        <Icon name={icons.skip_back}/><span class="roomy">"Previous move"</span>
      </NamedButton>
      <NamedButton
        name="Next move"
        disabled={open.neighbor(:on) is none}
        on.click={reworking.step_move(:on)}
      >
        <span class="roomy">"Next move"</span><Icon name={icons.skip_forward}/>
      </NamedButton>
    </Group>
    <Group name="Shift">
      <ChangeControl open={open} name="Earlier" change={:shift(:back)}>"Earlier"</ChangeControl>
      <ChangeControl open={open} name="Later" change={:shift(:on)}>"Later"</ChangeControl>
    </Group>
    <Group name="Turn">
      <ChangeControl open={open} name="Turn counterclockwise" change={:turn(:back)}>
        <Icon name={icons.rotate_ccw}/>
      </ChangeControl>
      <ChangeControl open={open} name="Turn clockwise" change={:turn(:on)}>
        <Icon name={icons.rotate_cw}/>
      </ChangeControl>
    </Group>
    <Group name="Delete">
      <ChangeControl open={open} name="Remove" change={:remove}>
        <Icon name={icons.trash_2}/><span class="roomy">"Remove"</span>
      </ChangeControl>
    </Group>
  </div>
}

view ChangeControl(open: Rework, name: Str, change: Change, children: view()) {
  <NamedButton
    name={name}
    disabled={not open.allows(:change(change))}
    on.click={reworking.revise(:change(change))}
  >
    children()
  </NamedButton>
}
