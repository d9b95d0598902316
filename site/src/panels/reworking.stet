// The controls that the two bars gain during a rework.
import icons { Icon }
import ../play
import ../rules/draft { Change }
import ../rules/rework { Rework }
import ../rules/ring
import ./toolbox { Group }

pub view FeatherControls(open: Rework) {
  <div class="feather-controls" role="group" aria-label="Reworked feather">
    <label>
      <input
        type="checkbox"
        role="switch"
        checked={play.shows_misses}
        on.change={play.toggle_misses()}
      />
      "Misses"
    </label>
    <div class="segmented">
      <button disabled={not open.allows(:undo)} on.click={play.revise(:undo)}>"Undo"</button>
    </div>
    <button class="primary" disabled={not open.is_changed()} on.click={play.keep()}>"Keep"</button>
  </div>
}

pub view MoveControls(open: Rework) {
  moment = open.sheet.moment + 1

  <div class="move-controls">
    <Group name="Moment">
      <Control name="Previous moment" is_allowed={moment > 1} on.press={play.step_moment(-1)}>
        <Icon name={icons.minus}/>
      </Control>
      <span class="moment">{moment}</span>
      <Control
        name="Next moment"
        is_allowed={moment < ring.moment_count}
        on.press={play.step_moment(1)}
      >
        <Icon name={icons.plus}/>
      </Control>
    </Group>
    <Group name="Choose">
      <Control
        name="Previous move"
        is_allowed={open.neighbor(:back) is not none}
        on.press={play.step_move(:back)}
      >
        <Icon name={icons.skip_back}/><span class="roomy">"Previous move"</span>
      </Control>
      <Control
        name="Next move"
        is_allowed={open.neighbor(:on) is not none}
        on.press={play.step_move(:on)}
      >
        <span class="roomy">"Next move"</span><Icon name={icons.skip_forward}/>
      </Control>
    </Group>
    <Group name="Shift">
      <ChangeControl open={open} name="Earlier" change={:shift(:back)}>"Earlier"</ChangeControl>
      <ChangeControl open={open} name="Later" change={:shift(:on)}>"Later"</ChangeControl>
    </Group>
    <Group name="Turn">
      <ChangeControl open={open} name="Turn counterclockwise" change={:turn(:back)}>
        <Icon name={icons.rotate_ccw}/>
      </ChangeControl>
      <ChangeControl open={open} name="Turn clockwise" change={:turn(:on)}>
        <Icon name={icons.rotate_cw}/>
      </ChangeControl>
    </Group>
    <Group name="Delete">
      <ChangeControl open={open} name="Remove" change={:remove}>
        <Icon name={icons.trash_2}/><span class="roomy">"Remove"</span>
      </ChangeControl>
    </Group>
  </div>
}

view ChangeControl(open: Rework, name: Str, change: Change, children: view()) {
  <Control
    name={name}
    is_allowed={open.allows(:change(change))}
    on.press={play.revise(:change(change))}
  >
    children()
  </Control>
}

view Control(name: Str, is_allowed: Bool, on.press, children: view()) {
  <button aria-label={name} data-tip={name} disabled={not is_allowed} on.click={on.press()}>
    children()
  </button>
}
