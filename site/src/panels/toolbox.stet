// The controls for painting and feeding. There's a button for every case of each part of a move.
import ../play
import ../rules/feeding { Feeding }
import ../rules/pulse { Breadth, Pigment, Shape, Tool }
import ./reworking

live tool = play.game.tool

pub view Toolbox() {
  <footer>
    if play.game.rework is some(open) { <reworking.MoveControls open={open}/> }
    <Group name="Pulse">
      for shape in Shape.all {
        <Choice
          name={shape.label}
          is_chosen={@tool.shape == shape}
          on.choose={play.pick_up(Tool { ..@tool, shape })}
        >
          <Glyph shape={shape}/>
        </Choice>
      }
    </Group>
    <Group name="Size">
      for breadth in Breadth.all {
        <Choice
          name={breadth.label}
          is_chosen={@tool.breadth == breadth}
          on.choose={play.pick_up(Tool { ..@tool, breadth })}
        >
          <svg viewBox="0 0 24 24" aria-hidden="true">
            <circle cx="12" cy="12" r={3 + 3 * Int(breadth)}/>
          </svg>
        </Choice>
      }
    </Group>
    <Group name="Mirror">
      <Choice
        name="Both sides"
        is_chosen={@tool.is_mirrored}
        on.choose={play.pick_up(Tool { ..@tool, is_mirrored: not @tool.is_mirrored })}
      >
        <svg viewBox="0 0 24 24" aria-hidden="true"><path d="M10 4v16H2zM14 4v16h8z"/></svg>
      </Choice>
    </Group>
    <Group name="Pigment">
      for pigment in Pigment.all {
        <Choice
          name={pigment.label}
          is_chosen={@tool.pigment == pigment}
          on.choose={play.pick_up(Tool { ..@tool, pigment })}
        >
          <span class="swatch swatch-{pigment.name}"></span>
        </Choice>
      }
    </Group>
    <Group name="Feeding">
      for feeding in Feeding.all {
        <button
          aria-pressed={play.game.at_ring().feeding == feeding}
          class.awaited={play.game.awaited_move() == some(:feed(feeding))}
          on.click={play.feed(feeding)}
        >
          {feeding.label}
        </button>
      }
    </Group>
  </footer>
}

pub view Group(name: Str, children: view()) {
  <div class="group" role="group" aria-label={name}>
    <small aria-hidden="true">{name}</small>
    <div class="segmented">children()</div>
  </div>
}

view Choice(name: Str, is_chosen: Bool, on.choose, children: view()) {
  <button
    class="icon"
    aria-label={name}
    data-tip={name}
    aria-pressed={is_chosen}
    on.click={on.choose()}
  >
    children()
  </button>
}

pub view Glyph(shape: Shape) {
  <svg viewBox="0 0 24 24" aria-hidden="true"><path fill-rule="evenodd" d={outline(shape)}/></svg>
}

table outline(shape: Shape) -> Literal {
  :wash    => "M4 4h16v10l-3 5-2-4-3 6-3-6-2 4-3-5z"
  :bar     => "M3 9h18v6H3z"
  :chevron => "M12 5l9 8v6l-9-8-9 8v-6z"
  :spot    => "M12 5a7 7 0 100 14 7 7 0 000-14z"
  :eye     => "M12 2a10 10 0 100 20 10 10 0 000-20zm0 2.5a7.5 7.5 0 100 15 7.5 7.5 0 000-15zm0 4.5a4 4 0 100 8 4 4 0 000-8z"
  :brush   => "M17 2C4 6 6 11 10 14c2 2 0 5-4 8 13-3 12-8 8-11-2-2-1-6 3-9z"
}
