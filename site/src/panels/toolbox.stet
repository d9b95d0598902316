// The controls for painting and feeding. There's a button for every case of each part of a move.
import ../play/controls
import ../play/sitting
import ../rules/feeding { Feeding }
import ../rules/pulse { Breadth, Pigment, Shape, Tool }
import ./buttons { Glyph, Group, NamedButton }
import ./rework_controls

live tool = sitting.game.tool

pub view Toolbox() {
  <footer>
    if sitting.game.rework is some(open) { <rework_controls.MoveControls open={open}/> }
    <Group name="Pulse">
      for shape in Shape.all {
        <NamedButton
          class="icon"
          name={shape.label}
          aria-pressed={@tool.shape == shape}
          on.click={sitting.pick_up(Tool { ..@tool, shape })}
        >
          <Glyph shape={shape}/>
        </NamedButton>
      }
    </Group>
    <Group name="Size">
      for breadth in Breadth.all {
        <NamedButton
          class="icon"
          name={breadth.label}
          aria-pressed={@tool.breadth == breadth}
          on.click={sitting.pick_up(Tool { ..@tool, breadth })}
        >
          <svg viewBox="0 0 24 24" aria-hidden="true">
            <circle cx="12" cy="12" r={3 + 3 * Int(breadth)}/>
          </svg>
        </NamedButton>
      }
    </Group>
    <Group name="Mirror">
      <NamedButton
        class="icon"
        name="Both sides"
        aria-pressed={@tool.is_mirrored}
        on.click={sitting.pick_up(Tool { ..@tool, is_mirrored: not @tool.is_mirrored })}
      >
        <svg viewBox="0 0 24 24" aria-hidden="true"><path d="M10 4v16H2zM14 4v16h8z"/></svg>
      </NamedButton>
    </Group>
    <Group name="Pigment">
      for pigment in Pigment.all {
        <NamedButton
          class="icon"
          name={pigment.label}
          aria-pressed={@tool.pigment == pigment}
          on.click={sitting.pick_up(Tool { ..@tool, pigment })}
        >
          <span class="swatch swatch-{pigment.name}"></span>
        </NamedButton>
      }
    </Group>
    <Group name="Feeding">
      for feeding in Feeding.all {
        <button
          aria-pressed={sitting.game.at_ring().feeding == feeding}
          class.awaited={sitting.game.awaited_move() == some(:feed(feeding))}
          on.click={controls.feed(feeding)}
        >
          {feeding.label}
        </button>
      }
    </Group>
  </footer>
}
