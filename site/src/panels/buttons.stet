// The pieces that the panels make their controls from.
import ../rules/pulse { Shape }

// A button that needn't show its name, since a tooltip gives it.
pub view NamedButton(name: Str, children: view(), ...button) {
  <button aria-label={name} data-tip={name} ...>children()</button>
}

pub view Group(name: Str, children: view()) {
  <div class="group" role="group" aria-label={name}>
    <small aria-hidden="true">{name}</small>
    <div class="segmented">children()</div>
  </div>
}

pub view Glyph(shape: Shape) {
  <svg viewBox="0 0 24 24" aria-hidden="true"><path fill-rule="evenodd" d={outline(shape)}/></svg>
}

table outline(shape: Shape) -> Literal {
  :wash    => "M4 4h16v10l-3 5-2-4-3 6-3-6-2 4-3-5z"
  :bar     => "M3 9h18v6H3z"
  :chevron => "M12 5l9 8v6l-9-8-9 8v-6z"
  :spot    => "M12 5a7 7 0 100 14 7 7 0 000-14z"
  :eye     => "M12 2a10 10 0 100 20 10 10 0 000-20zm0 2.5a7.5 7.5 0 100 15 7.5 7.5 0 000-15zm0 4.5a4 4 0 100 8 4 4 0 000-8z"
  :brush   => "M17 2C4 6 6 11 10 14c2 2 0 5-4 8 13-3 12-8 8-11-2-2-1-6 3-9z"
}
