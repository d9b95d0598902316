// Explains the picture and the controls.
import widgets/dialog
import widgets/shortcuts
import ./keys

pub view Help(on.close) {
  <dialog.Dialog class="help" aria-label="How it works" on.close={on.close()}>
    <h2 tabindex="-1" autofocus>"A flat feather is made inside a tube"</h2>
    <p>
      "At the foot of the tube is a ring of cells. Barbs bud near its seam, spiral round both sides, "
      "and join the shaft in turn. The tip is made first. When the quill is done, the tube splits "
      "along the seam and unrolls."
    </p>
    <p>
      <b>"Paint. "</b>
      "Choose a pulse and a pigment, and touch the ring. Where you touch sets how far the mark is "
      "from the shaft, and when you touch sets how far it is from the tip. A wash lasts until the "
      "next one, and a brush paints for as long as you hold it."
    </p>
    <p>
      <b>"Feed. "</b>
      "Food widens the vane and refills the store of pigment. White takes none. Hunger leaves a "
      "thin, pale bar across every barb that's forming."
    </p>
    <p>
      <b>"Look back. "</b>
      "Point at any speck, on your feather or the target, to see the ring at the moment that made it. "
      "Or press T for each feather in turn, and move over it with the arrow keys."
    </p>
    <p>
      <b>"Rework. "</b>
      "Press Rework when a feather is finished, or spread the fan and choose any feather. Pink "
      "hatching marks each speck that misses the target. Choose a move by its marker, and shift it "
      "earlier or later, turn it round the ring, or remove it. To add a move, slide to a moment, and "
      "touch the ring or choose a feeding. Keep adds the result to the fan as a new feather, and "
      "leaving any other way drops your changes."
    </p>
    <p>
      <b>"Star. "</b>
      "The fan holds 15 of your feathers, and the oldest without a star makes room for a new one. To "
      "hold on to a feather, spread the fan, choose it, and press Star or G. It wears a gold star, "
      "and stays from visit to visit until you unstar it. Up to 14 can have a star, which leaves a "
      "place for your newest."
    </p>
    <details>
      <summary>"Keys"</summary><shortcuts.Sheet commands={keys.commands_for(:growing)}/>
    </details>
    <details>
      <summary>"Keys for starring and reworking"</summary>
      <shortcuts.Sheet commands={keys.commands_for(:finished)}/>
    </details>
    <button class="primary" on.click={on.close()}>"Close"</button>
  </dialog.Dialog>
}
