// What pointers and the painting keys do on the picture, and which of them holds the brush.
import ../scene/train
import ./picture
import ./pointing
import ./reworking
import ./sitting
import ./spread

// ## Who holds the brush

// A key is known by its code.
type Hand = pointer(id: Int) | key(code: Text)

// The game says whether there's a stroke. It belongs to the hand that began it, unless a mouse is
// pressed while a key holds it, and so takes it over.
var latest_hand: Hand? = none
live holder: Hand? = if sitting.game.is_brush_held() { @latest_hand } else { none }

// Other pointers do nothing during a stroke, though a mouse can still steer one that a key holds.
fn is_shut_out(event: PointerEvent) -> Bool {
  match @holder {
    some(:pointer(id)) => event.id != id
    some(:key(_)) => event.touch
    none => false
  }
}

// A pointer and the key both press whatever is being pointed at.
fn press_where_pointed() {
  match pointing.attention {
    :aiming(place) => sitting.touch(place)
    :tracing(found) => reworking.go_to_speck(found.speck)
    :nothing => {}
  }
}

fn steer_brush() { sitting.drag(pointing.attention.place()) }

// ## Pointers

pub type Motion = down | move | up | away

// All that a pointer does on the picture comes through here.
pub fn follow_pointer(event: PointerEvent, motion: Motion) {
  if is_shut_out(event) { return }
  match motion {
    :down => put_pointer_down(event)
    :move => if not spread.is_open { move_pointer(event) }
    :up => sitting.lift()
    :away => {
      sitting.lift()
      pointing.clear()
    }
  }
}

fn put_pointer_down(event: PointerEvent) {
  @latest_hand = :pointer(event.id)
  if spread.is_open { return choose_feather_or_fold(event) }
  move_pointer(event)
  press_where_pointed()
}

fn move_pointer(event: PointerEvent) {
  pointing.look_at(picture.on_board(event))
  steer_brush()
}

fn choose_feather_or_fold(event: PointerEvent) {
  (at, time) = (picture.on_board(event), F32(picture.time))
  found = train.feather_under(sitting.game.fan, spread.chosen_serial, picture.board, time, at)
  if found is some(serial) { spread.choose(serial) } else { spread.fold() }
}

// ## Keys

// The left and right arrows move a trace if there is one, and otherwise the aim.
pub fn move_sideways(by: Int) {
  if pointing.attention is :tracing(_) { return pointing.move_trace(across: by) }
  pointing.turn_aim(by)
  steer_brush()
}

// The key that paints is held down as a pointer would be.
pub fn put_paint_key_down(event: KeyEvent) {
  if event.repeat { return }
  if @holder is not some(:pointer(_)) { @latest_hand = :key(event.code) }
  press_where_pointed()
}

pub fn follow_key_up(event: KeyEvent) {
  if @holder is some(:key(code)) and code == event.code { sitting.lift() }
}

// A key that's let go in another window is never reported.
task lift_key_on_blur {
  run while @holder is some(:key(_))

  await Window.wait_for(["blur"])
  sitting.lift()
}
