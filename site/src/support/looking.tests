// Helpers for the tests that look at the picture.
import shading { vec2 }
import test_tabs { BrowserTab, TestColor, css, wait }
import ../rules/pulse { Pigment }
import ../rules/ring { Origin, Place }
import ../scene/layout { Layout }
import ../scene/train
import ../scene/tube

// Lets time pass, and draws only the end of it.
pub fn run_for(tab: BrowserTab, time: Duration) {
  tab.set_gpu_drawing(false)
  wait(time - 200ms)
  tab.set_gpu_drawing(true)
  wait(200ms)
}

pub fn board_in(tab: BrowserTab) -> Layout {
  box = tab.bounding_box(css("canvas"))
  size = vec2(F32(box.width.round()), F32(box.height.round()))
  Layout(size, is_reworking: tab.count(css(".reworking")) > 0)
}

// Converts from the board's units to the canvas's pixels.
pub fn on_canvas(tab: BrowserTab, x: F64, y: F64) -> (F64, F64) {
  box = tab.bounding_box(css("canvas"))
  share = board_in(tab).to_canvas(vec2(F32(x), F32(y)))
  (F64(share.x) * box.width, F64(share.y) * box.height)
}

fn color_at(tab: BrowserTab, x: F64, y: F64) -> TestColor {
  (left, top) = on_canvas(tab, x, y)
  tab.color_at(css("canvas"), left, top)
}

pub fn point_at(tab: BrowserTab, x: F64, y: F64) {
  (left, top) = on_canvas(tab, x, y)
  tab.point_at(css("canvas"), left, top)
}

pub fn point_at_ring(tab: BrowserTab, place: Place) {
  at = Layout(vec2(1500, 800)).face.point(place, 0.8)
  point_at(tab, F64(at.x), F64(at.y))
}

pub fn touch_ring(tab: BrowserTab, place: Place) {
  point_at_ring(tab, place)
  tab.pointer_down()
  tab.pointer_up()
}

pub type Seen = paper | pigment(Pigment) | other(Int, Int, Int)

// What's drawn at a point of the board.
pub fn seen_at(tab: BrowserTab, x: F64, y: F64) -> Seen {
  color = color_at(tab, x, y)
  if color.r > 200 and 5 < color.r - color.g < 22 and 25 < color.r - color.b < 50 { return :paper }
  classify(color.r, color.g, color.b) else :other(color.r, color.g, color.b)
}

table classify(red: Int, green: Int, blue: Int) -> Seen? {
  0..=75    | 0..=75    | 0..=85    => :pigment(:black)
  0..=90    | 60..=160  | 140..=255 => :pigment(:blue)
  0..=95    | 90..=170  | 40..=120  => :pigment(:green)
  160..=240 | 0..=75    | 0..=75    => :pigment(:red)
  110..=180 | 55..=105  | 0..=75    => :pigment(:rust)
  195..=255 | 135..=200 | 0..=85    => :pigment(:gold)
  215..=255 | 215..=255 | 210..=255 => :pigment(:white)
  _         | _         | _         => none
}

pub fn seen_on_ring(tab: BrowserTab, place: Place, height: F32) -> Seen {
  at = Layout(vec2(1500, 800)).face.point(place, height)
  seen_at(tab, F64(at.x), F64(at.y))
}

pub fn brightness_at(tab: BrowserTab, x: F64, y: F64) -> Int {
  color = color_at(tab, x, y)
  (color.r + color.g + color.b) / 3
}

// Whether there's a red dot at this share of the way from the tube to the ring. `spread` is how far
// the fan has spread, and `grown` is how many moments have grown.
pub fn is_dotted_at(tab: BrowserTab, share: F32, spread: F32, grown: F32) -> Bool {
  board = board_in(tab).spread(spread)
  elbow = tube.collar(board, grown) - vec2(30 * board.scale, 0)
  way = board.face.center - elbow
  points = List.filled_by(8, step => elbow + way * share + way.normalize_or_zero() * F32(step))
  points.map(at => color_at(tab, F64(at.x), F64(at.y))).any(color => color.r - color.g > 25)
}

// Whether the hatching for misses is drawn over this place of the unrolled feather. `moment` is
// numbered from 1, as on the page.
pub fn is_hatched(tab: BrowserTab, place: Place, moment: Int) -> Bool {
  board = board_in(tab)
  at = board.upright(board.feather_x).on_speck(Origin { place, moment: moment - 1 }.speck())
  (left, top) = on_canvas(tab, F64(at.x), F64(at.y))
  List
    .filled_by(9, step => tab.color_at(css("canvas"), left + F64(step - 4), top))
    .any(color => color.r > 200 and color.b > 150 and color.r - color.g > 80)
}

// Whether a star's gold is drawn near the tip of this feather, wherever it has swayed to. `spread`
// is how far the fan has spread.
pub fn wears_star(tab: BrowserTab, index: Int, count: Int, spread: F32) -> Bool {
  board = board_in(tab).spread(spread)
  slot = train.slot_for(index, count)
  [0, 1, 2, 3, 4].any(phase => {
    time = (slot.angle * 2.5 + F32(phase - 2) * 0.6) / 0.7
    at = slot.pose_in(board, time).place(vec2(0, 22))
    color = color_at(tab, F64(at.x), F64(at.y))
    color.r > 250 and 196 < color.g < 206 and 35 < color.b < 45
  })
}
