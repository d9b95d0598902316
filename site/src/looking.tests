// Helpers for the tests that look at the picture.
import test_tabs { BrowserTab, css, open_blank_tab, wait }
import ./rules/pulse { Pigment }
import ./rules/ring { Place }
import ./scene/layout { Layout }

// The canvas shows the wide board at this scale, since a small picture is quicker to draw.
const zoom = 0.6

pub fn open_plate() -> BrowserTab {
  tab = open_blank_tab()
  tab.add_gpu()
  tab.resize(900, 480)
  tab.set_frame_rate(10)
  tab.visit("/")
  wait(250ms)
  tab
}

// Lets time pass, and draws only the end of it.
pub fn run_for(tab: BrowserTab, time: Duration) {
  tab.set_gpu_drawing(false)
  wait(time - 200ms)
  tab.set_gpu_drawing(true)
  wait(200ms)
}

pub type Seen = paper | pigment(Pigment) | other(Int, Int, Int)

// What's drawn at a point of the board.
pub fn seen_at(tab: BrowserTab, x: F64, y: F64) -> Seen {
  color = tab.color_at(css("canvas"), x * zoom, y * zoom)
  classify(color.r, color.g, color.b) else :other(color.r, color.g, color.b)
}

table classify(red: Int, green: Int, blue: Int) -> Seen? {
  0..=75    | 0..=75    | 0..=85    => :pigment(:black)
  0..=90    | 60..=160  | 140..=255 => :pigment(:blue)
  0..=95    | 90..=170  | 40..=120  => :pigment(:green)
  160..=240 | 0..=75    | 0..=75    => :pigment(:red)
  110..=180 | 55..=105  | 0..=75    => :pigment(:rust)
  195..=255 | 135..=200 | 0..=85    => :pigment(:gold)
  215..=255 | 215..=255 | 210..=255 => :pigment(:white)
  205..=240 | 195..=228 | 165..=205 => :paper
  _         | _         | _         => none
}

pub fn seen_on_ring(tab: BrowserTab, place: Place, height: F32) -> Seen {
  at = Layout(1.875).face.point(place, height)
  seen_at(tab, F64(at.x), F64(at.y))
}

pub fn brightness_at(tab: BrowserTab, x: F64, y: F64) -> Int {
  color = tab.color_at(css("canvas"), x * zoom, y * zoom)
  (color.r + color.g + color.b) / 3
}
