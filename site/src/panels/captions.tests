import test_tabs { BrowserTab, css, role }
import ../rules/birds { Bird }
import ../rules/wild
import ../support/looking { board_in, on_canvas, run_for, seen_at }
import ../support/playing { click_often, open_quietly }

with test_tabs

// A target in Watch, paused once it has a score. A touch screen has bigger buttons.
fn watching(number: Int, has_touch_screen: Bool) -> BrowserTab {
  tab = open_quietly(has_touch_screen: has_touch_screen)
  click_often(tab, "Next target", number)
  test_tabs.wait(5s)
  tab.press("p")
  tab
}

fn expect_tidy_headings(tab: BrowserTab, name: Str, width: Int, height: Int) {
  tab.resize(width, height)
  test_tabs.wait(200ms)
  expect tab.is_visible("100% match") and tab.is_visible(name)
  expect not tab.overflows_horizontally(css("html, .caption, .target"))
  foot = tab.bounding_box(css("footer"))
  expect foot.y + foot.height < F64(height) + 0.5

  // The target's heading includes its arrows.
  (picture, board) = (tab.bounding_box(css("canvas")), board_in(tab))
  headings = tab.bounding_boxes(css(".caption:has(h2)"))
  expect headings.size == 3
  var free_from = picture.x
  for index, x in [board.tube_x, board.feather_x, board.target_x] {
    (box, (tip_x, tip_y)) = (headings[index], on_canvas(tab, F64(x), F64(board.top)))
    expect picture.y <= box.y and box.y + box.height <= picture.y + tip_y
    expect (box.x + box.width / 2.0 - picture.x - tip_x).abs() < 1.0
    expect free_from <= box.x and box.x + box.width <= picture.x + picture.width
    free_from = box.x + box.width + 4.0
  }

  words = tab.bounding_box(css(".target"))
  for arrow in ["Previous target", "Next target"] {
    expect not tab.bounding_box(role(:button, arrow)).overlaps(words)
  }
}

test "on a small phone, the woodpecker's headings are tidy and the ring keeps its size" {
  set_time_limit(8m)

  // The ring has to be at least this many pixels across at each size.
  (has_touch_screen, least_rings) =
    each((false, [106.4, 120.5, 138.0]), (true, [106.4, 106.4, 91.2]))
  tab = watching(Int(Bird.woodpecker), has_touch_screen)
  for index, (width, height) in [(844, 390), (667, 375), (360, 640)] {
    expect_tidy_headings(tab, "Spotted woodpecker", width, height)
    board = board_in(tab)
    expect on_canvas(tab, 2.0 * F64(board.face.radius), 0.0).0 - on_canvas(tab, 0.0, 0.0).0
      >= least_rings[index]

    // Each black feather is drawn where its heading expects it, and no higher.
    run_for(tab, 200ms)
    for x in [board.feather_x, board.target_x].map(it => F64(it) + 15.0) {
      seen = [-10.0, 30.0].map(down => seen_at(tab, x, F64(board.top) + down) == :pigment(:black))
      expect seen == [false, true]
    }

    tab.set_gpu_drawing(false)
  }
}

const longest_name = "Green scalloped trogon"

test "no target has a longer name than the one that's tried below" (bird: Bird, number: Size) {
  expect max(bird.label.size, wild.invent(number).name.size) <= longest_name.size
}

test "with the longest name, the headings are tidy on phones either way up, and on bigger screens" {
  set_time_limit(8m)
  tab = watching(138, has_touch_screen: each(false, true))
  phones = [(360, 640), (375, 667), (360, 740), (375, 812), (390, 844), (412, 915), (430, 932)]
  for (short, long) in phones[..] + [(600, 800), (768, 1024), (700, 1366), (1080, 1920)] {
    expect_tidy_headings(tab, longest_name, short, long)
    expect_tidy_headings(tab, longest_name, long, short)

    // A browser's own bars take some of the height.
    expect_tidy_headings(tab, longest_name, short, long - 80)
  }

  expect_tidy_headings(tab, longest_name, 360, 520)
}
