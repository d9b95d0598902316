import ../rules/birds { Bird }
import ../rules/draft { Draft }
import ../rules/script

// A desktop's picture, and a phone's either way up.
const canvases = [vec2(1440, 700), vec2(360, 340), vec2(640, 230), vec2(844, 260)]

test "each real bird's markers are level with their moves, and none hides another's middle" {
  (bird, canvas) = (Bird.all[each(0..11)], canvases[each(0..4)])
  board = Layout(canvas, is_reworking: true)
  all = arrange(Draft(bird.script()).gestures(), board)
  for index, marker in all {
    expect marker.at.y == board.top + F32(marker.gesture.first) * board.scale
    expect all[..index].all(other => (other.at - marker.at).length() > width(board) / 2)
  }
}

test "however many moves share a moment, their markers stay off the slider and the feather" {
  board = Layout(canvases[each(0..4)], is_reworking: true)
  for marker in arrange(Draft(List.filled(200, script.feed(90, :lean))).gestures(), board) {
    expect marker.at.x - width(board) > board.slider_x() - 0.01
    expect marker.at.x + width(board) / 2 < board.feather_x - 50 * board.scale
  }
}
