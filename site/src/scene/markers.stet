// Where a rework's markers go. They stand in lanes between the moment's slider and the feather.
import shading { Vec2, vec2 }
import ../rules/draft { Gesture }
import ../rules/ring
import ./layout { Layout }
import ./pose

// `at` is level with the move's first moment, and `length` reaches from there to its last.
pub data Marker { gesture: Gesture, at: Vec2, length: F32 }

// How wide a marker is. The slider is as wide too.
pub fn width(board: Layout) -> F32 { (25 / board.pixel).clamp(16, 30) * board.pixel }

// Each takes the free lane that's nearest to the feather. If there are more lanes than there's room
// for, they overlap.
pub fn arrange(gestures: [Gesture], board: Layout) -> List<Marker> {
  size = width(board)
  var lanes = List<Int>(), ends = List<F32>()
  for gesture in gestures {
    lane = ends.find_where(end => end + size <= board.level(gesture.first)) else ends.size
    if lane == ends.size { ends.push(0) }
    ends[lane] = board.level(gesture.last)
    lanes.push(lane)
  }

  // The feather sways a little.
  nearest = board.feather_x - (pose.width_of(ring.places_per_side) + 5) * board.scale - size / 2
  room = nearest - board.slider_x() - size
  pitch = min(size, room / F32(max(ends.size - 1, 1)))
  List.filled_by(gestures.size, index => {
    (first, last) = (board.level(gestures[index].first), board.level(gestures[index].last))
    at = vec2(nearest - F32(lanes[index]) * pitch, first)
    Marker { gesture: gestures[index], at, length: last - first }
  })
}
