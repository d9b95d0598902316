type Width = Int where 300 <= it <= 1500
type Height = Int where 224 <= it <= 1300

test "room for the headings never shrinks the ring, or puts one feather on another" (
  width: Width,
  height: Height,
  is_reworking: Bool,
) {
  aspect = F32(width) / F32(height)
  board = Layout(vec2(F32(width), F32(height)), is_reworking: is_reworking)

  // A narrow rework always has the feathers above the ring, since its markers need the width.
  is_wide = aspect > 1.05 and not (is_reworking and width < 500)
  plain = if is_wide { wide(aspect) } else { tall(aspect) }
  expect board.face.radius / board.camera.size.x >= plain.face.radius / plain.camera.size.x

  // A vane is at most this wide on each side, and so is the tube once it has unrolled.
  vane = F32(ring.places_per_side) * board.scale
  expect board.tube_x + 2 * vane < board.feather_x and board.feather_x + 2 * vane < board.target_x
  expect board.to_canvas(vec2(board.tube_x - vane, 0)).x > 0
  expect board.to_canvas(vec2(board.target_x + vane, 0)).x < 1
}
