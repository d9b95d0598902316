// Draws the fan of finished feathers, which spreads behind the ring as a peacock's train does.
import graphics { RenderPass }
import shading { Vec2, abs, cos, exp, mix, sin, vec2 }
import ../rules/fan { Fan, Keepsake }
import ../rules/follicle
import ../rules/ring
import ./layout { Layout }
import ./plume { Plume }
import ./pose { Pose }
import ./shade { Shade }
import ./stars { Star }

// The opacity of the feathers behind a chosen one.
const faded: F32 = 0.28

// A touch that's this many moments outside a feather still chooses it.
const slack: F32 = 4

// `angle` is clockwise from straight up. `tier` is 0 for the longest feathers, at the back.
pub data Slot { angle: F32, tier: F32 }
Slot is vector

type Leaf { serial: Int, vane: Plume, shadow: Shade, slot: Slot, is_starred: Bool = false }

fn Leaf.new(keepsake: Keepsake, slot: Slot) -> Leaf {
  feather = follicle.replay(keepsake.attempt.moves).feather
  Leaf { serial: keepsake.serial, vane: Plume(feather), shadow: Shade(feather), slot }
}

// `chosen` is a feather's serial.
pub type Train { leaves: List<Leaf> = [], chosen: Int? = none }

pub fn Train.new() -> Train { Train {} }

// Matches the leaves to the fan's feathers, and eases each one toward its slot.
pub fn Train.follow(edit self, finished: Fan, chosen: Int?, seconds: F32) {
  @chosen = chosen
  @leaves.retain(leaf => finished.kept.any(it => it.serial == leaf.serial))
  for index, keepsake in finished.kept {
    goal = slot_for(index, finished.kept.size)
    if index == @leaves.size { @leaves.push(Leaf(keepsake, goal)) }
    edit leaf = @leaves[index]
    leaf.slot = goal + (leaf.slot - goal) * exp(-1.5 * seconds)
    leaf.is_starred = keepsake.attempt.is_starred
  }
}

// The fan widens with each feather, and once it's crowded they take turns in two or three tiers.
pub fn slot_for(index: Int, count: Int) -> Slot {
  spread = 3.4 * (1 - exp(-F32(count) * 0.13))
  tiers = min(count / 11 + 1, 3)
  Slot { angle: ((F32(index) + 0.5) / F32(count) - 0.5) * spread, tier: F32(index % tiers) }
}

pub fn Slot.pose_in(self, board: Layout, time: F32) -> Pose {
  angle = @angle + sin(time * 0.7 - @angle * 2.5) * 0.014
  (radius, outward) = (board.face.radius, vec2(sin(angle), -cos(angle)))
  reach = mix(1 / (outward / board.fan_size).length(), radius, @tier * 0.25)
  root = radius * 0.42
  Pose {
    base: board.face.center + outward * root,
    scale: (reach - root) / pose.length,
    angle,
    bend: sin(angle) * 14,
    time: time + @angle * 4,
  }
}

// Where the newest feather belongs.
pub fn Train.landing(self, board: Layout, time: F32) -> Pose? {
  (try @leaves.last()).slot.pose_in(board, time)
}

// The newest feather is left out while it's still on its way. A chosen one stands in front, and the
// rest fade. Only a chosen one covers another's star, which would otherwise seem to be its own.
pub fn Train.draw(self, edit pass: RenderPass, board: Layout, time: F32, is_awaiting_one: Bool) {
  chosen = @leaves.find_where(leaf => leaf.serial == @chosen)
  var worn = List<Star>()
  for index in back_to_front(@leaves.size, chosen) {
    if is_awaiting_one and index == @leaves.size - 1 and index != chosen { continue }
    leaf = @leaves[index]
    held = leaf.slot.pose_in(board, time)
    if index == chosen {
      stars.draw(edit pass, replace(edit worn, []))
      leaf.shadow.draw(edit pass, held)
      leaf.vane.draw(edit pass, Pose { ..held, scale: held.scale * 1.03 })
    } else {
      if chosen is none { leaf.shadow.draw(edit pass, held) }
      leaf.vane.draw(edit pass, held, if chosen is none { pose.length } else { 0 }, faded)
    }

    if leaf.is_starred { worn.push(Star.worn_by(held, board)) }
  }

  stars.draw(edit pass, worn)
}

fn back_to_front(count: Int, chosen: Int?) -> List<Int> {
  List
    .filled_by(count, k => k)
    .sorted_by(k => (k == chosen, slot_for(k, count).tier.to_int_clamped()))
}

// The serial of the feather that shows at a point. `chosen` is that of the one which is in front.
pub fn feather_under(finished: Fan, chosen: Int?, board: Layout, time: F32, point: Vec2) -> Int? {
  if (point - board.face.center).length() < board.face.radius { return none }
  kept = finished.kept
  index = try back_to_front(kept.size, kept.find_where(it => it.serial == chosen))
    .last_where(k => is_on(kept[k], slot_for(k, kept.size).pose_in(board, time).unplace(point)))
  kept[index].serial
}

// `at` is in the feather's own coordinates.
fn is_on(keepsake: Keepsake, at: Vec2) -> Bool {
  out = abs(at.x) - slack
  if not (-slack < at.y < pose.length) or out > pose.width_of(ring.places_per_side) { return false }

  // Only the feeding sets the width, and it's much quicker to grow without the paint.
  meals = keepsake.attempt.moves.filter(cue => cue.move is :feed(_))
  moment = at.y.to_int_clamped(0, ring.moment_count - 1)
  out <= pose.width_of(F32(follicle.replay(meals, moments: moment + 1).feather.rows[moment].reach))
}
