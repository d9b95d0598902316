// Draws the fan of finished feathers, which spreads behind the ring as a peacock's train does.
import graphics { RenderPass }
import shading { cos, exp, mix, sin, vec2 }
import ../rules/fan { Fan, Keepsake }
import ../rules/follicle
import ./layout { Layout }
import ./plume { Plume }
import ./pose { Pose }
import ./shade { Shade }

// `angle` is clockwise from straight up. `tier` is 0 for the longest feathers, at the back.
data Slot { angle: F32, tier: F32 }
Slot is vector

type Leaf { serial: Int, vane: Plume, shadow: Shade, slot: Slot }

fn Leaf.new(keepsake: Keepsake, slot: Slot) -> Leaf {
  feather = follicle.replay(keepsake.attempt.moves).feather
  Leaf { serial: keepsake.serial, vane: Plume(feather), shadow: Shade(feather), slot }
}

pub type Train { leaves: List<Leaf> = [] }

pub fn Train.new() -> Train { Train {} }

// Matches the leaves to the fan's feathers, and eases each one toward its slot.
pub fn Train.follow(edit self, finished: Fan, seconds: F32) {
  @leaves.retain(leaf => finished.kept.any(it => it.serial == leaf.serial))
  for index, keepsake in finished.kept {
    goal = slot_for(index, finished.kept.size)
    if index == @leaves.size { @leaves.push(Leaf(keepsake, goal)) }
    edit leaf = @leaves[index]
    leaf.slot = goal + (leaf.slot - goal) * exp(-1.5 * seconds)
  }
}

// The fan widens with each feather, and once it's crowded they take turns in two or three tiers.
fn slot_for(index: Int, count: Int) -> Slot {
  spread = 3.4 * (1 - exp(-F32(count) * 0.13))
  tiers = min(count / 11 + 1, 3)
  Slot { angle: ((F32(index) + 0.5) / F32(count) - 0.5) * spread, tier: F32(index % tiers) }
}

fn Slot.pose_in(self, board: Layout, time: F32) -> Pose {
  angle = @angle + sin(time * 0.7 - @angle * 2.5) * 0.014
  (radius, outward) = (board.face.radius, vec2(sin(angle), -cos(angle)))
  reach = mix(1 / (outward / board.fan_size).length(), radius, @tier * 0.25)
  root = radius * 0.42
  Pose {
    base: board.face.center + outward * root,
    scale: (reach - root) / pose.length,
    angle,
    bend: sin(angle) * 14,
    time: time + @angle * 4,
  }
}

// Where the newest feather belongs.
pub fn Train.landing(self, board: Layout, time: F32) -> Pose? {
  (try @leaves.last()).slot.pose_in(board, time)
}

// The newest feather is left out while it's still on its way.
pub fn Train.draw(self, edit pass: RenderPass, board: Layout, time: F32, is_awaiting_one: Bool) {
  count = max(@leaves.size - (if is_awaiting_one { 1 } else { 0 }), 0)
  back_to_front =
    List.filled_by(count, k => k).sorted_by(k => slot_for(k, @leaves.size).tier.to_int_clamped())
  for index in back_to_front {
    leaf = @leaves[index]
    held = leaf.slot.pose_in(board, time)
    leaf.shadow.draw(edit pass, held)
    leaf.vane.draw(edit pass, held)
  }
}
