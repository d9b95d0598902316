// The finished feathers, from the oldest to the newest.
must only panic explicitly

import ./follicle { Cue }

// The fan keeps this many of the player's feathers, and as many again that the bird grew alone.
pub const most_of_each = 15

// A finished feather always joins the fan, so there has to be one that can make room for it.
pub const most_starred = most_of_each - 1

pub type Maker = bird | player

// A feather is kept as the moves that grew it, and its target's number. Older saves have no target.
pub data Attempt { moves: List<Cue>, target: Size?, is_starred: Bool = false }

// No two have the same `serial`.
pub data Keepsake { serial: Int, maker: Maker, attempt: Attempt }

pub type Fan { pub readonly kept: List<Keepsake> = [], next_serial: Int = 0 }
  claim every maker: Maker { @kept.count(it => it.maker == maker) <= 15 }
  // The picture tells the feathers apart by their serials.
  claim every later in 0..@kept.size {
    @kept[later].serial < @next_serial
      and every earlier in 0..later { @kept[earlier].serial < @kept[later].serial }
  }

pub fn Fan.new() -> Fan { Fan {} }

pub fn Fan.add(edit self, maker: Maker, take attempt: Attempt) {
  claim @kept.last() is some(newest)
    and newest.maker == maker
    and identical(newest.attempt, old attempt)
  claim @kept.size >= old @kept.size
  claim has_gained(old self, self, maker, attempt)

  // However long the bird is left to itself, it never costs the player a feather.
  claim every earlier in old @kept {
    earlier.maker == maker or (any still in @kept { identical(still, earlier) })
  }

  is_full = @kept.count(it => it.maker == maker) >= most_of_each
  oldest = @kept.find_where(it => it.maker == maker and not it.attempt.is_starred)
  if is_full and oldest is some(index) {
    proof removing_the_oldest(@kept, index)
    _ = @kept.remove(index)
  }

  @kept.push(Keepsake { serial: @next_serial, maker, attempt })
  @next_serial += 1
}

pub fn Fan.has_spare_star(self) -> Bool { @kept.count(it => it.attempt.is_starred) < most_starred }

// Only the player's feathers can have a star.
pub fn Fan.set_star(edit self, serial: Int, is_starred: Bool) {
  if is_starred and not @has_spare_star() { return }
  index = @kept.find_where(it => it.serial == serial and it.maker == :player) else return
  @kept[index].attempt.is_starred = is_starred
}

// ## What the fan holds

// How many feathers have ever joined.
pub spec fn Fan.joined(self) -> Int { @next_serial }

pub spec fn Fan.made_by(self, maker: Maker) -> [Attempt] { attempts_of(@kept, maker) }

spec fn attempts_of(kept: [Keepsake], maker: Maker) -> [Attempt] {
  kept.filter(it => it.maker == maker).map(it => it.attempt)
}

pub spec fn newest_fifteen(feathers: [Attempt]) -> [Attempt] {
  feathers[max(feathers.size - 15, 0)..]
}

// Whether `after` is `before` with just this one feather added. It may push out its maker's oldest.
pub spec fn has_gained(before: Fan, after: Fan, maker: Maker, attempt: Attempt) -> Bool {
  after.joined() == before.joined() + 1 and every other: Maker {
    after.made_by(other)
      == (if other == maker {
        newest_fifteen(before.made_by(other) + [attempt])
      } else {
        before.made_by(other)
      })
  }
}

proof fn removing_the_oldest(kept: [Keepsake], oldest: Int) {
  require 0 <= oldest < kept.size
  require every earlier in kept[..oldest] { earlier.maker != kept[oldest].maker }
  claim every maker: Maker {
    gone = if maker == kept[oldest].maker { [kept[oldest].attempt] } else { [] }
    attempts_of(kept, maker) == gone + attempts_of(kept[..oldest] + kept[oldest + 1..], maker)
  }

  prove attempts_of(kept[..oldest], kept[oldest].maker).is_empty()
}
