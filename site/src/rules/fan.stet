// The finished feathers, from the oldest to the newest.
must only panic explicitly

import ./follicle { Cue }

// The fan keeps this many of the player's feathers, and as many again that the bird grew alone.
pub const most_of_each = 15

// A finished feather always joins the fan, so there has to be one that can make room for it.
pub const most_starred = most_of_each - 1

pub type Maker = bird | player

// A feather is kept as the moves that grew it, and its target's number. Older saves have no target.
pub data Attempt { moves: List<Cue>, target: Size?, is_starred: Bool = false }

// No two have the same `serial`.
pub data Keepsake { serial: Int, maker: Maker, attempt: Attempt }

pub type Fan { pub readonly kept: List<Keepsake> = [], next_serial: Int = 0 }
  claim every maker: Maker { @kept.count(it => it.maker == maker) <= 15 }
  claim @kept.count(it => it.attempt.is_starred) <= 14
  claim every it in @kept { it.maker == :player or not it.attempt.is_starred }
  // The picture tells the feathers apart by their serials.
  claim every later in 0..@kept.size {
    @kept[later].serial < @next_serial
      and every earlier in 0..later { @kept[earlier].serial < @kept[later].serial }
  }

pub fn Fan.new() -> Fan { Fan {} }

pub fn Fan.add(edit self, maker: Maker, take attempt: Attempt) {
  proved require not attempt.is_starred or (maker == :player and @has_spare_star())
  claim @kept.last() is some(newest)
    and newest.maker == maker
    and identical(newest.attempt, old attempt)
  claim @kept.size >= old @kept.size
  claim has_gained(old self, self, maker, attempt)
  claim every it in @kept {
    identical(it, Keepsake { serial: old @next_serial, maker, attempt })
      or (any earlier in old @kept { identical(earlier, it) })
  }

  // However long the bird is left to itself, it never costs the player a feather, and nothing
  // costs them a starred one.
  claim every earlier in old @kept {
    (earlier.maker == maker and not earlier.attempt.is_starred)
      or (any still in @kept { identical(still, earlier) })
  }

  is_full = @kept.count(it => it.maker == maker) >= most_of_each
  oldest = @kept.find_where(it => it.maker == maker and not it.attempt.is_starred)
  if is_full and oldest is some(index) {
    proof removing_the_oldest(@kept, index)
    _ = @kept.remove(index)
  }

  @kept.push(Keepsake { serial: @next_serial, maker, attempt })
  @next_serial += 1
}

pub fn Fan.has_spare_star(self) -> Bool { @kept.count(it => it.attempt.is_starred) < most_starred }

// Only the player's feathers can have a star.
pub fn Fan.set_star(edit self, serial: Int, is_starred: Bool) {
  claim has_set_star(old self, self, serial, is_starred)

  if is_starred and not @has_spare_star() { return }
  index = @kept.find_where(it => it.serial == serial and it.maker == :player) else return
  @kept[index].attempt.is_starred = is_starred
}

// ## What the fan holds

// How many feathers have ever joined.
pub spec fn Fan.joined(self) -> Int { @next_serial }

pub spec fn Fan.made_by(self, maker: Maker) -> [Attempt] { attempts_of(@kept, maker) }

spec fn attempts_of(kept: [Keepsake], maker: Maker) -> [Attempt] {
  kept.filter(it => it.maker == maker).map(it => it.attempt)
}

pub spec fn starred(feathers: [Attempt]) -> [Attempt] { feathers.filter(it => it.is_starred) }

pub spec fn unstarred(feathers: [Attempt]) -> [Attempt] { feathers.filter(it => not it.is_starred) }

pub spec fn newest(count: Int, feathers: [Attempt]) -> [Attempt] {
  feathers[(feathers.size - count).clamp(0, feathers.size)..]
}

// Fifteen feathers lose their oldest without a star, and fewer lose none.
pub spec fn with_room(feathers: [Attempt]) -> [Attempt] {
  if feathers.size < 15 { return feathers }
  oldest = feathers.find_where(it => not it.is_starred) else return feathers
  feathers[..oldest] + feathers[oldest + 1..]
}

// Whether `after` is `before` with just this one feather added. It may push out one of its maker's.
pub spec fn has_gained(before: Fan, after: Fan, maker: Maker, attempt: Attempt) -> Bool {
  after.joined() == before.joined() + 1 and every other: Maker {
    after.made_by(other)
      == (if other == maker {
        with_room(before.made_by(other)) + [attempt]
      } else {
        before.made_by(other)
      })
  }
}

// Whether `after` is `before` with just this feather's star set as asked. It's refused for one of
// the bird's, and as a fifteenth star.
pub spec fn has_set_star(before: Fan, after: Fan, serial: Int, is_starred: Bool) -> Bool {
  is_allowed = not is_starred or before.kept.count(it => it.attempt.is_starred) < 14
  after.joined() == before.joined()
    and after.kept.size == before.kept.size
    and every index, was in before.kept {
      is_set = is_allowed and was.serial == serial and was.maker == :player
      identical(
        after.kept[index],
        if is_set {
          Keepsake { ..was, attempt: Attempt { ..was.attempt, is_starred } }
        } else {
          was
        },
      )
    }
}

proof fn removing_the_oldest(kept: [Keepsake], oldest: Int) {
  require 0 <= oldest < kept.size and not kept[oldest].attempt.is_starred
  require attempts_of(kept, kept[oldest].maker).size >= 15
  require every earlier in kept[..oldest] {
    earlier.maker != kept[oldest].maker or earlier.attempt.is_starred
  }

  claim every maker: Maker {
    attempts_of(kept[..oldest] + kept[oldest + 1..], maker)
      == (if maker == kept[oldest].maker {
        with_room(attempts_of(kept, maker))
      } else {
        attempts_of(kept, maker)
      })
  }

  (before, after, own) = (kept[..oldest], kept[oldest + 1..], kept[oldest].maker)
  prove kept == before + [kept[oldest]] + after
  prove attempts_of(kept, own)
    == attempts_of(before, own) + [kept[oldest].attempt] + attempts_of(after, own)
  prove every it in attempts_of(before, own) { it.is_starred }
}

// Making room keeps every starred feather, and the newest of the others.
pub proof fn what_stays(feathers: [Attempt]) {
  require feathers.size <= 15 and starred(feathers).size <= 14
  claim starred(with_room(feathers)) == starred(feathers)
  claim unstarred(with_room(feathers)) == newest(14 - starred(feathers).size, unstarred(feathers))

  prove starred(feathers).size + unstarred(feathers).size == feathers.size

  if feathers.size == 15 and feathers.find_where(it => not it.is_starred) is some(oldest) {
    prove feathers == feathers[..oldest] + [feathers[oldest]] + feathers[oldest + 1..]
    prove unstarred(feathers[..oldest]).is_empty()
  }
}
