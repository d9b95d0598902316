// The finished feathers, from the oldest to the newest.
import ./follicle { Cue }

// The fan keeps this many of the player's feathers, and as many again that the bird grew alone.
pub const most_of_each = 15

pub type Maker = bird | player

// A feather is kept as the moves that grew it. No two have the same `serial`.
pub data Keepsake { serial: Int, maker: Maker, moves: List<Cue> }

pub type Fan { pub readonly kept: List<Keepsake> = [], next_serial: Int = 0 }

pub fn Fan.new() -> Fan { Fan {} }

pub fn Fan.add(edit self, maker: Maker, take moves: List<Cue>) {
  claim @kept.last() is some(newest)
    and newest.maker == maker
    and identical(newest.moves, old moves)
  claim @kept.size >= old @kept.size

  // However long the bird is left to itself, it never costs the player a feather.
  claim every earlier in old @kept {
    earlier.maker == maker or (any still in @kept { identical(still, earlier) })
  }

  is_full = @kept.count(it => it.maker == maker) >= most_of_each
  if is_full and @kept.find_where(it => it.maker == maker) is some(oldest) {
    _ = @kept.remove(oldest)
  }

  @kept.push(Keepsake { serial: @next_serial, maker, moves })
  @next_serial += 1
}
