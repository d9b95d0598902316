test "a full fan molts the oldest feather by the same maker" {
  var fan = Fan()
  fan.add(:player, Attempt { moves: [], target: none })
  for _ in 0..17 { fan.add(:bird, Attempt { moves: [], target: 0 }) }
  expect fan.kept.size == 16
  expect fan.kept[..3].map(it => it.serial) == [0, 3, 4]
}

// Each feather is told apart by its target. The player's first has the serial 0.
fn add_own(edit fan: Fan, target: Size) { fan.add(:player, Attempt { moves: [], target }) }

fn fifteen_own() -> Fan {
  var fan = Fan()
  for target in 0..15 { add_own(edit fan, target) }
  fan
}

// The feathers as letters from A, with a * after each that has a star.
fn letters(fan: Fan) -> Text {
  fan.kept
    .map(it => "{Char(u8(65 + it.serial))}{if it.attempt.is_starred { "*" } else { "" }}")
    .join("")
}

test "the oldest feather without a star makes room, and an unstarred one takes its turn again" {
  var fan = fifteen_own()
  for serial in [0, 2] { fan.set_star(serial, true) }
  add_own(edit fan, 15)
  expect letters(fan) == "A*C*DEFGHIJKLMNOP"
  add_own(edit fan, 16)
  expect letters(fan) == "A*C*EFGHIJKLMNOPQ"
  fan.set_star(0, false)
  expect letters(fan) == "AC*EFGHIJKLMNOPQ"
  add_own(edit fan, 17)
  expect letters(fan) == "C*EFGHIJKLMNOPQR"
}

test "a fifteenth star is refused, so a new feather joins and no starred one goes" {
  var fan = fifteen_own()
  for serial in reverse 0..15 { fan.set_star(serial, true) }
  expect letters(fan) == "AB*C*D*E*F*G*H*I*J*K*L*M*N*O*" and not fan.has_spare_star()
  for target in [15, 16] { add_own(edit fan, target) }
  fan.set_star(1, false)
  fan.set_star(16, true)
  expect letters(fan) == "BC*D*E*F*G*H*I*J*K*L*M*N*O*Q*"
}

type Index = Int where 0 <= it < 24
type Step = add(Maker) | star(Index) | unstar(Index)

test "the fan agrees with a plain list, whatever is added, starred and unstarred" (
  first_stars: Index,
  steps: List<Step>,
) {
  var fan = fifteen_own(), model = List.filled_by(15, serial => (serial, Maker.player, false))
  var next = 15
  for step in List.filled_by(first_stars, index => Step.star(index)) + steps {
    match step {
      :add(maker) => {
        fan.add(maker, Attempt { moves: [], target: 0 })
        own = model.filter(it => it.1 == maker)
        if own.size == 15 {
          gone = own.filter(it => not it.2)[0]
          model.retain(it => it != gone)
        }

        model.push((next, maker, false))
        next += 1
      }
      :star(index) | :unstar(index) => {
        at = index % model.size
        fan.set_star(model[at].0, step is :star(_))
        is_allowed = model[at].1 == :player and (model[at].2 or model.count(it => it.2) < 14)
        model[at].2 = step is :star(_) and is_allowed
      }
    }

    expect fan.kept.map(it => (it.serial, it.maker, it.attempt.is_starred)) == model
  }
}
