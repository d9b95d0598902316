// What the bird is given to eat.
import json { Json }

// `ration` is the pigment that the food supplies at each moment, and `vigor` is how much of the
// ring it keeps at work in the long run, in thousandths.
pub table Feeding | label: Str | ration: Size | vigor: Vigor {
  hungry          | "Hungry"   | 0            | 200
  lean            | "Lean"     | 2000         | 200
  fed             | "Fed"      | 6500         | 780
  feast           | "Feast"    | 9600         | 1000
}

pub Feeding is Json

pub type Vigor = Int where 0 <= it <= 1000
