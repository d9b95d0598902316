// Black is asked of the whole left side, and of the four places on the right that are nearest the
// shaft.
fn doses(reach: Reach, allowance: Size) -> List<Int> {
  wanted = List.filled_by(place_count, place => if place < 52 { Pigment.black } else { :white })
  Row(wanted, reach, :fed, allowance).cells.filter_map(cell => cell?.dose)
}

test "the allowance is shared by the colored cells that are at work, and by no others" {
  (allowance, dose) = each((5000, 100), (1000, 100), (999, 99), (509, 50), (10, 1), (9, 0))
  expect doses(6, allowance) == List.filled(10, dose) + [0, 0]
}

test "a bare quill takes no pigment" { expect doses(0, 5000).is_empty() }
