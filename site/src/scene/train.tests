import ../rules/birds { Bird }
import ../rules/fan { Attempt }

fn fan_of(birds: [Bird]) -> Fan {
  var made = Fan()
  for index, bird in birds {
    made.add(fan.Maker.all[index % 2], Attempt { moves: bird.script(), target: none })
  }

  made
}

// The feather that's found at a point of this one, in its own coordinates.
fn found_on(finished: Fan, index: Int, at: Vec2, board: Layout, chosen: Int? = none) -> Int? {
  point = slot_for(index, finished.kept.size).pose_in(board, 3).place(at)
  feather_under(finished, chosen, board, 3, point)
}

test "however full the fan is, a touch near a feather's tip chooses it" {
  set_time_limit(2m)
  board = Layout(each(vec2(1440, 750), vec2(360, 338), vec2(640, 230))).spread(1)
  count = each(5, 10, 11, 21, 22, 30)
  finished = fan_of(List.filled(count, Bird.jay))
  for index in 0..count {
    expect found_on(finished, index, vec2(0, 12), board) == index
  }
}

test "a touch beside a narrow stem misses that feather, and one on the ring misses them all" {
  (finished, board) = (fan_of([Bird.motmot]), Layout(vec2(1440, 750)).spread(1))
  expect [vec2(30, 60), vec2(30, 150), vec2(0, 150), vec2(0, 325)].map(
    at => found_on(finished, 0, at, board) is not none
  ) == [true, false, true, false]
}

test "where feathers overlap, the one in front is found, and a chosen one is in front" {
  (finished, board) = (fan_of(List.filled(10, Bird.jay)), Layout(vec2(1440, 750)).spread(1))
  expect found_on(finished, 4, vec2(30, 180), board) == 5
  expect found_on(finished, 4, vec2(30, 180), board, chosen: 4) == 4
}
