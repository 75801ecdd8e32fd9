import ./helpers { hour }

fn reading(at: Int, position: Position, is_reset: Bool = false) -> Reading {
  Reading { at: hour(at), position, is_reset }
}

fn distances(readings: [Reading]) -> List<Millimeters> {
  steps(readings, 10).map(step => step.distance)
}

test "a reset's time and distance are both left out" {
  expect steps([reading(0, 5), reading(1, 6), reading(2, 900, true), reading(3, 902)], 10) == [
    Step { from: hour(0), to: hour(1), distance: 1 },
    Step { from: hour(2), to: hour(3), distance: 2 },
  ]
}

test "a jump uphill is a reset, but a wobble or a jump downhill is movement" {
  expect distances([reading(0, 10), reading(1, 0), reading(2, 1)]) == [1]
  expect distances([reading(0, 10), reading(1, 0.001)]) == [-9.999]
  expect distances([reading(0, 10), reading(1, 900)]) == [890]
}

test "a second reading at the same time isn't a step" {
  expect distances([reading(0, 1), reading(0, 4), reading(1, 6)]) == [2]
  expect distances([]).is_empty() and distances([reading(0, 1)]).is_empty()
}

test "what an instrument is reset to makes no difference" (moves: List<(u8, i16?)>) {
  var ground = 0, zero = 0, shown = List<Reading>(), true_to_ground = List<Reading>()
  for at, (distance, new_zero) in moves {
    ground += distance
    if new_zero is some(changed) { zero = Int(changed) }
    shown.push(reading(at, Millimeters.units((ground - zero) * 100), new_zero is not none))
    true_to_ground.push(reading(at, Millimeters.units(ground * 100), new_zero is not none))
  }

  expect steps(shown, 10) == steps(true_to_ground, 10)
}
