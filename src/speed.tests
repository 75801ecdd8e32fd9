import ./helpers { hour }
import ./site { Millimeters }

fn step(from: Int, to: Int, distance: Millimeters) -> Step {
  Step { from: hour(from), to: hour(to), distance }
}

fn latest(steps: [Step]) -> Speed { speeds(steps, 24h).last() else panic("there are steps") }

test "a speed is the average over the window, dated at its middle" {
  expect latest([step(0, 12, 100), step(12, 24, 1), step(24, 36, 2)])
    == Speed { read_at: hour(36), centered_at: hour(24), mm_per_day: 3 }
}

test "readings that are further apart than the window are used whole" {
  expect latest([step(0, 48, 100), step(48, 96, 6)])
    == Speed { read_at: hour(96), centered_at: hour(72), mm_per_day: 3 }
}

test "a long outage doesn't water down the movement after it" {
  expect latest([step(0, 2400, 0), step(2400, 2401, 30)]).mm_per_day == 30
}

test "the time lost to a reset doesn't slow a marker" {
  expect latest([step(0, 6, 1), step(6, 12, 1), step(18, 24, 1)])
    == Speed { read_at: hour(24), centered_at: hour(11), mm_per_day: 4 }
}

test "a first short step gives a floor, and isn't scaled up to a day" {
  speed = latest([step(0, 1, 5)])
  expect speed.is_partial and speed.mm_per_day == 10
}

type Hours = Int where 1 <= it <= 30

test "speeds match an hour-by-hour count" (stretches: List<(Hours, i8, Bool)>, window: Hours) {
  // Each hour holds its movement in microns, or none if it wasn't measured.
  var hours = List<Int?>(), steps = List<Step>(), expected = List<Speed>()
  for (length, microns_per_hour, is_lost) in stretches {
    for _ in 0..length {
      hours.push(if is_lost { none } else { Int(microns_per_hour) })
    }

    if is_lost { continue }
    steps.push(step(hours.size - length, hours.size, Millimeters.units(microns_per_hour * length)))

    var microns = 0, count = 0, half_hours = 0
    for at in max(hours.size - max(window, length), 0)..hours.size {
      microns += hours[at] else continue
      count += 1
      half_hours += 2 * at + 1
    }

    expected.push(Speed {
      read_at: hour(hours.size),
      centered_at: hour(0) + 1s * (half_hours * 1800 / count),
      mm_per_day: MmPerDay.units(microns * 48 / max(2 * count, window)),
      is_partial: 2 * count < window,
    })
  }

  expect speeds(steps, 1h * window) == expected
}
