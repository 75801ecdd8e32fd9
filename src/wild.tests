import time { NanoDuration }
import ./helpers { hour }
import ./track { Position }

const noisy = Rules { scatter_mm: 3 }

fn hourly(positions: [Position]) -> List<Reading> {
  List.filled_by(positions.size, at => Reading { at: hour(at), position: positions[at] })
}

fn sifted(readings: [Reading], rules: Rules = noisy, now: Moment = hour(0)) -> Sifted {
  require readings.map(reading => reading.at).is_sorted()

  sift(readings, now, rules)
}

fn wild_hours(readings: [Reading]) -> List<Int> {
  sifted(readings).wild.map(at => (at - hour(0)) / 1h)
}

test "a reading is wild if it's more than twice the scatter from both sides" {
  expect wild_hours(hourly([0, each(6.001, -6.001), 0])) == [1]
  expect wild_hours(hourly([0, each(6, -6), 0])).is_empty()
  expect wild_hours(hourly([0, 7, 1])).is_empty() and wild_hours(hourly([1, 7, 0])).is_empty()
  expect sifted(hourly([0, 900, 0]), Rules {}).readings.size == 3
}

test "it isn't wild unless those on either side are nearer each other" {
  expect wild_hours(hourly([0, 40, 19.999])) == [1] and wild_hours(hourly([0, 40, 20])).is_empty()
  expect wild_hours(hourly([19.999, 40, 0])) == [1] and wild_hours(hourly([20, 40, 0])).is_empty()
}

test "it's measured from the last reading that counted" {
  expect wild_hours(hourly([0, 30, 0, 30, 0])) == [1, 3]
  expect wild_hours(hourly([0, 90, 30, 0])) == [1, 2]
  expect wild_hours(hourly([0, 30, 30, 0])).is_empty()
}

test "there's no jump across a recorded reset" {
  var readings = hourly([0, 30, 0])
  readings[each(1, 2)].is_reset = true
  expect sifted(readings).readings == readings
}

test "readings that only grow, or only shrink, are all kept" (moves: List<u16>, is_uphill: Bool) {
  var microns = 0, positions = List<Position>()
  for move in moves {
    microns += if is_uphill { -Int(move) } else { Int(move) }
    positions.push(Millimeters.units(microns))
  }

  expect sifted(hourly(positions)).readings == hourly(positions)
}

test "rows that are written twice are wild just as often, and give the same steps" (
  rows: List<(i8, Bool)>,
) {
  once = hourly(rows.map(row => Position.units(row.0 * 1000)))
  var twice = List<Reading>()
  for at, reading in once {
    twice.grow_by(if rows[at].1 { 2 } else { 1 }, reading)
  }

  expect wild_hours(twice) == wild_hours(once)
  expect track.steps(sifted(twice).readings, 10) == track.steps(sifted(once).readings, 10)
}

test "no scatter is too large" {
  expect sifted(hourly([0, 10_000_000, 0]), Rules { scatter_mm: 9_000_000_000_000_000 }).wild
    .is_empty()
}

const patient = Rules { scatter_mm: 3, confirm_within: NanoDuration.of(2h) }

test "a latest jump is held back until it's confirm_within old" {
  readings = hourly([0, each(6.001, -40)])
  held = sifted(readings, patient, hour(3) - 1s)
  expect held.held_at == hour(1) and held.readings == readings[..1] and held.wild.is_empty()
  expect sifted(readings, patient, hour(3)).readings == readings
  expect sifted(readings, noisy, hour(1)).readings == readings
}

test "nothing else is held back" {
  var after_reset = hourly([0, 40])
  after_reset[1].is_reset = true
  readings =
    each(hourly([40]), hourly([0, 6]), hourly([0, 40, 40]), hourly([0, 40, 0]), after_reset)
  expect sifted(readings, patient, hour(2)).held_at is none
}

test "writing a row again doesn't confirm it" {
  readings = hourly([0, 40])
  expect sifted(readings + [readings[1]], patient, hour(1)).readings == readings[..1]
}
