import time { NanoDuration }
import ./helpers {
  day, failing_on_day_40, full_speeds, hour, pulse, simulated_readings, simulated_speeds,
}
import ./site { Millimeters }
import ./smoothing
import ./track { Reading }

const storm = [Rainfall { at: Moment.from_seconds(1_798_761_600) + 24h * 20, depth: 40 }]

type Interval = Int where 1 <= it <= 12

// What's said after each reading, without repeats.
fn story(speeds: [Speed], falls: [Rainfall] = []) -> List<Behavior> {
  var told = List.filled_by(speeds.size, at => classify(speeds[..at + 1], falls, Rules {}).behavior)
  told.dedup()
  told
}

test "creep is steady at any speed, with or without rain" (seed: u8, hours: Interval, speed: u8) {
  speeds = simulated_speeds(25, hours, 0.02, seed, _ => F64(speed) / 4.0)
  expect story(speeds, storm) == [:too_new, :steady]
}

test "a pulse after rain rises, is known for a response once it turns, and passes" {
  speeds = simulated_speeds(40, ground_speed: at => 1.0 + pulse(at, 20.2, 6.0))
  expect story(speeds, storm) == [:too_new, :steady, :rising, :rain_response, :steady]
}

test "the same pulse isn't put down to rain that's too light, too early or too late" {
  speeds = simulated_speeds(40, ground_speed: at => 1.0 + pulse(at, 20.2, 6.0))
  (at, depth) = each((20, 9), (17, 40), (23, 40))
  falls = [Rainfall { at: day(at), depth: rain.Depth.units(depth * 1000) }]
  expect story(speeds, falls) == [:too_new, :steady, :rising, :slowing, :steady]
}

test "a brief pulse is never sustained" (seed: u8, hours: Interval, height: u8) {
  speeds = simulated_speeds(30, hours, 0.02, seed, at => 1.0 + pulse(at, 20.2, F64(height)))
  expect not story(speeds, storm).has(:accelerating)
}

test "a jump to a new steady speed is never sustained" {
  speeds = simulated_speeds(40, ground_speed: at => if at < 20.0 { 1.0 } else { 8.0 })
  expect story(speeds) == [:too_new, :steady, :rising, :steady]
}

test "acceleration is found though rain began it, and so is its start" (seed: u8, hours: Interval) {
  speeds = simulated_speeds(36, hours, 0.02, seed, failing_on_day_40)
  found = classify(speeds, storm, Rules {})
  expect found.behavior is :accelerating
  expect (speeds[found.began].centered_at - day(20)).abs() <= 24h * 3
}

test "a shower in the middle of a trend doesn't move its start" {
  speeds = simulated_speeds(37, ground_speed: at => failing_on_day_40(at) + pulse(at, 29.0, 0.7))
  found = classify(speeds, [], Rules {})
  expect found.behavior is :accelerating and speeds[found.began].centered_at < day(23)
}

test "a long rise that turns pauses and then slows, and isn't put down to rain" {
  speeds = simulated_speeds(40, ground_speed: at => 11.0 - min((at - 30.0).abs(), 10.0))
  expect story(speeds, storm) == [:too_new, :steady, :rising, :accelerating, :paused, :slowing]
}

test "weekly readings have to rise several times to be sustained" {
  expect story(simulated_speeds(35, 168, ground_speed: at => max(at - 20.0, 1.0))).last() == :rising
  expect story(simulated_speeds(56, 168, ground_speed: at => max(at - 20.0, 1.0))).last()
    == :accelerating
}

test "rain never changes whether a marker is accelerating" (values: List<i8>, wet: List<u8>) {
  if values.is_empty() { return }
  speeds = List.filled_by(values.size, at => Speed {
    read_at: day(at),
    centered_at: day(at),
    mm_per_day: MmPerDay.units(values[at] * 1000),
  })

  falls = wet.sorted().map(at => Rainfall { at: hour(at), depth: 50 })
  expect (classify(speeds, falls, Rules {}).behavior is :accelerating)
    == (classify(speeds, [], Rules {}).behavior is :accelerating)
}

test "a small pulse after scatter that happens to run high isn't sustained" {
  speeds = simulated_speeds(30, 11, 0.02, 3, at => 1.0 + pulse(at, 20.2, 1.0))
  expect not story(speeds, storm).has(:accelerating)
}

test "scatter that happens to run high doesn't put the onset early" {
  (seed, hours) = each((100, 11), (231, 7))
  speeds = simulated_speeds(36, hours, 0.02, seed, failing_on_day_40)
  expect (speeds[classify(speeds, [], Rules {}).began].centered_at - day(20)).abs() <= 24h * 3
}

test "a storm on an accelerating slope never gives it the all clear" {
  (start, height) = (each(28, 30, 32), each(1.0, 2.0, 4.0, 8.0))
  speeds =
    simulated_speeds(39, ground_speed: at => failing_on_day_40(at) + pulse(at, F64(start), height))
  told = story(speeds, [Rainfall { at: day(start), depth: 40 }])
  expect told == [:too_new, :steady, :rising, :accelerating]
    or told == [:too_new, :steady, :rising, :accelerating, :paused, :accelerating]
}

test "an outage doesn't make a brief rise after it look sustained" {
  readings = simulated_readings(23, 1, ground_speed: at => 1.0 + pulse(at, 20.2, 6.0))
    .filter(reading => not (day(10) < reading.at < day(20) + 18h))
  expect not story(speed.speeds(track.steps(readings, 10), 24h)[12..]).has(:accelerating)
}

// Each storm is the day that it began, and the height of the pulse that it caused.
fn pulses(day_number: F64, storms: [(F64, F64)]) -> F64 {
  storms.sum(((start, height)) => pulse(day_number, start, height))
}

fn rain_of(storms: [(F64, F64)]) -> List<Rainfall> {
  storms.map(((start, _)) => Rainfall {
    at: hour((start * 24.0).to_int_clamped(0, 9999)),
    depth: 40,
  })
}

test "a second, smaller storm doesn't give an accelerating slope the all clear" {
  storms = [(28.0, 12.0), (33.0, 6.0)]
  speeds = simulated_speeds(39, ground_speed: at => failing_on_day_40(at) + pulses(at, storms))
  expect story(speeds, rain_of(storms))
    == [:too_new, :steady, :rising, :accelerating, :paused, :accelerating, :paused, :accelerating]
}

// The slope isn't given the all clear at any reading since this time.
fn is_speeding_up_since(since: Moment, speeds: [Speed], falls: [Rainfall]) -> Bool {
  every at in speeds.partition_point(speed => speed.read_at < since)..speeds.size {
    is_speeding_up(classify(speeds[..at + 1], falls, Rules {}).behavior)
  }
}

test "nor do storms that began before the acceleration could be told" {
  storms = [(23.0, 20.0), (27.0, 12.0), (31.0, 8.0), (34.0, 6.0)]
  speeds = simulated_speeds(39, ground_speed: at => failing_on_day_40(at) + pulses(at, storms))
  expect is_speeding_up_since(day(33), speeds, rain_of(storms))
}

// Storms from this day on, up to six days apart, with pulses of up to 25 mm a day.
fn storms_from(first_day: F64, draws: [(u8, u8)]) -> List<(F64, F64)> {
  var start = first_day, storms = List<(F64, F64)>()
  for (wait, height) in draws {
    start += 6.0 * F64(wait) / 255.0
    storms.push((start, F64(height) / 10.0))
  }

  storms
}

test "once a failing slope is known to accelerate, no storms give it the all clear" (
  seed: u8,
  hours: Interval,
  draws: [(u8, u8); 6],
) {
  storms = storms_from(30.0, draws)
  speeds = simulated_speeds(39, hours, 0.02, seed, at => failing_on_day_40(at) + pulses(at, storms))
  expect is_speeding_up_since(day(30), speeds, rain_of(storms))
}

type StormGap = Int where 24 <= it <= 168

test "a lull between storms isn't the end of a rise that has gone on through them" {
  storms = List.filled_by(8, at => (F64(at) * 5.25, 6.0 * 142.0 / 255.0))
  speeds = simulated_speeds(39, 10, 0.02, 10, at => failing_on_day_40(at) + pulses(at, storms))
  expect is_speeding_up_since(day(36), speeds, rain_of(storms))
}

// The pulses are up to six times its creep. Larger ones can mask it for longer, as README.md says.
test "a slope that fails in a wet season doesn't get the all clear in its last days" (
  seed: u8,
  hours: Interval,
  gap_hours: StormGap,
  height: u8,
) {
  storms = List.filled_by(40, at => (F64(at * gap_hours) / 24.0, 6.0 * F64(height) / 255.0))
  speeds = simulated_speeds(39, hours, 0.02, seed, at => failing_on_day_40(at) + pulses(at, storms))
  expect is_speeding_up_since(day(36), speeds, rain_of(storms))
}

test "two storms on steady creep aren't acceleration, though the second is larger" {
  storms = [(20.0, 8.0), (24.0, 16.0)]
  speeds = simulated_speeds(40, ground_speed: at => 1.0 + pulses(at, storms))
  expect not story(speeds, rain_of(storms)).has(:accelerating)
}

type SecondStorm = Int where 72 <= it <= 240

// The first is large enough, and far enough ahead, to be seen to turn.
test "two separate responses to rain are never sustained" (
  seed: u8,
  hours: Interval,
  hours_later: SecondStorm,
  heights: (u8, u8),
) {
  storms = [
    (10.0, 3.0 + F64(heights.0) / 10.0),
    (10.0 + F64(hours_later) / 24.0, F64(heights.1) / 5.0),
  ]
  speeds = simulated_speeds(28, hours, 0.02, seed, at => 1.0 + pulses(at, storms))
  expect not story(speeds, rain_of(storms)).has(:accelerating)
}

test "movement uphill that's coming to rest isn't acceleration" {
  speeds = simulated_speeds(35, ground_speed: at => (at - 31.0).clamp(-11.0, -1.0))
  expect not story(speeds).has(:accelerating)
}

test "the recent peaks are the fastest speeds of each day or so" {
  values = [9, 8, 8, 8, 8, 8, 7, 8, 7, 7]
  speeds = List.filled_by(values.size, at => Speed {
    read_at: hour(6 * at),
    centered_at: hour(6 * at),
    mm_per_day: MmPerDay.units(values[at] * 1000),
  })

  expect find_peaks(speeds, find_recent(speeds, Rules {}), share(Rules {})) == [7, 0]
}

// The speeds of the slope that fails on day 40, and the index of the first that a bad reading may
// touch. That reading comes this many after the one at which the slope is first known to
// accelerate.
fn with_bad_reading(seed: Int, hours: Int, later: Int, microns: Int) -> (List<Speed>, Int) {
  var readings = simulated_readings(39, hours, 0.02, seed, failing_on_day_40)
  sound = full_speeds(readings)
  var known = sound.partition_point(speed => speed.read_at < day(24))
  while classify(sound[..known + 1], [], Rules {}).behavior is not :accelerating { known += 1 }

  bad = known + 1 + later % (sound.size - known - 1)
  edit reading = readings.first_where(one => one.at == sound[bad].read_at) else panic("it was read")
  reading.position += Millimeters.units(microns)
  (full_speeds(readings), bad)
}

// In microns. It's clear of the scatter, and too little to be taken for a reset.
type Miss = Int where 1_500 <= it <= 9_900

test "no one bad reading, high or low, gives the all clear once acceleration is sustained" (
  seed: u8,
  hours: Interval,
  later: u16,
  miss: Miss,
) {
  microns = each(-1, 1) * each(miss, miss / 7, miss * 7)
  (speeds, bad) = with_bad_reading(seed, hours, later, microns)
  expect is_speeding_up_since(speeds[bad - 1].read_at, speeds, [])
}

test "the trend carries on from the same onset, ever after a low reading" (
  seed: u8,
  hours: Interval,
  later: u16,
  miss: Miss,
) {
  (speeds, bad) = with_bad_reading(seed, hours, later, -miss)
  for count in bad + 1..=speeds.size {
    found = classify(speeds[..count], [], Rules {})
    expect found.behavior is :accelerating | :paused
    expect (speeds[found.began].centered_at - day(20)).abs() <= 24h * 3
  }
}

test "acceleration that's only just sustained isn't lost to scatter, or to a slightly low reading" {
  (seed, hours, later, microns) = each((3, 6, 1, -1_500), (3, 6, 1, 1_500), (255, 11, 0, -214))
  (speeds, bad) = with_bad_reading(seed, hours, later, microns)
  for count in bad..=speeds.size {
    expect classify(speeds[..count], [], Rules {}).behavior is :accelerating | :paused
  }
}

test "a low reading doesn't end a long rise that's about to be sustained" {
  var readings = simulated_readings(39, ground_speed: failing_on_day_40)
  sound = full_speeds(readings)
  var known = 0
  while classify(sound[..known + 1], [], Rules {}).behavior is not :accelerating { known += 1 }

  readings[known + 2].position -= 8  // The first two readings have no full speed.
  expect is_speeding_up_since(sound[known].read_at, full_speeds(readings), [])
}

type Spacing = Int where 1 <= it <= 30
type Down = Int where -5_000 <= it <= 1_000

// The speed climbs from 1 mm a day to 9 over eight days, and then is no higher than it began.
test "a fall ends acceleration just when it has lasted a window, over two readings or more" (
  hours: Spacing,
  lows: [Down; 30],
  pauses_first: Bool,
) {
  var values = List.filled_by(16 * 24 / hours, at => max(1_000 * at * hours / 24 - 7_000, 1_000))
  if pauses_first { values.push(4_000) }
  fell = values.size
  values.extend(lows)
  speeds = List.filled_by(values.size, at => Speed {
    read_at: hour(at * hours),
    centered_at: hour(at * hours),
    mm_per_day: MmPerDay.units(values[at]),
  })

  began = classify(speeds[..fell], [], Rules {}).began
  ends = fell + 24.ceil_div(hours)
  for at in fell..ends {
    expect classify(speeds[..at + 1], [], Rules {}) == Trend { behavior: :paused, began }
  }

  expect classify(speeds[..ends + 1], [], Rules {}).behavior is not :accelerating | :paused

  // A rise just in time carries it on.
  resumed = speeds[..ends] + [Speed { ..speeds[ends], mm_per_day: 5 }]
  expect classify(resumed, [], Rules {}) == Trend { behavior: :accelerating, began }
}

test "a fall is uphill once it's more than twice the noise below zero, unless it's too new" {
  (days, last, expected) =
    each((9, -400, Behavior.slowing), (9, -401, :uphill), (3, -401, :too_new))
  speeds = List.filled_by(days + 1, at => Speed {
    read_at: day(at),
    centered_at: day(at),
    mm_per_day: MmPerDay.units(if at < days { 1_000 } else { last }),
  })

  expect classify(speeds, [], Rules {}).behavior == expected
}

// A reading every so many days. The speed is 1 mm a day for ten of them, and then gains this many
// microns a day at each.
fn surveys(days: Int, gain: Int) -> List<Reading> {
  var microns = 0
  List.filled_by(30, at => {
    microns += days * (1_000 + gain * max(at - 10, 0))
    Reading { at: day(days * at), position: Millimeters.units(microns) }
  })
}

test "one low reading doesn't give a slope that's read weekly the all clear" {
  var readings = surveys(7, 500)
  readings[20].position -= 20
  expect is_speeding_up_since(readings[19].at, full_speeds(readings), [])
}

type Days = Int where 1 <= it <= 14
type Gain = Int where 500 <= it <= 2_000
type Survey = Int where 18 <= it <= 29

test "however far apart the readings are, no one bad reading gives the all clear" (
  days: Days,
  gain: Gain,
  bad: Survey,
  miss: Miss,
) {
  var readings = surveys(days, gain)
  expect classify(full_speeds(readings[..bad]), [], Rules {}).behavior is :accelerating

  readings[bad].position += Millimeters.units(each(-1, 1) * each(miss, miss * 7, miss * 100))
  expect is_speeding_up_since(readings[bad - 1].at, full_speeds(readings), [])
}

type Hours = Int where 1 <= it <= 24
type Stray = Int where 200 <= it <= 9_900
type Reset = nowhere | before_it | after_it

// The ground creeps, and then speeds up for two days. The stray reading comes on any of the last
// ten.
test "no stray reading makes a rise of a day or two sustained, on any creep" (
  hours: Hours,
  creep: u8,
  gain: u8,
  stray: Stray,
  reset: Reset,
  is_smoothed: Bool,
) {
  rules = if is_smoothed {
    Rules { scatter_mm: 5, smoothing: NanoDuration.of(24h) }
  } else {
    Rules {}
  }

  // With few readings to smooth, a stray one can run straight into the rise, as README.md says.
  interval = if is_smoothed { 1 + hours % 6 } else { hours }
  sound = simulated_readings(20, interval, ground_speed: at => {
    F64(creep) / 10.0 + (1.0 + F64(gain) / 10.0) * max(at - 18.0, 0.0)
  })

  for days_ago in 0..10 {
    for microns in [stray, -stray, stray / 7, -stray / 7] {
      var readings = copy sound
      bad = readings.size - 1 - 24 * days_ago / interval
      readings[bad].position += Millimeters.units(microns)
      readings[bad].is_reset = reset is :before_it
      if edit readings.get(bad + 1) is some(next) { next.is_reset = reset is :after_it }

      var speeds = full_speeds(readings)
      if is_smoothed {
        speeds = smoothing.means(speeds, 24h).filter_map(mean => mean)
      }

      expect classify(speeds, [], rules).behavior is not :accelerating | :paused
    }
  }
}
