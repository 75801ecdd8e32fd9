import ./helpers { day, failing_on_day_40, hour, pulse, simulated_readings, test_site }
import ./site { Millimeters }

fn watch_of(readings: [Reading]) -> Watch {
  require readings.map(reading => reading.at).is_sorted()

  var watch = Watch.new(test_site().markers[0], Rules {}, Lamp.new())
  watch.assess(readings, [Rainfall { at: day(20), depth: 40 }], test_site().levels, day(400))
  watch
}

test "a creeping marker is calm until the moment that it's silent" {
  watch = watch_of(simulated_readings(10, ground_speed: _ => 1.0))
  expect watch.signal(day(10) + 12h) is :calm and watch.dates() is none
  expect watch.signal(day(10) + 12h + 1s) is :unlit
  expect watch.condition(day(10) + 12h + 1s) is :silent
}

test "a marker that goes silent keeps its level and its dates, even once acknowledged" {
  var watch = watch_of(simulated_readings(36, ground_speed: failing_on_day_40))
  watch.acknowledge(copy watch.lamp.unacknowledged)
  expect watch.signal(day(400)) == :lit(test_site().levels[0]) and watch.dates() is not none

  watch.assess([], [], test_site().levels, day(400))
  expect watch.signal(day(400)) == :lit(test_site().levels[0])
}

test "a marker with no speed to go by isn't calm" {
  expect watch_of([]).condition(hour(0)) is :silent
  expect watch_of(simulated_readings(1, 1, ground_speed: _ => 1.0)[..6]).signal(hour(5)) is :unlit

  var readings = simulated_readings(10, ground_speed: _ => 1.0)
  for edit reading in readings[30..] { reading.is_reset = true }
  expect watch_of(readings).condition(day(10)) is :unmeasured
}

test "a reset in the middle of acceleration keeps the trend and its dates" (at: u8, zero: i16) {
  var readings = simulated_readings(36, ground_speed: failing_on_day_40)
  reset_at = at % 136
  readings[reset_at].is_reset = true
  for edit reading in readings[reset_at..] { reading.position += Millimeters.units(zero * 1000) }

  watch = watch_of(readings)
  range = watch.dates() else panic("there's no date")
  expect day(39) < range.earliest and range.latest < day(41)
  expect watch.lamp.level() == test_site().levels[0]
}

test "a response to rain never gets a date, though its speed rises reading after reading" {
  readings = simulated_readings(30, 1, ground_speed: at => 1.0 + pulse(at, 20.2, 20.0))
  for count in 450..600 { expect watch_of(readings[..count]).dates() is none }
}

test "a collapse that takes two days gets a date once it's at the highest level" {
  readings = simulated_readings(22, 1, ground_speed: at => {
    if at < 20.0 { 1.0 } else { 40.0 / (22.1 - at) }
  })

  watch = watch_of(readings[..21 * 24 + 21])
  expect watch.trend?.behavior == :rising and watch.dates() is not none
}
