import ./helpers { day, failing_on_day_40, movement_csv, simulated_readings, test_site }
import ./track { Reading }

fn monitor_of(contents: Str, now: Moment) -> Monitor {
  var monitor = Monitor.new(test_site())
  monitor.read_movement(contents)
  monitor.advance(now)
  monitor
}

fn two_failing() -> Text {
  failing = simulated_readings(36, ground_speed: failing_on_day_40)
  creeping = simulated_readings(36, ground_speed: _ => 1.0)
  movement_csv([("A", failing), ("B", failing), ("C", creeping), ("D", creeping)])
}

test "readings count only once their time has come, even if the clock is set back" {
  var monitor = monitor_of(two_failing(), day(19))
  expect monitor.verdict() is :not_accelerating and monitor.future_rows == 4 * 4 * 17

  monitor.advance(day(36))
  expect monitor.verdict() == :shared([0, 1]) and monitor.future_rows == 0

  monitor.advance(day(19))
  expect monitor.watches[0].last_read_at == day(19) and monitor.watches[0].lamp.level() is not none
}

test "a reading with a mistyped year doesn't keep a marker from going silent" {
  readings =
    simulated_readings(5, ground_speed: _ => 1.0) + [Reading { at: day(3650), position: 5 }]
  monitor = monitor_of(movement_csv([("A", readings)]), day(6))
  expect monitor.watches[0].condition(day(6), monitor.site.rules) is :silent
}

test "acknowledging one marker leaves the others lit" {
  var monitor = monitor_of(two_failing(), day(36))
  monitor.acknowledge(0)
  expect monitor.watches.map(watch => watch.lamp.unacknowledged.size) == [0, 1, 0, 0]
}

type Extreme = earliest | just_after | epoch | today | latest

test "no times or positions are too extreme" (rows: List<(Extreme, u8, track.Position)>) {
  readings = rows.map(((extreme, seconds, position)) => {
    base = match extreme {
      :earliest => Moment.from_seconds(-62_167_219_200)
      :just_after => day(0) + 24h * seconds
      :epoch => Moment.epoch() - 100s
      :today => day(0)
      :latest => Moment.from_seconds(253_402_300_000)
    }

    Reading { at: base + 1s * seconds, position }
  })

  monitor = monitor_of(movement_csv([("A", readings)]), Moment.from_seconds(253_402_300_799))
  expect monitor.movement.feed.refused.is_empty() and monitor.future_rows == 0
}

test "a reset with a mistyped year is reported, though its row has no reading" {
  var monitor = monitor_of("time,marker,mm,event\n{day(3650)},A,,reset\n", day(6))
  expect monitor.future_rows == 1

  monitor.advance(day(3650))
  expect monitor.future_rows == 0
}
