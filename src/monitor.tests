import ./drawn { Pace, Wait }
import ./harness { acknowledge_all, monitor_of, restarted }
import ./helpers {
  day, failing_on_day_40, hour, movement_csv, pulse, simulated_readings, test_site,
}
import ./site { Kind, Millimeters }

fn two_failing() -> Text {
  failing = simulated_readings(36, ground_speed: failing_on_day_40)
  creeping = simulated_readings(36, ground_speed: _ => 1.0)
  movement_csv([("A", failing), ("B", failing), ("C", creeping), ("D", creeping)])
}

test "readings count only once their time has come, even if the clock is set back" {
  var monitor = monitor_of(two_failing(), day(19))
  expect monitor.verdict() is :not_accelerating and monitor.future_rows == 4 * 4 * 17

  monitor.advance(day(36))
  expect monitor.verdict() == :shared([0, 1]) and monitor.future_rows == 0

  monitor.advance(day(19))
  expect monitor.watches[0].last_read_at == day(19) and monitor.watches[0].lamp.level() is not none
}

test "a reading with a mistyped year doesn't keep a marker from going silent" {
  readings =
    simulated_readings(5, ground_speed: _ => 1.0) + [Reading { at: day(3650), position: 5 }]
  monitor = monitor_of(movement_csv([("A", readings)]), day(6))
  expect monitor.watches[0].condition(day(6)) is :silent
}

test "acknowledging one marker leaves the others lit" {
  var monitor = monitor_of(two_failing(), day(36))
  acknowledge_all(edit monitor, 0)
  expect monitor.watches.map(watch => watch.lamp.unacknowledged.size) == [0, 1, 0, 0]
}

type Extreme = earliest | just_after | epoch | today | latest

test "no times or positions are too extreme" (rows: List<(Extreme, u8, track.Position)>) {
  readings = rows.map(((extreme, seconds, position)) => {
    base = match extreme {
      :earliest => Moment.from_seconds(-62_167_219_200)
      :just_after => day(0) + 24h * seconds
      :epoch => Moment.epoch() - 100s
      :today => day(0)
      :latest => Moment.from_seconds(253_402_300_000)
    }

    Reading { at: base + 1s * seconds, position }
  })

  monitor = monitor_of(movement_csv([("A", readings)]), Moment.from_seconds(253_402_300_799))
  expect monitor.movement.feed.refused.is_empty() and monitor.future_rows == 0
}

test "a reset with a mistyped year is reported, though its row has no reading" {
  var monitor = monitor_of("time,marker,mm,event\n{day(3650)},A,,reset\n", day(6))
  expect monitor.future_rows == 1

  monitor.advance(day(3650))
  expect monitor.future_rows == 0
}

type Who = a | b

type Event =
  | reading(Who, Wait, Pace)
  | reset(Who, Wait, zero: i16, has_reading: Bool)
  | junk(Who)
  | refresh
  | acknowledge(Who)
  | restart

// The hillside as it really is, and the file that its logger has written.
data Ground {
  contents: Text = "time,marker,mm,event\n",
  hours: Int = 0,
  shown: [Int; 2] = [0, 0],
  last_read: [Int?; 2] = [none, none],  // none once it's been reset since
  steps: [List<Step>; 2] = [[], []],
  junk_rows: Int = 0,
}

fn Ground.write(edit self, who: Who, mm: Str, event: Str) {
  @contents.add("{hour(@hours)},{who.name.upper_ascii()},{mm},{event}\n")
}

fn Ground.write_reading(edit self, who: Who, event: Str) {
  @write(who, "{Millimeters.units(@shown[Int(who)])}", event)
  @last_read[Int(who)] = @hours
}

fn Ground.apply(edit self, event: Event) {
  match event {
    :reading(who, wait, pace) => {
      @hours += wait.hours
      if @last_read[Int(who)] is some(before) {
        microns = pace.microns_per_hour * (@hours - before)
        @shown[Int(who)] += microns
        @steps[Int(who)].push(Step {
          from: hour(before),
          to: hour(@hours),
          distance: Millimeters.units(microns),
        })
      }

      @write_reading(who, "")
    }
    :reset(who, wait, zero, has_reading) => {
      @hours += wait.hours
      (@shown[Int(who)], @last_read[Int(who)]) = (Int(zero) * 1000, none)
      if has_reading { @write_reading(who, "reset") } else { @write(who, "", "reset") }
    }
    :junk(who) => {
      @write(who, "oops", "")
      @junk_rows += 1
    }
    :refresh | :acknowledge(_) | :restart => {}
  }
}

// The steps that are left if a stuck instrument's repeats are missing, and whether the last of all
// was one of those.
fn unless_stuck(steps: [Step]) -> (List<Step>, Bool) {
  var kept = List<Step>(), is_stuck = false
  for at, step in steps {
    is_joined = at > 0 and steps[at - 1].to == step.from
    if is_joined and step.distance == 0 {
      if not is_stuck { kept.push(step) }
      continue
    }

    kept.push(Step { ..step, from: if is_joined { kept[kept.size - 1].to } else { step.from } })
    var until = step.to
    for later in steps[at + 1..] {
      if later.from == until and later.distance == 0 { until = later.to }
    }

    // A step of zero that begins a run is the first repeat after a start or a reset.
    speeds = speed.speeds(kept, 24h)
    last_full = speeds[..kept.size - 1].find_last_where(one => not one.is_partial) else 0
    deciding = speeds[if step.distance == 0 { kept.size - 1 } else { last_full }..]
    is_stuck = until - step.to >= 12h and deciding.any(one => one.mm_per_day >= 3)
  }

  (kept, is_stuck)
}

fn expect_same_picture(live: Monitor, fresh: Monitor) {
  expect live.groups == fresh.groups and live.verdict() == fresh.verdict()
  for at, watch in live.watches {
    other = fresh.watches[at]
    expect watch.speeds == other.speeds
      and watch.trend == other.trend
      and watch.dates() == other.dates()
    expect watch.lamp.last_level == other.lamp.last_level
    expect watch.lamp.unacknowledged.union(watch.lamp.acknowledged) == other.lamp.unacknowledged
  }
}

test "batches, restarts and rows that come early make no difference" (
  events: List<Event>,
  is_written_ahead: Bool,
) {
  var whole = Ground {}, ground = Ground {}, live = Monitor.new(test_site())
  for event in events { whole.apply(event) }

  for event in events + [Event.refresh] {
    ground.apply(event)
    match event {
      :acknowledge(who) => acknowledge_all(edit live, Int(who))
      :restart => live = restarted(live)
      :refresh => {
        live.read_movement(if is_written_ahead { whole.contents } else { ground.contents })
        live.advance(hour(ground.hours))
        for at, steps in ground.steps {
          (kept, ends_stuck) = unless_stuck(steps)
          is_in_run = ground.last_read[at].map(hour) == steps.last()?.to
          expect live.watches[at].steps == kept
          expect live.seems_stuck(live.watches[at]) == (ends_stuck and is_in_run)
        }

        expect_same_picture(live, monitor_of(ground.contents, hour(ground.hours)))
      }
      :reading(_, _, _) | :reset(_, _, _, _) | :junk(_) => {}
    }
  }

  expect live.movement.feed.refused.size == ground.junk_rows and live.future_rows == 0
}

test "rain that's logged late explains a rise, and rain from the future waits" {
  readings = simulated_readings(23, ground_speed: at => 1.0 + pulse(at, 20.2, 6.0))
  var monitor = monitor_of(movement_csv([("A", readings)]), day(23))
  expect monitor.watches[0].trend?.behavior == :slowing

  monitor.read_rain("time,mm\n{day(20)},40\n{day(24)},5\n")
  monitor.advance(day(23))
  expect monitor.watches[0].trend?.behavior == :rain_response
  expect monitor.falls.size == 1 and monitor.future_rows == 1

  monitor.advance(day(24))
  expect monitor.falls.size == 2 and monitor.future_rows == 0
}

test "a dead instrument whose logger writes -9999 is silent, and keeps its level" {
  var readings = simulated_readings(45, ground_speed: at => failing_on_day_40(min(at, 37.0)))
  for edit reading in readings {
    if reading.at > day(37) { reading.position = -9999 }
  }

  var monitor =
    monitor_of(movement_csv([("A", readings)]), day(45), Site { ..test_site(), rules: Rules {} })
  acknowledge_all(edit monitor, 0)
  expect monitor.watches[0].signal(day(45)) == :lit(test_site().levels[0])
  expect monitor.watches[0].condition(day(45)) is :silent
}

test "a logger's stand-in values give the same picture as missing rows" (
  rows: List<(Wait, Pace, Bool)>,
) {
  var written = "time,marker,mm,event\n", measured = copy written, hours = 0, microns = 0
  for (wait, pace, is_lost) in rows {
    hours += wait.hours
    microns += pace.microns_per_hour * wait.hours
    row = "{hour(hours)},A,{Millimeters.units(microns)},\n"
    written.add(if is_lost { "{hour(hours)},A,{["-9999", "-9999.00"][hours % 2]},\n" } else { row })
    if not is_lost { measured.add(row) }
  }

  monitor = monitor_of(written, hour(hours), Site { ..test_site(), rules: Rules {} })
  expect_same_picture(monitor, monitor_of(measured, hour(hours)))
  expect monitor.movement.feed.refused.size == rows.count(row => row.2)
}
