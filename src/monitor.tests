import time { NanoDuration }
import ./harness { acknowledge_all, monitor_of, monitor_of_kind, restarted, watch_of_kind }
import ./helpers {
  alike_csv, creep, day, failing_on_day_40, failing_slope, hour, mixed_site, movement_csv,
  pair_site, prism, prism_site, prompt_prism, pulse, readings_every, renamed_site,
  simulated_readings, stuck_slope, test_site, with_errors, with_outage, with_scatter,
}
import ./site { Kind, Millimeters }
import ./trend

fn two_failing() -> Text {
  failing = simulated_readings(36, ground_speed: failing_on_day_40)
  creeping = simulated_readings(36, ground_speed: _ => 1.0)
  movement_csv([("A", failing), ("B", failing), ("C", creeping), ("D", creeping)])
}

test "readings count only once their time has come, even if the clock is set back" {
  var monitor = monitor_of(two_failing(), day(19))
  expect monitor.verdict() is :not_accelerating and monitor.future_rows == 4 * 4 * 17

  monitor.advance(day(36))
  expect monitor.verdict() == :shared([0, 1]) and monitor.future_rows == 0

  monitor.advance(day(19))
  expect monitor.watches[0].last_read_at == day(19) and monitor.watches[0].lamp.level() is not none
}

test "a reading with a mistyped year doesn't keep a marker from going silent" {
  readings =
    simulated_readings(5, ground_speed: _ => 1.0) + [Reading { at: day(3650), position: 5 }]
  monitor = monitor_of(movement_csv([("A", readings)]), day(6))
  expect monitor.watches[0].condition(day(6)) is :silent
}

test "acknowledging one marker leaves the others lit" {
  var monitor = monitor_of(two_failing(), day(36))
  acknowledge_all(edit monitor, 0)
  expect monitor.watches.map(watch => watch.lamp.unacknowledged.size) == [0, 1, 0, 0]
}

type Extreme = earliest | just_after | epoch | today | latest

test "no times or positions are too extreme" (rows: List<(Extreme, u8, track.Position)>) {
  readings = rows.map(((extreme, seconds, position)) => {
    base = match extreme {
      :earliest => Moment.from_seconds(-62_167_219_200)
      :just_after => day(0) + 24h * seconds
      :epoch => Moment.epoch() - 100s
      :today => day(0)
      :latest => Moment.from_seconds(253_402_300_000)
    }

    Reading { at: base + 1s * seconds, position }
  })

  monitor = monitor_of(movement_csv([("A", readings)]), Moment.from_seconds(253_402_300_799))
  expect monitor.movement.feed.refused.is_empty() and monitor.future_rows == 0
}

test "a reset with a mistyped year is reported, though its row has no reading" {
  var monitor = monitor_of("time,marker,mm,event\n{day(3650)},A,,reset\n", day(6))
  expect monitor.future_rows == 1

  monitor.advance(day(3650))
  expect monitor.future_rows == 0
}

// Half of the window is 12 hours, so after a reset these give both partial speeds and full ones.
table Wait    | hours: Int {
  brief       | 1
  half_window | 12
  long        | 30
}

table Pace | microns_per_hour: Int {
  still    | 0
  creep    | 40
  watch    | 125
  alarm    | 2500
}

type Who = a | b

type Event =
  | reading(Who, Wait, Pace)
  | reset(Who, Wait, zero: i16, has_reading: Bool)
  | junk(Who)
  | refresh
  | acknowledge(Who)
  | restart

// The hillside as it really is, and the file that its logger has written.
data Ground {
  contents: Text = "time,marker,mm,event\n",
  hours: Int = 0,
  shown: [Int; 2] = [0, 0],
  last_read: [Int?; 2] = [none, none],  // none once it's been reset since
  steps: [List<Step>; 2] = [[], []],
  junk_rows: Int = 0,
}

fn Ground.write(edit self, who: Who, mm: Str, event: Str) {
  @contents.add("{hour(@hours)},{who.name.upper_ascii()},{mm},{event}\n")
}

fn Ground.write_reading(edit self, who: Who, event: Str) {
  @write(who, "{Millimeters.units(@shown[Int(who)])}", event)
  @last_read[Int(who)] = @hours
}

fn Ground.apply(edit self, event: Event) {
  match event {
    :reading(who, wait, pace) => {
      @hours += wait.hours
      if @last_read[Int(who)] is some(before) {
        microns = pace.microns_per_hour * (@hours - before)
        @shown[Int(who)] += microns
        @steps[Int(who)].push(Step {
          from: hour(before),
          to: hour(@hours),
          distance: Millimeters.units(microns),
        })
      }

      @write_reading(who, "")
    }
    :reset(who, wait, zero, has_reading) => {
      @hours += wait.hours
      (@shown[Int(who)], @last_read[Int(who)]) = (Int(zero) * 1000, none)
      if has_reading { @write_reading(who, "reset") } else { @write(who, "", "reset") }
    }
    :junk(who) => {
      @write(who, "oops", "")
      @junk_rows += 1
    }
    :refresh | :acknowledge(_) | :restart => {}
  }
}

// The steps that are left if a stuck instrument's repeats are missing, and whether the last of all
// was one of those.
fn unless_stuck(steps: [Step]) -> (List<Step>, Bool) {
  var kept = List<Step>(), is_stuck = false
  for at, step in steps {
    is_joined = at > 0 and steps[at - 1].to == step.from
    if is_joined and step.distance == 0 {
      if not is_stuck { kept.push(step) }
      continue
    }

    kept.push(Step { ..step, from: if is_joined { kept[kept.size - 1].to } else { step.from } })
    var until = step.to
    for later in steps[at + 1..] {
      if later.from == until and later.distance == 0 { until = later.to }
    }

    // A step of zero that begins a run is the first repeat after a start or a reset.
    speeds = speed.speeds(kept, 24h)
    last_full = speeds[..kept.size - 1].find_last_where(one => not one.is_partial) else 0
    deciding = speeds[if step.distance == 0 { kept.size - 1 } else { last_full }..]
    is_stuck = until - step.to >= 12h and deciding.any(one => one.mm_per_day >= 3)
  }

  (kept, is_stuck)
}

fn expect_same_picture(live: Monitor, fresh: Monitor) {
  expect live.groups == fresh.groups and live.verdict() == fresh.verdict()
  for at, watch in live.watches {
    other = fresh.watches[at]
    expect watch.speeds == other.speeds
      and watch.trend == other.trend
      and watch.dates() == other.dates()
    expect watch.lamp.last_level == other.lamp.last_level
    expect watch.lamp.unacknowledged.union(watch.lamp.acknowledged) == other.lamp.unacknowledged
  }
}

test "batches, restarts and rows that come early make no difference" (
  events: List<Event>,
  is_written_ahead: Bool,
) {
  var whole = Ground {}, ground = Ground {}, live = Monitor.new(test_site())
  for event in events { whole.apply(event) }

  for event in events + [Event.refresh] {
    ground.apply(event)
    match event {
      :acknowledge(who) => acknowledge_all(edit live, Int(who))
      :restart => live = restarted(live)
      :refresh => {
        live.read_movement(if is_written_ahead { whole.contents } else { ground.contents })
        live.advance(hour(ground.hours))
        for at, steps in ground.steps {
          (kept, ends_stuck) = unless_stuck(steps)
          is_in_run = ground.last_read[at].map(hour) == steps.last()?.to
          expect live.watches[at].steps == kept
          expect live.seems_stuck(live.watches[at]) == (ends_stuck and is_in_run)
        }

        expect_same_picture(live, monitor_of(ground.contents, hour(ground.hours)))
      }
      :reading(_, _, _) | :reset(_, _, _, _) | :junk(_) => {}
    }
  }

  expect live.movement.feed.refused.size == ground.junk_rows and live.future_rows == 0
}

test "rain that's logged late explains a rise, and rain from the future waits" {
  readings = simulated_readings(23, ground_speed: at => 1.0 + pulse(at, 20.2, 6.0))
  var monitor = monitor_of(movement_csv([("A", readings)]), day(23))
  expect monitor.watches[0].trend?.behavior == :slowing

  monitor.read_rain("time,mm\n{day(20)},40\n{day(24)},5\n")
  monitor.advance(day(23))
  expect monitor.watches[0].trend?.behavior == :rain_response
  expect monitor.falls.size == 1 and monitor.future_rows == 1

  monitor.advance(day(24))
  expect monitor.falls.size == 2 and monitor.future_rows == 0
}

test "a dead instrument whose logger writes -9999 is silent, and keeps its level" {
  var readings = simulated_readings(45, ground_speed: at => failing_on_day_40(min(at, 37.0)))
  for edit reading in readings {
    if reading.at > day(37) { reading.position = -9999 }
  }

  var monitor =
    monitor_of(movement_csv([("A", readings)]), day(45), Site { ..test_site(), rules: Rules {} })
  acknowledge_all(edit monitor, 0)
  expect monitor.watches[0].signal(day(45)) == :lit(test_site().levels[0])
  expect monitor.watches[0].condition(day(45)) is :silent
}

test "a logger's stand-in values give the same picture as missing rows" (
  rows: List<(Wait, Pace, Bool)>,
) {
  var written = "time,marker,mm,event\n", measured = copy written, hours = 0, microns = 0
  for (wait, pace, is_lost) in rows {
    hours += wait.hours
    microns += pace.microns_per_hour * wait.hours
    row = "{hour(hours)},A,{Millimeters.units(microns)},\n"
    written.add(if is_lost { "{hour(hours)},A,{["-9999", "-9999.00"][hours % 2]},\n" } else { row })
    if not is_lost { measured.add(row) }
  }

  monitor = monitor_of(written, hour(hours), Site { ..test_site(), rules: Rules {} })
  expect_same_picture(monitor, monitor_of(measured, hour(hours)))
  expect monitor.movement.feed.refused.size == rows.count(row => row.2)
}

test "a stuck instrument keeps its level if its rows come one at a time, with a restart among them" {
  (readings, restart_at) = (stuck_slope(), each(153..161))
  var monitor = Monitor.new(pair_site())
  for at in 152..161 {
    if at == restart_at { monitor = restarted(monitor) }
    monitor.read_movement(alike_csv(readings[..at + 1]))
    monitor.advance(readings[at].at)
    acknowledge_all(edit monitor, 0)
    expect monitor.watches[0].signal(monitor.now) == :lit(pair_site().levels[0])
    expect (monitor.watches[0].condition(monitor.now) is :silent) == (at >= 154)
  }

  expect monitor.verdict() == :shared([0, 1]) and monitor.watches[0].dates() is not none
}

type Delivery = at_once | with_the_next | after_a_restart
type Rush = Int where 3_000 <= it <= 60_000

// It moves at a level for a day, whatever it did before. `rush` is in microns a day.
test "an instrument that sticks at a warning level keeps that level, and is never calm" (
  history: List<(Wait, Pace)>,
  rush: Rush,
  is_uphill: Bool,
  repeats: List<(Wait, Delivery)>,
) {
  var ground = Ground {}, live = Monitor.new(test_site())
  ground.write_reading(:a, "")
  for (wait, pace) in history + [(Wait.brief, Pace.alarm)] {
    ground.apply(:reading(:a, wait, pace))
  }

  had_alarm = monitor_of(ground.contents, hour(ground.hours)).watches[0].lamp.last_level
    == test_site().levels[1]
  moved = if is_uphill { -min(rush, 9_999) } else { rush }
  ground.hours += 24
  ground.shown[0] += moved
  ground.write_reading(:a, "")
  (stuck_at, level) =
    (ground.hours, test_site().levels[if had_alarm or moved >= 50_000 { 1 } else { 0 }])

  for (wait, delivery) in repeats + [(Wait.half_window, Delivery.at_once)] {
    ground.apply(:reading(:a, wait, :still))
    if delivery is :with_the_next { continue }
    if delivery is :after_a_restart { live = restarted(live) }

    live.read_movement(ground.contents)
    live.advance(hour(ground.hours))
    acknowledge_all(edit live, 0)
    if ground.hours - stuck_at >= 12 {
      expect live.watches[0].signal(live.now) == :lit(level)
      expect live.watches[0].condition(live.now) is :silent
    }
  }
}

test "a new value or a reset ends a stuck run, whose repeats stay missing" {
  (ending, latest_step) = each(
    ("200,", (day(38), day(40) + 6h)),
    ("0,reset", (day(38) - 6h, day(38))),
    (",reset", (day(38) - 6h, day(38))),
  )

  contents = "{movement_csv([("A", stuck_slope())])}{day(40) + 6h},A,{ending}\n"
  var monitor = monitor_of(contents, day(40))
  expect monitor.seems_stuck(monitor.watches[0])

  monitor.advance(day(40) + 6h)
  expect not monitor.seems_stuck(monitor.watches[0])
  expect monitor.watches[0].steps.last().map(step => (step.from, step.to)) == latest_step
}

test "an instrument whose wire snaps, so that it drops to zero and stays there, is stuck" {
  var readings = stuck_slope()
  for edit reading in readings[153..] { reading.position = 0 }
  monitor = monitor_of(movement_csv([("A", readings)]), day(40))
  expect monitor.seems_stuck(monitor.watches[0]) and monitor.watches[0].lamp.last_level is not none
}

test "still ground isn't stuck, though a bad reading's echo is at a level" {
  var readings = simulated_readings(20, ground_speed: _ => 0.0)
  readings[8].position = -8
  readings[9].position = 0.01
  monitor = monitor_of(movement_csv([("A", readings)]), day(20))
  expect monitor.watches[0].condition(day(20)) == :measured(:steady)
}

test "repeats that come straight after a bad reading at a level are taken for stuck" {
  var readings = simulated_readings(20, ground_speed: _ => 0.0)
  readings[8].position = -8
  expect monitor_of(movement_csv([("A", readings)]), day(20)).watches[0].is_stuck
}

test "each kind has its own stand-ins, even once the file has been replaced" {
  rows = ["A,7999", "B,7999", "A,-9999", "B,-9999"].map(row => "{day(1)},{row}\n").join("")
  var monitor =
    monitor_of("time,marker,mm,event\nold\n", day(1), mixed_site(Kind { no_reading_mm: [7999] }))
  monitor.read_movement("time,marker,mm,event\n{rows}")
  expect monitor.movement.feed.refused.map(refused => refused.line_number) == [2, 5]
}

test "neighbors of different kinds creep together only if each is above its own noise" {
  readings = simulated_readings(10, ground_speed: _ => 0.5)
  contents = movement_csv([("A", readings), ("B", readings)])
  expect monitor_of(contents, day(10), mixed_site(Kind { noise_mm_per_day: 0.4 })).groups
    == [[0, 1]]
  expect monitor_of(contents, day(10), mixed_site(Kind { noise_mm_per_day: 0.7 })).groups.is_empty()
}

// Adds a reading that repeats the last, so long after it.
fn with_repeat(readings: [Reading], wait: Duration) -> List<Reading> {
  last = readings[readings.size - 1]
  readings + [Reading { at: last.at + wait, position: last.position }]
}

test "a prism sticks at a level by its smoothed speed, or by a plain one beyond the allowance" {
  (before, lately, is_stuck) = each((0.48, 24.0, false), (0.48, 36.0, true), (4.8, 0.48, true))
  readings = readings_every(1, at => before * min(at, -0.25) + lately * max(at, -0.25))
  expect watch_of_kind(prism, with_repeat(readings, 12h)).is_stuck == is_stuck
}

test "a prism that sticks soon after a long outage and a reset keeps its level" {
  var readings = readings_every(1, at => 4.8 * at)
  readings.remove_range(100, 945)
  readings[100].is_reset = true
  watch = watch_of_kind(prism, with_repeat(readings, 12h))
  expect watch.is_stuck and watch.lamp.last_level == pair_site().levels[0]
}

type Move = Int where 1 <= it <= 9_000

// Each of these is the wait for a reading, how many microns it grows by, and if it's a reset.
fn growing(rows: [(Wait, Move, Bool)]) -> List<Reading> {
  var readings: List<Reading> = [Reading { at: hour(0), position: 0 }]
  for (wait, microns, is_reset) in rows {
    last = readings[readings.size - 1]
    position = last.position + Millimeters.units(microns)
    readings.push(Reading { at: last.at + 1h * wait.hours, position, is_reset })
  }

  readings
}

test "a prism is stuck just if the reading that it repeats lit a level, or it had one before" (
  history: List<(Wait, Move, Bool)>,
  last: (Wait, Move),
) {
  readings = growing(history + [(last.0, last.1, false)])
  before = watch_of_kind(prompt_prism, readings)
  plain = before.latest_plain else panic("the last step was measured")
  is_at_level =
    plain.mm_per_day >= 9 or (before.latest_speed is some(mean) and mean.mm_per_day >= 3)

  after = watch_of_kind(prompt_prism, with_repeat(readings, 12h))
  earlier = last_level(prompt_prism, readings[..readings.size - 1])
  expect after.is_stuck == (is_at_level or earlier is not none)
  if after.is_stuck {
    expect lamp.severity(after.lamp.last_level)
      == max(lamp.severity(before.lamp.last_level), lamp.severity(earlier))
  }
}

fn last_level(kind: Kind, readings: [Reading]) -> Level? {
  watch_of_kind(kind, readings).lamp.last_level
}

type Fault = cut_short | snapped | cut_short_and_later_snapped

// Whatever it did before, its level is the one that it had at the last reading before the fault.
test "an instrument that runs out of travel or snaps at a level keeps it, and is never calm" (
  history: List<(Wait, Move, Bool)>,
  last_step: (Wait, Move),
  repeats: List<(Wait, Delivery)>,
  is_prism: Bool,
) {
  kind = if is_prism { prompt_prism } else { Kind {} }
  var readings = growing(history + [(last_step.0, last_step.1, false)])
    .map(one => Reading { ..one, position: one.position + 100 })
  level = last_level(kind, readings[..readings.size - 1]) else return
  fault = each(Fault.all)
  if fault is :cut_short_and_later_snapped {
    readings = with_repeat(with_repeat(readings, 12h), 1h)
  }

  edit repeated = readings[readings.size - 1]
  if fault is not :cut_short { repeated.position = 0 }

  var live = monitor_of_kind(kind, readings)
  since = live.now
  for (wait, delivery) in repeats + [(Wait.half_window, Delivery.at_once)] {
    readings = with_repeat(readings, 1h * wait.hours)
    if delivery is :with_the_next { continue }
    if delivery is :after_a_restart { live = restarted(live) }

    live.read_movement(movement_csv([("A", copy readings)]))
    live.advance(readings[readings.size - 1].at)
    acknowledge_all(edit live, 0)
    if live.now - since >= 12h {
      expect live.watches[0].signal(live.now) is :lit(shown)
        and shown.mm_per_day >= level.mm_per_day
      expect live.watches[0].condition(live.now) is :silent and live.seems_stuck(live.watches[0])
    }
  }
}

test "a level from before a recorded reset or a change of name doesn't make a run stuck" {
  readings = readings_every(6, at => if at > -5.0 { 0.0 } else { 2160.0 + 4.0 * at })
  (early, late) = (copy readings[..141], copy readings[141..])
  var monitor = Monitor.new(renamed_site())
  monitor.read_movement(match each("renamed", "reset", "reset on a row of its own") {
    "renamed" => movement_csv([("A", early), ("A2", late)])
    "reset" => movement_csv([("A2", readings + [Reading { ..late[0], is_reset: true }])])
    else => "{movement_csv([("A2", readings)])}{day(35) + 1h},A2,,reset\n"
  })

  monitor.advance(day(40))
  expect not monitor.watches[0].is_stuck and monitor.watches[0].lamp.last_level is none
}

test "a level isn't handed on from one run to the next, when a coarse instrument's ground slows" {
  // It's read every six hours, but only shows a new value once a day.
  (speed, level) = each((4.0, some("Watch")), (0.5, none))
  readings = readings_every(6, at => {
    1200.0 + 30.0 * min(at.floor(), -10.0) + speed * max(at.floor() + 10.0, 0.0)
  })

  expect last_level(Kind {}, readings[..160]).map(one => one.name[..]) == level
}

type Slip = Int where 1 <= it <= 40_000
type Slips = List<(Wait, Slip, Bool)> where it.size <= 12

// Ten days of creep come first, so that a NO is within reach. The program may restart at any row.
test "smoothing hides no movement that's beyond the allowance" (slips: Slips) {
  site = Site { ..prism_site(), markers: [prism_site().markers[0]] }
  var readings = simulated_readings(10, ground_speed: _ => 0.5), live = Monitor.new(site)
  for (wait, microns, is_restarted) in slips {
    last = readings[readings.size - 1]
    read_at = last.at + 1h * wait.hours
    readings.push(Reading { at: read_at, position: last.position + Millimeters.units(microns) })
    if is_restarted { live = restarted(live) }

    // How far it has moved in the last day, going by just the readings from that day.
    moved = readings[readings.size - 1].position
      - (readings.first_where(one => read_at - one.at <= 24h) else panic("the latest is")).position
    due = site.levels.last_where(level => moved.units >= level.mm_per_day.units + 6000)
    live.read_movement(movement_csv([("A", copy readings)]))
    live.advance(read_at)
    var later = copy live
    if microns > 6000 {
      later.advance(read_at + 2h - 1s)
      expect live.verdict() is not :not_accelerating and later.verdict() is not :not_accelerating
      later.advance(read_at + 2h)
    }

    expect lamp.severity(later.watches[0].lamp.last_level) >= lamp.severity(due)
    expect later.watches[0].wild_at.is_empty()
  }
}

type Back = Int where 0 <= it <= 96

// This slope is three times as fast as the usual one, so it's been known for acceleration for days.
test "one bad reading never gets a failing prism a NO" (back: Back, microns: i16, is_held: Bool) {
  kind = if is_held { prism } else { prompt_prism }
  sound = with_scatter(failing_slope(every_hours: 1)
    .map(one => Reading { ..one, position: one.position * 3 }))
  expect watch_of_kind(kind, sound[..960 - back]).trend?.behavior == :accelerating

  readings = with_errors(sound, [(back, Millimeters.units(microns))])
  for end in [961 - back, 961 - back / 2, 961] {
    expect watch_of_kind(kind, readings[..end]).is_speeding_up()
  }
}

test "smoothing doesn't stretch a storm or a new steady speed into acceleration" (
  seed: u8,
  height: u8,
  is_lasting: Bool,
) {
  readings = simulated_readings(18, 1, 1.0, seed, at => {
    0.5 + if is_lasting and at > 10.0 { F64(height) } else { pulse(at, 10.0, F64(height)) }
  })

  // At a new steady speed, scatter that's above the noise rule can pass for more of the rise.
  site = prism_site(if is_lasting { Kind { ..prism, noise_mm_per_day: 1.4 } } else { prism })
  var watch = Watch.new(site.markers[0], site.rules_of(site.markers[0]), Lamp.new())
  for end in 240..readings.size by 6 {
    watch.assess(readings[..end], [], site.levels, readings[end - 1].at)
    expect watch.trend?.behavior is not some(:accelerating)
  }
}

// Each run is a new value and its repeats. Any repeats that are kept count toward the next speeds.
test "a prism's runs are left out just as if each were judged afresh" (
  runs: List<(Wait, Move, Bool, Wait?)>,
) {
  kind = prompt_prism
  var written: List<Reading> = [Reading { at: hour(0), position: 0 }], kept = copy written
  for (wait, microns, is_reset, repeat) in runs {
    last = written[written.size - 1]
    position = last.position + Millimeters.units(microns)
    reading = Reading { at: last.at + 1h * wait.hours, position, is_reset }
    written.push(reading)
    kept.push(reading)
    if is_reset { continue }

    lasted = 1h * (repeat else continue).hours
    watch = watch_of_kind(kind, kept)
    is_at_level = (watch.latest_plain is some(plain) and plain.mm_per_day >= 9)
      or (watch.latest_speed is some(mean) and mean.mm_per_day >= 3)
      or last_level(kind, kept[..kept.size - 1]) is not none
    written = with_repeat(written, lasted)
    if lasted < 12h or not is_at_level { kept = with_repeat(kept, lasted) }
  }

  expect watch_of_kind(kind, written).steps == track.steps(kept, 10)
}

test "no single slip gets a prism a date, whatever its size and however long ago it was" (
  back: Back,
  mm: u8,
  is_spaced: Bool,
) {
  slip = List.filled_by(back + 1, at => (at, Millimeters.units(mm * 1000)))
  kind = if is_spaced { prompt_prism } else { Kind { ..prompt_prism, rise_spacing: none } }
  expect watch_of_kind(kind, with_errors(creep(every_hours: 1), slip)).dates() is none
}

// The readings that are counted are six hours apart, and the plain speed gains 5.5 mm a day in
// that.
test "a rising prism's plain speed has to rise at the readings that are counted, and only those" {
  (back, error, has_date) =
    each((6, 5.499, true), (6, 5.5, false), (18, -5.5, false), (7, 5.5, true), (1, 5.5, true))
  rush = readings_every(1, at => 100.0 + 11.0 * max(at + 2.0, 0.0).powi(2))
  off = Millimeters.from_float(error, :half_even) else panic("it's in range")
  watch = watch_of_kind(prompt_prism, with_errors(rush, [(back, off)]))
  expect watch.trend?.behavior == :rising and watch.wild_at.is_empty()
  expect watch.projection is some(:dated(_, _) | :too_few_plain_rises(_))
  expect (watch.dates() is not none) == has_date
}

test "an accelerating prism keeps its date though its plain speed falls" {
  watch = watch_of_kind(prism, with_errors(failing_slope(every_hours: 1), [(0, -3)]))
  expect watch.latest_plain is some(plain) and plain.mm_per_day < 6
  expect watch.trend?.behavior == :accelerating and watch.dates() is not none
}

// So many hours without a row, then whether it's reset, and then so many hours of readings.
type Outage = Int where 1 <= it <= 100
type Outages = List<(Outage, Bool, u8)> where it.size <= 3

test "a marker waits again after just the gaps that are long, and keeps any rise" (
  outages: Outages,
  is_prism: Bool,
  silent_hours: Outage,
) {
  kind = Kind {
    ..if is_prism { prism } else { Kind {} },
    silent_after: NanoDuration.of(1h * silent_hours),
  }

  change = each(0.0, -0.4, 0.4)  // It creeps, slows down to go uphill, or speeds up.
  var readings = simulated_readings(55, 1, ground_speed: at => 2.0 + change * max(at - 8.0, 0.0))
  var end = day(8), waits_from = day(0)
  for (hours, is_reset, watched) in outages {
    readings = with_outage(readings, end, end + 1h * hours, is_reset)
    if hours > silent_hours and hours > 48 { waits_from = end + 1h * hours }
    end += 1h * (hours + watched)
  }

  var monitor = monitor_of_kind(kind, readings.filter(reading => reading.at <= end))

  // A reading that's held back doesn't count yet, so it can't end an outage until its wait is over.
  if monitor.watches[0].held_at is not none {
    expect monitor.watches[0].signal(end) is not :calm
    monitor.advance(end + 2h)
  }

  watch = monitor.watches[0]
  since = watch.speeds.filter(speed => speed.read_at >= waits_from)
  has_waited = since is [first, .., latest] and latest.read_at - first.read_at >= 96h
  regardless = trend.classify(watch.speeds, [], watch.rules)
  if has_waited or trend.is_speeding_up(regardless.behavior) {
    expect watch.trend == regardless
  } else {
    expect watch.trend?.behavior == :too_new and watch.signal(end) is not :calm
  }
}

test "a gap that's as long as silent_after, or half of sustained_after, isn't an outage" {
  (silent_hours, limit) = each((12, 48h), (60, 60h))
  (beyond, behavior) = each((0s, trend.Behavior.steady), (1s, trend.Behavior.too_new))
  readings = with_outage(creep(every_hours: 1), day(39) - limit, day(39), each(false, true))
    .map(one => Reading { ..one, at: if one.at < day(39) { one.at - beyond } else { one.at } })
  monitor = monitor_of_kind(Kind { silent_after: NanoDuration.of(1h * silent_hours) }, readings)
  expect monitor.watches[0].trend?.behavior == behavior
}

test "repeats that were left out are an outage too, and so are wild readings" {
  stuck =
    readings_every(1, at => 4.8 * min(at, -5.0) + if at < -2.0 { 0.0 } else { 0.48 * (at + 5.0) })
  expect watch_of_kind(Kind {}, stuck).trend?.behavior == :too_new

  sparse = with_errors(creep(every_hours: 1), [(60, 40)])
    .filter(one => one.at <= day(36) or one.at == day(37) + 12h or one.at >= day(39))
  expect watch_of_kind(prism, sparse).trend?.behavior == :too_new
}
