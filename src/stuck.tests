// Instruments that stick, run out of travel or snap, from their rows to the screen.
import time { NanoDuration }
import ./drawn { Move, Pace, Wait, growing, with_step }
import ./harness {
  Screen, acknowledge_all, monitor_of, monitor_of_kind, restarted, row, screen_of, watch_of_kind,
}
import ./helpers {
  alike_csv, day, failing_in, failing_slope, movement_csv, pair_site, prism, prism_site,
  prompt_prism, readings_every, renamed_site, simulated_readings, stuck_slope, test_site,
  with_errors,
}
import ./monitor { Monitor }
import ./site { Kind }

// Adds a reading that repeats the last, so long after it.
fn with_repeat(readings: [Reading], wait: Duration) -> List<Reading> {
  with_step(readings, wait, 0)
}

fn last_level(kind: Kind, readings: [Reading]) -> Level? {
  watch_of_kind(kind, readings).lamp.last_level
}

test "an instrument that sticks at a level is silent, keeps that level and is named" {
  var screen = screen_of(stuck_slope())
  var cut_short = Screen(alike_csv(failing_slope()[..153]), day(40) + 1m, pair_site())
  screen.expect_pair("YES.", "! Watch SILENT 4.46 1 2 d")
  expect screen.after("").contains("Possibly stuck on one value: A, B")
  expect screen.after("").lines()[2] == cut_short.after("").lines()[2]
  expect screen.monitor.watches[0].dates() is not none and not cut_short.after("").contains("stuck")

  _ = screen.after("ana")
  screen.expect_pair("YES.", "Watch SILENT 4.46")
}

test "ground that stands still, or creeps uphill, is calm" {
  (speed, shown) = each((0.0, "0.00"), (-2.0, "-2.00"))
  var screen = screen_of(readings_every(6, at => 100.0 + speed * (at + 40.0)))
  screen.expect_pair("NO.", "calm steady {shown}")
  expect not screen.after("").contains("stuck")
}

test "a stuck instrument keeps its level if its rows come one at a time, with a restart among them" {
  (readings, restart_at) = (stuck_slope(), each(153..161))
  var monitor = Monitor.new(pair_site())
  for at in 152..161 {
    if at == restart_at { monitor = restarted(monitor) }
    monitor.read_movement(alike_csv(readings[..at + 1]))
    monitor.advance(readings[at].at)
    acknowledge_all(edit monitor, 0)
    expect monitor.watches[0].signal(monitor.now) == :lit(pair_site().levels[0])
    expect (monitor.watches[0].condition(monitor.now) is :silent) == (at >= 154)
  }

  expect monitor.verdict() == :shared([0, 1]) and monitor.watches[0].dates() is not none
}

test "a new value or a reset ends a stuck run, whose repeats stay missing" {
  (ending, latest_step) = each(
    ("200,", (day(38), day(40) + 6h)),
    ("0,reset", (day(38) - 6h, day(38))),
    (",reset", (day(38) - 6h, day(38))),
  )

  contents = "{movement_csv([("A", stuck_slope())])}{day(40) + 6h},A,{ending}\n"
  var monitor = monitor_of(contents, day(40))
  expect monitor.seems_stuck(monitor.watches[0])

  monitor.advance(day(40) + 6h)
  expect not monitor.seems_stuck(monitor.watches[0])
  expect monitor.watches[0].steps.last().map(step => (step.from, step.to)) == latest_step
}

test "still ground isn't stuck, though a bad reading's echo is at a level" {
  var readings = simulated_readings(20, ground_speed: _ => 0.0)
  readings[8].position = -8
  readings[9].position = 0.01
  monitor = monitor_of(movement_csv([("A", readings)]), day(20))
  expect monitor.watches[0].condition(day(20)) == :measured(:steady)
}

test "repeats that come straight after a bad reading at a level are taken for stuck" {
  var readings = simulated_readings(20, ground_speed: _ => 0.0)
  readings[8].position = -8
  expect monitor_of(movement_csv([("A", readings)]), day(20)).watches[0].is_stuck
}

// Both markers are read every so many hours, and go silent after two of those, or 12 at least. They
// show this level once their warnings have been acknowledged.
fn expect_stuck_at(level: Str, hours: Int, position: fn(F64) -> F64) {
  var site = pair_site()
  site.rules.silent_after = NanoDuration.of(1h * max(2 * hours, 12))
  var screen = screen_of(readings_every(hours, position), site)
  for key in ["a", "n", "a"] { _ = screen.after(key) }

  text = screen.after("")
  expect text.contains("Possibly stuck on one value: A, B") and not text.contains("NO.")
  for marker in ["A", "B"] {
    expect row(text, marker).starts_with("{marker} {level} SILENT")
  }
}

test "an instrument whose last step is cut short is stuck at the level that it had" {
  (hours, speed, until, last_step, level) =
    each((6, 3.6, -5.0, 0.1, "Watch"), (24, 30.0, -7.0, 2.0, "Close"))
  expect_stuck_at(level, hours, at => {
    2000.0 + speed * min(at, until) + if at > until { last_step } else { 0.0 }
  })
}

test "an instrument that drops to zero is stuck at the level that it had" {
  (speed, level) = each((4.0, "Watch"), (30.0, "Close"))
  expect_stuck_at(level, 6, at => if at > -5.0 { 0.0 } else { 2000.0 + speed * at })
}

test "a wire that snaps on a failing slope leaves its level lit" {
  expect_stuck_at("Alert", 12, at => if at > -5.0 { 0.0 } else { failing_in(2.0, at + 5.0) })
}

test "an instrument whose wire snaps, so that it drops to zero and stays there, is stuck" {
  var readings = stuck_slope()
  for edit reading in readings[153..] { reading.position = 0 }
  monitor = monitor_of(movement_csv([("A", readings)]), day(40))
  expect monitor.seems_stuck(monitor.watches[0]) and monitor.watches[0].lamp.last_level is not none
}

test "a level from before a recorded reset or a change of name doesn't make a run stuck" {
  readings = readings_every(6, at => if at > -5.0 { 0.0 } else { 2160.0 + 4.0 * at })
  (early, late) = (copy readings[..141], copy readings[141..])
  var monitor = Monitor.new(renamed_site())
  monitor.read_movement(match each("renamed", "reset", "reset on a row of its own") {
    "renamed" => movement_csv([("A", early), ("A2", late)])
    "reset" => movement_csv([("A2", readings + [Reading { ..late[0], is_reset: true }])])
    else => "{movement_csv([("A2", readings)])}{day(35) + 1h},A2,,reset\n"
  })

  monitor.advance(day(40))
  expect not monitor.watches[0].is_stuck and monitor.watches[0].lamp.last_level is none
}

test "a level isn't handed on from one run to the next, when a coarse instrument's ground slows" {
  // It's read every six hours, but only shows a new value once a day.
  (speed, level) = each((4.0, some("Watch")), (0.5, none))
  readings = readings_every(6, at => {
    1200.0 + 30.0 * min(at.floor(), -10.0) + speed * max(at.floor() + 10.0, 0.0)
  })

  expect last_level(Kind {}, readings[..160]).map(one => one.name[..]) == level
}

test "an instrument that sticks at a level, slips by a digit and sticks again is still at that level" {
  readings =
    readings_every(6, at => if at < -5.0 { 2000.0 + 30.0 * min(at, -10.0) } else { 1700.1 })
  var screen = screen_of(readings)
  _ = screen.after("ana")
  screen.expect_pair("UNKNOWN.", "Close SILENT 0.02 5 d")
  expect screen.after("").contains("Possibly stuck on one value: A, B")
  expect screen.prose().contains("Possibly stuck, as its value hasn't changed since 5 Feb 00:00.")
}

// README.md gives this limit.
test "one that only kept its level, as its last step was cut short, loses it by such a slip" {
  readings = readings_every(24, at => {
    2000.0 + 30.0 * min(at, -15.0) + if at > -10.0 { 0.2 } else if at > -15.0 { 0.1 } else { 0.0 }
  })

  var screen = screen_of(readings[..31])
  _ = screen.after("ana")
  screen.expect_pair("UNKNOWN.", "Close SILENT")

  screen.receive(readings)
  screen.expect_pair("NO.", "calm steady 0.00")
}

test "a prism sticks at a level by its smoothed speed, or by a plain one beyond the allowance" {
  (before, lately, is_stuck) = each((0.48, 24.0, false), (0.48, 36.0, true), (4.8, 0.48, true))
  readings = readings_every(1, at => before * min(at, -0.25) + lately * max(at, -0.25))
  expect watch_of_kind(prism, with_repeat(readings, 12h)).is_stuck == is_stuck
}

test "a prism that sticks soon after a long outage and a reset keeps its level" {
  var readings = readings_every(1, at => 4.8 * at)
  readings.remove_range(100, 945)
  readings[100].is_reset = true
  watch = watch_of_kind(prism, with_repeat(readings, 12h))
  expect watch.is_stuck and watch.lamp.last_level == pair_site().levels[0]
}

test "a wild reading doesn't end a stuck run" {
  var screen = screen_of(
    with_errors(readings_every(1, at => 100.0 + 4.8 * min(at, -2.0)), [(6, 30)]),
    prism_site(),
  )
  screen.expect_pair("UNKNOWN.", "! Watch SILENT 4.80")
  expect screen.after("ana").contains("Possibly stuck on one value: A, B")
  screen.expect_pair("UNKNOWN.", "Watch SILENT 4.80")
}

test "a prism is stuck just if the reading that it repeats lit a level, or it had one before" (
  history: List<(Wait, Move, Bool)>,
  last: (Wait, Move),
) {
  readings = growing(history + [(last.0, last.1, false)])
  before = watch_of_kind(prompt_prism, readings)
  plain = before.latest_plain else panic("the last step was measured")
  is_at_level =
    plain.mm_per_day >= 9 or (before.latest_speed is some(mean) and mean.mm_per_day >= 3)

  after = watch_of_kind(prompt_prism, with_repeat(readings, 12h))
  earlier = last_level(prompt_prism, readings[..readings.size - 1])
  expect after.is_stuck == (is_at_level or earlier is not none)
  if after.is_stuck {
    expect lamp.severity(after.lamp.last_level)
      == max(lamp.severity(before.lamp.last_level), lamp.severity(earlier))
  }
}

// Each run is a new value and its repeats. Any repeats that are kept count toward the next speeds.
test "a prism's runs are left out just as if each were judged afresh" (
  runs: List<(Wait, Move, Bool, Wait?)>,
) {
  var written = growing([]), kept = copy written
  for (wait, microns, is_reset, repeat) in runs {
    written = with_step(written, 1h * wait.hours, microns, is_reset)
    kept.push(written[written.size - 1])
    if is_reset { continue }

    lasted = 1h * (repeat else continue).hours
    watch = watch_of_kind(prompt_prism, kept)
    is_at_level = (watch.latest_plain is some(plain) and plain.mm_per_day >= 9)
      or (watch.latest_speed is some(mean) and mean.mm_per_day >= 3)
      or last_level(prompt_prism, kept[..kept.size - 1]) is not none
    written = with_repeat(written, lasted)
    if lasted < 12h or not is_at_level { kept = with_repeat(kept, lasted) }
  }

  expect watch_of_kind(prompt_prism, written).steps == track.steps(kept, 10)
}

type Delivery = at_once | with_the_next | after_a_restart

// A's last reading is repeated after each of these waits, and once more after 12 hours. Its
// warnings are acknowledged whenever the rows are delivered. `check` sees each of those moments
// once the run has lasted 12 hours.
fn deliver_repeats(
  take live: Monitor,
  take readings: List<Reading>,
  repeats: [(Wait, Delivery)],
  check: fn(Monitor),
) {
  since = readings[readings.size - 1].at
  for (wait, delivery) in repeats + [(Wait.half_window, Delivery.at_once)] {
    readings = with_repeat(readings, 1h * wait.hours)
    if delivery is :with_the_next { continue }
    if delivery is :after_a_restart { live = restarted(live) }

    live.read_movement(movement_csv([("A", copy readings)]))
    live.advance(readings[readings.size - 1].at)
    acknowledge_all(edit live, 0)
    if live.now - since >= 12h { check(live) }
  }
}

type Rush = Int where 3_000 <= it <= 60_000

// It moves at a level for a day, whatever it did before. `rush` is in microns a day.
test "an instrument that sticks at a warning level keeps that level, and is never calm" (
  history: List<(Wait, Pace)>,
  rush: Rush,
  is_uphill: Bool,
  repeats: List<(Wait, Delivery)>,
) {
  var readings = growing([])
  for (wait, pace) in history + [(Wait.brief, Pace.alarm)] {
    readings = with_step(readings, 1h * wait.hours, pace.microns_per_hour * wait.hours)
  }

  before = monitor_of(movement_csv([("A", readings)]), readings[readings.size - 1].at)
  had_alarm = before.watches[0].lamp.last_level == test_site().levels[1]
  moved = if is_uphill { -min(rush, 9_999) } else { rush }
  level = test_site().levels[if had_alarm or moved >= 50_000 { 1 } else { 0 }]
  deliver_repeats(Monitor.new(test_site()), with_step(readings, 24h, moved), repeats, live => {
    expect live.watches[0].signal(live.now) == :lit(level)
    expect live.watches[0].condition(live.now) is :silent
  })
}

type Fault = cut_short | snapped | cut_short_and_later_snapped

// Whatever it did before, its level is the one that it had at the last reading before the fault.
test "an instrument that runs out of travel or snaps at a level keeps it, and is never calm" (
  history: List<(Wait, Move, Bool)>,
  last_step: (Wait, Move),
  repeats: List<(Wait, Delivery)>,
  is_prism: Bool,
) {
  kind = if is_prism { prompt_prism } else { Kind {} }
  var readings = growing(history + [(last_step.0, last_step.1, false)])
    .map(one => Reading { ..one, position: one.position + 100 })
  level = last_level(kind, readings[..readings.size - 1]) else return
  fault = each(Fault.all)
  if fault is :cut_short_and_later_snapped {
    readings = with_repeat(with_repeat(readings, 12h), 1h)
  }

  edit repeated = readings[readings.size - 1]
  if fault is not :cut_short { repeated.position = 0 }

  deliver_repeats(monitor_of_kind(kind, readings), readings, repeats, live => {
    expect live.watches[0].signal(live.now) is :lit(shown) and shown.mm_per_day >= level.mm_per_day
    expect live.watches[0].condition(live.now) is :silent and live.seems_stuck(live.watches[0])
  })
}
