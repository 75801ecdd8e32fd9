// Noisy instruments, from their rows to the screen: their wild readings, the jumps that wait, and
// what smoothing does to their speeds, levels and dates. Sticking is in stuck.tests.
import time { NanoDuration }
import ./drawn { Wait }
import ./harness { restarted, row, screen_of, watch_of_kind }
import ./helpers {
  creep, day, failing_slope, movement_csv, prism, prism_site, prompt_prism, pulse, readings_every,
  simulated_readings, with_errors, with_scatter,
}
import ./lamp { Lamp }
import ./monitor { Monitor }
import ./notices
import ./site { Kind, Millimeters, Site }
import ./track { Reading }
import ./watch { Watch }
import ./words

// How many readings come after a bad one, or after a slip.
type Back = Int where 0 <= it <= 96

test "wild readings move nothing, and u lists them by marker and time" {
  var screen = screen_of(with_errors(creep(every_hours: 1), [(5, 30), (50, -30)]), prism_site())
  screen.expect_pair("NO.", "calm steady 0.48")
  expect screen.after("").contains("4 readings are wild, and not used")

  screen.monitor.read_rain("time,inches\n")
  expect screen.after("u").count("the reading is wild") == 4
  expect screen.after("").count("rain.csv line 1") == 2
  expect screen.prose().contains(
    "A on 7 Feb 22:00: the reading is wild A on 9 Feb 19:00: the reading is wild"
      + " B on 7 Feb 22:00: the reading is wild B on 9 Feb 19:00: the reading is wild"
  )
}

test "on still ground, a reading that's 6.001 mm high is wild, and one that's 6 mm high isn't" {
  still = readings_every(1, _ => 100.0)
  expect notices.unused_count(screen_of(with_errors(still, [(5, 6.001)]), prism_site()).monitor)
    == 2
  expect notices.unused_count(screen_of(with_errors(still, [(5, 6)]), prism_site()).monitor) == 0
}

test "a warning that a wild reading raised stays until it's acknowledged" {
  readings = with_errors(creep(every_hours: 1), [(1, 40)])
  var screen = screen_of(readings[..960], prism_site(prompt_prism))
  expect row(screen.after(""), "A").starts_with("A ! Close")

  screen.receive(readings)
  screen.expect_pair("NO.", "! Close steady 0.48")
  _ = screen.after("ana")
  screen.expect_pair("NO.", "calm steady 0.48")
}

// This slope is three times as fast as the usual one, so it's been known for acceleration for days.
test "one bad reading never gets a failing prism a NO" (back: Back, microns: i16, is_held: Bool) {
  kind = if is_held { prism } else { prompt_prism }
  sound = with_scatter(failing_slope(every_hours: 1)
    .map(one => Reading { ..one, position: one.position * 3 }))
  expect watch_of_kind(kind, sound[..960 - back]).trend?.behavior == :accelerating

  readings = with_errors(sound, [(back, Millimeters.units(microns))])
  for end in [961 - back, 961 - back / 2, 961] {
    expect watch_of_kind(kind, readings[..end]).is_speeding_up()
  }
}

fn creep_then_jump() -> List<Reading> { with_errors(creep(every_hours: 1), [(0, 40)]) }

// Creep's next reading, which is out by so much.
fn an_hour_later(error: Millimeters) -> Reading {
  Reading { at: day(40) + 1h, position: 100.02 + error }
}

test "a latest reading that jumps is held back, and there's no calm or NO until it proves wild" {
  var screen = screen_of(creep_then_jump(), prism_site())
  screen.expect_pair("UNKNOWN. A jump is waiting to be confirmed at A, B.", "- steady 0.48")
  expect screen.after("").contains("Latest reading held back: A, B")
  expect screen.prose().contains("The reading of 10 Feb 00:00 is a jump, and is held back.")

  screen.receive(creep_then_jump() + [an_hour_later(0)])
  screen.expect_pair("NO.", "calm steady 0.48")
  expect not screen.after("").contains("held back")
}

test "a jump lights its level once the next reading confirms it" {
  var screen = screen_of(creep_then_jump(), prism_site())
  screen.receive(creep_then_jump() + [an_hour_later(40)])
  screen.expect_pair("TOO EARLY TO TELL.", "! Close rising 3.81")
  expect screen.prose().contains("Plain speed: 40.48 mm/day.")
}

test "a jump that nothing follows lights its level once it's confirm_within old" {
  var screen = screen_of(creep_then_jump(), prism_site())
  screen.monitor.advance(day(40) + 2h - 1s)
  screen.expect_pair("UNKNOWN.", "- steady 0.48")

  screen.monitor.advance(day(40) + 2h)
  screen.expect_pair("TOO EARLY TO TELL.", "! Close rising 2.14")
  expect not screen.after("").contains("held back")
}

test "with no confirm_within, a jump lights its level at once" {
  var screen = screen_of(creep_then_jump(), prism_site(prompt_prism))
  screen.expect_pair("TOO EARLY TO TELL.", "! Close rising 2.14")
}

test "a marker keeps its state while a reading is held back, until that one is old too" {
  (gap, state) = each((12, "steady"), (13, "SILENT"))
  readings = creep_then_jump().filter(one => one.at <= day(40) - 1h * gap or one.at == day(40))
  var screen =
    screen_of(readings, prism_site(Kind { ..prism, confirm_within: NanoDuration.of(20h) }))
  screen.monitor.advance(day(40) + 12h)
  screen.expect_pair("UNKNOWN.", "- {state} 0.48")

  screen.monitor.advance(day(40) + 12h + 1s)
  screen.expect_pair("UNKNOWN.", "- SILENT 0.48")
}

test "a prism's scatter doesn't make creep rise or light a level" {
  readings = with_scatter(creep(every_hours: 1))
  var screen = screen_of(readings, prism_site()), unsmoothed = screen_of(readings)
  screen.expect_pair("NO.", "calm steady 0.90")  // The table rounds toward zero.
  expect screen.prose().contains("Instrument: prism. Plain speed: 0.44 mm/day.")
  expect notices.unused_count(screen.monitor) == 0

  unsmoothed.expect_pair("TOO EARLY TO TELL.", "! Watch rising 0.44")
  expect not unsmoothed.prose().contains("Plain speed")
}

test "a prism has no speed until its first full plain speed is a day old" {
  var young = screen_of(creep(every_hours: 1).last_items(36), prism_site())
  var older = screen_of(creep(every_hours: 1).last_items(37), prism_site())
  young.expect_pair("UNKNOWN.", "- no speed 1 min")
  older.expect_pair("UNKNOWN.", "- too new 0.48")
}

test "smoothing doesn't stretch a storm or a new steady speed into acceleration" (
  seed: u8,
  height: u8,
  is_lasting: Bool,
) {
  readings = simulated_readings(18, 1, 1.0, seed, at => {
    0.5 + if is_lasting and at > 10.0 { F64(height) } else { pulse(at, 10.0, F64(height)) }
  })

  // At a new steady speed, scatter that's above the noise rule can pass for more of the rise.
  site = prism_site(if is_lasting { Kind { ..prism, noise_mm_per_day: 1.4 } } else { prism })
  var watch = Watch.new(site.markers[0], site.rules_of(site.markers[0]), Lamp.new())
  for end in 240..readings.size by 6 {
    watch.assess(readings[..end], [], site.levels, readings[end - 1].at)
    expect watch.trend?.behavior is not some(:accelerating)
  }
}

test "a new prism lights levels before it has a speed" {
  (count, level, plain) = each((8, "Alert", "≥28.00"), (9, "Close", "≥32.00"))
  var screen = screen_of(readings_every(1, at => 48.0 * at).last_items(count), prism_site())
  screen.expect_pair("UNKNOWN.", "! {level} no speed 1 min")
  expect screen.prose().contains("Plain speed: {plain} mm/day.")
}

test "a prism's last level waits for a smoothed speed, though its plain speed is full" {
  readings = readings_every(1, at => 48.0 * min(at, -39.5) + 0.48 * at)
  var screen = screen_of(readings[..36], prism_site())
  _ = screen.after("ana")
  screen.expect_pair("UNKNOWN.", "Close no speed")

  screen.receive(readings[..37])
  screen.expect_pair("UNKNOWN.", "! Alert too new 22.12")
}

test "a slip lights a level once it's past it by the allowance, and unsettles a prism before that" {
  (slip, cells, plain) =
    each((8.52, "! Watch steady 1.19", "9.00"), (8.50, "- steady 1.18", "8.98"))
  error = Millimeters.from_float(slip, :half_even) else panic("it's in range")
  var screen = screen_of(with_errors(creep(every_hours: 1), [(0, error), (1, error)]), prism_site())
  screen.expect_pair("UNKNOWN. The plain and smoothed speeds disagree at A, B.", cells)
  expect screen.prose().contains("Plain speed: {plain} mm/day.")
}

test "a prism is settled until its speeds differ by more than the allowance, either way" {
  // The plain speed has the whole slip, and the smoothed one a twelfth of it.
  (sign, still) = (each(1, -1), readings_every(1, _ => 100.0))
  (within, beyond) = (Millimeters.units(6545 * sign), Millimeters.units(6546 * sign))
  var settled = screen_of(with_errors(still, [(0, within), (1, within)]), prism_site())
  var unsettled = screen_of(with_errors(still, [(0, beyond), (1, beyond)]), prism_site())
  settled.expect_pair("NO.", "calm steady")
  unsettled.expect_pair("UNKNOWN.", "- steady")
}

type Slip = Int where 1 <= it <= 40_000
type Slips = List<(Wait, Slip, Bool)> where it.size <= 12

// Ten days of creep come first, so that a NO is within reach. The program may restart at any row.
test "smoothing hides no movement that's beyond the allowance" (slips: Slips) {
  site = Site { ..prism_site(), markers: [prism_site().markers[0]] }
  var readings = simulated_readings(10, ground_speed: _ => 0.5), live = Monitor.new(site)
  for (wait, microns, is_restarted) in slips {
    last = readings[readings.size - 1]
    read_at = last.at + 1h * wait.hours
    readings.push(Reading { at: read_at, position: last.position + Millimeters.units(microns) })
    if is_restarted { live = restarted(live) }

    // How far it has moved in the last day, going by just the readings from that day.
    moved = readings[readings.size - 1].position
      - (readings.first_where(one => read_at - one.at <= 24h) else panic("the latest is")).position
    due = site.levels.last_where(level => moved.units >= level.mm_per_day.units + 6000)
    live.read_movement(movement_csv([("A", copy readings)]))
    live.advance(read_at)
    var later = copy live
    if microns > 6000 {
      later.advance(read_at + 2h - 1s)
      expect live.verdict() is not :not_accelerating and later.verdict() is not :not_accelerating
      later.advance(read_at + 2h)
    }

    expect lamp.severity(later.watches[0].lamp.last_level) >= lamp.severity(due)
    expect later.watches[0].wild_at.is_empty()
  }
}

test "a failing slope gets its dates through a prism's scatter" {
  readings = with_scatter(failing_slope(every_hours: 1))
  var screen = screen_of(readings, prism_site()), unsmoothed = screen_of(readings)
  screen.expect_pair("YES.", "! Watch ACCELERATING 7.27 1")
  range = words.dates_of(screen.monitor, [0, 1]) else panic("there's no date")
  expect day(42) - 36h <= range.earliest and range.latest <= day(42) + 36h

  expect unsmoothed.headline().contains("TOO EARLY TO TELL.")
  expect words.dates_of(unsmoothed.monitor, [0, 1]) is none
}

test "one slip gives a prism no date, though its smoothed speed rises to the highest level" {
  var screen = screen_of(
    with_errors(creep(every_hours: 1), List.filled_by(20, back => (back, 40))),
    prism_site(),
  )
  screen.expect_pair("TOO EARLY TO TELL.", "! Close rising 33.81")
  expect screen.prose().contains("No date: plain speed has risen at 0 of the 4 readings in a row")
  expect not screen.prose().contains("Projected failure")
}

test "no single slip gets a prism a date, whatever its size and however long ago it was" (
  back: Back,
  mm: u8,
  is_spaced: Bool,
) {
  slip = List.filled_by(back + 1, at => (at, Millimeters.units(mm * 1000)))
  kind = if is_spaced { prompt_prism } else { Kind { ..prompt_prism, rise_spacing: none } }
  expect watch_of_kind(kind, with_errors(creep(every_hours: 1), slip)).dates() is none
}

test "a rising prism gets a date when only its plain speed is at the highest level" {
  var screen = screen_of(
    readings_every(1, at => 100.0 + 0.48 * at + 11.0 * max(at + 2.0, 0.0).powi(2)),
    prism_site(),
  )
  screen.expect_pair("TOO EARLY TO TELL.", "! Close rising 22.93")  // It's 22.938.
  expect screen.prose().contains("Plain speed: 33.48 mm/day.")
  expect screen.prose().contains("Projected failure")
}

// The readings that are counted are six hours apart, and the plain speed gains 5.5 mm a day in
// that.
test "a rising prism's plain speed has to rise at the readings that are counted, and only those" {
  (back, error, has_date) =
    each((6, 5.499, true), (6, 5.5, false), (18, -5.5, false), (7, 5.5, true), (1, 5.5, true))
  rush = readings_every(1, at => 100.0 + 11.0 * max(at + 2.0, 0.0).powi(2))
  off = Millimeters.from_float(error, :half_even) else panic("it's in range")
  watch = watch_of_kind(prompt_prism, with_errors(rush, [(back, off)]))
  expect watch.trend?.behavior == :rising and watch.wild_at.is_empty()
  expect watch.projection is some(:dated(_, _) | :too_few_plain_rises(_))
  expect (watch.dates() is not none) == has_date
}

test "an accelerating prism keeps its date though its plain speed falls" {
  watch = watch_of_kind(prism, with_errors(failing_slope(every_hours: 1), [(0, -3)]))
  expect watch.latest_plain is some(plain) and plain.mm_per_day < 6
  expect watch.trend?.behavior == :accelerating and watch.dates() is not none
}
