// The states and answers that whole files lead to, on ground that's hard to judge. trend.tests
// starts from the speeds.
import time { NanoDuration }
import ./harness { screen_of }
import ./helpers {
  day, failing_in, failing_slope, pair_site, prism, prism_site, readings_every, simulated_readings,
  with_errors,
}
import ./site { Kind, Millimeters, MmPerDay }
import ./track { Reading }

test "a slope that fails in ten days is a YES, and so are prisms on one that fails in four" {
  var plain = screen_of(readings_every(6, at => failing_in(10.0, at)))
  var prisms = screen_of(readings_every(1, at => failing_in(4.0, at)), prism_site())
  plain.expect_pair("YES.", "- ACCELERATING")
  prisms.expect_pair("YES.", "! Watch ACCELERATING")
}

test "gentle acceleration is steady, and a longer sustained_after finds it at any speed" {
  readings = simulated_readings(200, ground_speed: at => at / 5.0)
  (hours, noise, answer, cells) = each(
    (96, 200, "NO.", "! Close steady"),
    (96, 10, "NO.", "! Close steady"),
    (288, 200, "YES.", "! Close ACCELERATING"),
  )

  var site = pair_site()
  site.rules.sustained_after = NanoDuration.of(1h * hours)
  site.rules.noise_mm_per_day = MmPerDay.units(noise)
  var screen = screen_of(readings, site)
  screen.expect_pair(answer, cells)
}

test "on slow ground, a lower noise_mm_per_day finds gentle acceleration too" {
  readings = readings_every(1, at => if at < -30.0 {
    100.0 + at
  } else {
    70.0 + 40.0 * (40.0 / (10.0 - at)).ln()
  })

  (kind, answer) = each(
    (prism, "NO."),
    (Kind { ..prism, noise_mm_per_day: 0.4 }, "YES."),
    (Kind { ..prism, sustained_after: NanoDuration.of(168h) }, "TOO EARLY TO TELL."),
  )

  var screen = screen_of(readings, prism_site(kind))
  screen.expect_pair(answer, "! Watch")
}

test "a failing slope whose instruments are wired backward is uphill, and isn't cleared" {
  var screen =
    screen_of(failing_slope().map(reading => Reading { ..reading, position: -reading.position }))
  screen.expect_pair("UNKNOWN. Movement is uphill at A, B.", "! Alert uphill -8.11 1 min")
  expect screen.prose().contains("Check which way the instrument counts.")
  expect screen.monitor.groups.is_empty() and screen.monitor.watches[0].dates() is none
}

test "a latest reading that's low only pauses a failing slope, even if it points uphill" {
  var sound = screen_of(failing_slope())
  sound.expect_pair("YES.", "! Alert ACCELERATING 8.11 1")

  var low = screen_of(with_errors(failing_slope(), [(0, -8)]))
  var lower = screen_of(with_errors(failing_slope(), [(0, -9.9)]))
  low.expect_pair("TOO EARLY TO TELL.", "! Watch paused 0.11 1")
  lower.expect_pair("TOO EARLY TO TELL.", "! Watch paused -1.79 1")
}

test "a failing slope keeps its trend and its onset after a low reading" {
  onset = screen_of(failing_slope()).monitor.watches[0].onset() else panic("it's accelerating")
  for watch in screen_of(with_errors(failing_slope(), [(each(2, 6, 12, 24), -8)])).monitor.watches {
    expect watch.condition(day(40)) is :measured(:accelerating | :paused)
    expect watch.onset() is some(found) and (found - onset).abs() <= 24h
  }
}

// It creeps, and then has a rise that's so many days old.
fn creep_then_rise(age: Int) -> List<Reading> {
  readings_every(6, at => 100.0 + 0.48 * at + 2.0 * max(at + F64(age), 0.0).powi(2))
}

test "one stray reading on creep doesn't turn a brief response to rain into a YES" {
  (age, cells) = each((1, "- rising 2.48 1 1 min"), (2, "! Watch rising 6.48 1 1 min"))
  stray = (each(12..=28), Millimeters.units(each(300, -300, 1000, -1000)))
  var screen = screen_of(with_errors(creep_then_rise(age), [stray]))
  screen.receive_rain(day(40 - age) - 6h, 25)
  screen.expect_pair("TOO EARLY TO TELL.", cells)
  expect not screen.prose().contains("Projected failure")
}

test "a rise isn't said to begin at a stray reading that would have made it sustained" {
  var screen = screen_of(with_errors(creep_then_rise(1), [(20, Millimeters.units(each(300, 0)))]))
  screen.receive_rain(day(39) - 6h, 25)
  expect screen.prose().contains("A rise began on 8 Feb 12:00, around rain")
}
