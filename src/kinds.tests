// Markers that follow the rules of their own kind of instrument.
import time { NanoDuration }
import ./harness { Screen, down, monitor_of, row }
import ./helpers {
  alike_csv, creep, day, failing_slope, mixed_site, movement_csv, pair_site, prism_site,
  readings_every, simulated_readings,
}
import ./site { Kind, Marker }

test "a marker goes silent by its own kind's rule, and its detail names the kind" {
  var site = pair_site()
  site.instruments["survey"] = Kind { silent_after: NanoDuration.of(192h) }
  site.markers[0].instrument = "survey"

  var screen = Screen(alike_csv(readings_every(6, at => 20.0 + at / 2.0)[..141]), day(40), site)
  text = screen.after("")
  expect row(text, "A") == "A calm steady 0.50 5 d" and row(text, "B") == "B - SILENT 0.50 5 d"
  expect screen.prose().contains("Instrument: survey.")
  expect not screen.after(down).contains("Instrument")
}

test "different kinds are grouped, and each is judged by its own rules" {
  var site = prism_site()
  site.instruments["survey"] = Kind { silent_after: NanoDuration.of(192h) }
  site.markers[1].instrument = none
  site.markers.push(Marker { name: "C", east_m: 0.0, north_m: 500.0, instrument: "survey" })
  weekly = List.filled_by(6, week => creep(every_hours: 1)[168 * week])

  rows = movement_csv([("A", failing_slope(every_hours: 1)), ("B", failing_slope()), ("C", weekly)])
  var screen = Screen(rows, day(40) + 1m, site)
  text = screen.after("")
  expect text.contains("YES. Sustained acceleration is shared by A, B.")
  expect row(text, "A").starts_with("A ! Watch ACCELERATING 6.84 1")
  expect row(text, "B").starts_with("B ! Alert ACCELERATING 8.11 1")
  expect row(text, "C") == "C calm steady 0.48 5 d"
}

test "each kind has its own stand-ins, even once the file has been replaced" {
  rows = ["A,7999", "B,7999", "A,-9999", "B,-9999"].map(row => "{day(1)},{row}\n").join("")
  var monitor =
    monitor_of("time,marker,mm,event\nold\n", day(1), mixed_site(Kind { no_reading_mm: [7999] }))
  monitor.read_movement("time,marker,mm,event\n{rows}")
  expect monitor.movement.feed.refused.map(refused => refused.line_number) == [2, 5]
}

test "neighbors of different kinds creep together only if each is above its own noise" {
  readings = simulated_readings(10, ground_speed: _ => 0.5)
  contents = movement_csv([("A", readings), ("B", readings)])
  expect monitor_of(contents, day(10), mixed_site(Kind { noise_mm_per_day: 0.4 })).groups
    == [[0, 1]]
  expect monitor_of(contents, day(10), mixed_site(Kind { noise_mm_per_day: 0.7 })).groups.is_empty()
}
