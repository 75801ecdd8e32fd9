// The wait before a marker can be calm: from its start, and again after an outage.
import time { NanoDuration }
import ./harness { Screen, monitor_of_kind, screen_of, watch_of_kind }
import ./helpers {
  creep, day, failing_slope, movement_csv, prism, prism_site, readings_every, simulated_readings,
  with_errors, with_outage,
}
import ./site { Kind }
import ./trend

test "creep is too new until its full speeds are 96 hours apart" {
  readings = readings_every(6, at => 20.0 + at / 2.0)
  var young = screen_of(readings.last_items(18))
  var older = screen_of(readings.last_items(19))
  young.expect_pair("UNKNOWN.", "- too new 0.50 1 min")
  older.expect_pair("NO.", "calm steady 0.50 1 1 min")
}

test "a failing slope whose file is started afresh is too new to judge" {
  var screen = screen_of(failing_slope().last_items(3))
  screen.expect_pair("UNKNOWN.", "! Alert too new 8.92 1 min")
  expect screen.monitor.groups.is_empty()
}

test "a reset doesn't make a marker too new again" {
  var readings = readings_every(6, at => 20.0 + at / 2.0)
  for edit reading in readings[150..158] { reading.is_reset = true }
  var screen = screen_of(readings)
  screen.expect_pair("NO.", "calm steady 0.50 1")
}

test "creep is too new after a long outage, until it has been measured again" {
  (from, to, answer, cells) = each(
    (-144, -72, "UNKNOWN.", "- too new 0.48"),
    (-204, -132, "NO.", "calm steady 0.48"),
    (-72, -24, "NO.", "calm steady 0.48"),
  )

  var screen =
    screen_of(with_outage(creep(), day(40) + 1h * from, day(40) + 1h * to, each(false, true)))
  screen.expect_pair(answer, cells)
}

test "rows from years ago don't stand in for the wait of a marker that's back" {
  long_ago = List.filled_by(3, at => Reading {
    at: Moment.from_seconds(946_684_800) + 6h * at,
    position: creep()[at].position,
  })

  var screen = screen_of(with_outage(long_ago + creep(), day(-1), day(40) - 12h, true))
  screen.expect_pair("UNKNOWN.", "- too new 0.48")
}

test "a failing slope gets no NO a day after an outage, though its prisms are reset or renamed" {
  is_renamed = each(false, true)
  readings = with_outage(failing_slope(every_hours: 1), day(36), day(39), true)
  var site = prism_site(), rows = List<(Str, List<Reading>)>()
  for at, (name, former) in [("A", "A0"), ("B", "B0")] {
    if is_renamed { site.markers[at].formerly = [former] }
    rows.push((if is_renamed { former } else { name }, readings.filter(one => one.at < day(39))))
    back = readings.filter(one => one.at >= day(39))
    rows.push((name, back.map(one => Reading { ..one, is_reset: one.is_reset and not is_renamed })))
  }

  var screen = Screen(movement_csv(rows), day(40) + 1m, site)
  screen.expect_pair("UNKNOWN. The readings are too new to judge at A, B.", "! Watch too new 7.68")
  expect screen.prose().contains("it only came back from an outage on 9 Feb 00:00.")
}

test "prisms that come back from an outage with their old zero show the acceleration" {
  var screen =
    screen_of(with_outage(failing_slope(every_hours: 1), day(36), day(39), false), prism_site())
  screen.expect_pair("YES.", "! Watch ACCELERATING")
}

test "a gap that's as long as silent_after, or half of sustained_after, isn't an outage" {
  (silent_hours, limit) = each((12, 48h), (60, 60h))
  (beyond, behavior) = each((0s, trend.Behavior.steady), (1s, trend.Behavior.too_new))
  readings = with_outage(creep(every_hours: 1), day(39) - limit, day(39), each(false, true))
    .map(one => Reading { ..one, at: if one.at < day(39) { one.at - beyond } else { one.at } })
  monitor = monitor_of_kind(Kind { silent_after: NanoDuration.of(1h * silent_hours) }, readings)
  expect monitor.watches[0].trend?.behavior == behavior
}

test "repeats that were left out are an outage too, and so are wild readings" {
  stuck =
    readings_every(1, at => 4.8 * min(at, -5.0) + if at < -2.0 { 0.0 } else { 0.48 * (at + 5.0) })
  expect watch_of_kind(Kind {}, stuck).trend?.behavior == :too_new

  sparse = with_errors(creep(every_hours: 1), [(60, 40)])
    .filter(one => one.at <= day(36) or one.at == day(37) + 12h or one.at >= day(39))
  expect watch_of_kind(prism, sparse).trend?.behavior == :too_new
}

// So many hours without a row, then whether it's reset, and then so many hours of readings.
type Outage = Int where 1 <= it <= 100
type Outages = List<(Outage, Bool, u8)> where it.size <= 3

test "a marker waits again after just the gaps that are long, and keeps any rise" (
  outages: Outages,
  is_prism: Bool,
  silent_hours: Outage,
) {
  kind = Kind {
    ..if is_prism { prism } else { Kind {} },
    silent_after: NanoDuration.of(1h * silent_hours),
  }

  change = each(0.0, -0.4, 0.4)  // It creeps, slows down to go uphill, or speeds up.
  var readings = simulated_readings(55, 1, ground_speed: at => 2.0 + change * max(at - 8.0, 0.0))
  var end = day(8), waits_from = day(0)
  for (hours, is_reset, watched) in outages {
    readings = with_outage(readings, end, end + 1h * hours, is_reset)
    if hours > silent_hours and hours > 48 { waits_from = end + 1h * hours }
    end += 1h * (hours + watched)
  }

  var monitor = monitor_of_kind(kind, readings.filter(reading => reading.at <= end))

  // A reading that's held back doesn't count yet, so it can't end an outage until its wait is over.
  if monitor.watches[0].held_at is not none {
    expect monitor.watches[0].signal(end) is not :calm
    monitor.advance(end + 2h)
  }

  watch = monitor.watches[0]
  since = watch.speeds.filter(speed => speed.read_at >= waits_from)
  has_waited = since is [first, .., latest] and latest.read_at - first.read_at >= 96h
  regardless = trend.classify(watch.speeds, [], watch.rules)
  if has_waited or trend.is_speeding_up(regardless.behavior) {
    expect watch.trend == regardless
  } else {
    expect watch.trend?.behavior == :too_new and watch.signal(end) is not :calm
  }
}
