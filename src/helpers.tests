// What several files of tests share.
import random
import time { NanoDuration }
import ./site { Kind, Level, Marker, Millimeters, Name, Rules, Site }
import ./speed { Speed }
import ./track { Reading }

// The start of 2027, plus some hours.
pub fn hour(count: Int) -> Moment { Moment.from_seconds(1_798_761_600) + 1h * count }

pub fn day(count: Int) -> Moment { hour(24 * count) }

// Reads an instrument every few hours, on ground whose speed in mm a day depends on the day.
// `scatter` is the standard deviation of the instrument's error, in mm.
pub fn simulated_readings(
  days: Int,
  every_hours: Int = 6,
  scatter: F64 = 0.0,
  seed: Int = 0,
  ground_speed: fn(F64) -> F64,
) -> List<Reading> {
  var readings = List<Reading>(), moved = 0.0, errors = random.new(seed)
  for at in 0..=days * 24 {
    if at % every_hours == 0 {
      shown = Millimeters.from_float(moved + scatter * errors.normal(), :half_even)
      readings.push(Reading { at: hour(at), position: shown else panic("it's in range") })
    }

    moved += ground_speed((F64(at) + 0.5) / 24.0) / 24.0
  }

  readings
}

pub fn simulated_speeds(
  days: Int,
  every_hours: Int = 6,
  scatter: F64 = 0.0,
  seed: Int = 0,
  ground_speed: fn(F64) -> F64,
) -> List<Speed> {
  full_speeds(simulated_readings(days, every_hours, scatter, seed, ground_speed))
}

pub fn full_speeds(readings: [Reading]) -> List<Speed> {
  speed.speeds(track.steps(readings, 10), 24h).filter(each_speed => not each_speed.is_partial)
}

// Creeps at 1 mm a day until day 20. From then 1/speed falls in a line, to zero on day 40.
pub fn failing_on_day_40(day_number: F64) -> F64 { 20.0 / (40.0 - max(day_number, 20.0)) }

// Extra speed that builds up over a day from `start`, and then dies away.
pub fn pulse(day_number: F64, start: F64, height: F64) -> F64 {
  age = day_number - start
  if age <= 0.0 { 0.0 } else { height * age * (1.0 - age).exp() }
}

// A, B and C stand in a line, 40 m apart, and D is far from them. Any position is a reading.
pub fn test_site() -> Site {
  Site {
    name: "Test hill",
    markers: [
      Marker { name: "A", east_m: 0.0, north_m: 0.0 },
      Marker { name: "B", east_m: 40.0, north_m: 0.0 },
      Marker { name: "C", east_m: 80.0, north_m: 0.0 },
      Marker { name: "D", east_m: 0.0, north_m: 500.0 },
    ],
    levels: [Level { name: "Watch", mm_per_day: 3 }, Level { name: "Alarm", mm_per_day: 50 }],
    rules: Rules { no_reading_mm: [] },
  }
}

// Writes movement.csv for these markers.
pub fn movement_csv(markers: [(Str, List<Reading>)]) -> Text {
  var text = "time,marker,mm,event\n"
  for (name, readings) in markers {
    for reading in readings {
      text.add(
        "{reading.at},{name},{reading.position},{if reading.is_reset { "reset" } else { "" }}\n"
      )
    }
  }

  text
}

// Writes movement.csv with the same readings for each of the site's markers.
pub fn alike_csv(readings: [Reading], site: Site = pair_site()) -> Text {
  movement_csv(site.markers.map(marker => (marker.name[..], copy readings)))
}

// A reading every so many hours, from day 0 to day 40. `position` is given the days from day 40,
// which are negative.
pub fn readings_every(hours: Int, position: fn(F64) -> F64) -> List<Reading> {
  List.filled_by(960 / hours + 1, at => Reading {
    at: hour(hours * at),
    position: Millimeters.from_float(position(F64(hours * at - 960) / 24.0), :half_even)
      else panic("it's in range"),
  })
}

pub fn creep(every_hours: Int = 6) -> List<Reading> {
  readings_every(every_hours, at => 100.0 + 0.48 * at)
}

// Where a slope is, `at` days from now, if it fails `days_left` from now. It creeps at 1 mm a day
// until 20 days before that.
pub fn failing_in(days_left: F64, at: F64) -> F64 {
  if at < days_left - 20.0 { return 100.0 + at }
  80.0 + days_left + 20.0 * (20.0 / (days_left - at)).ln()
}

// It creeps until day 22, and would fail on day 42.
pub fn failing_slope(every_hours: Int = 6) -> List<Reading> {
  readings_every(every_hours, at => failing_in(2.0, at))
}

// Its instrument reaches the end of its travel on day 38.
pub fn stuck_slope() -> List<Reading> {
  readings = failing_slope()
  readings.map(reading => Reading {
    ..reading,
    position: min(reading.position, readings[152].position),
  })
}

// Two neighbors, with the default rules.
pub fn pair_site(first: Str = "A", second: Str = "B") -> Site {
  Site {
    name: "Test hill",
    markers: [
      Marker { name: first, east_m: 0.0, north_m: 0.0 },
      Marker { name: second, east_m: 30.0, north_m: 0.0 },
    ],
    levels: [
      Level { name: "Watch", mm_per_day: 3 },
      Level { name: "Alert", mm_per_day: 8 },
      Level { name: "Close", mm_per_day: 25 },
    ],
  }
}

// A2 had these names before, and B is its neighbor.
pub fn renamed_site(formerly: List<Name> = ["A"]) -> Site {
  var site = pair_site("A2")
  site.markers[0].formerly = formerly
  site
}

pub const prism = Kind {
  scatter_mm: 3,
  smoothing: NanoDuration.of(24h),
  confirm_within: NanoDuration.of(2h),
  noise_mm_per_day: 0.7,
  rise_spacing: NanoDuration.of(6h),
}

// It uses a reading that jumps at once.
pub const prompt_prism = Kind { ..prism, confirm_within: none }

// Two neighbors of this kind.
pub fn prism_site(kind: Kind = prism) -> Site {
  var site = pair_site()
  site.instruments["prism"] = kind
  for edit marker in site.markers { marker.instrument = "prism" }
  site
}

// Two neighbors, of which only A is of this kind.
pub fn mixed_site(kind: Kind) -> Site {
  var site = pair_site()
  site.instruments["other"] = kind
  site.markers[0].instrument = "other"
  site
}

// Puts out the readings that are so many places before the latest, each by so many mm.
pub fn with_errors(take readings: List<Reading>, errors: [(Int, Millimeters)]) -> List<Reading> {
  latest = readings.size - 1
  for (back, error) in errors { readings[latest - back].position += error }
  readings
}

// Puts every reading out by up to 2 mm.
pub fn with_scatter(readings: [Reading]) -> List<Reading> {
  errors = List.filled_by(
    readings.size,
    back => (back, Millimeters.units((37 * back * back % 101 - 50) * 40)),
  )
  with_errors(readings, errors)
}

// There are no readings between these two times. After a reset, they start again from 0.
pub fn with_outage(readings: [Reading], from: Moment, to: Moment, is_reset: Bool) -> List<Reading> {
  var later = readings.filter(reading => reading.at >= to)
  if is_reset {
    zero = later[0].position
    for edit reading in later { reading.position -= zero }
    later[0].is_reset = true
  }

  readings.filter(reading => reading.at <= from) + later
}
