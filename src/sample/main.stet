// sample FOLDER
//
// Writes the files of a made-up hillside, with readings that end at the present hour.
import cli
import io
import random
import time

// Makes up a hillside for slope to watch, in a FOLDER that doesn't hold one yet.
data Options { folder: cli.File }

Options is cli.Cli { folder as "FOLDER" }

const site_json: [u8] = embed "site.json"
const total_hours = 45 * 24
const wild_error_mm = 30.0

// `error_mm` is the standard deviation of a good reading.
table Instrument | hours_apart: Int | error_mm: F64 {
  extensometer   | 4                | 0.02
  prism          | 1                | 1.0
}

// When each storm began, in days from now. It rains 4 mm an hour for eight hours.
const storm_days = [-36, -21, -3]

// Speeds are in mm a day, and times are in days from now.
data Ground {
  name: Str,
  creep: F64,
  rain_response: F64 = 0.0,
  fails_on: F64? = none,
  reset_on: Int? = none,
  silent_from: Int? = none,
  instrument: Instrument = :extensometer,
  wild_on: Int? = none,
}

const grounds = [
  Ground { name: "Scarp 1", creep: 2.0, rain_response: 0.6, fails_on: 4.0 },
  Ground { name: "Scarp 2", creep: 1.6, rain_response: 0.4, fails_on: 4.5, reset_on: -6 },
  Ground { name: "Scarp 3", creep: 1.1, fails_on: 5.5 },
  Ground { name: "Gully 1", creep: 0.6, rain_response: 3.0 },
  Ground { name: "Gully 2", creep: 0.5, rain_response: 2.0 },
  Ground { name: "Wall 1", creep: 0.8 },
  Ground { name: "Wall 2", creep: 0.7, reset_on: -10 },
  Ground { name: "Culvert", creep: 4.2, silent_from: -2 },
  Ground { name: "Prism 1", creep: 2.8, fails_on: 4.0, instrument: :prism, wild_on: -5 },
]

const acceleration_day = -17.0

fn Ground.speed(self, day: F64) -> F64 {
  factor = if @fails_on is some(end) { (end - acceleration_day) / (end - day) } else { 1.0 }
  wetness = storm_days.sum(start => {
    age = max(day - F64(start), 0.0) * 1.5
    age * (1.0 - age).exp()
  })

  @creep * max(factor, 1.0) + @rain_response * wetness
}

fn movement_csv(now: Moment) -> Text {
  var text = "time,marker,mm,event\n", shown = grounds.map(_ => 0.0), errors = random.new(1)
  for hour in -total_hours..=0 {
    for at, ground in grounds {
      shown[at] += ground.speed(F64(hour) / 24.0) / 24.0
      is_silent = ground.silent_from is some(day) and hour > day * 24
      if is_silent or hour % ground.instrument.hours_apart != 0 { continue }

      is_reset = ground.reset_on is some(reset_day) and hour == reset_day * 24
      if is_reset { shown[at] = 500.0 }
      is_wild = ground.wild_on is some(wild_day) and hour == wild_day * 24
      error = if is_wild { wild_error_mm } else { ground.instrument.error_mm * errors.normal() }
      mm = (shown[at] + error).to_fixed(2)
      event = if is_reset { "reset" } else { "" }
      text.add("{time.format(now + 1h * hour)},{ground.name},{mm},{event}\n")
    }
  }

  text
}

fn rain_csv(now: Moment) -> Text {
  var text = "time,mm\n"
  for hour in -total_hours..=0 {
    is_raining = storm_days.any(start => 0 < hour - start * 24 <= 8)
    text.add("{time.format(now + 1h * hour)},{if is_raining { 4 } else { 0 }}\n")
  }

  text
}

// Nothing is replaced, in case the folder holds a real site.
fn write_site(folder: Path, now: Moment) {
  io.make_folders(folder)
  io.save_new("{folder}/site.json", site_json)
  io.save_new("{folder}/movement.csv", movement_csv(now))
  io.save_new("{folder}/rain.csv", rain_csv(now))
}

fn main() -> u8 {
  options = cli.read<Options>("sample") catch e { return cli.report(e) }
  write_site(options.folder.path(), Clock.now().round_down(1h)) catch e {
    return io.report(1, "sample: {e}")
  }

  0
}
