// Runs the built program, PROGRAM, on a terminal of its own, with two years of ten-minute readings
// from 30 markers, first of no kind, then as prisms, and then renamed. Whole screens are tested in
// src/view.tests.
import exec
import io
import net
import settings
import tasks
import time
import extra/tui

const marker_count = 30
const readings_per_day = 144
const days = 730

const instruments = `{"prism":{"scatter_mm":3,"smoothing":"24h","confirm_within":"1m"}}`

type Hill = plain | prisms | renamed

fn site_json(hill: Hill) -> Text {
  markers = List.filled_by(marker_count, at => {
    extra = match hill {
      :plain => ""
      :prisms => `,"instrument":"prism"`
      :renamed => ",\"formerly\":[\"L{at}\"]"
    }

    "\{\"name\":\"M{at}\",\"east_m\":{at * 40},\"north_m\":0{extra}}"
  })

  levels = `[{"name":"Watch","mm_per_day":3},{"name":"Alarm","mm_per_day":50}]`
  "\{\"name\":\"Test hill\",\"markers\":[{markers.join(",")}],\"levels\":{levels},"
    + "\"instruments\":{instruments}}"
}

// Everything creeps at 1 mm a day. M0 and M1 began to accelerate 20 days ago, and fail in two more.
// Renamed markers got their names two days ago, and the old ones went on for a day after that.
fn movement_csv(end: Moment, hill: Hill) -> Text {
  var text = "time,marker,mm,event\n"
  for back in reverse 0..=days * readings_per_day {
    at = time.format(end - 10m * back)
    day = -F64(back) / F64(readings_per_day)
    failing = if day < -20.0 { day } else { -20.0 + 22.0 * (22.0 / (2.0 - day)).ln() }
    (fast, slow) = (failing.to_fixed(3), day.to_fixed(3))
    for marker in 0..marker_count {
      mm = if marker < 2 { fast } else { slow }
      if hill is :renamed and day < -1.0 { text.add("{at},L{marker},{mm},\n") }
      if hill is not :renamed or day >= -2.0 { text.add("{at},M{marker},{mm},\n") }
    }
  }

  text
}

// Plays the program's output on `screen`, which is a terminal emulator, until that shows `text`.
fn wait_for(terminal: net.Conn, edit screen: tui.Pane, text: Str) {
  while not screen.frame(0).text().contains(text) {
    output = tasks.limit_waits(40s, () => terminal.next()) catch _ { none }
    _ = screen.push(output else panic("it didn't show {text}, but {screen.frame(0).text()}"))
  }
}

fn watch_hill(hill: Hill) {
  program = settings.program("PROGRAM") else panic("PROGRAM isn't set")
  options = exec.Start {
    input: :terminal,
    output: :terminal,
    rows: 24,
    columns: 80,
    input_permit: exec.any_input(),
  }

  end = Clock.now() - 10m
  io.remove_tree("saved")
  io.save("site.json", site_json(hill))
  io.save("movement.csv", movement_csv(end, hill), durable: false)
  io.save("rain.csv", "time,mm\n")
  :started(child) = exec.start("{program} .", options) else panic("it didn't start")
  terminal = Exec.stream(child, :input) else panic("it has no terminal")
  var screen = tui.Pane.new(80, 24, 0)
  wait_for(terminal, edit screen, "YES. Sustained acceleration is shared by M0, M1.")
  wait_for(terminal, edit screen, "2 to acknowledge")
  terminal.add("a".bytes)
  wait_for(terminal, edit screen, "1 to acknowledge")

  // One instrument is reset, and the ground under another slips.
  at = time.format(end + 5m)
  io.append_lines("movement.csv", "{at},M2,900,reset\n{at},M3,60,\n")
  wait_for(terminal, edit screen, "Watch 2   Alarm 1")
  if hill is :renamed { wait_for(terminal, edit screen, "4320 not used") }
  if hill is :prisms {
    io.append_lines("movement.csv", "{time.format(end + 6m)},M3,0,\n")
    wait_for(terminal, edit screen, "1 reading is wild")
  }

  terminal.add("q".bytes)

  // Read to the end, since it can't end while the terminal's buffer is full.
  while tasks.limit_waits(40s, () => terminal.next()) is not none {}
  if not exec.wait_for_end(child) is :exited(0) { panic("it didn't end cleanly") }
}

fn main() {
  for hill in Hill.all { watch_hill(hill) }
}
