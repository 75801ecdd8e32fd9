// Tells the user about anything that keeps the picture from being complete.
import extra/term_ui as ui
import ./feed { Feed, Refused }
import ./monitor { Monitor }
import ./styles
import ./words

fn feeds(monitor: Monitor, visit: fn(Str, Feed)) {
  visit("movement.csv", monitor.movement.feed)
  visit("rain.csv", monitor.rain.feed)
}

pub fn refused_count(monitor: Monitor) -> Size {
  monitor.movement.feed.refused.size + monitor.rain.feed.refused.size
}

fn describe(file: Str, refused: Refused) -> Text {
  "{file} line {refused.line_number}: {refused.reason.message}"
}

// One line for each kind of trouble, starting with what the caller met on the disk.
pub fn show(monitor: Monitor, disk_problems: [Text]) {
  var lines = copy disk_problems
  feeds(monitor, (file, feed) => {
    if feed.refused.last() is some(latest) {
      lines.push("{feed.refused.size} not used. {describe(file, latest)}")
    }

    if feed.has_unfinished_line {
      lines.push("The last line of {file} is waiting for its line break")
    }
  })

  if monitor.future_rows > 0 {
    lines.push(
      "{monitor.future_rows.with_noun("row is", "rows are")} dated in the future, and not used yet"
    )
  }

  for line in lines { ui.label(line, style: styles.missing) }

  stuck = List
    .filled_by(monitor.watches.size, at => Size(at))
    .filter(at => monitor.seems_stuck(monitor.watches[at]))
  if not stuck.is_empty() {
    ui.text("Possibly stuck on one value: {words.names(monitor, stuck)}", style: styles.missing)
  }
}

pub fn list_refused(monitor: Monitor) {
  movement = monitor.movement.feed.refused
  ui.scroll_list("refused", refused_count(monitor), at => {
    ui.label(
      if at < movement.size {
        describe("movement.csv", movement[at])
      } else {
        describe("rain.csv", monitor.rain.feed.refused[at - movement.size])
      }
    )
  })
}
