// Tells the user about anything that keeps the picture from being complete.
import extra/term_ui as ui
import ./feed { Feed, Refused }
import ./monitor { Monitor }
import ./styles
import ./watch { Watch }
import ./words

fn feeds(monitor: Monitor, visit: fn(Str, Feed)) {
  visit("movement.csv", monitor.movement.feed)
  visit("rain.csv", monitor.rain.feed)
}

fn wild_count(monitor: Monitor) -> Size { monitor.watches.sum(watch => watch.wild_at.size) }

pub fn refused_count(monitor: Monitor) -> Size {
  monitor.movement.feed.refused.size + monitor.rain.feed.refused.size + wild_count(monitor)
}

fn describe(file: Str, refused: Refused) -> Text {
  "{file} line {refused.line_number}: {refused.reason.message}"
}

// One line for each kind of trouble, starting with what the caller met on the disk.
pub fn show(monitor: Monitor, disk_problems: [Text]) {
  var lines = copy disk_problems
  feeds(monitor, (file, feed) => {
    if feed.refused.last() is some(latest) {
      lines.push("{feed.refused.size} not used. {describe(file, latest)}")
    }

    if feed.has_unfinished_line {
      lines.push("The last line of {file} is waiting for its line break")
    }
  })

  if monitor.future_rows > 0 {
    lines.push(
      "{monitor.future_rows.with_noun("row is", "rows are")} dated in the future, and not used yet"
    )
  }

  wild = wild_count(monitor)
  if wild > 0 {
    lines.push("{wild.with_noun("reading is", "readings are")} wild, and not used")
  }

  for line in lines { ui.label(line, style: styles.missing) }

  name_markers(monitor, "Possibly stuck on one value", watch => monitor.seems_stuck(watch))
  name_markers(monitor, "Latest reading held back", watch => watch.held_at is not none)
}

fn name_markers(monitor: Monitor, trouble: Str, has_it: fn(Watch) -> Bool) {
  markers =
    List.filled_by(monitor.watches.size, at => Size(at)).filter(at => has_it(monitor.watches[at]))
  if not markers.is_empty() {
    ui.text("{trouble}: {words.names(monitor, markers)}", style: styles.missing)
  }
}

// The wild readings are in order of marker, and then of time.
fn describe_wild(monitor: Monitor, index: Size) -> Text {
  var left = index
  for watch in monitor.watches {
    if watch.wild_at.get(left) is some(at) {
      return "{watch.marker.name} on {words.date_and_time(at, monitor.now)}: the reading is wild"
    }

    left -= watch.wild_at.size
  }

  panic("the list is no longer than their count")
}

pub fn list_refused(monitor: Monitor) {
  movement = monitor.movement.feed.refused
  rain = monitor.rain.feed.refused
  ui.scroll_list("refused", refused_count(monitor), at => {
    ui.label(
      if at < movement.size {
        describe("movement.csv", movement[at])
      } else if at < movement.size + rain.size {
        describe("rain.csv", rain[at - movement.size])
      } else {
        describe_wild(monitor, at - movement.size - rain.size)
      }
    )
  })
}
