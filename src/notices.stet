// Tells the user about anything that keeps the picture from being complete.
import extra/term_ui as ui
import ./feed { Feed, Refused }
import ./monitor { Monitor }
import ./styles
import ./watch { Watch }
import ./words

fn feeds(monitor: Monitor, visit: fn(Str, Feed)) {
  visit("movement.csv", monitor.movement.feed)
  visit("rain.csv", monitor.rain.feed)
}

fn wild_count(monitor: Monitor) -> Size { monitor.watches.sum(watch => watch.wild_at.size) }

pub fn refused_count(monitor: Monitor) -> Size {
  monitor.movement.feed.refused.size
    + monitor.movement.superseded.size
    + monitor.rain.feed.refused.size
    + wild_count(monitor)
}

fn describe(file: Str, refused: Refused) -> Text {
  "{file} line {refused.line_number}: {refused.reason.message}"
}

fn summarize(file: Str, rows: [Refused]) -> Text? {
  "{rows.size} not used. {describe(file, try rows.last())}"
}

// One line for each kind of trouble, starting with what the caller met on the disk.
pub fn show(monitor: Monitor, disk_problems: [Text]) {
  var lines = copy disk_problems
  feeds(monitor, (file, feed) => {
    if summarize(file, feed.refused) is some(line) { lines.push(line) }
    if feed.has_unfinished_line {
      lines.push("The last line of {file} is waiting for its line break")
    }
  })

  // These have their own line, or an old logger that's still running would hide other trouble.
  if summarize("movement.csv", monitor.movement.superseded) is some(line) { lines.push(line) }
  if monitor.future_rows > 0 {
    lines.push(
      "{monitor.future_rows.with_noun("row is", "rows are")} dated in the future, and not used yet"
    )
  }

  wild = wild_count(monitor)
  if wild > 0 {
    lines.push("{wild.with_noun("reading is", "readings are")} wild, and not used")
  }

  for line in lines { ui.label(line, style: styles.missing) }

  name_markers(monitor, "Possibly stuck on one value", watch => monitor.seems_stuck(watch))
  name_markers(monitor, "Latest reading held back", watch => watch.held_at is not none)
}

fn name_markers(monitor: Monitor, trouble: Str, has_it: fn(Watch) -> Bool) {
  markers =
    List.filled_by(monitor.watches.size, at => Size(at)).filter(at => has_it(monitor.watches[at]))
  if not markers.is_empty() {
    ui.text("{trouble}: {words.names(monitor, markers)}", style: styles.missing)
  }
}

// The wild readings are in order of marker, and then of time.
fn describe_wild(monitor: Monitor, index: Size) -> Text {
  var left = index
  for watch in monitor.watches {
    if watch.wild_at.get(left) is some(at) {
      return "{watch.marker.name} on {words.date_and_time(at, monitor.now)}: the reading is wild"
    }

    left -= watch.wild_at.size
  }

  panic("the list is no longer than their count")
}

fn describe_unused(monitor: Monitor, index: Size) -> Text {
  var left = index
  for (file, rows) in [
    ("movement.csv", monitor.movement.feed.refused[..]),
    ("movement.csv", monitor.movement.superseded[..]),
    ("rain.csv", monitor.rain.feed.refused[..]),
  ] {
    if rows.get(left) is some(row) { return describe(file, row) }
    left -= rows.size
  }

  describe_wild(monitor, left)
}

pub fn list_refused(monitor: Monitor) {
  ui.scroll_list("refused", refused_count(monitor), at => ui.label(describe_unused(monitor, at)))
}
