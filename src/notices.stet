// Tells the user about anything that keeps the picture from being complete.
import extra/term_ui as ui
import ./feed { Feed, Refused }
import ./groups
import ./monitor { Monitor }
import ./styles
import ./watch { Watch }
import ./words

// Some lines of a file that aren't used.
data Source { file: Str, rows: [Refused], has_unfinished_line: Bool = false }

fn Source.of(file: Str, feed: Feed) -> Source {
  Source { file, rows: feed.refused, has_unfinished_line: feed.has_unfinished_line }
}

// These and the wild readings are all that's unused. They're in the order of their notices.
fn sources(monitor: Monitor) -> List<Source> {
  [
    Source.of("movement.csv", monitor.movement.feed),
    Source.of("rain.csv", monitor.rain.feed),
    // These have their own notice, or an old logger that's still running would hide other trouble.
    Source { file: "movement.csv", rows: monitor.movement.superseded },
  ]
}

fn Source.describe(self, row: Refused) -> Text {
  "{@file} line {row.line_number}: {row.reason.message}"
}

fn wild_count(monitor: Monitor) -> Size { monitor.watches.sum(watch => watch.wild_at.size) }

pub fn unused_count(monitor: Monitor) -> Size {
  sources(monitor).sum(source => source.rows.size) + wild_count(monitor)
}

// One line for each kind of trouble, starting with what the caller met on the disk.
pub fn show(monitor: Monitor, disk_problems: [Text]) {
  var lines = copy disk_problems
  for source in sources(monitor) {
    if source.rows.last() is some(latest) {
      lines.push("{source.rows.size} not used. {source.describe(latest)}")
    }

    if source.has_unfinished_line {
      lines.push("The last line of {source.file} is waiting for its line break")
    }
  }

  if monitor.future_rows > 0 {
    lines.push(
      "{monitor.future_rows.with_noun("row is", "rows are")} dated in the future, and not used yet"
    )
  }

  wild = wild_count(monitor)
  if wild > 0 {
    lines.push("{wild.with_noun("reading is", "readings are")} wild, and not used")
  }

  for line in lines { ui.label(line, style: styles.missing) }

  name_markers(monitor, "Possibly stuck on one value", watch => monitor.seems_stuck(watch))
  name_markers(monitor, "Latest reading held back", watch => watch.held_at is not none)
}

fn name_markers(monitor: Monitor, trouble: Str, has_it: fn(Watch) -> Bool) {
  markers = groups.indexes_where(monitor.watches, has_it)
  if not markers.is_empty() {
    ui.text("{trouble}: {words.names(monitor, markers)}", style: styles.missing)
  }
}

// The wild readings are in order of marker, and then of time.
fn describe_wild(monitor: Monitor, index: Size) -> Text {
  var left = index
  for watch in monitor.watches {
    if watch.wild_at.get(left) is some(at) {
      return "{watch.marker.name} on {words.date_and_time(at, monitor.now)}: the reading is wild"
    }

    left -= watch.wild_at.size
  }

  panic("the list is no longer than their count")
}

// The list goes file by file, and ends with the wild readings.
fn describe_unused(monitor: Monitor, index: Size) -> Text {
  var left = index
  for source in sources(monitor).sorted_by(one => one.file) {
    if source.rows.get(left) is some(row) { return source.describe(row) }
    left -= source.rows.size
  }

  describe_wild(monitor, left)
}

pub fn list_unused(monitor: Monitor) {
  ui.scroll_list("unused", unused_count(monitor), at => ui.label(describe_unused(monitor, at)))
}
