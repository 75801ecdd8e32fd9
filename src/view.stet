// What the screen shows, and what each key does.
import extra/term_ui as ui
import extra/tui { Run, Style }
import ./detail
import ./monitor { Monitor }
import ./notices
import ./plots { Plot, Zoom, most_zoom }
import ./sight { InView }
import ./styles
import ./watch { Watch }
import ./words

const scroll_bar_columns = 1

// What the user is looking at.
pub data Focus {
  selected: Size = 0,
  plot: Plot = :inverse_speed,
  zoom: Zoom = 0,
  shows_unused: Bool = false,
  in_view: InView = Map(),
}

table Column | title: Str  | align: ui.Align {
  marker     | "Marker"    | :left
  level      | "Level"     | :left
  condition  | "State"     | :left
  speed      | "mm/day"    | :right
  group      | "Group"     | :right
  age        | "Age"       | :right
  dates      | "Projected" | :left
}

// Returns true if the user has just acknowledged a warning. `seen` is what was in view when they
// pressed any key that's being handled.
pub fn show(edit focus: Focus, edit monitor: Monitor, disk_problems: [Text], seen: InView) -> Bool {
  claim result or identical(monitor, old monitor)
  claim monitor.is_current() == (old monitor).is_current()
  claim Monitor.acknowledge.calls.size <= 1
  claim before Monitor.acknowledge(_, _, _) {
    last ui.is_pressed(key, _, _) returned true and key is :char('a')
  }

  claim before Monitor.acknowledge(_, marker, warnings) {
    every warning in warnings { seen.get(marker) is some(shown) and shown.has(warning) }
  }

  focus.in_view = Map()
  heading(monitor)
  lamps(monitor)
  notices.show(monitor, disk_problems)
  if focus.shows_unused {
    unused_page(edit focus, monitor)
    return false
  }

  ui.with_size((columns, rows) => {
    // The table scrolls, so that the chart always has most of the height.
    marker_table(edit focus, monitor, columns, min(monitor.watches.size + 1, max(rows / 3, 2)))
    detail.show(monitor, focus.selected, focus.plot, focus.zoom)
  })

  is_acknowledged = ui.is_pressed(:char('a'), help: "acknowledge")
  if is_acknowledged {
    monitor.acknowledge(focus.selected, seen.get(focus.selected) else Set())
  }

  if ui.is_pressed(:char('n'), help: "next !") { select_next_unacknowledged(edit focus, monitor) }
  if ui.is_pressed(:char('c'), help: "chart") { focus.plot = focus.plot.next() }
  if ui.is_pressed(:char('+'), help: "in") { focus.zoom = min(focus.zoom + 1, most_zoom) }
  if ui.is_pressed(:char('-'), help: "out") { focus.zoom = max(focus.zoom - 1, -most_zoom) }
  if notices.unused_count(monitor) > 0 and ui.is_pressed(:char('u'), help: "unused") {
    focus.shows_unused = true
  }

  footer()
  is_acknowledged
}

fn footer() {
  if ui.is_pressed(:char('q'), help: "quit") { ui.quit() }
  ui.key_help()
}

// This takes the table's place and isn't a dialog, so that it never covers the verdict or the
// lamps.
fn unused_page(edit focus: Focus, monitor: Monitor) {
  ui.panel("Rows that weren't used", () => notices.list_unused(monitor))
  if ui.is_pressed(:char('u'), help: "back") or ui.is_pressed(:escape) {
    focus.shows_unused = false
  }

  footer()
}

fn heading(monitor: Monitor) {
  ui.row(gap: 1, () => {
    ui.label("{monitor.site.name}: is it accelerating?", width: :fill)
    ui.label("{words.date_and_time(monitor.now, monitor.now)} UTC", style: styles.muted)
  })

  verdict = monitor.verdict()
  for line in words.verdict(monitor, verdict) { ui.text(line, style: styles.of_verdict(verdict)) }
}

// Counts the markers at each level, so that nothing is missed when the table has scrolled.
fn lamps(monitor: Monitor) {
  lit = monitor.watches.filter_map(watch => watch.lamp.level())
  var levels = monitor.site.levels, runs = List<Run>()
  for level in lit { levels.push_unique(level) }  // It may have left site.json since it was lit.
  for level in levels {
    count = lit.count(other => other == level)
    style = if count == 0 { styles.muted } else { styles.of_level(level, monitor.site, true) }
    runs += [Run { text: " {level.name} {count} ", style }, Run { text: " " }]
  }

  waiting = monitor.watches.count(is_unacknowledged)
  if waiting > 0 {
    runs.push(Run { text: " ! {waiting} to acknowledge ", style: styles.rising })
  }

  silent = monitor.watches.count(watch => watch.condition(monitor.now) is :silent)
  if silent > 0 {
    runs.push(Run { text: " {silent} silent", style: styles.missing })
  }

  ui.styled_text(runs)
}

fn is_unacknowledged(watch: Watch) -> Bool { not watch.lamp.unacknowledged.is_empty() }

fn select_next_unacknowledged(edit focus: Focus, monitor: Monitor) {
  count = monitor.watches.size
  for ahead in 1..=count {
    at = (focus.selected + ahead) % count
    if is_unacknowledged(monitor.watches[at]) {
      focus.selected = at
      return
    }
  }
}

fn width_of(column: Column, cells: [List<Run>]) -> Size {
  widest = cells.map(row => tui.display_width(row[Int(column)].text)).max() else 0
  max(widest, column.title.size)
}

// The rows keep the order of site.json, so a new reading can't move another marker under the
// cursor.
fn marker_table(edit focus: Focus, monitor: Monitor, table_width: Size, height: Size) {
  count = monitor.watches.size
  var cells = List.filled_by(count, at => Column.all.map(column => cell(monitor, at, column)))

  // The names get what the rest leave, with a gap before each of those and a scroll bar after.
  rest = Column.all[1..].sum(column => 1 + width_of(column, cells)) + scroll_bar_columns
  room = max(table_width - rest, Column.marker.title.size)
  for edit row in cells { row[0].text = words.shortened(row[0].text, room) }

  columns = Column.all.map(column => {
    width: ui.Length = if column is :dates { :fill } else { :fixed(width_of(column, cells)) }
    ui.TableColumn { title: column.title, width, align: column.align }
  })

  focus.selected = ui.table_list(
    "markers",
    columns,
    count,
    focus.selected,
    height: :fixed(height),
    (row, column) => {
      ui.label(
        cells[row][column].text,
        style: cells[row][column].style,
        align: columns[column].align,
      )
    },
  )

  (first, end) = ui.visible_items("markers")
  for at in first..end { focus.in_view[at] = monitor.watches[at].lamp.unacknowledged }
}

fn cell(monitor: Monitor, at: Size, column: Column) -> Run {
  watch = monitor.watches[at]
  condition = watch.condition(monitor.now)
  style = if condition is :measured(_) { Style {} } else { styles.muted }
  match column {
    :marker => Run { text: watch.marker.name }
    :level => level_cell(monitor, watch)
    :condition => Run { text: words.condition(condition), style: styles.of_condition(condition) }
    :speed => Run {
      text: words.speed_or_bound(watch.latest_speed else return Run { text: "" }),
      style,
    }
    :group => {
      group = monitor.groups.find_where(members => members.has(at))
      Run { text: group.map(index => "{index + 1}") else "" }
    }
    :age => Run {
      text: watch.last_read_at.map(read_at => words.age(monitor.now - read_at)) else "never",
    }
    :dates => Run {
      text: watch.dates().map(range => words.days_of(range, monitor.now)) else "",
      style,
    }
  }
}

fn level_cell(monitor: Monitor, watch: Watch) -> Run {
  match watch.signal(monitor.now) {
    :lit(level) => Run {
      text: "{if is_unacknowledged(watch) { "! " } else { "" }}{level.name}",
      style: styles.of_level(level, monitor.site, is_unacknowledged(watch)),
    }
    :calm => Run { text: "calm", style: styles.calm }
    :unlit => Run { text: "-" }
  }
}
