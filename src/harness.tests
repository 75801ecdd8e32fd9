// Runs the monitor and the view on rows that a test gives them, with no files and no terminal.
import json
import extra/term_ui as ui
import ./helpers { alike_csv, mixed_site, movement_csv, pair_site, test_site }
import ./lamp { Lamp }
import ./monitor { Monitor }
import ./site { Kind, Site }
import ./track { Reading }
import ./view { Focus }
import ./watch { Watch }

pub const down = "\x1b[B"

// `contents` is that of movement.csv.
pub fn monitor_of(contents: Str, now: Moment, site: Site = test_site()) -> Monitor {
  var monitor = Monitor.new(site)
  monitor.read_movement(contents)
  monitor.advance(now)
  monitor
}

// A is of this kind, and the last of its readings has just come.
pub fn monitor_of_kind(kind: Kind, readings: [Reading]) -> Monitor {
  contents = movement_csv([("A", copy readings)])
  monitor_of(contents, readings[readings.size - 1].at, mixed_site(kind))
}

pub fn watch_of_kind(kind: Kind, readings: [Reading]) -> Watch {
  monitor_of_kind(kind, readings).watches[0]
}

pub fn acknowledge_all(edit monitor: Monitor, marker: Size) {
  monitor.acknowledge(marker, monitor.watches[marker].lamp.unacknowledged)
}

// Starts again with nothing but the lamps, as they'd be saved.
pub fn restarted(monitor: Monitor) -> Monitor {
  lamps = Map.of(monitor.watches, watch => (watch.marker.name, watch.lamp))
  Monitor.new(monitor.site, json.decode<Map<Text, Lamp>>(json.encode(lamps)))
}

pub data Screen { session: ui.Session, focus: Focus, monitor: Monitor }

pub fn Screen.new(contents: Str, now: Moment, site: Site = test_site()) -> Screen {
  Screen {
    session: ui.Session.new((80, 24)),
    focus: Focus {},
    monitor: monitor_of(contents, now, site),
  }
}

// Every marker has these readings, and the latest is a minute old.
pub fn screen_of(readings: [Reading], site: Site = pair_site()) -> Screen {
  Screen(alike_csv(readings, site), readings[readings.size - 1].at + 1m, site)
}

// The file is replaced by one that's as `screen_of` has it.
pub fn Screen.receive(edit self, readings: [Reading]) {
  @monitor.read_movement(alike_csv(readings, @monitor.site))
  @monitor.advance(readings[readings.size - 1].at + 1m)
}

pub fn Screen.receive_rain(edit self, at: Moment, mm: Int) {
  @monitor.read_rain("time,mm\n{at},{mm}\n")
  @monitor.advance(@monitor.now)
}

// The user looks at the screen, and then types these keys together.
pub fn Screen.after(edit self, keys: Str) -> Text {
  if not keys.is_empty() { _ = @after("") }

  seen = @focus.in_view
  @session.send_keys(keys)
  frame = @session.render((edit provider) => with ui.View = edit provider {
    _ = view.show(edit @focus, edit @monitor, [], seen)
  })

  frame.text()
}

fn single_spaced(text: Str) -> Text { text.words().list().join(" ") }

// All that's on the screen, as one line with no borders.
pub fn Screen.prose(edit self) -> Text { single_spaced(@after("").replace("│", " ")) }

// What's said above the lamps, as one line.
pub fn Screen.headline(edit self) -> Text { single_spaced(@after("").cut_text(" Watch ").0) }

// A marker's row in the table, with single spaces.
pub fn row(text: Str, marker: Str) -> Text {
  line = text.lines().first_where(line => line.words().first() == marker) else panic("no such row")
  single_spaced(line)
}

// The answer and both markers' rows begin like this.
pub fn Screen.expect_pair(edit self, answer: Str, cells: Str) {
  text = @after("")
  expect text.lines()[1].starts_with(answer)
  for marker in @monitor.site.markers {
    expect row(text, marker.name).starts_with("{marker.name} {cells}")
  }
}
