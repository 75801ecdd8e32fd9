// Runs the monitor on rows that a test gives it, with no files.
import json
import ./helpers { mixed_site, movement_csv, test_site }
import ./lamp { Lamp }
import ./monitor { Monitor }
import ./site { Kind, Site }
import ./track { Reading }
import ./watch { Watch }

// `contents` is that of movement.csv.
pub fn monitor_of(contents: Str, now: Moment, site: Site = test_site()) -> Monitor {
  var monitor = Monitor.new(site)
  monitor.read_movement(contents)
  monitor.advance(now)
  monitor
}

// A is of this kind, and the last of its readings has just come.
pub fn monitor_of_kind(kind: Kind, readings: [Reading]) -> Monitor {
  contents = movement_csv([("A", copy readings)])
  monitor_of(contents, readings[readings.size - 1].at, mixed_site(kind))
}

pub fn watch_of_kind(kind: Kind, readings: [Reading]) -> Watch {
  monitor_of_kind(kind, readings).watches[0]
}

pub fn acknowledge_all(edit monitor: Monitor, marker: Size) {
  monitor.acknowledge(marker, monitor.watches[marker].lamp.unacknowledged)
}

// Starts again with nothing but the lamps, as they'd be saved.
pub fn restarted(monitor: Monitor) -> Monitor {
  lamps = Map.of(monitor.watches, watch => (watch.marker.name, watch.lamp))
  Monitor.new(monitor.site, json.decode<Map<Text, Lamp>>(json.encode(lamps)))
}
