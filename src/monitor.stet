// The whole hillside. There are no ports here, so the caller brings the files and the time.
import ./groups { Group, Verdict }
import ./lamp { Lamp }
import ./movement { MovementLog }
import ./rain { RainLog, Rainfall }
import ./site { Site }
import ./watch { Watch }

pub type Monitor {
  pub readonly site: Site,
  pub readonly movement: MovementLog,
  pub readonly rain: RainLog,
  pub readonly now: Moment = Moment.epoch(),
  pub readonly watches: List<Watch>,  // in the order of the site's markers
  pub readonly falls: List<Rainfall> = [],
  pub readonly groups: List<Group> = [],
  // Rows that are dated after `now` wait for their time. Otherwise one mistyped year would keep a
  // dead marker from ever going silent.
  pub readonly future_rows: Size = 0,
  next_row_due: Moment? = none,
  has_new_rows: Bool = true,
}
  claim groups.are_separate(@groups, @watches.size)

// `lamps` holds what an earlier run saved, by marker.
pub fn Monitor.new(site: Site, lamps: Map<Text, Lamp> = Map()) -> Monitor {
  Monitor {
    site,
    movement: MovementLog.new(site.markers.map(marker => marker.name)),
    rain: RainLog.new(),
    watches: site.markers.map(marker => Watch.new(marker, lamps.get(marker.name) else Lamp.new())),
  }
}

// What these two take in counts from the next `advance`.
pub fn Monitor.read_movement(edit self, contents: [u8]) {
  @movement.read(contents)
  @has_new_rows = true
}

pub fn Monitor.read_rain(edit self, contents: [u8]) {
  @rain.read(contents)
  @has_new_rows = true
}

// Every warning that was waiting to be acknowledged still is.
spec fn keeps_warnings(before: [Watch], after: [Watch]) -> Bool {
  after.size == before.size and every at in 0..before.size {
    every warning in before[at].lamp.unacknowledged { after[at].lamp.unacknowledged.has(warning) }
  }
}

// Brings everything up to this time, which is earlier than before if the clock has been set back.
pub fn Monitor.advance(edit self, now: Moment) {
  claim keeps_warnings(old @watches, @watches)

  is_outdated = @has_new_rows or now < @now or (@next_row_due is some(due) and due <= now)
  @now = now
  if is_outdated { @assess() }
  @groups = groups.find(@watches, now, @site.rules)
}

fn Monitor.assess(edit self) {
  claim keeps_warnings(old @watches, @watches)

  var future = List<Moment>()
  @falls = up_to(@rain.in_order(), @now, fall => fall.at, edit future)
  for edit watch in @watches {
    readings =
      up_to(@movement.readings(watch.marker.name), @now, reading => reading.at, edit future)
    watch.assess(readings, @falls, @site)
  }

  (@future_rows, @next_row_due, @has_new_rows) = (future.size, future.min(), false)
}

// Drops the rows at the end that come after `now`, and adds their times to `future`.
fn up_to<T: Owned>(
  take rows: List<T>,
  now: Moment,
  at: fn(T) -> Moment,
  edit future: List<Moment>,
) -> List<T> {
  count = rows.partition_point(row => at(row) <= now)
  for row in rows[count..] { future.push(at(row)) }
  rows.truncate(count)
  rows
}

pub fn Monitor.acknowledge(edit self, marker: Size) {
  require marker < @watches.size

  // It's for one marker only, and leaves that one's last level lit.
  claim @watches.size == (old @watches).size
  claim every at in 0..@watches.size { at == marker or identical(@watches[at], (old @watches)[at]) }
  claim @watches[marker].lamp.last_level == (old @watches)[marker].lamp.last_level

  @watches[marker].acknowledge()
}

pub fn Monitor.verdict(self) -> Verdict { groups.verdict(@watches, @groups, @now, @site.rules) }
