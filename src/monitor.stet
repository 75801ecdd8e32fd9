// The whole hillside. There are no ports here, so the caller brings the files and the time.
part promises

import ./forecast
import ./groups { Group, Verdict }
import ./lamp { Lamp, Warning }
import ./movement { MovementLog }
import ./outage
import ./rain { RainLog, Rainfall }
import ./site { Level, Marker, Rules, Site }
import ./smoothing
import ./speed
import ./stuck { Heard }
import ./track { Reading, Step }
import ./watch { Watch }
import ./wild { Sifted }

pub type Monitor {
  pub readonly site: Site,
  pub readonly movement: MovementLog,
  pub readonly rain: RainLog,
  pub readonly now: Moment = Moment.epoch(),
  pub readonly watches: List<Watch>,  // in the order of the site's markers
  pub readonly falls: List<Rainfall> = [],
  pub readonly groups: List<Group> = [],
  // Rows that are dated after `now` wait for their time. Otherwise one mistyped year would keep a
  // dead marker from ever going silent.
  pub readonly future_rows: Size = 0,
  next_row_due: Moment? = none,
  has_new_rows: Bool = true,
}
  claim @watches.size == @site.markers.size and every at, watch in @watches {
    identical(watch.marker, @site.markers[at])
      and identical(watch.rules, @site.rules_of(watch.marker))
  }

  claim every watch in @watches { watch.is_sound(@site.levels) }
  claim every watch in @watches { not watch.is_overdue(@now) }
  claim groups.are_groups_of(@groups, @watches, @now, @site.rules)

  // `advance` skips its work when nothing has changed, and that never leaves a marker out of date.
  claim @has_new_rows
    or every watch in @watches { follows_rows(watch, @movement, @now, @next_row_due) }

// It has been given all of its own rows up to `now`, and no others. The rest come at `due` or
// later.
spec fn follows_rows(watch: Watch, movement: MovementLog, now: Moment, due: Moment?) -> Bool {
  any rows: List<Reading> {
    any count in 0..=rows.size {
      movement.gives(watch.marker.name, rows)
        and watch.follows(rows[..count])
        and (every at in 0..count { rows[at].at <= now })
        and every at in count..rows.size { due is some(first) and now < first <= rows[at].at }
    }
  }
}

// Every row that has been read and whose time has come has been taken in.
pub spec fn Monitor.is_current(self) -> Bool { not @has_new_rows }

// The lamps that were saved under any of the marker's names.
pub fn lamps_of(marker: Marker, lamps: Map<Text, Lamp>) -> List<Lamp> {
  claim result == (marker.formerly + [marker.name]).filter_map(name => lamps.get(name))

  marker.names().filter_map(name => lamps.get(name))
}

// Its lamp combines those of all its names, and if it has just one name, is that one's unchanged.
pub spec fn starts_from(watch: Watch, lamps: Map<Text, Lamp>) -> Bool {
  watch.lamp.combines(lamps_of(watch.marker, lamps))
    and if watch.marker.formerly.is_empty() and lamps.get(watch.marker.name) is some(saved) {
      identical(watch.lamp, saved)
    }
}

// `lamps` holds what an earlier run saved, by the names that the markers had then.
pub fn Monitor.new(site: Site, lamps: Map<Text, Lamp> = Map()) -> Monitor {
  claim identical(result.site, site)
  claim every watch in result.watches { starts_from(watch, lamps) }

  Monitor {
    site,
    movement: MovementLog.new(
      site.markers.map(marker => (marker.names(), site.rules_of(marker).no_reading_mm))
    ),
    rain: RainLog.new(),
    watches: site.markers.map(
      marker => Watch.new(marker, site.rules_of(marker), Lamp.combining(lamps_of(marker, lamps)))
    ),
  }
}

// What these two take in counts from the next `advance`.
pub fn Monitor.read_movement(edit self, contents: [u8]) {
  @movement.read(contents)
  @has_new_rows = true
}

pub fn Monitor.read_rain(edit self, contents: [u8]) {
  @rain.read(contents)
  @has_new_rows = true
}

// No warning was put out, and no last level was lowered but by a newer, full speed.
pub spec fn Monitor.carries_on(self, before: Monitor) -> Bool {
  identical(@site, before.site)
    and @watches.size == before.watches.size
    and every at, watch in @watches { watch.carries_on(before.watches[at], @site.levels) }
}

// Brings everything up to this time, which is earlier than before if the clock has been set back.
pub fn Monitor.advance(edit self, now: Moment) {
  claim @now == now and @is_current()
  claim @carries_on(old self)

  is_due =
    (@next_row_due is some(due) and due <= now) or @watches.any(watch => watch.is_overdue(now))
  if @has_new_rows or now < @now or is_due {
    var future = List<Moment>()
    @falls = up_to(@rain.in_order(), now, fall => fall.at, edit future)
    for done in 0..@watches.size {
      invariant @watches.size == (old @watches).size and every at in future { now < at }
      invariant every at in done..@watches.size { identical(@watches[at], (old @watches)[at]) }
      invariant every at in 0..done {
        @watches[at].carries_on((old @watches)[at], @site.levels)
          and @watches[at].is_sound(@site.levels)
          and not @watches[at].is_overdue(now)
          and follows_rows(@watches[at], @movement, now, future.min())
      }

      assess(edit @watches[done], @movement, @falls, @site.levels, now, edit future)
    }

    (@future_rows, @next_row_due, @has_new_rows) = (future.size, future.min(), false)
  }

  @now = now
  @groups = groups.find(@watches, now, @site.rules)
}

fn assess(
  edit watch: Watch,
  movement: MovementLog,
  falls: [Rainfall],
  levels: [Level],
  now: Moment,
  edit future: List<Moment>,
) {
  proved require every at in future { now < at }

  claim (old future).is_prefix_of(future) and every at in future { now < at }
  claim watch.carries_on(old watch, levels) and not watch.is_overdue(now)
  claim watch.is_sound(levels) and follows_rows(watch, movement, now, future.min())

  future += movement.bare_resets(watch.marker.name).filter(at => at > now)
  readings = up_to(movement.readings(watch.marker.name), now, reading => reading.at, edit future)
  watch.assess(readings, falls, levels, now)
}

// Drops the rows at the end that come after `now`, and adds their times to `future`.
fn up_to<T: Owned>(
  take rows: List<T>,
  now: Moment,
  at: fn(T) -> Moment,
  edit future: List<Moment>,
) -> List<T> {
  count = rows.partition_point(row => at(row) <= now)
  future += rows[count..].map(at)
  rows.truncate(count)
  rows
}

pub fn Monitor.acknowledge(edit self, marker: Size, seen: Set<Warning>) {
  require marker < @watches.size

  // It's for one marker only, and leaves that one's last level lit.
  claim @watches.size == (old @watches).size
  claim every at in 0..@watches.size { at == marker or identical(@watches[at], (old @watches)[at]) }
  claim @watches[marker].lamp.last_level == (old @watches)[marker].lamp.last_level
  claim @watches[marker].lamp.has_put_out(seen, (old @watches)[marker].lamp)

  @watches[marker].acknowledge(seen)
  proof groups.lamps_part_nothing(@groups, old @watches, @watches, @now, @site.rules)
}

// A reset ends a run of repeats even if no reading has followed it yet.
pub fn Monitor.seems_stuck(self, watch: Watch) -> Bool {
  watch.is_stuck
    and watch.last_read_at is some(last)
    and not @movement.bare_resets(watch.marker.name).any(at => last < at <= @now)
}

pub fn Monitor.verdict(self) -> Verdict {
  claim groups.is_yes_right(result, @watches, @groups)
  claim (result is :not_accelerating) == groups.is_all_clear(@watches, @now)

  groups.verdict(@watches, @groups, @now)
}
