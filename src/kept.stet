// The readings that count so far, as stuck.stet takes in one run of repeats after another, and the
// speeds around the latest run. Those can't be worked out just once for all of the readings, since
// repeats that are left out change the speeds after them.
import ./estimates { Estimates }
import ./lamp
import ./site { Level, Rules }
import ./speed { Speed }
import ./track { Reading }

pub type Kept {
  pub readonly readings: List<Reading> = [],
  // Where the latest run begins among them. It goes on to their end.
  pub readonly run_start: Size = 0,
  // The readings that are still to be taken in.
  pub readonly later: [Reading],
  // A cache of the speeds around a recent run. They go some way into the later readings, so that
  // the next runs can use them, as long as nothing more is left out.
  ahead: Estimates? = none,
}
  claim track.are_sorted(@readings) and track.are_sorted(@later) and every reading in @readings {
    every next in @later { reading.at <= next.at }
  }

pub fn Kept.new(readings: [Reading]) -> Kept {
  proved require track.are_sorted(readings)

  Kept { later: readings }
}

// Takes in so many of the later readings, as the latest run.
pub fn Kept.add_run(edit self, count: Size) {
  require count <= @later.size

  @run_start = @readings.size
  @readings.extend(@later[..count])
  @later = @later[count..]
}

pub fn Kept.leave_out_after(edit self, at: Size) {
  @readings.truncate(at + 1)
  @ahead = none
}

// The speed that levels go by at this reading of the latest run, unless it follows a start or a
// reset.
pub fn Kept.speed_at(edit self, at: Size, rules: Rules) -> Speed? {
  plain = try last_plain(@readings[..at + 1], rules)
  if rules.smoothing is none { return plain }

  @look_ahead(rules)
  speeds = @cached()
  speeds[speeds.partition_point(one => one.read_at < plain.read_at)]
}

// The last level that the speeds leave at the reading before the latest run.
pub fn Kept.level_before_run(edit self, rules: Rules, levels: [Level]) -> Level? {
  require @run_start > 0

  @look_ahead(rules)
  (speeds, until) = (@cached(), @readings[@run_start - 1].at)
  lamp.standing_level(speeds[..speeds.partition_point(one => one.read_at <= until)], levels)
}

fn Kept.cached(self) -> [Speed] {
  if @ahead is some(estimates) { estimates.for_levels() } else { [] }
}

// Has the cache cover the latest run, from the reading before it.
fn Kept.look_ahead(edit self, rules: Rules) {
  latest = @readings[@readings.size - 1].at
  if @cached().last() is some(furthest) and furthest.read_at >= latest { return }

  @ahead = @estimate_from(@readings[max(@run_start - 1, 0)].at, rules)
}

// They're right from the last full speed up to the time `from`, and reach as far ahead as back.
fn Kept.estimate_from(self, from: Moment, rules: Rules) -> Estimates {
  // This is far enough back for one speed, but after a gap the last full one can be further.
  needed = rules.speed_window.duration() + (rules.smoothing?.duration() else 0s)
  var reach = needed
  loop {
    first = @readings.find_last_where(reading => from - reading.at >= reach) else 0
    nearby = @readings[first..] + @later.first_items(@readings.size - first)
    estimates = Estimates(track.steps(nearby, rules.reset_drop_mm), rules)
    has_full = estimates.for_levels()
      .any(one => not one.is_partial and nearby[0].at + needed <= one.read_at <= from)
    if has_full or first == 0 { return estimates }

    reach *= 2
  }
}

// The plain speed at the last of these readings, unless it follows a start or a reset.
fn last_plain(readings: [Reading], rules: Rules) -> Speed? {
  (read_at, window) = ((try readings.last()).at, rules.speed_window.duration())
  first = readings.find_last_where(reading => read_at - reading.at >= window) else 0
  latest = try speed.at_last(track.steps(readings[first..], rules.reset_drop_mm), window)
  if latest.read_at == read_at { latest } else { none }
}
