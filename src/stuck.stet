// Tells an instrument that has stuck, as at the end of its travel, from ground that stands still.
import ./lamp
import ./site { Level, Rules }
import ./smoothing
import ./speed { Speed }
import ./track { Reading, Step }

// The readings that count. `is_stuck` says that repeats of the last of them were left out, and
// `rows` gives the place of each among all the readings. `stuck_at` has the times of the new values
// that it stuck at, whose steps may have been cut short.
pub data Heard {
  readings: List<Reading>,
  is_stuck: Bool,
  stuck_at: List<Moment>,
  rows: ProofOnly<List<Int>>,
}

// Each reading after the one at `first`, and before `end`, repeats its value with no reset.
pub spec fn is_run(readings: [Reading], first: Int, end: Int) -> Bool {
  0 <= first < end <= readings.size and every at in first + 1..end {
    readings[at].position == readings[first].position and not readings[at].is_reset
  }
}

// Nothing is left out after the reading at `kept` and before `end`, or else only its repeats are,
// and they lasted for `silent_after`.
spec fn skips_only_repeats(readings: [Reading], kept: Int, end: Int, rules: Rules) -> Bool {
  is_run(readings, kept, end)
    and (end == kept + 1
      or readings[end - 1].at - readings[kept].at >= rules.silent_after.duration())
}

// A reading of this time was repeated for `silent_after`.
spec fn begins_long_run(readings: [Reading], at: Moment, rules: Rules) -> Bool {
  any end in 0..=readings.size {
    any first in 0..end {
      is_run(readings, first, end)
        and readings[first].at == at
        and readings[end - 1].at - at >= rules.silent_after.duration()
    }
  }
}

// It has these readings in order, from the first on, apart from long runs of repeats.
pub spec fn Heard.is_from(self, readings: [Reading], rules: Rules) -> Bool {
  @rows.size == @readings.size
    and (@rows.first() else readings.size) == 0
    and @is_stuck == (@rows.last() is some(latest) and latest < readings.size - 1)
    and (every at in @stuck_at { begins_long_run(readings, at, rules) })
    and every at, row in @rows {
      skips_only_repeats(readings, row, @rows.get(at + 1) else readings.size, rules)
        and @readings[at] == readings[row]
    }
}

fn end_of_run(readings: [Reading], first: Size) -> Size {
  require first < readings.size

  claim is_run(readings, first, result)

  var end = first + 1
  while end < readings.size
      and readings[end].position == readings[first].position
      and not readings[end].is_reset {
    end += 1
  }

  end
}

// The plain speed at the last of these readings, unless it follows a start or a reset.
fn last_plain(readings: [Reading], rules: Rules) -> Speed? {
  (read_at, window) = ((try readings.last()).at, rules.speed_window.duration())
  first = readings.find_last_where(reading => read_at - reading.at >= window) else 0
  latest = try speed.at_last(track.steps(readings[first..], rules.reset_drop_mm), window)
  if latest.read_at == read_at { latest } else { none }
}

spec fn lead_up_to(readings: [Reading], later: [Reading]) -> Bool {
  track.are_sorted(readings) and track.are_sorted(later) and every reading in readings {
    every next in later { reading.at <= next.at }
  }
}

// The speeds that levels go by. They're right from the last full one up to the time `from`, and go
// some way into the `later` readings, so that the next runs can use them if nothing more is left
// out.
fn speeds_ahead(readings: [Reading], later: [Reading], from: Moment, rules: Rules) -> List<Speed> {
  proved require lead_up_to(readings, later)

  // This is far enough back for one speed, but after a gap the last full one can be further.
  window = rules.speed_window.duration()
  needed = window + (rules.smoothing?.duration() else 0s)
  var reach = needed
  loop {
    first = readings.find_last_where(reading => from - reading.at >= reach) else 0
    nearby = readings[first..] + later.first_items(readings.size - first)
    var speeds = speed.speeds(track.steps(nearby, rules.reset_drop_mm), window)
    if rules.smoothing is some(span) {
      speeds = smoothing.all_for_levels(speeds, smoothing.means(speeds, span.duration()), rules)
    }

    if first == 0
        or speeds.any(one => not one.is_partial and nearby[0].at + needed <= one.read_at <= from) {
      return speeds
    }

    reach *= 2
  }
}

// Has `ahead` cover the run that the readings end in, from the reading before its `first`.
fn look_ahead(
  readings: [Reading],
  first: Size,
  later: [Reading],
  edit ahead: List<Speed>,
  rules: Rules,
) {
  require first < readings.size
  proved require lead_up_to(readings, later)

  if not (ahead.last() is some(furthest) and furthest.read_at >= readings[readings.size - 1].at) {
    ahead = speeds_ahead(readings, later, readings[max(first - 1, 0)].at, rules)
  }
}

// The readings end in a run that begins at `first`. Its first speed decides, so that still ground
// isn't called stuck when an old wobble leaves the window. Returns the reading that it stuck at.
// `ahead` keeps what `speeds_ahead` last gave, and has to be emptied when repeats are left out.
fn find_stuck(
  readings: [Reading],
  first: Size,
  later: [Reading],
  edit ahead: List<Speed>,
  rules: Rules,
  levels: [Level],
) -> Size? {
  require first < readings.size
  proved require lead_up_to(readings, later)

  spec limit = rules.silent_after.duration()
  claim if result is some(at) {
    first <= at < readings.size and readings[readings.size - 1].at - readings[at].at >= limit
  }

  for at in first..readings.size {
    if at > first and readings[at].at == readings[first].at { continue }

    lasted = readings[readings.size - 1].at - readings[at].at
    if lasted < rules.silent_after.duration() { return none }

    var speed = last_plain(readings[..at + 1], rules) else continue
    if rules.smoothing is not none {
      look_ahead(readings, first, later, edit ahead, rules)
      speed = ahead[ahead.partition_point(one => one.read_at < speed.read_at)]
    }

    return if levels.any(level => lamp.reaches(speed, level)) { at } else { none }
  }

  none
}

// The readings end in a long run, and the marker had a level at the reading before its `first`,
// with no recorded reset between. A step that's cut short, or a drop, takes that level away by
// itself.
fn follows_level(
  readings: [Reading],
  first: Size,
  was_stuck: Bool,
  later: [Reading],
  edit ahead: List<Speed>,
  rules: Rules,
  levels: [Level],
) -> Bool {
  require first < readings.size
  proved require lead_up_to(readings, later)

  lasted = readings[readings.size - 1].at - readings[first].at
  if lasted < rules.silent_after.duration() or first == 0 or readings[first].is_reset {
    return false
  }

  // A wire may snap once its travel has run out. That measures nothing, so its level still stands.
  if was_stuck and track.steps(readings[first - 1..first + 1], rules.reset_drop_mm).is_empty() {
    return true
  }

  look_ahead(readings, first, later, edit ahead, rules)
  before = ahead[..ahead.partition_point(one => one.read_at <= readings[first - 1].at)]
  lamp.standing_level(before, levels) is not none
}

// Leaves out repeats that begin at a level, if they last for `silent_after`. The speeds that decide
// that are found without the repeats that have been left out before them.
pub fn without_repeats(readings: [Reading], rules: Rules, levels: [Level]) -> Heard {
  proved require track.are_sorted(readings)

  claim result.is_from(readings, rules) and track.are_sorted(result.readings)

  var kept = List<Reading>(), ahead = List<Speed>(), is_stuck = false, next = 0
  var stuck_times = List<Moment>()
  spec var rows = List<Int>()
  while next < readings.size {
    // The readings before `next` have been dealt with.
    invariant 0 <= next <= readings.size
      and rows.size == kept.size
      and (rows.first() else next) == 0
    invariant is_stuck == (rows.last() is some(latest) and latest < next - 1)
    invariant every at, row in rows {
      skips_only_repeats(readings, row, rows.get(at + 1) else next, rules)
        and kept[at] == readings[row]
    }

    (first, end) = (kept.size, end_of_run(readings, next))
    kept.extend(readings[next..end])
    var stuck_at = find_stuck(kept, first, readings[end..], edit ahead, rules, levels)
    if stuck_at != first
        and follows_level(kept, first, is_stuck, readings[end..], edit ahead, rules, levels) {
      stuck_at = first
    }

    if stuck_at is some(at) {
      if at == first { stuck_times.push(kept[at].at) }
      kept.truncate(at + 1)
      ahead.clear()
    }

    spec rows = rows + range_list(next, next + kept.size - first)
    (is_stuck, next) = (stuck_at is not none, end)
  }

  Heard { readings: kept, is_stuck, stuck_at: stuck_times, rows: proof_only(rows) }
}

// The step joins two of these readings, and none after the first of them is marked as a reset.
pub spec fn has_no_mark(step: Step, readings: [Reading]) -> Bool {
  any last in 0..readings.size {
    any first in 0..last {
      track.joins(step, readings[first], readings[last])
        and every at in first + 1..last + 1 { not readings[at].is_reset }
    }
  }
}

pub proof fn skips_no_mark(heard: Heard, readings: [Reading], steps: [Step], rules: Rules) {
  require heard.is_from(readings, rules)
  require track.are_steps_of(steps, heard.readings, rules.reset_drop_mm)

  claim every step in steps { has_no_mark(step, readings) }
}
