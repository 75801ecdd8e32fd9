// Tells an instrument that has stuck, as at the end of its travel, from ground that stands still.
import ./kept { Kept }
import ./lamp
import ./site { Level, Rules }
import ./smoothing
import ./speed { Speed }
import ./track { Reading, Step }

// The readings that count. `is_stuck` says that repeats of the last of them were left out, and
// `rows` gives the place of each among all the readings. `stuck_at` has the times of the new values
// that it stuck at, whose steps may have been cut short.
pub data Heard {
  readings: List<Reading>,
  is_stuck: Bool,
  stuck_at: List<Moment>,
  rows: ProofOnly<List<Int>>,
}

// Each reading after the one at `first`, and before `end`, repeats its value with no reset.
pub spec fn is_run(readings: [Reading], first: Int, end: Int) -> Bool {
  0 <= first < end <= readings.size and every at in first + 1..end {
    readings[at].position == readings[first].position and not readings[at].is_reset
  }
}

// Nothing is left out after the reading at `kept` and before `end`, or else only its repeats are,
// and they lasted for `silent_after`.
spec fn skips_only_repeats(readings: [Reading], kept: Int, end: Int, rules: Rules) -> Bool {
  is_run(readings, kept, end)
    and (end == kept + 1
      or readings[end - 1].at - readings[kept].at >= rules.silent_after.duration())
}

// A reading of this time was repeated for `silent_after`.
spec fn begins_long_run(readings: [Reading], at: Moment, rules: Rules) -> Bool {
  any end in 0..=readings.size {
    any first in 0..end {
      is_run(readings, first, end)
        and readings[first].at == at
        and readings[end - 1].at - at >= rules.silent_after.duration()
    }
  }
}

// It has these readings in order, from the first on, apart from long runs of repeats.
pub spec fn Heard.is_from(self, readings: [Reading], rules: Rules) -> Bool {
  @rows.size == @readings.size
    and (@rows.first() else readings.size) == 0
    and @is_stuck == (@rows.last() is some(latest) and latest < readings.size - 1)
    and (every at in @stuck_at { begins_long_run(readings, at, rules) })
    and every at, row in @rows {
      skips_only_repeats(readings, row, @rows.get(at + 1) else readings.size, rules)
        and @readings[at] == readings[row]
    }
}

fn end_of_run(readings: [Reading], first: Size) -> Size {
  require first < readings.size

  claim is_run(readings, first, result)

  var end = first + 1
  while end < readings.size
      and readings[end].position == readings[first].position
      and not readings[end].is_reset {
    end += 1
  }

  end
}

// An instrument is stuck if its repeats last for `silent_after`, and begin at a level. If that's so
// of the latest run, returns the place of the reading that it stuck at. `was_stuck` says that the
// run before was stuck.
fn find_stuck(edit kept: Kept, was_stuck: Bool, rules: Rules, levels: [Level]) -> Size? {
  require kept.run_start < kept.readings.size

  spec limit = rules.silent_after.duration()
  claim if result is some(at) {
    kept.run_start <= at < kept.readings.size
      and kept.readings[kept.readings.size - 1].at - kept.readings[at].at >= limit
  }

  (first, latest) = (kept.run_start, kept.readings[kept.readings.size - 1].at)
  long_repeated = kept.readings[first..].partition_point(
    reading => latest - reading.at >= rules.silent_after.duration()
  )
  if long_repeated == 0 { return none }

  at_level = first_speed_at_level(edit kept, first + long_repeated, rules, levels)
  if at_level == first or had_level_before(edit kept, was_stuck, rules, levels) {
    first
  } else {
    at_level
  }
}

// Returns the place of the run's first speed, if that comes before `end` and is at a level. No
// later one counts, so that still ground isn't called stuck when an old wobble leaves the window.
fn first_speed_at_level(edit kept: Kept, end: Size, rules: Rules, levels: [Level]) -> Size? {
  first = kept.run_start
  for at in first..end {
    if at > first and kept.readings[at].at == kept.readings[first].at { continue }

    speed = kept.speed_at(at, rules) else continue
    return if levels.any(level => lamp.reaches(speed, level)) { at } else { none }
  }

  none
}

// The marker had a level at the reading before the run, with no recorded reset between. A step
// that's cut short, or a drop, takes that level away from the run's own first speed.
fn had_level_before(edit kept: Kept, was_stuck: Bool, rules: Rules, levels: [Level]) -> Bool {
  first = kept.run_start
  if first == 0 or kept.readings[first].is_reset { return false }

  // A wire may snap once its travel has run out. That measures nothing, so its level still stands.
  if was_stuck
      and track.steps(kept.readings[first - 1..first + 1], rules.reset_drop_mm).is_empty() {
    return true
  }

  kept.level_before_run(rules, levels) is not none
}

// Leaves out the repeats of an instrument that's stuck. Each run is judged without the repeats that
// have been left out before it.
pub fn without_repeats(readings: [Reading], rules: Rules, levels: [Level]) -> Heard {
  proved require track.are_sorted(readings)

  claim result.is_from(readings, rules) and track.are_sorted(result.readings)

  var kept = Kept(readings), stuck_at = List<Moment>(), is_stuck = false, next = 0
  spec var rows = List<Int>()
  while next < readings.size {
    // The readings before `next` have been dealt with.
    invariant 0 <= next <= readings.size
      and kept.later == readings[next..]
      and rows.size == kept.readings.size
      and (rows.first() else next) == 0
    invariant is_stuck == (rows.last() is some(latest) and latest < next - 1)
    invariant every at, row in rows {
      skips_only_repeats(readings, row, rows.get(at + 1) else next, rules)
        and kept.readings[at] == readings[row]
    }

    end = end_of_run(readings, next)
    kept.add_run(end - next)
    found = find_stuck(edit kept, is_stuck, rules, levels)
    if found is some(at) {
      if at == kept.run_start { stuck_at.push(kept.readings[at].at) }
      kept.leave_out_after(at)
    }

    spec rows = rows + range_list(next, next + kept.readings.size - kept.run_start)
    (is_stuck, next) = (found is not none, end)
  }

  Heard { readings: kept.readings, is_stuck, stuck_at, rows: proof_only(rows) }
}

// The step joins two of these readings, and none after the first of them is marked as a reset.
pub spec fn has_no_mark(step: Step, readings: [Reading]) -> Bool {
  any last in 0..readings.size {
    any first in 0..last {
      track.joins(step, readings[first], readings[last])
        and every at in first + 1..last + 1 { not readings[at].is_reset }
    }
  }
}

pub proof fn skips_no_mark(heard: Heard, readings: [Reading], steps: [Step], rules: Rules) {
  require heard.is_from(readings, rules)
  require track.are_steps_of(steps, heard.readings, rules.reset_drop_mm)

  claim every step in steps { has_no_mark(step, readings) }
}
