// What the team can rely on, in terms of the rows that were read. Each of these holds of any
// Monitor, and `at` is any of its markers. The numbers are those of the rules in NOTES.md.
part of monitor

spec fn Monitor.rows(self, at: Int) -> [Reading] {
  if @watches.get(at) is some(watch) { @movement.rows(watch.marker.name) } else { [] }
}

spec fn Monitor.has_reset(self, at: Int, from: Moment, to: Moment) -> Bool {
  @watches.get(at) is some(watch) and @movement.has_reset(watch.marker.name, from, to)
}

// Rule 1. A marker has no date unless the full speeds of its own steps, smoothed if its rules say
// so, have risen for long enough. Unless it's accelerating, so have its plain ones.
pub proof fn dates_are_earned(monitor: Monitor, at: Size, rules: Rules) {
  require at < monitor.watches.size, identical(rules, monitor.watches[at].rules)
  require monitor.watches[at].dates() is not none

  spec watch = monitor.watches[at]
  spec full = watch.plain_speeds.filter(measured => not measured.is_partial)
  claim speed.are_speeds_of(watch.plain_speeds, watch.steps, rules.speed_window.duration())
  claim if rules.smoothing is some(span) {
    smoothing.are_means_of(watch.means, watch.plain_speeds, span.duration())
      and watch.speeds == watch.means.filter_map(mean => mean)
  } else {
    watch.speeds == full
  }

  claim forecast.has_risen(forecast.counted(watch.speeds, rules.spacing()), rules.rising_readings)
  claim watch.trend?.behavior is some(:accelerating)
    or forecast.has_risen(forecast.counted(full, rules.spacing()), rules.rising_readings)
}

// Rule 2. All movement is the difference of two of the marker's own rows with no reset between.
pub proof fn no_step_spans_a_reset(monitor: Monitor, at: Size, step: Step) {
  require monitor.is_current(), at < monitor.watches.size, monitor.watches[at].steps.has(step)

  claim not monitor.has_reset(at, step.from, step.to) and step.to <= monitor.now
  claim any first in monitor.rows(at) {
    any second in monitor.rows(at) { track.joins(step, first, second) }
  }

  spec name = monitor.watches[at].marker.name
  prove every rows: List<Reading> {
    every last in 0..rows.size {
      every first in 0..last {
        if monitor.movement.gives(name, rows)
            and track.joins(step, rows[first], rows[last])
            and (every between in first + 1..last + 1 { not rows[between].is_reset }) {
          not monitor.has_reset(at, step.from, step.to)
        }
      }
    }
  } by {
    movement.no_mark_is_no_reset(monitor.movement, name, rows, first, last)
  }

  // The sorted readings that the step joins are among the file's rows.
  prove any rows: List<Reading> {
    monitor.movement.gives(name, rows) and stuck.has_no_mark(step, rows)
  }
}

// The marker's value changes only where it's reset.
spec fn Monitor.stands_still(self, at: Int) -> Bool {
  every first in @rows(at) {
    every second in @rows(at) {
      first.at >= second.at
        or first.position == second.position
        or @has_reset(at, first.at, second.at)
    }
  }
}

// Ground that stands still has no speed and lights no warning, however its instrument is reset.
pub proof fn resets_light_nothing(before: Monitor, after: Monitor, at: Size) {
  require after.is_current(), after.carries_on(before), at < after.watches.size
  require after.stands_still(at)

  spec watch = after.watches[at]
  claim every measured in watch.plain_speeds { measured.mm_per_day == 0 }
  claim every warning in watch.lamp.unacknowledged {
    before.watches[at].lamp.unacknowledged.has(warning)
  }

  prove every step in watch.steps { step.distance == 0 } by {
    no_step_spans_a_reset(after, at, step)
  }

  speed.no_distance_is_no_speed(
    watch.plain_speeds,
    watch.steps,
    watch.rules.speed_window.duration(),
  )

  if watch.rules.smoothing is some(span) {
    smoothing.no_speed_reaches_nothing(
      watch.lamp_speeds,
      watch.plain_speeds,
      watch.means,
      span.duration(),
      watch.rules,
    )
  }
}

// Rule 3. Once a speed has reached a level, that or a higher one is shown until there's a full
// speed after it, whatever has been acknowledged, and whatever the time is.
pub proof fn levels_stay_lit(monitor: Monitor, at: Size, level: Level, now: Moment) {
  require at < monitor.watches.size, monitor.site.levels.has(level)
  require lamp.stands_at(monitor.watches[at].lamp_speeds, level)

  claim monitor.watches[at].signal(now) is :lit(shown) and shown.mm_per_day >= level.mm_per_day
}

// A marker with no row since its lamp's latest speed keeps its level, whatever else the file holds.
pub proof fn silence_lowers_nothing(before: Monitor, after: Monitor, at: Size, last: Moment) {
  require after.is_current(), after.carries_on(before), at < after.watches.size
  require before.watches[at].lamp.last_read_at == last
  require every row in after.rows(at) { row.at <= last or row.at > after.now }

  claim lamp.severity(after.watches[at].lamp.last_level)
    >= lamp.severity(before.watches[at].lamp.last_level)

  prove every step in after.watches[at].steps { step.to <= last } by {
    no_step_spans_a_reset(after, at, step)
  }
}

// Neither "calm" nor "NO" is said without a recent row of the marker's. One from the future won't
// do.
pub proof fn silence_is_never_calm(monitor: Monitor, at: Size) {
  require monitor.is_current(), at < monitor.watches.size
  require monitor.watches[at].signal(monitor.now) is :calm or monitor.verdict() is :not_accelerating

  claim any row in monitor.rows(at) {
    0s <= monitor.now - row.at <= monitor.watches[at].rules.silent_after.duration()
  }

  spec watch = monitor.watches[at]
  prove watch.held_at is none and watch.has_recent_speed(monitor.now)
  no_step_spans_a_reset(monitor, at, watch.steps[watch.steps.size - 1])
}

// Rule 6. Every marker in a group moves together with a neighbor that's in it too.
pub proof fn nobody_is_grouped_alone(monitor: Monitor, group: Group, at: Size) {
  require monitor.groups.has(group), group.has(at)

  claim any other in group {
    groups.are_linked(
      monitor.watches,
      max(at, other),
      min(at, other),
      monitor.now,
      monitor.site.rules,
    )
  }

  groups.has_link(monitor.groups, monitor.watches, monitor.now, monitor.site.rules, group, at)
}

// Rule 9. Neither "calm" nor "NO" is said on less than `sustained_after` of a marker's full speeds.
pub proof fn calm_takes_time(monitor: Monitor, at: Size) {
  require at < monitor.watches.size
  require monitor.watches[at].signal(monitor.now) is :calm or monitor.verdict() is :not_accelerating

  spec watch = monitor.watches[at]
  spec full = watch.plain_speeds.filter(measured => not measured.is_partial)
  claim full.first() is some(first)
    and full.last() is some(latest)
    and latest.read_at - first.read_at >= watch.rules.sustained_after.duration()
  claim watch.speeds.first() is some(first)
    and watch.speeds.last() is some(latest)
    and latest.read_at - first.read_at >= watch.rules.sustained_after.duration()

  if watch.rules.smoothing is some(span) {
    smoothing.means_span_no_more(watch.means, watch.plain_speeds, span.duration())
  }
}

// Rule 9, after an outage. If a marker had no row from one that's `before` until it was `back`, and
// that's a long time, all of those speeds were read since.
pub proof fn outages_are_waited_out(monitor: Monitor, at: Size, before: Reading, back: Moment) {
  require monitor.is_current(), at < monitor.watches.size
  require monitor.watches[at].signal(monitor.now) is :calm or monitor.verdict() is :not_accelerating
  require monitor.rows(at).has(before), back <= monitor.now
  require every row in monitor.rows(at) { row.at <= before.at or back <= row.at }
  require back - before.at > monitor.watches[at].rules.silent_after.duration()
  require back - before.at > monitor.watches[at].rules.sustained_after.duration() / 2

  spec watch = monitor.watches[at]
  claim watch.speeds.last() is some(latest) and any first in watch.speeds {
    back <= first.read_at
      and latest.read_at - first.read_at >= watch.rules.sustained_after.duration()
  }

  prove watch.held_at is none and watch.is_reporting(monitor.now)
  prove every rows: List<Reading> {
    every count in 0..=rows.size {
      if monitor.movement.gives(watch.marker.name, rows) and watch.follows(rows[..count]) {
        watch.back_at is some(resumed) and resumed >= back
      }
    }
  } by {
    prove count > 0 and rows[0].at <= before.at
    gap_is_outage(watch, rows[..count], before.at, back)
  }

  prove watch.back_at is some(resumed) and resumed >= back
}

// A long gap in a marker's rows is an outage, whichever of them are left out.
proof fn gap_is_outage(watch: Watch, readings: [Reading], from: Moment, to: Moment) {
  require watch.follows(readings), outage.is_outage(from, to, watch.rules)
  require every reading in readings { reading.at <= from or to <= reading.at }
  require readings.first() is some(first) and first.at <= from
  require watch.last_read_at is some(last) and last > from

  claim watch.back_at is some(back) and back >= to

  prove every sifted: Sifted, heard: Heard {
    if sifted.is_from(readings, watch.rules)
        and heard.is_from(sifted.readings, watch.rules)
        and watch.last_read_at == heard.readings.last()?.at
        and outage.ends_last_outage(watch.back_at, heard.readings, watch.rules) {
      watch.back_at is some(back) and back >= to
    }
  } by {
    prove every reading in heard.readings { reading.at <= from or to <= reading.at }
    prove heard.readings.find_where(reading => reading.at > from) is some(i)
      and i > 0
      and outage.is_outage(heard.readings[i - 1].at, heard.readings[i].at, watch.rules)
  }
}

// "NO" is never said over a marker that's clearly moving uphill, unless it's doing so steadily.
pub proof fn uphill_is_not_slowing(monitor: Monitor, at: Size) {
  require at < monitor.watches.size, monitor.verdict() is :not_accelerating

  spec watch = monitor.watches[at]
  claim watch.trend?.behavior is some(:steady)
    or (watch.speeds.last() is some(latest)
      and latest.mm_per_day.units >= -2 * watch.rules.noise_mm_per_day.units)
}

// Rule 10. A plain speed that's past a level by the allowance has raised a warning by then, and
// that level or a higher one is shown until a later reading has a smoothed speed.
pub proof fn smoothing_hides_no_slip(monitor: Monitor, at: Size, slip: Size, level: Level) {
  require at < monitor.watches.size, monitor.site.levels.has(level)
  require monitor.watches[at].rules.smoothing is not none
  require monitor.watches[at].plain_speeds.get(slip) is some(plain)
    and smoothing.is_well_past(plain, level, monitor.watches[at].rules)

  spec watch = monitor.watches[at]
  claim any first in 0..=slip {
    watch.lamp.knows(lamp.Warning { level, began: watch.plain_speeds[first].read_at })
  }

  claim if (every later in slip + 1..watch.means.size { watch.means[later] is none }) {
    watch.signal(monitor.now) is :lit(shown) and shown.mm_per_day >= level.mm_per_day
  }

  lamp.has_spell(watch.lamp_speeds, slip, level)
}

// No reading is held back once it's `confirm_within` old, or at all without that rule.
pub proof fn waits_are_brief(monitor: Monitor, at: Size) {
  require at < monitor.watches.size

  spec watch = monitor.watches[at]
  claim if watch.held_at is some(held) {
    watch.rules.confirm_within is some(limit) and monitor.now - held < limit.duration()
  }
}

// Neither "calm" nor "NO" is said while a reading is held back, or while the latest plain speed is
// further than the allowance from the smoothed one.
pub proof fn calm_is_settled(monitor: Monitor, at: Size) {
  require at < monitor.watches.size
  require monitor.watches[at].signal(monitor.now) is :calm or monitor.verdict() is :not_accelerating

  spec watch = monitor.watches[at]
  spec allowed = smoothing.allowed(watch.rules)
  claim watch.held_at is none
  claim watch.plain_speeds.last() is some(plain)
    and watch.speeds.last() is some(judged)
    and -allowed <= plain.mm_per_day.units - judged.mm_per_day.units <= allowed
}
