// Finds a rise that's still going on, though the latest speeds may not show it.
part of trend

// Each look back takes in days of speeds, so those that come minutes apart don't all get one.
const most_looks = 100

// However far apart they are, this many speeds are recent. One bad reading spoils two, and it takes
// a few more for a rise to show again.
const least_recent = 7

// If the speeds end in a rise, or in one that isn't known to be over, returns that. trend.stet says
// why the ways of finding one are ranked like this.
fn ongoing_rise(speeds: [Speed], rules: Rules) -> Trend? {
  claim if result is some(found) { found.is_rise_in(speeds, rules) }
  claim if is_within_noise(speeds, rules) { result is none }

  before_drop = rise_through_drops(speeds, rules)
  if has_been_sustained(before_drop) { return before_drop }

  strongest_rise(speeds, rules) else before_drop
}

// The same, but for what a sharp drop may have hidden.
fn strongest_rise(speeds: [Speed], rules: Rules) -> Trend? {
  claim if result is some(found) { found.is_rise_in(speeds, rules) }
  claim if is_within_noise(speeds, rules) { result is none }

  latest = last_rise(speeds, rules)
  if has_been_sustained(latest) { return latest }

  among_storms = rise_through_storms(speeds, rules)
  if has_been_sustained(among_storms) { return among_storms }
  if rise_through_scatter(speeds, rules) is some(found) { return found }
  if latest is not none { return latest }

  swings = try among_storms
  if took_long_to_turn(swings.began, speeds, rules) { swings } else { none }
}

fn has_been_sustained(rise: Trend?) -> Bool { rise?.behavior is some(:accelerating | :paused) }

// One swing after another can hide acceleration, so only a brief rise is over once it turns or
// levels off.
fn took_long_to_turn(began: Size, speeds: [Speed], rules: Rules) -> Bool {
  last = speeds[speeds.size - 1].mm_per_day
  turn = find_onset(speeds, :slower, rules)
    else speeds.find_last_where(speed => Direction.faster.is_clear(speed.mm_per_day, last, rules))
    else return false
  speeds[turn].centered_at - speeds[began].centered_at >= rules.sustained_after.duration()
}

// Where the recent past begins. That's twice `sustained_after` ago, or if the speed beneath its
// swings has been climbing, that long before it last stood still.
fn find_recent(speeds: [Speed], rules: Rules) -> Size {
  var headway = speeds[speeds.size - 1]
  for at, speed in reverse speeds {
    if headway.centered_at - speed.centered_at > 2 * rules.sustained_after.duration() {
      return at + 1
    }

    if Direction.faster.is_clear(speed.mm_per_day, headway.mm_per_day, rules) { headway = speed }
  }

  0
}

// The index of the fastest speed in each such stretch of time, from the latest back to `first`.
fn find_peaks(speeds: [Speed], first: Size, stretch: Duration) -> List<Size> {
  claim every peak in result { peak < speeds.size }

  var peaks = List<Size>(), until = speeds[speeds.size - 1].centered_at
  for at in reverse first..speeds.size {
    if edit peaks.last() is some(peak) and until - speeds[at].centered_at < stretch {
      if speeds[at].mm_per_day > speeds[peak].mm_per_day { peak = at }
    } else {
      peaks.push(at)
      until = speeds[at].centered_at
    }
  }

  peaks
}

// The speed is clearly above that at the foot of a rise. Any other is down.
fn is_up(speed: Speed, foot: Speed, rules: Rules) -> Bool {
  Direction.faster.is_clear(downhill(foot), speed.mm_per_day, rules)
}

// The speeds begin up, and never stay down for a window. That's timed from the first that's down,
// so it takes two of them, and longer than one bad reading can pull on the speeds.
fn holds_up(speeds: [Speed], foot: Speed, rules: Rules) -> Bool {
  require not speeds.is_empty()

  claim if result { is_lately_downhill(speeds, rules) }

  if not is_up(speeds[0], foot, rules) { return false }

  var last_up = 0
  for at, speed in speeds {
    invariant 0 <= last_up <= max(at - 1, 0) and speeds[last_up].mm_per_day > 0

    if is_up(speed, foot, rules) {
      last_up = at
    } else if speed.read_at - speeds[last_up + 1].read_at >= rules.speed_window.duration() {
      return false
    }
  }

  true
}

// What has become of acceleration that no fall has ended. A rise out of a pause carries on the
// trend from before it, and needn't prove itself again.
fn carry_on(began: Size, speeds: [Speed], rules: Rules) -> Trend {
  is_rising = is_up(speeds[speeds.size - 1], speeds[began], rules)
    and find_onset(speeds, :faster, rules) is not none
  Trend { behavior: if is_rising { :accelerating } else { :paused }, began }
}

// A recent rise that the speed hasn't come back from: a sustained one, or else the earliest.
// Storms on an accelerating slope leave falls and lulls behind them while it goes on beneath, so
// this looks past any number of those.
fn rise_through_storms(speeds: [Speed], rules: Rules) -> Trend? {
  claim if result is some(found) { found.is_rise_in(speeds, rules) }
  claim if is_within_noise(speeds, rules) { result is none }

  var earliest: Trend? = none
  for peak in find_peaks(speeds, find_recent(speeds, rules), share(rules)) {
    found = last_rise(speeds[..peak + 1], rules) else continue
    foot = speeds[found.began]
    if found.behavior is :accelerating {
      if holds_up(speeds[peak..], foot, rules) { return carry_on(found.began, speeds, rules) }
    } else if speeds[peak..].all(speed => is_up(speed, foot, rules)) {
      earliest = found
    }
  }

  earliest
}

// Acceleration that was sustained at any speed of the last `sustained_after`, or of the last few,
// and that no fall has ended. While it's only just sustained, scatter decides at which speeds, so
// one peak a share won't do.
fn rise_through_scatter(speeds: [Speed], rules: Rules) -> Trend? {
  claim if result is some(found) { found.behavior is :accelerating | :paused }
  claim if result is some(found) { found.is_rise_in(speeds, rules) }
  claim if is_within_noise(speeds, rules) { result is none }

  span = rules.sustained_after.duration()
  since = speeds[speeds.size - 1].centered_at - span
  first =
    min(speeds.partition_point(speed => speed.centered_at < since), speeds.size - least_recent)
  for peak in find_peaks(speeds, max(first, 0), span / most_looks) {
    if last_rise(speeds[..peak + 1], rules) is some(found)
        and found.behavior is :accelerating
        and holds_up(speeds[peak..], speeds[found.began], rules) {
      return carry_on(found.began, speeds, rules)
    }
  }

  none
}

// The speed drops clearly here, below all those of the window before, and comes up again within a
// window, or still may. One bad reading leaves such a drop: at once if it's low, and a window later
// if it's high.
fn is_sharp_drop(speeds: [Speed], at: Size, rules: Rules) -> Bool {
  require 0 < at < speeds.size

  (drop, window) = (speeds[at], rules.speed_window.duration())
  if not Direction.slower.is_clear(speeds[at - 1].mm_per_day, drop.mm_per_day, rules) {
    return false
  }

  as_low = speeds[..at].find_last_where(
    speed => speed.mm_per_day <= drop.mm_per_day or drop.read_at - speed.read_at > window
  )
  if as_low is some(earlier) and drop.read_at - speeds[earlier].read_at <= window { return false }

  for later in speeds[at..] {
    if Direction.faster.is_clear(drop.mm_per_day, later.mm_per_day, rules) { return true }
    if later.read_at - drop.read_at >= window { return false }
  }

  true
}

// A rise that a recent sharp drop broke into and didn't end: a sustained one, or else one that's
// old enough to have been.
fn rise_through_drops(speeds: [Speed], rules: Rules) -> Trend? {
  claim if result is some(found) { found.is_rise_in(speeds, rules) }
  claim if is_within_noise(speeds, rules) { result is none }

  var unproven: Trend? = none
  first = min(find_recent(speeds, rules), speeds.size - least_recent)
  for at in max(first, 1)..speeds.size {
    if not is_sharp_drop(speeds, at, rules) { continue }
    before = strongest_rise(speeds[..at], rules) else continue
    foot = speeds[before.began]
    if not holds_up(speeds[at - 1..], foot, rules) { continue }
    if before.behavior is not :rising { return carry_on(before.began, speeds, rules) }

    // But for a drop to its foot, a rise this long might have been known for acceleration by now.
    age = speeds[speeds.size - 1].centered_at - foot.centered_at
    if age >= rules.sustained_after.duration() and not is_up(speeds[at], foot, rules) {
      unproven = before
    }
  }

  unproven
}
