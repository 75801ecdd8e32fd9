// Judges one rise: the one that some speeds end in.
part of trend

// Creep is even if at most a quarter of its speeds stray. One bad reading can lift two of them.
const least_even = 8

// The part of `sustained_after` that falls to each of the required readings.
fn share(rules: Rules) -> Duration {
  rules.sustained_after.duration() / rules.rising_readings + 1us
}

// A rise from an uphill speed is only the ground coming to rest, until it passes zero.
fn downhill(speed: Speed) -> MmPerDay { max(speed.mm_per_day, 0) }

// The fastest speed that's still near the foot of a rise.
fn near(foot: MmPerDay, rules: Rules) -> MmPerDay { foot + margin(foot, rules) }

// A rise is timed from when it last was near its foot until it first came near its top, so that
// neither scatter before a brief rise nor a new steady speed after one makes it look long.
fn is_sustained(rise: [Speed], foot: MmPerDay, rules: Rules) -> Bool {
  require foot >= downhill(rise[0])

  claim if result {
    rise[rise.size - 1].mm_per_day > 0 and has_long_rise(rise, 0, rules)
  }

  if rise[rise.size - 1].mm_per_day <= 0 { return false }

  near_foot = near(foot, rules)
  departure = rise.find_last_where(speed => speed.mm_per_day <= near_foot) else panic("it's near")
  top = rise.map(speed => speed.mm_per_day).max() else panic("a rise has speeds")
  near_top = top - margin(top, rules)
  arrival = rise.find_where(speed => speed.mm_per_day >= near_top) else panic("it's near")

  // No one gap counts for more than its share, or an outage would stand in for days of watching.
  // Nor does a swing that was clearly undone, or two storms would pass for one long rise.
  var watched = 0s, trough = top, watched_since_trough = 0s, is_in_swing = false
  for at in reverse departure..arrival {
    invariant watched <= rise[arrival].centered_at - rise[at].centered_at

    watched += min(rise[at + 1].centered_at - rise[at].centered_at, share(rules))
    speed = rise[at].mm_per_day
    if Direction.slower.is_clear(speed, trough, rules) { is_in_swing = true }
    if speed <= trough {
      if is_in_swing { watched = min(watched, watched_since_trough + share(rules)) }
      (trough, watched_since_trough, is_in_swing) = (speed, watched, false)
    }
  }

  watched >= rules.sustained_after.duration()
}

// The speed of the creep from which these speeds set out, if that was even but for a stray reading.
fn even_creep(speeds: [Speed], rules: Rules) -> MmPerDay? {
  before = speeds[..find_origin(speeds, :faster, rules) + 1]
  creep = before.last_items(max(lead_up(before, rules).size, least_even))
  usual = median(creep)
  strays = creep.count(speed => (speed.mm_per_day - usual).abs() > margin(usual, rules))
  if 4 * strays <= creep.size { usual } else { none }
}

// A dip is a spell below the speed of even creep, however shallow. If the speed at `at` is in one
// that a stray reading could have left, returns the speed of that creep. Such a reading pulls on
// the speeds for less than a window and any smoothing.
fn creep_around_dip(speeds: [Speed], at: Size, rules: Rules) -> MmPerDay? {
  pull = rules.speed_window.duration() + (rules.smoothing?.duration() else 0s)
  before = speeds[..at].find_last_where(speed => speeds[at].read_at - speed.read_at >= pull) else 0
  creep = try even_creep(speeds[..before + 1], rules)
  if near(downhill(speeds[at]), rules) >= creep { return none }

  first = (try speeds[..at].find_last_where(speed => near(downhill(speed), rules) >= creep)) + 1
  last = at + (try speeds[at..].find_where(speed => near(downhill(speed), rules) >= creep)) - 1
  if speeds[last].read_at - speeds[first].read_at < pull { creep } else { none }
}

// The rise that the speeds end in, if there is one.
fn last_rise(speeds: [Speed], rules: Rules) -> Trend? {
  claim if result is some(found) { found.behavior is :rising | :accelerating }
  claim if result is some(found) { found.is_rise_in(speeds, rules) }
  claim if is_within_noise(speeds, rules) { result is none }

  began = try find_onset(speeds, :faster, rules)
  if not is_sustained(speeds[began..], downhill(speeds[began]), rules) {
    return Trend { behavior: :rising, began }
  }

  // Coming back out of a dip isn't part of a rise, and nor is the even creep that may follow.
  if creep_around_dip(speeds, began, rules) is some(creep)
      and not is_sustained(speeds[began..], creep, rules) {
    return Trend {
      behavior: :rising,
      began: last_at(creep, speeds, :faster, margin(creep, rules)) else began,
    }
  }

  Trend { behavior: :accelerating, began }
}
