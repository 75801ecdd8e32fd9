// Tells steady creep and brief responses to rain from sustained acceleration, and finds where a
// trend began. `classify` gives the first of these that fits:
//
// 1. Rising, accelerating or paused, if there's an `ongoing_rise`. A rise is never waited for.
// 2. Too new, if the speeds don't yet span `sustained_after`.
// 3. Uphill, a rain response or slowing, if they end in a `fall`.
// 4. Steady.
//
// A rise is the hard part. onset.stet finds where a change began, and `last_rise`, in rise.stet,
// judges the rise that some speeds end in. By itself that would lose a failing slope whenever its
// speed dropped for a while. So ongoing.stet also asks it about earlier moments, in three ways:
//
// - `rise_through_storms` looks at the recent peaks, since a storm leaves a fall behind it.
// - `rise_through_scatter` looks at nearly every recent speed, since a rise that's only just
//   sustained may be so at some of them and not at others.
// - `rise_through_drops` looks just before each sharp drop, since one bad reading leaves such a
//   drop, which the others would take for the foot of a new rise.
//
// A sustained rise that any of them finds wins over one that isn't, so that nothing brief can hide
// acceleration. Of sustained ones, the one from before a drop wins, since the others may have its
// onset wrong. Then come the last rise, storms and scatter, in that order, which is from the least
// searching to the most. If none is sustained, the last rise wins, since it's what the speeds are
// doing now. Then comes a long one among storms, and then a long one that a drop broke into.
part onset, rise, ongoing

import ./rain { Rainfall }
import ./site { MmPerDay, Rules }
import ./speed { Speed }

pub type Behavior =
  | steady
  | rising  // faster than it was, but it's too early to tell why
  | accelerating  // a sustained rise
  | paused  // a sustained rise has lately eased, and the speed hasn't stayed down
  | rain_response  // rose briefly after rain, and has fallen back since
  | slowing  // any other fall
  | too_new  // no rise is seen, but one could have been missed in so short a time
  | uphill  // a fall to clearly below zero, which is a rise if the instrument counts backward

// `began` is the index of the speed at which the rise or the fall set in, and otherwise 0.
pub data Trend { behavior: Behavior, began: Size, follows_rain: Bool = false }

// From the speed at `from` to the one at `to` took at least `sustained_after`, and all that time
// the speed stayed downhill, above the first and below the second.
spec fn rises_slowly(speeds: [Speed], from: Int, to: Int, rules: Rules) -> Bool {
  0 <= from < to < speeds.size
    and speeds[to].centered_at - speeds[from].centered_at >= rules.sustained_after.duration()
    and speeds[from].mm_per_day < speeds[to].mm_per_day
    and speeds[from + 1].mm_per_day > 0
    and every at in from + 1..to {
      speeds[from].mm_per_day < speeds[at].mm_per_day < speeds[to].mm_per_day
    }
}

pub spec fn has_long_rise(speeds: [Speed], began: Int, rules: Rules) -> Bool {
  any from in began..speeds.size {
    any to in from..speeds.size { rises_slowly(speeds, from, to, rules) }
  }
}

// The last speed is downhill, or those since one that was have lasted less than a window.
spec fn is_lately_downhill(speeds: [Speed], rules: Rules) -> Bool {
  any at in 0..speeds.size {
    speeds[at].mm_per_day > 0
      and (at == speeds.size - 1
        or speeds[speeds.size - 1].read_at - speeds[at + 1].read_at < rules.speed_window.duration())
  }
}

// The first speed since any outage and the latest were read at least `sustained_after` apart.
spec fn are_enough(speeds: [Speed], rules: Rules, back_at: Moment?) -> Bool {
  speeds.first_where(speed => speed.read_at >= (back_at else speed.read_at)) is some(first)
    and speeds[speeds.size - 1].read_at - first.read_at >= rules.sustained_after.duration()
}

spec fn ends_uphill(speeds: [Speed], rules: Rules) -> Bool {
  speeds.last() is some(last) and last.mm_per_day.units < -2 * rules.noise_mm_per_day.units
}

// Nothing is called acceleration, or a pause in it, unless it has had a long rise downhill since
// it's said to begin. Only a pause can be moving uphill, and not for long.
spec fn Trend.is_rise_in(self, speeds: [Speed], rules: Rules) -> Bool {
  @began < speeds.size and match @behavior {
    :accelerating => speeds[speeds.size - 1].mm_per_day > 0 and has_long_rise(speeds, @began, rules)
    :paused => is_lately_downhill(speeds, rules) and has_long_rise(speeds, @began, rules)
    :rising => true
    :steady | :rain_response | :slowing | :uphill | :too_new => false
  }
}

// Any rise is in these speeds. Nothing reassuring is said on too few of them since the outage that
// ended at `back_at`, or of a fall that ends uphill.
pub spec fn Trend.describes(self, speeds: [Speed], rules: Rules, back_at: Moment?) -> Bool {
  has_waited = are_enough(speeds, rules, back_at)
  @began < speeds.size and match @behavior {
    :rising | :accelerating | :paused => @is_rise_in(speeds, rules)
    :steady => has_waited
    :rain_response | :slowing => has_waited and not ends_uphill(speeds, rules)
    :uphill => has_waited and ends_uphill(speeds, rules)
    :too_new => not has_waited
  }
}

spec fn is_within_noise(speeds: [Speed], rules: Rules) -> Bool {
  every a in speeds {
    every b in speeds {
      a.mm_per_day.units - b.mm_per_day.units <= rules.noise_mm_per_day.units
    }
  }
}

// Rain explains a rise if enough fell shortly before it, or as it got going.
fn follows_rain(onset: Speed, falls: [Rainfall], rules: Rules) -> Bool {
  lag = rules.rain_lag.duration()
  rain.total(falls, onset.centered_at - lag, onset.read_at + lag) >= rules.rain_mm
}

// Only a rise that has already turned can be called a response to rain.
fn fall(speeds: [Speed], falls: [Rainfall], rules: Rules) -> Trend? {
  claim if result is some(found) { found.behavior is :rain_response | :slowing }
  claim if result is some(found) { found.began < speeds.size }

  turn = try find_onset(speeds, :slower, rules)
  if last_rise(speeds[..turn + 1], rules) is some(before)
      and before.behavior is :rising
      and follows_rain(speeds[before.began], falls, rules) {
    return Trend { behavior: :rain_response, began: before.began, follows_rain: true }
  }

  Trend { behavior: :slowing, began: turn }
}

// Describes what the speeds are doing at their end. They have to be in order of time. `back_at` is
// when the marker's latest outage ended, if it has had one.
pub fn classify(
  speeds: [Speed],
  falls: [Rainfall],
  rules: Rules,
  back_at: Moment? = none,
) -> Trend {
  require not speeds.is_empty()

  claim result.describes(speeds, rules, back_at)

  // Creep whose speeds all lie within the noise of each other is steady, at any speed.
  claim if is_within_noise(speeds, rules) {
    result.behavior == if are_enough(speeds, rules, back_at) { Behavior.steady } else { :too_new }
  }

  if ongoing_rise(speeds, rules) is some(found) {
    return Trend { ..found, follows_rain: follows_rain(speeds[found.began], falls, rules) }
  }

  last = speeds[speeds.size - 1]
  first = speeds.first_where(speed => speed.read_at >= (back_at else speed.read_at))
  if last.read_at - (first else last).read_at < rules.sustained_after.duration() {
    return Trend { behavior: :too_new, began: 0 }
  }

  fallen = fall(speeds, falls, rules) else return Trend { behavior: :steady, began: 0 }
  if last.mm_per_day < -2 * rules.noise_mm_per_day {
    Trend { behavior: :uphill, began: 0 }
  } else {
    fallen
  }
}

// Rain can only turn "slowing" into "rain response", so it never hides a rise or moves its onset.
pub proof fn rain_hides_nothing(
  speeds: [Speed],
  wet: [Rainfall],
  dry: [Rainfall],
  rules: Rules,
  back_at: Moment?,
) {
  require not speeds.is_empty()

  claim if classify(speeds, dry, rules, back_at) returns a
      and classify(speeds, wet, rules, back_at) returns b {
    (a.behavior == b.behavior and a.began == b.began)
      or (a.behavior is :slowing | :rain_response and b.behavior is :slowing | :rain_response)
  }
}

// The marker is in a rise that hasn't been seen to end.
pub table is_speeding_up(behavior: Behavior) -> Bool {
  :rising or :accelerating or :paused                          => true
  :steady or :rain_response or :slowing or :too_new or :uphill => false
}
