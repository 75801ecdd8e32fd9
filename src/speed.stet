// Estimates a marker's speed at each reading, as its average over the window that ends there.
import ./site { MmPerDay }
import ./track { Step }

pub const seconds_per_day = 86_400

pub data Speed {
  read_at: Moment,
  // The middle of the time that was averaged. A trend plotted at `read_at` would run late.
  centered_at: Moment,
  mm_per_day: MmPerDay,
  // Less than half of the window was measured, as just after a start. The distance is then spread
  // over half a window, so the speed is a floor: it can raise a warning, but can't clear one.
  is_partial: Bool = false,
}

pub spec fn are_in_order(speeds: [Speed]) -> Bool {
  every later in 0..speeds.size {
    every earlier in 0..later { speeds[earlier].read_at < speeds[later].read_at }
  }
}

// Sums over some steps. `time_weight` adds up each one's length times twice its middle, in seconds.
data Totals { microns: i128 = 0, seconds: i128 = 0, time_weight: i128 = 0 }

// The part of a step that comes after the second `start`, taking its speed to be even.
fn part_after(step: Step, start: Int) -> Totals {
  claim if start < step.to.seconds() {
    result.seconds == seconds_after(step, start) and result.microns == microns_after(step, start)
  }

  to = i128(step.to.seconds())
  from = i128(max(step.from.seconds(), start))
  Totals {
    microns: i128(step.distance.units) * (to - from) / (to - step.from.seconds()),
    seconds: to - from,
    time_weight: (to - from) * (to + from),
  }
}

fn whole(step: Step) -> Totals { part_after(step, step.from.seconds()) }

fn Totals.add(edit self, other: Totals, sign: Int = 1) {
  @microns += sign * other.microns
  @seconds += sign * other.seconds
  @time_weight += sign * other.time_weight
}

fn Totals.speed(self, read_at: Moment, window: Duration) -> Speed {
  enough = i128(window.seconds() / 2)
  Speed {
    read_at,
    centered_at: Moment.from_seconds(Int(@time_weight / (2 * @seconds))),
    mm_per_day: MmPerDay.units(Int(@microns * seconds_per_day / max(@seconds, enough))),
    is_partial: @seconds < enough,
  }
}

// The second at which the window that ends with this step begins.
//
// A step that's longer than the window is used whole when it's the latest. After that, only its
// part in the window counts, so that a long outage doesn't water down the readings that follow it.
spec fn window_start(latest: Step, window: Duration) -> Int {
  min(latest.to - window, latest.from).seconds()
}

spec fn seconds_after(step: Step, start: Int) -> Int {
  max(step.to.seconds() - max(step.from.seconds(), start), 0)
}

spec fn microns_after(step: Step, start: Int) -> Int {
  (from, to) = (step.from.seconds(), step.to.seconds())
  if to <= start { return 0 }
  if from >= start { step.distance.units } else { step.distance.units * (to - start) / (to - from) }
}

// The speed is the distance in the window that ends with the last of these steps, over the time
// that was measured in it, or over half a window if that's more.
spec fn is_average(speed: Speed, steps: [Step], window: Duration) -> Bool {
  latest = steps.last() else return false
  start = window_start(latest, window)
  seconds = steps.sum(step => seconds_after(step, start))
  microns = steps.sum(step => microns_after(step, start))
  spread_over = max(seconds, window.seconds() / 2)
  speed.read_at == latest.to
    and speed.is_partial == (seconds < window.seconds() / 2)
    and spread_over > 0
    and speed.mm_per_day.units == microns * seconds_per_day / spread_over
}

// There's a speed for each step, which depends on no later one.
pub spec fn are_speeds_of(speeds: [Speed], steps: [Step], window: Duration) -> Bool {
  speeds.size == steps.size
    and every at in 0..steps.size { is_average(speeds[at], steps[..at + 1], window) }
}

// Returns a speed for each step.
pub fn speeds(steps: [Step], window: Duration) -> List<Speed> {
  proved require track.are_in_order(steps)

  claim are_speeds_of(result, steps, window)
  claim are_in_order(result)

  var found = List<Speed>(), oldest = 0, after_oldest = Totals {}
  for latest, step in steps {
    invariant found.size == latest and 0 <= oldest <= max(latest - 1, 0)
    invariant every at in 0..latest { found[at].read_at == steps[at].to }
    invariant every at in 0..latest { is_average(found[at], steps[..at + 1], window) }
    invariant after_oldest.adds_up(steps[min(oldest + 1, latest)..latest])
    invariant oldest == 0
      or steps[oldest - 1].to.seconds() <= window_start(steps[latest - 1], window)

    if latest > 0 { after_oldest.add(whole(step)) }

    start = min(step.to - window, step.from).seconds()
    prove latest == 0 or window_start(steps[latest - 1], window) <= start
    while steps[oldest].to.seconds() <= start {
      invariant 0 <= oldest <= latest
      invariant after_oldest.adds_up(steps[oldest + 1..latest + 1])
      invariant oldest == 0 or steps[oldest - 1].to.seconds() <= start

      oldest += 1
      after_oldest.add(whole(steps[oldest]), sign: -1)
    }

    var totals = part_after(steps[oldest], start)
    totals.add(after_oldest)
    proof window_sums(steps[..latest + 1], oldest, start)
    found.push(totals.speed(step.to, window))
  }

  found
}

// Returns the speed at the last step, for a caller that has no use for the others.
pub fn at_last(steps: [Step], window: Duration) -> Speed? {
  claim if result is some(speed) { is_average(speed, steps, window) } else { steps.is_empty() }

  last = try steps.last()
  start = min(last.to - window, last.from).seconds()
  var totals = Totals {}
  for done, step in steps {
    invariant totals.seconds == steps[..done].sum(earlier => seconds_after(earlier, start))
    invariant totals.microns == steps[..done].sum(earlier => microns_after(earlier, start))

    if step.to.seconds() > start { totals.add(part_after(step, start)) }
  }

  totals.speed(last.to, window)
}

spec fn Totals.adds_up(self, steps: [Step]) -> Bool {
  @microns == steps.sum(step => step.distance.units)
    and @seconds == steps.sum(step => step.to.seconds() - step.from.seconds())
}

// The steps before `oldest` are out of the window, and those after it are wholly inside.
proof fn window_sums(steps: [Step], oldest: Int, start: Int) {
  require track.are_in_order(steps), 0 <= oldest < steps.size
  require start < steps[oldest].to.seconds()
  require oldest == 0 or steps[oldest - 1].to.seconds() <= start

  claim steps.sum(step => seconds_after(step, start))
    == seconds_after(steps[oldest], start)
      + steps[oldest + 1..].sum(step => step.to.seconds() - step.from.seconds())
  claim steps.sum(step => microns_after(step, start))
    == microns_after(steps[oldest], start) + steps[oldest + 1..].sum(step => step.distance.units)
}

pub proof fn no_distance_is_no_speed(speeds: [Speed], steps: [Step], window: Duration) {
  require are_speeds_of(speeds, steps, window), every step in steps { step.distance == 0 }

  claim every speed in speeds { speed.mm_per_day == 0 }
}
