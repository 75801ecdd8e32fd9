// Estimates a marker's speed at each reading, as its average over the window that ends there.
import ./site { MmPerDay }
import ./track { Step }

const seconds_per_day = 86_400

pub data Speed {
  read_at: Moment,
  // The middle of the time that was averaged. A trend plotted at `read_at` would run late.
  centered_at: Moment,
  mm_per_day: MmPerDay,
  // Less than half of the window was measured, as just after a start. The distance is then spread
  // over half a window, so the speed is a floor: it can raise a warning, but can't clear one.
  is_partial: Bool = false,
}

pub spec fn are_in_order(speeds: [Speed]) -> Bool {
  every later in 0..speeds.size {
    every earlier in 0..later { speeds[earlier].read_at < speeds[later].read_at }
  }
}

// Sums over some steps. `time_weight` adds up each one's length times twice its middle, in seconds.
data Totals { microns: i128 = 0, seconds: i128 = 0, time_weight: i128 = 0 }

// The part of a step that comes after the second `start`, taking its speed to be even.
fn part_after(step: Step, start: Int) -> Totals {
  to = i128(step.to.seconds())
  from = i128(max(step.from.seconds(), start))
  Totals {
    microns: i128(step.distance.units) * (to - from) / (to - step.from.seconds()),
    seconds: to - from,
    time_weight: (to - from) * (to + from),
  }
}

fn whole(step: Step) -> Totals { part_after(step, step.from.seconds()) }

fn Totals.add(edit self, other: Totals, sign: Int = 1) {
  @microns += sign * other.microns
  @seconds += sign * other.seconds
  @time_weight += sign * other.time_weight
}

fn Totals.speed(self, read_at: Moment, window: Duration) -> Speed {
  enough = i128(window.seconds() / 2)
  Speed {
    read_at,
    centered_at: Moment.from_seconds(Int(@time_weight / (2 * @seconds))),
    mm_per_day: MmPerDay.units(Int(@microns * seconds_per_day / max(@seconds, enough))),
    is_partial: @seconds < enough,
  }
}

// Returns a speed for each step. The steps have to be in order, and on whole seconds.
//
// A step that's longer than the window is used whole when it's the latest. After that, only its
// part in the window counts, so that a long outage doesn't water down the readings that follow it.
pub fn speeds(steps: [Step], window: Duration) -> List<Speed> {
  var found = List<Speed>(), oldest = 0, after_oldest = Totals {}
  for latest, step in steps {
    if latest > 0 { after_oldest.add(whole(step)) }

    start = min(step.to - window, step.from)
    while steps[oldest].to <= start {
      oldest += 1
      after_oldest.add(whole(steps[oldest]), sign: -1)
    }

    var totals = part_after(steps[oldest], start.seconds())
    totals.add(after_oldest)
    found.push(totals.speed(step.to, window))
  }

  found
}
