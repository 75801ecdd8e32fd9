// Turns one instrument's readings into steps of ground movement. Nothing after this module sees a
// reading's value, so this is the only place where a reset could be mistaken for movement.
import ./site { Millimeters }

// What an instrument shows, counted downhill from a zero of its own. The range is 10 km each way.
pub type Position = Millimeters where -10_000_000 <= it <= 10_000_000

// `is_reset` says that the zero has changed since the reading before this one.
pub data Reading { at: Moment, position: Position, is_reset: Bool = false }

// The ground moved this far downhill between two readings. Speeds count time in whole seconds.
pub data Step { from: Moment, to: Moment, distance: Millimeters }
  where from.seconds() < to.seconds()

// Ground doesn't jump uphill, so a drop of `reset_drop` or more is a reset that nobody recorded.
fn is_reset_between(before: Reading, after: Reading, reset_drop: Millimeters) -> Bool {
  after.is_reset or before.position - after.position >= reset_drop
}

spec fn is_measured(before: Reading, after: Reading, reset_drop: Millimeters) -> Bool {
  before.at.seconds() < after.at.seconds()
    and not after.is_reset
    and before.position - after.position < reset_drop
}

pub spec fn joins(step: Step, before: Reading, after: Reading) -> Bool {
  step.from == before.at
    and step.to == after.at
    and step.distance == after.position - before.position
}

pub spec fn are_sorted(readings: [Reading]) -> Bool {
  every later in 0..readings.size {
    every earlier in 0..later { readings[earlier].at <= readings[later].at }
  }
}

// No time is counted twice.
pub spec fn are_in_order(steps: [Step]) -> Bool {
  every later in 0..steps.size {
    every earlier in 0..later { steps[earlier].to <= steps[later].from }
  }
}

// Every step joins two successive readings that have no reset between them, and no other movement
// is left out.
pub spec fn are_steps_of(steps: [Step], readings: [Reading], reset_drop: Millimeters) -> Bool {
  is_each_measured = every step in steps {
    any i in 1..readings.size {
      is_measured(readings[i - 1], readings[i], reset_drop)
        and joins(step, readings[i - 1], readings[i])
    }
  }

  is_each_measured and every i in 1..readings.size {
    if is_measured(readings[i - 1], readings[i], reset_drop) {
      any step in steps { joins(step, readings[i - 1], readings[i]) }
    }
  }
}

// The time around a reset is left out along with its distance. Counting it as a time of no movement
// would make a marker look slower just when its instrument runs out of travel.
pub fn steps(readings: [Reading], reset_drop: Millimeters) -> List<Step> {
  claim are_steps_of(result, readings, reset_drop)
  claim if are_sorted(readings) { are_in_order(result) }

  var found = List<Step>()
  for i in 1..readings.size {
    before = readings[i - 1]
    after = readings[i]
    if before.at.seconds() < after.at.seconds()
        and not is_reset_between(before, after, reset_drop) {
      found.push(Step { from: before.at, to: after.at, distance: after.position - before.position })
    }
  }

  found
}

// Ground that stands still is never seen to move, whatever its instrument is reset to.
pub proof fn resets_move_nothing(readings: [Reading], reset_drop: Millimeters) {
  require every i in 1..readings.size {
    readings[i].is_reset or readings[i].position == readings[i - 1].position
  }

  claim every step in steps(readings, reset_drop) { step.distance == 0 }
}
