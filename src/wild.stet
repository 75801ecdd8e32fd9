// Leaves out the wild readings that a noisy instrument gives now and then, and holds back a latest
// reading that may turn out to be one.
import ./site { Millimeters, Rules }
import ./stuck
import ./track { Reading, Step }

// The readings that count, and the times of those that don't. `rows` gives the place of each that
// counts among all the readings.
pub data Sifted {
  readings: List<Reading>,
  wild: List<Moment> = [],
  held_at: Moment? = none,
  rows: ProofOnly<List<Int>>,
}

spec fn microns_apart(a: Reading, b: Reading) -> Int {
  max(a.position.units - b.position.units, b.position.units - a.position.units)
}

spec fn jumps(before: Reading, after: Reading, rules: Rules) -> Bool {
  rules.scatter_mm is some(scatter)
    and not after.is_reset
    and microns_apart(before, after) > 2 * scatter.units
}

// The reading at `at` is a jump from both the one at `counted` and the next, and those two are
// nearer each other than it is to either.
spec fn is_wild_at(readings: [Reading], counted: Int, at: Int, rules: Rules) -> Bool {
  0 <= counted < at < readings.size - 1
    and jumps(readings[counted], readings[at], rules)
    and jumps(readings[at], readings[at + 1], rules)
    and microns_apart(readings[counted], readings[at + 1])
      < microns_apart(readings[counted], readings[at])
    and microns_apart(readings[counted], readings[at + 1])
      < microns_apart(readings[at], readings[at + 1])
}

// The reading at `at` is wild, is there again in the next row, or is the latest and is held back.
spec fn may_skip(readings: [Reading], counted: Int, at: Int, is_held: Bool, rules: Rules) -> Bool {
  0 <= at < readings.size
    and not readings[at].is_reset
    and (is_wild_at(readings, counted, at, rules)
      or (rules.scatter_mm is not none and readings.get(at + 1) == readings[at])
      or (is_held and at == readings.size - 1))
}

// Those between `counted` and `end` may all be left out, and the one at `end` isn't wild.
spec fn skips_only_wild(
  readings: [Reading],
  counted: Int,
  end: Int,
  is_held: Bool,
  rules: Rules,
) -> Bool {
  0 <= counted < end <= readings.size
    and not is_wild_at(readings, counted, end, rules)
    and every at in counted + 1..end { may_skip(readings, counted, at, is_held, rules) }
}

// It has these readings in order, from the first on, apart from the wild ones and one that's held
// back.
pub spec fn Sifted.is_from(self, readings: [Reading], rules: Rules) -> Bool {
  @rows.size == @readings.size
    and (@rows.first() else readings.size) == 0
    and (if @held_at is some(held) { readings.last()?.at == held })
    and every at, row in @rows {
      skips_only_wild(
        readings,
        row,
        @rows.get(at + 1) else readings.size,
        @held_at is not none,
        rules,
      ) and @readings[at] == readings[row]
    }
}

fn distance(a: Reading, b: Reading) -> Millimeters { (a.position - b.position).abs() }

// Two good readings can be out in opposite directions, so it takes twice the scatter.
fn is_jump(before: Reading, after: Reading, scatter: Millimeters) -> Bool {
  not after.is_reset and i128(distance(before, after).units) > 2 * i128(scatter.units)
}

// Ground that slips doesn't come back, so its next reading is no nearer to where it was.
fn is_wild(counted: Reading, reading: Reading, next: Reading, scatter: Millimeters) -> Bool {
  is_jump(counted, reading, scatter)
    and is_jump(reading, next, scatter)
    and distance(counted, next) < min(distance(counted, reading), distance(reading, next))
}

// A reading of this time may still be held back.
pub fn may_wait(read_at: Moment, now: Moment, rules: Rules) -> Bool {
  rules.confirm_within is some(limit) and now - read_at < limit.duration()
}

pub fn sift(take readings: List<Reading>, now: Moment, rules: Rules) -> Sifted {
  proved require track.are_sorted(readings)

  claim result.is_from(old readings, rules) and track.are_sorted(result.readings)
  claim if result.held_at is some(held) {
    may_wait(held, now, rules)
      and jumps(
        result.readings[result.readings.size - 1],
        (old readings)[(old readings).size - 1],
        rules,
      )
  }

  scatter = rules.scatter_mm
    else return Sifted { rows: proof_only(range_list(0, readings.size)), readings }

  var kept = List<Reading>(), wild = List<Moment>(), held_at: Moment? = none
  spec var rows = List<Int>()
  for at, reading in readings {
    invariant rows.size == kept.size and (rows.first() else at) == 0
    invariant every k, row in rows { 0 <= row < at and kept[k] == readings[row] }
    invariant every k in 1..rows.size {
      skips_only_wild(readings, rows[k - 1], rows[k], false, rules)
    }

    invariant if held_at is some(held) { at == readings.size and readings.last()?.at == held }
    invariant if rows.last() is some(row) {
      every skipped in row + 1..at { may_skip(readings, row, skipped, held_at is not none, rules) }
    }

    if kept.last() is some(counted) {
      if readings.get(at + 1) is some(next) {
        // A row that's written twice mustn't vouch for itself.
        if next == reading and not reading.is_reset { continue }
        if is_wild(counted, reading, next, scatter) {
          wild.push(reading.at)
          continue
        }
      } else if is_jump(counted, reading, scatter) and may_wait(reading.at, now, rules) {
        held_at = reading.at
        continue
      }
    }

    kept.push(reading)
    spec rows = rows + [at]
  }

  Sifted { readings: kept, wild, held_at, rows: proof_only(rows) }
}

// No reset is left out between two readings that count.
proof fn keeps_marks(sifted: Sifted, readings: [Reading], rules: Rules, first: Int, last: Int) {
  require sifted.is_from(readings, rules), 0 <= first < last < sifted.readings.size
  require every at in first + 1..last + 1 { not sifted.readings[at].is_reset }

  claim 0 <= sifted.rows[first] < sifted.rows[last] < readings.size
  claim every at in sifted.rows[first] + 1..sifted.rows[last] + 1 { not readings[at].is_reset }

  if first < last - 1 { keeps_marks(sifted, readings, rules, first, last - 1) }
}

pub proof fn skips_no_mark(sifted: Sifted, readings: [Reading], steps: [Step], rules: Rules) {
  require sifted.is_from(readings, rules)
  require every step in steps { stuck.has_no_mark(step, sifted.readings) }

  claim every step in steps { stuck.has_no_mark(step, readings) }

  prove every step in steps {
    every last in 0..sifted.readings.size {
      every first in 0..last {
        if track.joins(step, sifted.readings[first], sifted.readings[last])
            and (every at in first + 1..last + 1 { not sifted.readings[at].is_reset }) {
          stuck.has_no_mark(step, readings)
        }
      }
    }
  } by {
    keeps_marks(sifted, readings, rules, first, last)
  }
}

// Readings that only grow all count, but for a latest one that's held back.
pub proof fn growth_is_never_wild(sifted: Sifted, readings: [Reading], rules: Rules, at: Int) {
  require sifted.is_from(readings, rules), 0 <= at < readings.size
  require every later in 0..readings.size {
    every earlier in 0..later { readings[earlier].position <= readings[later].position }
  }

  decreases readings.size - at

  claim sifted.readings.has(readings[at])
    or (sifted.held_at is not none and readings.last() == readings[at])

  if at + 1 < readings.size { growth_is_never_wild(sifted, readings, rules, at + 1) }
  prove sifted.rows.find_last_where(row => row <= at) is some(k)
    and sifted.rows[k] <= at < (sifted.rows.get(k + 1) else readings.size)
}
