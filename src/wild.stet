// Leaves out the wild readings that a noisy instrument gives now and then, and holds back a latest
// reading that may turn out to be one.
import ./site { Millimeters, Rules }
import ./track { Reading }

// The readings that count, and the times of those that don't. `rows` gives the place of each that
// counts among all the readings.
pub data Sifted {
  readings: List<Reading>,
  wild: List<Moment> = [],
  held_at: Moment? = none,
  rows: ProofOnly<List<Int>>,
}

spec fn microns_apart(a: Reading, b: Reading) -> Int {
  max(a.position.units - b.position.units, b.position.units - a.position.units)
}

spec fn jumps(before: Reading, after: Reading, rules: Rules) -> Bool {
  rules.scatter_mm is some(scatter)
    and not after.is_reset
    and microns_apart(before, after) > 2 * scatter.units
}

// The reading at `at` is a jump from both the one at `counted` and the next, and those two are
// nearer each other than it is to either.
spec fn is_wild_at(readings: [Reading], counted: Int, at: Int, rules: Rules) -> Bool {
  0 <= counted < at < readings.size - 1
    and jumps(readings[counted], readings[at], rules)
    and jumps(readings[at], readings[at + 1], rules)
    and microns_apart(readings[counted], readings[at + 1])
      < microns_apart(readings[counted], readings[at])
    and microns_apart(readings[counted], readings[at + 1])
      < microns_apart(readings[at], readings[at + 1])
}

// After the reading at `counted`, just those before `end` are left out. Each is wild, is there
// again in the next row, or is the latest and is held back.
spec fn skips_only_wild(
  readings: [Reading],
  counted: Int,
  end: Int,
  is_held: Bool,
  rules: Rules,
) -> Bool {
  0 <= counted < end <= readings.size
    and not is_wild_at(readings, counted, end, rules)
    and every at in counted + 1..end {
      not readings[at].is_reset
        and (is_wild_at(readings, counted, at, rules)
          or (rules.scatter_mm is not none and readings.get(at + 1) == readings[at])
          or (is_held and at == readings.size - 1))
    }
}

// It has these readings in order, from the first on, apart from the wild ones and one that's held
// back.
pub spec fn Sifted.is_from(self, readings: [Reading], rules: Rules) -> Bool {
  @rows.size == @readings.size
    and (@rows.first() else readings.size) == 0
    and (if @held_at is some(held) { readings.last()?.at == held })
    and every at, row in @rows {
      skips_only_wild(
        readings,
        row,
        @rows.get(at + 1) else readings.size,
        @held_at is not none,
        rules,
      ) and @readings[at] == readings[row]
    }
}

fn distance(a: Reading, b: Reading) -> Millimeters { (a.position - b.position).abs() }

// Two good readings can be out in opposite directions, so it takes twice the scatter.
fn is_jump(before: Reading, after: Reading, scatter: Millimeters) -> Bool {
  not after.is_reset and i128(distance(before, after).units) > 2 * i128(scatter.units)
}

// Ground that slips doesn't come back, so its next reading is no nearer to where it was.
fn is_wild(counted: Reading, reading: Reading, next: Reading, scatter: Millimeters) -> Bool {
  is_jump(counted, reading, scatter)
    and is_jump(reading, next, scatter)
    and distance(counted, next) < min(distance(counted, reading), distance(reading, next))
}

// A reading of this time may still be held back.
pub fn may_wait(read_at: Moment, now: Moment, rules: Rules) -> Bool {
  rules.confirm_within is some(limit) and now - read_at < limit.duration()
}

pub fn sift(take readings: List<Reading>, now: Moment, rules: Rules) -> Sifted {
  proved require track.are_sorted(readings)

  claim result.is_from(old readings, rules) and track.are_sorted(result.readings)
  claim if result.held_at is some(held) {
    may_wait(held, now, rules)
      and jumps(
        result.readings[result.readings.size - 1],
        (old readings)[(old readings).size - 1],
        rules,
      )
  }

  scatter = rules.scatter_mm
    else return Sifted { rows: proof_only(range_list(0, readings.size)), readings }

  var kept = List<Reading>(), wild = List<Moment>(), held_at: Moment? = none
  spec var rows = List<Int>()
  for at, reading in readings {
    if kept.last() is some(counted) {
      if readings.get(at + 1) is some(next) {
        // A row that's written twice mustn't vouch for itself.
        if next == reading and not reading.is_reset { continue }
        if is_wild(counted, reading, next, scatter) {
          wild.push(reading.at)
          continue
        }
      } else if is_jump(counted, reading, scatter) and may_wait(reading.at, now, rules) {
        held_at = reading.at
        continue
      }
    }

    kept.push(reading)
    spec rows = rows + [at]
  }

  Sifted { readings: kept, wild, held_at, rows: proof_only(rows) }
}
