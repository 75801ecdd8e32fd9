// Leaves out the wild readings that a noisy instrument gives now and then.
import ./site { Millimeters, Rules }
import ./track { Reading }

// The readings that count, and the times of the wild ones. `rows` gives the place of each that
// counts among all the readings.
pub data Sifted { readings: List<Reading>, wild: List<Moment> = [], rows: ProofOnly<List<Int>> }

spec fn microns_apart(a: Reading, b: Reading) -> Int {
  max(a.position.units - b.position.units, b.position.units - a.position.units)
}

spec fn jumps(before: Reading, after: Reading, rules: Rules) -> Bool {
  rules.scatter_mm is some(scatter)
    and not after.is_reset
    and microns_apart(before, after) > 2 * scatter.units
}

// The reading at `at` is a jump from both the one at `counted` and the next, and those two are
// nearer each other than it is to either.
spec fn is_wild_at(readings: [Reading], counted: Int, at: Int, rules: Rules) -> Bool {
  0 <= counted < at < readings.size - 1
    and jumps(readings[counted], readings[at], rules)
    and jumps(readings[at], readings[at + 1], rules)
    and microns_apart(readings[counted], readings[at + 1])
      < microns_apart(readings[counted], readings[at])
    and microns_apart(readings[counted], readings[at + 1])
      < microns_apart(readings[at], readings[at + 1])
}

// After the reading at `counted`, just those before `end` are left out. Each is wild, or is there
// again in the next row.
spec fn skips_only_wild(readings: [Reading], counted: Int, end: Int, rules: Rules) -> Bool {
  0 <= counted < end <= readings.size
    and not is_wild_at(readings, counted, end, rules)
    and every at in counted + 1..end {
      not readings[at].is_reset
        and (is_wild_at(readings, counted, at, rules)
          or (rules.scatter_mm is not none and readings.get(at + 1) == readings[at]))
    }
}

// It has these readings in order, from the first on, apart from the wild ones.
pub spec fn Sifted.is_from(self, readings: [Reading], rules: Rules) -> Bool {
  @rows.size == @readings.size
    and (@rows.first() else readings.size) == 0
    and every at, row in @rows {
      skips_only_wild(readings, row, @rows.get(at + 1) else readings.size, rules)
        and @readings[at] == readings[row]
    }
}

fn distance(a: Reading, b: Reading) -> Millimeters { (a.position - b.position).abs() }

// Two good readings can be out in opposite directions, so it takes twice the scatter.
fn is_jump(before: Reading, after: Reading, scatter: Millimeters) -> Bool {
  not after.is_reset and i128(distance(before, after).units) > 2 * i128(scatter.units)
}

// Ground that slips doesn't come back, so its next reading is no nearer to where it was.
fn is_wild(counted: Reading, reading: Reading, next: Reading, scatter: Millimeters) -> Bool {
  is_jump(counted, reading, scatter)
    and is_jump(reading, next, scatter)
    and distance(counted, next) < min(distance(counted, reading), distance(reading, next))
}

pub fn sift(take readings: List<Reading>, rules: Rules) -> Sifted {
  proved require track.are_sorted(readings)

  claim result.is_from(old readings, rules) and track.are_sorted(result.readings)

  scatter = rules.scatter_mm
    else return Sifted { rows: proof_only(range_list(0, readings.size)), readings }

  var kept = List<Reading>(), wild = List<Moment>()
  spec var rows = List<Int>()
  for at, reading in readings {
    if kept.last() is some(counted) and readings.get(at + 1) is some(next) {
      // A row that's written twice mustn't vouch for itself.
      if next == reading and not reading.is_reset { continue }
      if is_wild(counted, reading, next, scatter) {
        wild.push(reading.at)
        continue
      }
    }

    kept.push(reading)
    spec rows = rows + [at]
  }

  Sifted { readings: kept, wild, rows: proof_only(rows) }
}
