// Puts a marker's readings in order of time, and marks those that follow a reset.
part of movement

// The rows under one name, or those that count from all of a marker's names.
type History {
  readings: List<Reading> = [],  // in the file's order
  // Resets that came with no usable reading.
  bare_resets: List<Moment> = [],
}

// The file has its newest rows first here. One row with a mistyped year doesn't make it so.
fn History.runs_back_to(self, next: Reading) -> Bool {
  @readings.last_items(2).all(reading => reading.at > next.at)
}

spec fn History.has_reset(self, from: Moment, to: Moment) -> Bool {
  (any at in @bare_resets { from <= at <= to })
    or any row in @readings { row.is_reset and from < row.at <= to }
}

// If the instrument was reset on a row of this reading's time, the reading is from such a row.
spec fn History.is_from_new_zero(self, reading: Reading) -> Bool {
  (every row in @readings { not (row.is_reset and row.at == reading.at) }) or any row in @readings {
    row.is_reset and row.at == reading.at and row.position == reading.position
  }
}

spec fn is_among(reading: Reading, rows: [Reading]) -> Bool {
  any row in rows { row.at == reading.at and row.position == reading.position }
}

spec fn are_same_rows(a: [Reading], b: [Reading]) -> Bool {
  a.size == b.size and (every row in a { is_among(row, b) }) and every row in b { is_among(row, a) }
}

// These are its rows in order of time. Wherever time passes between two of them, the later is
// marked just if the file tells of a reset in between.
spec fn History.gives(self, readings: [Reading]) -> Bool {
  track.are_sorted(readings)
    and are_same_rows(readings, @readings)
    and every i in 1..readings.size {
      (from, to) = (readings[i - 1].at, readings[i].at)
      if from < to {
        readings[i].is_reset == @has_reset(from, to) and @is_from_new_zero(readings[i - 1])
      }
    }
}

// A reading at the very time of a reset could be from either side of it, so only the one on the
// reset's own row is trusted to be from after.
fn History.in_order(self) -> List<Reading> {
  claim @gives(result)

  var readings = @readings.sorted_by(reading => (reading.at, reading.is_reset))
  spec rows = readings
  share_resets(edit readings)
  spec shared = readings
  prove every i in 1..rows.size {
    if rows[i - 1].at < rows[i].at {
      shared[i].is_reset
        == any row in @readings { row.is_reset and rows[i - 1].at < row.at <= rows[i].at }
    }
  }

  mark_resets(edit readings, @bare_resets)
  readings
}

spec fn differ_only_in_marks(a: [Reading], b: [Reading]) -> Bool {
  a.size == b.size
    and every i in 0..a.size { a[i].at == b[i].at and a[i].position == b[i].position }
}

// Marks each reading that comes before a marked one of the same time.
fn share_resets(edit readings: List<Reading>) {
  proved require track.are_sorted(readings)

  claim differ_only_in_marks(readings, old readings)
  claim every i in 0..readings.size { readings[i].is_reset == has_reset_from(old readings, i) }

  for at in reverse 1..readings.size {
    invariant every i in 0..readings.size {
      readings[i].is_reset
        == if i >= at - 1 { has_reset_from(old readings, i) } else { (old readings)[i].is_reset }
    }

    if readings[at].is_reset and readings[at - 1].at == readings[at].at {
      readings[at - 1].is_reset = true
    }
  }
}

spec fn has_reset_from(readings: [Reading], first: Int) -> Bool {
  0 <= first and any i in first..readings.size {
    readings[i].is_reset and readings[i].at == readings[first].at
  }
}

// Marks the readings at the time of each reset, and the first one after it.
fn mark_resets(edit readings: List<Reading>, resets: [Moment]) {
  proved require track.are_sorted(readings)

  claim differ_only_in_marks(readings, old readings)
  claim every i in 1..readings.size {
    readings[i].is_reset
      == ((old readings)[i].is_reset
        or any at in resets { readings[i - 1].at <= at <= readings[i].at })
  }

  for done, reset in resets {
    invariant every i in 1..readings.size {
      readings[i].is_reset
        == ((old readings)[i].is_reset
          or any at in resets[..done] { readings[i - 1].at <= at <= readings[i].at })
    }

    first = readings.partition_point(reading => reading.at < reset)
    first_after = readings.partition_point(reading => reading.at <= reset)
    for at in first..min(first_after + 1, readings.size) { readings[at].is_reset = true }
  }
}
