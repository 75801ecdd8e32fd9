// Each marker's readings and resets, as movement.csv gives them.
part renaming

import ./damaged
import ./feed { Feed, Refusal, Refused }
import ./movement_row { Column, MovementRow }
import ./site { Millimeters, Name }
import ./track { Reading }

// The rows under one name, or those that count from all of a marker's names.
type Instrument {
  // What its logger writes when it doesn't answer.
  stand_ins: List<Millimeters>,
  readings: List<Reading> = [],  // in the file's order
  // Resets that came with no usable reading.
  bare_resets: List<Moment> = [],
  // One that came with no usable time either, which waits for the next reading in the file.
  is_reset_pending: Bool = false,
  // Only an earlier name keeps the lines of its usable rows, since only those may be left out
  // later.
  is_former: Bool = false,
  lines: List<Line> = [],
}

data Line { number: Size, at: Moment }

pub type MovementLog {
  pub readonly feed: Feed,
  // The usable rows that were left out for their name, in the file's order.
  pub readonly superseded: List<Refused> = [],
  instruments: Map<Text, Instrument> = Map(),  // by the name on their rows
  // The names of each marker that has had several, and its history, by the last of them.
  renamed: List<List<Name>> = [],
  histories: Map<Text, Instrument> = Map(),
}

// Each marker comes with its names, oldest first, and its logger's stand-ins.
pub fn MovementLog.new(markers: [(List<Name>, List<Millimeters>)]) -> MovementLog {
  var log = MovementLog { feed: Feed.new() }
  for (names, stand_ins) in markers {
    for at, name in names {
      log.instruments[name] = Instrument { stand_ins, is_former: at < names.size - 1 }
    }

    if names.size > 1 { log.renamed.push(names) }
  }

  log
}

// Takes in the whole file as it is now.
pub fn MovementLog.read(edit self, contents: [u8]) {
  if not @feed.is_continued_by(contents) {
    @feed = Feed.new()
    for _, edit instrument in @instruments {
      instrument = Instrument { stand_ins: instrument.stand_ins, is_former: instrument.is_former }
    }
  }

  all_names = @instruments.keys()
  @feed.read(contents, Column.all.map(column => column.name), line => {
    row = MovementRow(line)
    if row.may_be_reset() {
      named = if line.damage is some(damage) { damaged.names_reset(damage, all_names) } else { [] }
      strays = named.filter(name => name != row.marker)
      for name in strays { note_reset(edit @instruments, name) }
      pass_back_resets(edit @instruments, @renamed, row, strays)
    }

    edit instrument = @instruments.get(row.marker) else fail Refusal.unknown_marker
    instrument.add_row(row)
    if instrument.is_former {
      instrument.lines.push(Line {
        number: line.line_number,
        at: row.at() else panic("it was usable"),
      })
    }
  })

  @superseded.clear()
  for names in @renamed {
    @histories[names[names.size - 1]] = join(names, @instruments, edit @superseded)
  }

  @superseded.sort_by_int(row => row.line_number)
}

fn note_reset(edit instruments: Map<Text, Instrument>, name: Str) {
  edit instrument = instruments.get(name) else panic("the log was made with every name")
  instrument.is_reset_pending = true
}

fn Instrument.add_row(edit self, row: MovementRow) {
  // A row is used or refused, and nothing that came before it is lost.
  claim fails or @readings.size > old @readings.size or @has_newer_reset(old self)
  claim (old @readings).is_prefix_of(@readings) and (old @bare_resets).is_prefix_of(@bare_resets)

  // Any row that may tell of a reset leaves one on record, whether it can be used or not.
  claim if row.is_damaged or not row.event.is_empty() { @has_newer_reset(old self) }

  // A reset with no time goes between the readings on either side of it, in whichever order.
  claim if old @is_reset_pending and not @is_reset_pending {
    @readings.size > old @readings.size
      and @readings.last() is some(next)
      and (next.is_reset
        or ((old @readings).last() is some(before)
          and @bare_resets.any(at => next.at <= at < before.at)))
  }

  parsed = row.reading(@stand_ins) catch reason {
    if row.may_be_reset() { @add_bare_reset(row) }
    fail reason
  }

  reading = parsed else return @add_bare_reset(row)
  if @is_reset_pending and @readings.last() is some(before) and @runs_back_to(reading) {
    @bare_resets.push(before.at - 1us)
    @is_reset_pending = false
  }

  @readings.push(Reading { ..reading, is_reset: reading.is_reset or @is_reset_pending })
  @is_reset_pending = false
}

// The file has its newest rows first here. One row with a mistyped year doesn't make it so.
fn Instrument.runs_back_to(self, next: Reading) -> Bool {
  @readings.last_items(2).all(reading => reading.at > next.at)
}

spec fn Instrument.has_newer_reset(self, before: Instrument) -> Bool {
  @is_reset_pending
    or @bare_resets.size > before.bare_resets.size
    or any i in before.readings.size..@readings.size { @readings[i].is_reset }
}

fn Instrument.add_bare_reset(edit self, row: MovementRow) {
  match row.at() {
    some(at) => @bare_resets.push(at)
    none => @is_reset_pending = true
  }
}

// Returns the times of a listed marker's resets that came with no reading.
pub fn MovementLog.bare_resets(self, marker: Str) -> [Moment] { @instrument(marker).bare_resets }

fn MovementLog.instrument(self, marker: Str) -> read Instrument {
  @find(marker) else panic("the log was made with every marker")
}

fn MovementLog.find(self, marker: Str) -> read Instrument? {
  @histories.get(marker) else @instruments.get(marker)
}

// The marker's usable rows, in the file's order.
pub spec fn MovementLog.rows(self, marker: Str) -> [Reading] {
  if @find(marker) is some(instrument) { instrument.readings } else { [] }
}

// The file tells of a reset that may have come between readings at these two times.
pub spec fn MovementLog.has_reset(self, marker: Str, from: Moment, to: Moment) -> Bool {
  @find(marker) is some(instrument) and instrument.has_reset(from, to)
}

spec fn Instrument.has_reset(self, from: Moment, to: Moment) -> Bool {
  (any at in @bare_resets { from <= at <= to })
    or any row in @readings { row.is_reset and from < row.at <= to }
}

// If the instrument was reset on a row of this reading's time, the reading is from such a row.
spec fn Instrument.is_from_new_zero(self, reading: Reading) -> Bool {
  (every row in @readings { not (row.is_reset and row.at == reading.at) }) or any row in @readings {
    row.is_reset and row.at == reading.at and row.position == reading.position
  }
}

// These are the marker's rows, and no other's, in order of time. Wherever time passes between two
// of them, the later is marked just if the file tells of a reset in between.
pub spec fn MovementLog.gives(self, marker: Str, readings: [Reading]) -> Bool {
  instrument = @find(marker) else return false
  track.are_sorted(readings)
    and are_same_rows(readings, instrument.readings)
    and every i in 1..readings.size {
      (from, to) = (readings[i - 1].at, readings[i].at)
      if from < to {
        readings[i].is_reset == instrument.has_reset(from, to)
          and instrument.is_from_new_zero(readings[i - 1])
      }
    }
}

// The file tells of no reset between two readings if none after the first of them is marked.
pub proof fn no_mark_is_no_reset(
  log: MovementLog,
  marker: Str,
  readings: [Reading],
  first: Int,
  last: Int,
) {
  require log.gives(marker, readings), 0 <= first < last < readings.size
  require readings[first].at < readings[last].at
  require every at in first + 1..last + 1 { not readings[at].is_reset }

  claim not log.has_reset(marker, readings[first].at, readings[last].at)

  if readings[first].at < readings[last - 1].at {
    no_mark_is_no_reset(log, marker, readings, first, last - 1)
  }
}

spec fn is_among(reading: Reading, rows: [Reading]) -> Bool {
  any row in rows { row.at == reading.at and row.position == reading.position }
}

spec fn are_same_rows(a: [Reading], b: [Reading]) -> Bool {
  a.size == b.size and (every row in a { is_among(row, b) }) and every row in b { is_among(row, a) }
}

// Returns a listed marker's readings in order of time. A reading at the very time of a reset could
// be from either side of it, so only the one on the reset's own row is trusted to be from after.
pub fn MovementLog.readings(self, marker: Str) -> List<Reading> {
  claim @gives(marker, result)

  instrument = @instrument(marker)
  var readings = instrument.readings.sorted_by(reading => (reading.at, reading.is_reset))
  spec rows = readings
  share_resets(edit readings)
  spec shared = readings
  prove every i in 1..rows.size {
    if rows[i - 1].at < rows[i].at {
      shared[i].is_reset
        == any row in instrument.readings { row.is_reset and rows[i - 1].at < row.at <= rows[i].at }
    }
  }

  mark_resets(edit readings, instrument.bare_resets)
  readings
}

spec fn differ_only_in_marks(a: [Reading], b: [Reading]) -> Bool {
  a.size == b.size
    and every i in 0..a.size { a[i].at == b[i].at and a[i].position == b[i].position }
}

// Marks each reading that comes before a marked one of the same time.
fn share_resets(edit readings: List<Reading>) {
  proved require track.are_sorted(readings)

  claim differ_only_in_marks(readings, old readings)
  claim every i in 0..readings.size { readings[i].is_reset == has_reset_from(old readings, i) }

  for at in reverse 1..readings.size {
    invariant every i in 0..readings.size {
      readings[i].is_reset
        == if i >= at - 1 { has_reset_from(old readings, i) } else { (old readings)[i].is_reset }
    }

    if readings[at].is_reset and readings[at - 1].at == readings[at].at {
      readings[at - 1].is_reset = true
    }
  }
}

spec fn has_reset_from(readings: [Reading], first: Int) -> Bool {
  0 <= first and any i in first..readings.size {
    readings[i].is_reset and readings[i].at == readings[first].at
  }
}

// Marks the readings at the time of each reset, and the first one after it.
fn mark_resets(edit readings: List<Reading>, resets: [Moment]) {
  proved require track.are_sorted(readings)

  claim differ_only_in_marks(readings, old readings)
  claim every i in 1..readings.size {
    readings[i].is_reset
      == ((old readings)[i].is_reset
        or any at in resets { readings[i - 1].at <= at <= readings[i].at })
  }

  for done, reset in resets {
    invariant every i in 1..readings.size {
      readings[i].is_reset
        == ((old readings)[i].is_reset
          or any at in resets[..done] { readings[i - 1].at <= at <= readings[i].at })
    }

    first = readings.partition_point(reading => reading.at < reset)
    first_after = readings.partition_point(reading => reading.at <= reset)
    for at in first..min(first_after + 1, readings.size) { readings[at].is_reset = true }
  }
}
