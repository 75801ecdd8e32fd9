// Each marker's readings and resets, as movement.csv gives them.
import ./feed { Feed, Refusal, Row }
import ./site { Name }
import ./track { Position, Reading }

type Instrument {
  readings: List<Reading> = [],  // in the file's order
  // Resets that came with no usable reading.
  bare_resets: List<Moment> = [],
  // One that came with no usable time either, which is put on the next reading in the file.
  is_reset_pending: Bool = false,
}

pub type MovementLog { pub readonly feed: Feed, instruments: Map<Text, Instrument> }

pub fn MovementLog.new(markers: [Name]) -> MovementLog {
  MovementLog { feed: Feed.new(), instruments: Map.of(markers, name => (name, Instrument {})) }
}

// Takes in the whole file as it is now.
pub fn MovementLog.read(edit self, contents: [u8]) {
  if not @feed.is_continued_by(contents) {
    @feed = Feed.new()
    for _, edit instrument in @instruments { instrument = Instrument {} }
  }

  @feed.read(contents, ["marker", "time", "mm", "event"], row => {
    edit instrument = @instruments.get(row.cells[0]) else fail Refusal.unknown_marker
    instrument.add_row(row)
  })
}

// Returns none for a row that only records a reset.
fn parse_reading(row: Row) -> Reading? {
  [_, time, mm, event] = row.cells else panic("four columns were asked for")
  if row.is_damaged { fail Refusal.damaged }

  at = feed.parse_time(time) else fail Refusal.bad_time
  is_reset = event.equals_no_case_ascii("reset")
  if not is_reset and not event.is_empty() { fail Refusal.unknown_event }
  if is_reset and mm.is_empty() { return none }

  position = Position.of(feed.parse_millimeters(mm)) else fail Refusal.out_of_range
  Reading { at, position, is_reset }
}

fn Instrument.add_row(edit self, row: Row) {
  parsed = parse_reading(row) catch reason {
    // If this row told of a reset, dropping it would turn the reset into movement.
    if row.is_damaged or not row.cells[3].is_empty() { @add_bare_reset(row) }
    fail reason
  }

  reading = parsed else return @add_bare_reset(row)
  @readings.push(Reading { ..reading, is_reset: reading.is_reset or @is_reset_pending })
  @is_reset_pending = false
}

fn Instrument.add_bare_reset(edit self, row: Row) {
  match feed.parse_time(row.cells[1]) {
    some(at) => @bare_resets.push(at)
    none => @is_reset_pending = true
  }
}

// Returns a listed marker's readings in order of time. A reading at the very time of a reset could
// be from either side of it, so only the one on the reset's own row is trusted to be from after.
pub fn MovementLog.readings(self, marker: Str) -> List<Reading> {
  claim track.are_sorted(result)

  instrument = @instruments.get(marker) else panic("the log was made with every marker")
  var readings = instrument.readings.sorted_by(reading => (reading.at, reading.is_reset))
  for at in reverse 1..readings.size {
    if readings[at].is_reset and readings[at - 1].at == readings[at].at {
      readings[at - 1].is_reset = true
    }
  }

  for reset in instrument.bare_resets {
    first = readings.partition_point(reading => reading.at < reset)
    first_after = readings.partition_point(reading => reading.at <= reset)
    for at in first..min(first_after + 1, readings.size) { readings[at].is_reset = true }
  }

  readings
}
