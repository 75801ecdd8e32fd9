// One row of movement.csv, and what its cells say.
import ./feed { Refusal, Row }
import ./site { Millimeters }
import ./track { Position, Reading }

// The columns that a Feed is asked for.
pub type Column = marker | time | mm | event

pub data MovementRow { marker: Str, time: Str, mm: Str, event: Str, is_damaged: Bool }

pub fn MovementRow.new(row: Row) -> MovementRow {
  [marker, time, mm, event] = row.cells else panic("four columns were asked for")
  MovementRow { marker, time, mm, event, is_damaged: row.damage is not none }
}

pub fn is_reset_word(cell: Str) -> Bool { cell.equals_no_case_ascii("reset") }

// If such a row can't be used, dropping it could turn a reset into movement.
pub fn MovementRow.may_be_reset(self) -> Bool { @is_damaged or not @event.is_empty() }

pub fn MovementRow.at(self) -> Moment? { feed.parse_time(@time) }

// Returns none for a row that only records a reset. `stand_ins` are what its logger writes when the
// instrument doesn't answer.
pub fn MovementRow.reading(self, stand_ins: [Millimeters]) -> Reading? {
  if @is_damaged { fail Refusal.damaged }

  at = @at() else fail Refusal.bad_time
  is_reset = is_reset_word(@event)
  if not is_reset and not @event.is_empty() { fail Refusal.unknown_event }
  if is_reset and @mm.is_empty() { return none }

  shown = feed.parse_millimeters(@mm)
  if stand_ins.has(shown) { fail Refusal.no_reading }

  position = Position.of(shown) else fail Refusal.out_of_range
  Reading { at, position, is_reset }
}
