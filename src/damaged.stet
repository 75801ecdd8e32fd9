// Guesses whose resets a damaged line of movement.csv tells of. A logger that loses power in the
// middle of a row writes its next one on the same line, and that may be another marker's reset.
import ./feed { DamagedLine }
import ./movement_row { Column, is_reset_word }

// Returns those of these names that the line may tell of a reset for.
pub fn names_reset(line: DamagedLine, names: [Text]) -> List<Text> {
  if not line.cells.any(is_reset_word) { return [] }

  names.filter(name => any at in 0..line.cells.size { is_named_at(line, at, name, names) })
}

fn is_named_at(line: DamagedLine, at: Size, name: Str, names: [Text]) -> Bool {
  cell = line.cells[at]
  if cell == name and name.to_float() is none { return true }

  // A number may be a reading, and a note may end in anything, so those need a row around them.
  row_start = at - place_of(:marker, line)
  time = line.cells.get(row_start + place_of(:time, line)) else return false
  has_event =
    line.cells.get(row_start + place_of(:event, line)) is some(event) and is_reset_word(event)
  is_in_row = time.contains(":") or (has_event and not names.has(time))

  // Only a row's first cell can have a torn row's end in front of it.
  is_in_row
    and if place_of(:marker, line) == 0 { ends_in_name(cell, name, names) } else { cell == name }
}

fn place_of(column: Column, line: DamagedLine) -> Size { line.places[Int(column)] }

// A longer name that the cell ends in is the one that's meant, unless what it adds could be the end
// of a torn number, as with 7.2511 and the names 1 and 11.
fn ends_in_name(cell: Str, name: Str, names: [Text]) -> Bool {
  cell.ends_with(name) and names.all(other => {
    added = other.strip_suffix(name) else return true
    added.is_empty()
      or not cell.ends_with(other)
      or (cell != other and added.bytes.all(byte => byte.is_digit()))
  })
}
