// Follows a CSV file that a logger keeps adding to, and lists the lines that can't be used.
import csv
import time
import ./site { Millimeters }

pub table Refusal | message: Str {
  bad_header      | "the header lacks a column, or has one twice, so no row can be read"
  damaged         | "the row isn't valid CSV, or has more cells than the header"
  bad_time        | "the time isn't like 2027-01-08T06:00:00Z"
  bad_number      | "mm isn't a number"
  out_of_range    | "mm is out of range"
  no_reading      | "mm is the logger's stand-in for no reading"
  unknown_marker  | "the marker isn't in site.json"
  unknown_event   | "the event isn't blank or reset"
  superseded      | "a newer name of the marker has taken over"
}

pub data Refused { line_number: Size, reason: Refusal }

// `cells` has the columns that were asked for, in that order. In a damaged row, they're a guess.
pub data Row { line_number: Size, cells: List<Text>, damage: DamagedLine? }

// Everything that's on the line, and where the header has each of the columns that were asked for.
pub data DamagedLine { cells: List<Text>, places: List<Size> }

// A line of the file, before its columns are picked out.
data Line { number: Size, cells: List<Text>, is_valid: Bool }

type Header = awaited | unusable | found(Columns)
data Columns { wanted: List<Size>, count: Size }

pub type Feed {
  seen: List<u8> = [],
  line_count: Size = 0,
  header: Header = :awaited,
  pub readonly refused: List<Refused> = [],
  pub readonly has_unfinished_line: Bool = false,
}

pub fn Feed.new() -> Feed { Feed {} }

// False if the file has been edited or replaced, and so has to be read from its start again.
pub fn Feed.is_continued_by(self, contents: [u8]) -> Bool { contents.starts_with(@seen) }

// Passes on each row that's new. A last line with no line break waits, since "12" may become "125".
pub fn Feed.read(edit self, contents: [u8], names: [Str], use: fn(Row) fails Refusal) {
  require @seen.size <= contents.size

  (complete, rest) = split_unfinished(contents[@seen.size..])
  @seen.extend(complete)
  @has_unfinished_line = not rest.trim().is_empty()
  if complete.is_empty() { return }

  var reader = csv.line_reader(',')
  for line in complete[..complete.size - 1].split('\n') {
    @line_count += 1
    content = without_marks(line)
    if content.is_empty() { continue }
    @read_row(parse_line(edit reader, content, @line_count), names, use) catch reason {
      @refused.push(Refused { line_number: @line_count, reason })
    }
  }
}

fn split_unfinished(bytes: [u8]) -> ([u8], [u8]) {
  end = (bytes.find_last('\n') else -1) + 1
  (bytes[..end], bytes[end..])
}

// Trims a line. Some tools write a byte-order mark each time that they add to a file.
fn without_marks(line: [u8]) -> [u8] {
  var rest = line.trim()
  while rest.strip_prefix("\u{feff}") is some(after) { rest = after.trim() }
  rest
}

// A row is always one line, so that a stray quote can't swallow the readings after it.
fn parse_line(edit reader: csv.LineReader, text: [u8], number: Size) -> Line {
  if reader.add_line(text) is :row { return Line { number, cells: reader.row, is_valid: true } }

  reader = csv.line_reader(',')
  cells = text.utf8_lossy().replace("\"", "").split(',').map(cell => copy cell)
  Line { number, cells, is_valid: false }
}

fn Feed.read_row(edit self, line: Line, names: [Str], use: fn(Row) fails Refusal) {
  match @header {
    :awaited => {
      @header = :unusable
      @header = :found(find_columns(line, names))
    }
    :unusable => {}
    :found(columns) => use(columns.pick(line))
  }
}

fn Columns.pick(self, line: Line) -> Row {
  Row {
    line_number: line.number,
    // A row may leave out the blank cells at its end.
    cells: @wanted.map(at => if at < line.cells.size { copy line.cells[at].trim() } else { "" }),
    damage: if line.is_valid and line.cells.size <= @count {
      none
    } else {
      DamagedLine { cells: line.cells.map(cell => copy cell.trim()), places: @wanted }
    },
  }
}

fn find_columns(header: Line, names: [Str]) -> Columns {
  titles = header.cells.map(cell => cell.trim().lower_ascii())
  wanted: List<Size> = names.map(name => {
    if titles.count(title => title == name) > 1 { fail Refusal.bad_header }
    titles.find_where(title => title == name) else fail Refusal.bad_header
  })

  Columns { wanted, count: titles.size }
}

// Drops any fraction of a second.
pub fn parse_time(cell: Str) -> Moment? { time.parse(cell).map(at => at.round_down(1s)) }

// Rounds to the micron.
pub fn parse_millimeters(cell: Str) -> Millimeters {
  number = cell.to_float() else fail Refusal.bad_number
  Millimeters.from_float(number, :half_even) else fail Refusal.out_of_range
}
