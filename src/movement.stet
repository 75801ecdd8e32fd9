// Each marker's readings and resets, as movement.csv gives them.
part history, renaming

import ./damaged
import ./feed { Feed, Refusal, Refused }
import ./movement_row { Column, MovementRow }
import ./site { Millimeters, Name }
import ./track { Reading }

// The rows that have come under one name.
type NameLog {
  // What its logger writes when it doesn't answer.
  stand_ins: List<Millimeters>,
  history: History = History {},
  // A reset that came with no usable time, which waits for the next reading in the file.
  is_reset_pending: Bool = false,
  // Only an earlier name keeps the lines of its usable rows, since only those may be left out
  // later.
  is_former: Bool = false,
  lines: List<Line> = [],
}

data Line { number: Size, at: Moment }

pub type MovementLog {
  pub readonly feed: Feed,
  // The usable rows that were left out for their name, in the file's order.
  pub readonly superseded: List<Refused> = [],
  by_name: Map<Text, NameLog> = Map(),
  // The names of each marker that has had several, and its whole history, by the last of them.
  renamed: List<List<Name>> = [],
  joined: Map<Text, History> = Map(),
}

// Each marker comes with its names, oldest first, and its logger's stand-ins.
pub fn MovementLog.new(markers: [(List<Name>, List<Millimeters>)]) -> MovementLog {
  var log = MovementLog { feed: Feed.new() }
  for (names, stand_ins) in markers {
    for at, name in names {
      log.by_name[name] = NameLog { stand_ins, is_former: at < names.size - 1 }
    }

    if names.size > 1 { log.renamed.push(names) }
  }

  log
}

// Takes in the whole file as it is now.
pub fn MovementLog.read(edit self, contents: [u8]) {
  if not @feed.is_continued_by(contents) {
    @feed = Feed.new()
    for _, edit log in @by_name {
      log = NameLog { stand_ins: log.stand_ins, is_former: log.is_former }
    }
  }

  all_names = @by_name.keys()
  @feed.read(contents, Column.all.map(column => column.name), line => {
    row = MovementRow(line)
    if row.may_be_reset() {
      named = if line.damage is some(damage) { damaged.names_reset(damage, all_names) } else { [] }
      strays = named.filter(name => name != row.marker)
      for name in strays { note_reset(edit @by_name, name) }
      pass_back_resets(edit @by_name, @renamed, row, strays)
    }

    edit log = @by_name.get(row.marker) else fail Refusal.unknown_marker
    log.add_row(row)
    if log.is_former {
      log.lines.push(Line { number: line.line_number, at: row.at() else panic("it was usable") })
    }
  })

  @superseded.clear()
  for names in @renamed {
    @joined[names[names.size - 1]] = join(names, @by_name, edit @superseded)
  }

  @superseded.sort_by_int(row => row.line_number)
}

fn note_reset(edit by_name: Map<Text, NameLog>, name: Str) {
  edit log = by_name.get(name) else panic("the log was made with every name")
  log.is_reset_pending = true
}

fn NameLog.add_row(edit self, row: MovementRow) {
  // A row is used or refused, and nothing that came before it is lost.
  claim fails or @history.readings.size > old @history.readings.size or @has_newer_reset(old self)
  claim (old @history.readings).is_prefix_of(@history.readings)
    and (old @history.bare_resets).is_prefix_of(@history.bare_resets)

  // Any row that may tell of a reset leaves one on record, whether it can be used or not.
  claim if row.is_damaged or not row.event.is_empty() { @has_newer_reset(old self) }

  // A reset with no time goes between the readings on either side of it, in whichever order.
  claim if old @is_reset_pending and not @is_reset_pending {
    @history.readings.size > old @history.readings.size
      and @history.readings.last() is some(next)
      and (next.is_reset
        or ((old @history.readings).last() is some(before)
          and @history.bare_resets.any(at => next.at <= at < before.at)))
  }

  parsed = row.reading(@stand_ins) catch reason {
    if row.may_be_reset() { @add_bare_reset(row) }
    fail reason
  }

  reading = parsed else return @add_bare_reset(row)
  if @is_reset_pending
      and @history.readings.last() is some(before)
      and @history.runs_back_to(reading) {
    @history.bare_resets.push(before.at - 1us)
    @is_reset_pending = false
  }

  @history.readings.push(Reading { ..reading, is_reset: reading.is_reset or @is_reset_pending })
  @is_reset_pending = false
}

spec fn NameLog.has_newer_reset(self, before: NameLog) -> Bool {
  @is_reset_pending
    or @history.bare_resets.size > before.history.bare_resets.size
    or any i in before.history.readings.size..@history.readings.size {
      @history.readings[i].is_reset
    }
}

fn NameLog.add_bare_reset(edit self, row: MovementRow) {
  match row.at() {
    some(at) => @history.bare_resets.push(at)
    none => @is_reset_pending = true
  }
}

// Returns the times of a listed marker's resets that came with no reading.
pub fn MovementLog.bare_resets(self, marker: Str) -> [Moment] { @history_of(marker).bare_resets }

fn MovementLog.history_of(self, marker: Str) -> read History {
  @find(marker) else panic("the log was made with every marker")
}

fn MovementLog.find(self, marker: Str) -> read History? {
  @joined.get(marker) else @by_name.get(marker)?.history
}

// The marker's usable rows, in the file's order.
pub spec fn MovementLog.rows(self, marker: Str) -> [Reading] {
  if @find(marker) is some(history) { history.readings } else { [] }
}

// The file tells of a reset that may have come between readings at these two times.
pub spec fn MovementLog.has_reset(self, marker: Str, from: Moment, to: Moment) -> Bool {
  @find(marker) is some(history) and history.has_reset(from, to)
}

// These are the marker's rows, and no other's, in order of time and with their resets marked.
pub spec fn MovementLog.gives(self, marker: Str, readings: [Reading]) -> Bool {
  @find(marker) is some(history) and history.gives(readings)
}

// The file tells of no reset between two readings if none after the first of them is marked.
pub proof fn no_mark_is_no_reset(
  log: MovementLog,
  marker: Str,
  readings: [Reading],
  first: Int,
  last: Int,
) {
  require log.gives(marker, readings), 0 <= first < last < readings.size
  require readings[first].at < readings[last].at
  require every at in first + 1..last + 1 { not readings[at].is_reset }

  claim not log.has_reset(marker, readings[first].at, readings[last].at)

  if readings[first].at < readings[last - 1].at {
    no_mark_is_no_reset(log, marker, readings, first, last - 1)
  }
}

// Returns a listed marker's readings in order of time.
pub fn MovementLog.readings(self, marker: Str) -> List<Reading> {
  claim @gives(marker, result)

  @history_of(marker).in_order()
}
