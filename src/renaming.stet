// Joins the rows under a marker's names into one history.
part of movement

// Returns the history of a marker with these names, which go from oldest to newest.
fn join(names: [Name], by_name: Map<Text, NameLog>, edit superseded: List<Refused>) -> History {
  var history = History {}
  for name in reverse names {
    older = by_name.get(name) else panic("the log was made with every name")
    left_out = history.take_over_from(older)
    superseded += left_out.map(line => Refused { line_number: line.number, reason: :superseded })
  }

  history
}

// Adds an older name's rows, up to the time of the first reading that's here already, and returns
// the lines of the rest.
fn History.take_over_from(edit self, older: NameLog) -> List<Line> {
  spec newer = old @readings
  spec kept = older.history.readings.filter(reading => comes_before(reading.at, newer))

  // No newer row is lost, and an older one is kept just if it comes before them all.
  claim @readings.size == kept.size + newer.size and @readings[..kept.size] == kept
  claim differ_only_in_marks(@readings[kept.size..], newer)
  claim result == older.lines.filter(line => not comes_before(line.at, newer))

  // Nor is any of those rows' resets lost.
  claim every at, reading in newer { not reading.is_reset or @readings[kept.size + at].is_reset }
  claim @bare_resets
    == old @bare_resets + older.history.bare_resets.filter(at => comes_before(at, newer))

  // Whatever the two names' zeros are, the ground isn't seen to move from one to the other.
  claim every last in kept {
    every first in newer {
      if (every other in kept { other.at <= last.at })
          and every other in newer { first.at <= other.at } {
        last.position == first.position or @has_reset(last.at, first.at)
      }
    }
  }

  start = @readings.map(reading => reading.at).min()
  earlier = older.history.readings.filter(reading => precedes(reading.at, start))
  firsts = @readings.filter(reading => reading.at == start)

  // A new name may have a zero of its own. If one of these rows is a reset, it's the one to trust.
  if not firsts.any(reading => reading.is_reset) and not goes_on_repeating(earlier, firsts) {
    for edit reading in @readings {
      if reading.at == start { reading.is_reset = true }
    }
  }

  @readings = earlier + @readings
  @bare_resets += older.history.bare_resets.filter(at => precedes(at, start))
  older.lines.filter(line => not precedes(line.at, start))
}

spec fn comes_before(at: Moment, readings: [Reading]) -> Bool {
  every reading in readings { at < reading.at }
}

fn precedes(at: Moment, start: Moment?) -> Bool { at < (start else return true) }

// The readings of the last two times and the `next` ones all have one value. A reset there would
// end the run of an instrument that's still stuck, and let it pass for still ground.
fn goes_on_repeating(earlier: [Reading], next: [Reading]) -> Bool {
  times = earlier.map(reading => reading.at)
  last = times.max() else return false
  before = times.filter(at => at < last).max() else return false
  run = earlier.filter(reading => reading.at >= before) + next
  run.all(reading => reading.position == run[0].position)
}

// A reset with no time waits for the next reading, which may still come under an older name.
// `row` may be a reset, and `strays` are the other names that its line may tell of one for.
fn pass_back_resets(
  edit by_name: Map<Text, NameLog>,
  renamed: [List<Name>],
  row: MovementRow,
  strays: [Text],
) {
  for names in renamed {
    named = names.find_last_where(name => {
      strays.has(name) or (name == row.marker and row.at() is none)
    }) else continue

    for name in names[..named] { note_reset(edit by_name, name) }
  }
}
