import time
import ./helpers { hour }
import ./site { Millimeters }

// Each row starts with an hour, which is turned into a time if it's a number.
pub fn contents_of(rows: [Str]) -> Text {
  var contents = "time,marker,mm,event\n"
  for row in rows {
    (first, rest) = row.cut(',')
    at = if first.to_int() is some(count) { time.format(hour(count)) } else { first }
    contents.add("{at},{rest else ""}\n")
  }

  contents
}

fn log_of(rows: [Str]) -> MovementLog {
  var log = MovementLog.new([(["A"], []), (["B"], [])])
  log.read(contents_of(rows))
  log
}

fn moves_of_a(rows: [Str]) -> List<Millimeters> {
  track.steps(log_of(rows).readings("A"), 10).map(step => step.distance)
}

test "markers are kept apart, and late or repeated rows fall into place" {
  expect moves_of_a(["0,A,0", "0,B,70", "3,A,6,", "1,A,1", "3,A,6", "2,B,0,reset", "2,A,3"])
    == [1, 2, 3]
}

test "a reset is honored however it's written" {
  reset = each(
    "2,A,500,reset",
    "2,A,500,RESET",
    "2,A,,reset",
    "2,A,oops,reset",
    "2,A,500,rezeroed",
    "2,A,500,,reset",
    "2,A,\"500,reset",
    "noon,A,500,reset",
  )
  expect moves_of_a(["0,A,0", "1,A,1", reset, "3,A,500", "4,A,502"]).sum() == 3
}

test "a reset can be recorded afterward" {
  reset = each("2,A,,reset", "2,A,500,reset")
  expect moves_of_a(["0,A,0", "1,A,1", "2,A,500", "3,A,500", "4,A,502", reset]).sum() == 3
}

test "a reading at the time of a reset may be from before it" {
  reset = each("2,A,,reset", "2,A,500,reset")
  expect moves_of_a(["0,A,0", "1,A,1", reset, "2,A,1", "3,A,500", "4,A,502"]).sum() == 3
}

test "a bad row with no event loses no movement" {
  rows: List<Str> = ["0,A,0", "1,A,", "1,C,5", "1,A,10000000.001", "2,A,40"]
  expect moves_of_a(rows) == [40]
  expect log_of(rows).feed.refused.map(refused => refused.reason)
    == [:bad_number, :unknown_marker, :out_of_range]
}

test "a file with no event column is refused, since its resets would be missed" {
  var log = MovementLog.new([(["A"], [])])
  log.read("time,marker,mm,note\n2027-01-01T00:00:00Z,A,1,reset\n")
  expect log.feed.refused[0].reason is :bad_header and log.readings("A").is_empty()
}

test "a file that's replaced leaves no readings behind" {
  var log = log_of(["0,A,0", "1,A,1"])
  log.read("time,marker,mm,event\n")
  expect log.readings("A").is_empty()
}

type Event = reading | reset_with_reading(i16) | reset_alone(i16)

test "still ground never moves, in any order of rows" (events: List<(Event, u8, u8)>) {
  var rows = List<(u8, Text)>(), shown = 0, at = 0
  for (event, place_in_file, wait) in events {
    at += 1 + wait % 3
    match event {
      :reading => rows.push((place_in_file, "{at},A,{shown}"))
      :reset_with_reading(value) => {
        if wait > 127 { rows.push((wait, "{at},A,{shown}")) }
        shown = value
        rows.push((place_in_file, "{at},A,{shown},reset"))
      }
      :reset_alone(value) => {
        rows.push((wait, "{at},A,{if wait > 127 { shown } else { Int(value) }}"))
        shown = value
        rows.push((place_in_file, "{at},A,,reset"))
      }
    }
  }

  rows.sort()
  expect moves_of_a(rows.map(row => row.1[..])).all(distance => distance == 0)
}

test "a reset with a mistyped time is honored in a file that has its newest rows first" {
  expect moves_of_a(["4,A,502", "3,A,500", "noon,A,500,reset", "1,A,1", "0,A,0"]) == [1, 2]
}

test "a reset is honored though it was written onto the end of another marker's torn row" {
  expect moves_of_a(["0,A,0", "1,A,1", "1,B,7.{hour(2)},A,500,reset", "3,A,500", "4,A,502"])
    == [1, 2]
}

test "a row with a mistyped year doesn't lead a reset with no time astray" {
  expect moves_of_a(["0,A,0", "1,A,1", "9999,A,502", "noon,A,500,reset", "3,A,500", "4,A,502"])
    == [1, 2, 0]
}

type Damage = unharmed | mistyped_time | stray_quote | after_torn_row(kept: u8)

test "damage to the rows of resets neither adds movement nor loses any" (
  events: List<(i16, Damage)?>,
  columns_are_swapped: Bool,
  is_newest_first: Bool,
) {
  // The ground moves 1 mm an hour. Each reset is followed by two readings. A torn row keeps at
  // least its marker's comma, since "BA" would just be a marker that isn't listed.
  var lines = List<Text>(), shown = 0, at = 0, expected = 0
  for event in [none] + events {
    if event is some((zero, damage)) {
      (at, shown) = (at + 1, Int(zero))
      when = if damage is :mistyped_time { "noon" } else { time.format(hour(at)) }
      row = line_of(when, "A", "{shown},reset", columns_are_swapped)
      torn = line_of(time.format(hour(at)), "B", "7.25,", columns_are_swapped)
      lines.push(match damage {
        :unharmed | :mistyped_time => row
        :stray_quote => "\"{row}"
        :after_torn_row(kept) => "{torn.first_bytes(2 + kept % torn.size)}{row}"
      })

      if damage is :unharmed { expected += 1 }
    } else if at > 0 {
      expected += 1
    }

    for _ in 0..2 {
      (at, shown) = (at + 1, shown + 1)
      lines.push(line_of(time.format(hour(at)), "A", "{shown},", columns_are_swapped))
    }

    expected += 1
  }

  if is_newest_first { lines.reverse() }
  var log = MovementLog.new([(["A"], []), (["B"], [])])
  log.read("{line_of("time", "marker", "mm,event", columns_are_swapped)}\n{lines.join("\n")}\n")
  steps = track.steps(log.readings("A"), 10)
  expect steps.size == expected and steps.all(step => step.distance == 1)
}

pub fn line_of(when: Str, marker: Str, rest: Str, is_swapped: Bool) -> Text {
  if is_swapped { "{marker},{when},{rest}" } else { "{when},{marker},{rest}" }
}
