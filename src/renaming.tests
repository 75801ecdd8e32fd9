// Markers that have had several names, from their rows to the screen. Their saved warnings are
// tested in main.tests.
import ./harness { Screen, down, row }
import ./helpers { creep, day, failing_slope, hour, movement_csv, readings_every, renamed_site }
import ./movement { MovementLog, contents_of }
import ./site { Millimeters }
import ./track { Reading }
import ./words

// A2 was A, and A0 before that.
fn renamed_log(rows: [Str]) -> MovementLog {
  var log = MovementLog.new([(["A0", "A", "A2"], [-9999]), (["B"], [])])
  log.read(contents_of(rows))
  log
}

fn moves_of_a2(rows: [Str]) -> List<Millimeters> {
  track.steps(renamed_log(rows).readings("A2"), 10).map(step => step.distance)
}

test "a new name's zero isn't movement, whether or not it's marked as a reset" {
  (zero, event) = (each(-5, 0, 1, 2, 500), each("", "reset"))
  expect moves_of_a2(["0,A,0", "1,A,1", "2,A2,{zero},{event}", "3,A2,{zero + 2}"]) == [1, 2]
}

test "a reset on a new name's first row is trusted over another row of that time" {
  expect moves_of_a2(["0,A,0", "1,A,1", "2,A2,500,reset", "2,A2,2", "3,A2,502"]) == [1, 2]
}

test "a run of repeats goes on under a new name, unless any of its first rows says otherwise" {
  run: List<Str> = ["0,A,7", "1,A,7", "2,A2,7", "3,A2,9"]
  expect moves_of_a2(run) == [0, 0, 2]
  expect moves_of_a2([each("2,A2,500", "2,A2,7,reset")] + run) == [0, 2]
  expect moves_of_a2(["1,A,7"] + run[1..]) == [2]
}

test "only a usable reading takes over, and from every older name" {
  older: List<Str> = ["0,A0,0", "1,A0,1", "2,A0,3", "3,A0,6"]
  unusable = each("1,A2,oops", "1,A2,-9999", "noon,A2,5")
  expect moves_of_a2(older + [unusable]) == [1, 2, 3]
  expect moves_of_a2(older + ["2,A2,50", "4,A2,57", "3,A,90", "5,A,99"]) == [1, 7]
}

test "an older name's resets count only until a newer one takes over" {
  reset = each("4,A,,reset", "4,A,0,reset", "4,A,oops,reset", "noon,A,0,reset")
  rows: List<Str> = ["0,A,0", "1,A,,reset", "2,A,70", "3,A2,50", reset, "5,A,1", "5,A2,52"]
  expect moves_of_a2(rows) == [2]
}

test "a reset under a new name is honored while the readings still come under an old one" {
  reset = each("2,A2,,reset", "noon,A2,,reset", "noon,A,500,reset", "1,B,7.{hour(2)},A2,500,reset")
  expect moves_of_a2(["0,A0,0", "1,A0,1", reset, "3,A0,500", "4,A0,502"]) == [1, 2]
}

type Alias = oldest | middle | newest | other
type Content = reading | reset_with_reading | reset_alone | junk
type Hour = Int where 0 <= it <= 12

// Every name has a zero of its own, and the ground moves 1 mm an hour. The file grows by a row at a
// time, in place of another that was read first.
test "each row counts for its own marker or is reported, and no step joins two names" (
  rows: List<(Alias, Hour, Content)>,
) {
  var log = renamed_log(["0,A2,5", "1,A,5"]), written = List<Text>()
  log.read(contents_of([]))
  for (alias, at, content) in rows {
    (name, mm) = (["A0", "A", "A2", "B"][Int(alias)], 100 * Int(alias) + at)
    written.push(match content {
      :reading => "{at},{name},{mm}"
      :reset_with_reading => "{at},{name},{mm},reset"
      :reset_alone => "{at},{name},,reset"
      :junk => "{at},{name},oops"
    })

    log.read(contents_of(written.map(row => row[..])))
  }

  var of_a2 = List<(Moment, Int)>(), of_b = copy of_a2, late = List<Int>(), junk = copy late
  for index, (alias, at, content) in rows {
    is_late = rows.any(((newer, since, what)) => {
      newer is not :other
        and Int(newer) > Int(alias)
        and since <= at
        and what is :reading | :reset_with_reading
    })

    if content is :junk {
      junk.push(index + 2)
    } else if is_late {
      late.push(index + 2)
    } else if content is not :reset_alone {
      edit used = if alias is :other { of_b } else { of_a2 }
      used.push((hour(at), 100 * Int(alias) + at))
    }
  }

  expect log.superseded.map(row => Int(row.line_number)) == late
  expect log.feed.refused.map(row => Int(row.line_number)) == junk
  for (marker, used) in [("A2", of_a2), ("B", of_b)] {
    readings = log.readings(marker)
    expect readings.map(one => (one.at, one.position.units / 1000)) == used.sorted()
    for step in track.steps(readings, 1000) {
      expect step.distance.units == 1000 * ((step.to - step.from) / 1h)
    }
  }
}

// B has all of these readings. So does A2, under each name for a range of their places, of which
// 152 is on day 38 and 160 on day 40.
fn renamed_csv(
  readings: [Reading],
  ranges: [(Str, Int, Int)] = [("A", 0, 152), ("A2", 152, 161)],
) -> Text {
  rows = ranges.map(((name, first, end)) => (name, copy readings[first..end]))
  movement_csv(rows + [("B", copy readings)])
}

test "a marker's detail gives its earlier names, oldest first" {
  var once = Screen(movement_csv([]), day(40), renamed_site())
  var twice = Screen(movement_csv([]), day(40), renamed_site(["A0", "A"]))
  expect once.prose().contains("Formerly A.") and twice.prose().contains("Formerly A0, A.")
  expect not once.after(down).contains("Formerly")
}

test "creep is one marker's, whichever of its names the rows are under" {
  (rows, site) = each(
    (renamed_csv(creep()), renamed_site()),
    (renamed_csv(creep(), [("A", 0, 161)]), renamed_site()),
    (
      renamed_csv(creep(), [("A0", 0, 80), ("A", 80, 152), ("A2", 152, 161)]),
      renamed_site(["A0", "A"]),
    ),
  )

  var screen = Screen(rows, day(40) + 1m, site)
  screen.expect_pair("NO.", "calm steady 0.48")
  expect screen.after("").count("steady ") == 2 and not screen.after("").contains("used")
  expect screen.monitor.watches[0].steps[0].from == day(0)
}

test "a failing slope keeps its YES and its dates under a new name" {
  var screen = Screen(renamed_csv(failing_slope()), day(40) + 1m, renamed_site())
  screen.expect_pair(
    "YES. Sustained acceleration is shared by A2, B.",
    "! Alert ACCELERATING 8.11 1",
  )
  range = words.dates_of(screen.monitor, [0, 1]) else panic("there's no date")
  expect day(42) - 3h <= range.earliest and range.latest <= day(42) + 3h
  expect screen.monitor.watches[0].dates() is not none

  text = Screen(renamed_csv(failing_slope()), day(40) + 1m, renamed_site([])).after("")
  expect text.contains("IN PLACES.") and text.contains("152 not used.")
  expect row(text, "A2").starts_with("A2 ! Alert rising")
}

test "an instrument that's stuck stays stuck under a new name" {
  readings = readings_every(6, at => 292.0 + 4.8 * min(at, -5.0))
  var screen = Screen(renamed_csv(readings), day(40) + 1m, renamed_site())
  screen.expect_pair("UNKNOWN.", "! Watch SILENT 4.80")
  expect screen.after("").contains("Possibly stuck on one value: A2, B")
}

test "an older name's rows aren't used once a newer one has a reading, and u lists them" {
  var screen =
    Screen(renamed_csv(creep(), [("A", 0, 157), ("A2", 152, 161)]), day(40) + 1m, renamed_site())
  screen.expect_pair("NO.", "calm steady 0.48")
  expect screen.after("").contains("5 not used. movement.csv line 158: a newer name")

  screen.monitor.read_rain("time,inches\n")
  listed = screen.after("u").lines().filter(line => line.starts_with("│")).join("\n")
  expect listed.count("has taken over") == 5 and listed.count("rain.csv line 1:") == 1
  for line in 154..=158 {
    expect listed.contains("movement.csv line {line}: a newer name")
  }
}

test "a marker whose new name goes silent isn't kept calm by its old one" {
  text = Screen(
    renamed_csv(creep(), [("A", 0, 161), ("A2", 152, 157)]),
    day(40) + 1m,
    renamed_site(),
  ).after("")
  expect text.contains("UNKNOWN. There's no recent speed from A2.") and text.contains("9 not used.")
  expect row(text, "A2").starts_with("A2 - SILENT")
}
