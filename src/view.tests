// What each part of the screen shows, and what each key does.
import ./harness { Screen, down, row, screen_of }
import ./helpers {
  alike_csv, creep, day, failing_on_day_40, failing_slope, movement_csv, pair_site, prism_site,
  pulse, simulated_readings, test_site, with_errors, with_outage,
}
import ./site { Level, Marker, Site }
import ./track

// A and B are failing, C creeps, and D crept until day 30.
fn hill_csv() -> Text {
  failing = simulated_readings(36, ground_speed: failing_on_day_40)
  creeping = simulated_readings(36, ground_speed: _ => 1.0)
  movement_csv([("A", failing), ("B", failing), ("C", creeping), ("D", copy creeping[..121])])
}

// How the answer and the marker's row begin on such ground, and some of what its panel says.
table Ground  | answer: Str          | cells: Str                      | account: Str {
  creep       | "NO."                | "A calm steady 1.00 1 0 min"    | "speeds were steady"
  rained_on   | "NO."                | "A ! Watch rain response"       | "around rain, and has turned"
  just_rising | "TOO EARLY TO TELL." | "A ! Watch rising"              | "isn't yet sustained"
  stormy      | "TOO EARLY TO TELL." | "A ! Watch paused"              | "eased, and may resume"
  failing     | "IN PLACES."         | "A ! Watch ACCELERATING 4.46 0" | "Acceleration began"
  just_reset  | "UNKNOWN."           | "A - no speed ≥0.50 0 min"      | "Too little has been"
  lost        | "UNKNOWN."           | "A - SILENT 1.00 24 h"          | "Silent since 5 Feb"
}

fn readings_on(ground: Ground) -> List<track.Reading> {
  var readings = simulated_readings(
    if ground is :lost { 35 } else { 36 },
    ground_speed: at => match ground {
      :creep | :just_reset | :lost => 1.0
      :rained_on => 1.0 + pulse(at, 33.0, 6.0)
      :just_rising => 1.0 + pulse(at, 35.0, 6.0)
      :failing => failing_on_day_40(at)
      :stormy => failing_on_day_40(at) + pulse(at, 33.0, 8.0)
    },
  )

  if ground is :just_reset {
    for edit reading in readings[138..144] { reading.is_reset = true }
  }

  readings
}

fn among_others_csv(a: [track.Reading], others: Ground = :creep) -> Text {
  rest = readings_on(others)
  movement_csv([("A", copy a), ("B", rest), ("C", rest), ("D", rest)])
}

// Ground that gives way in two days, and is at the highest level on day 36.
fn collapsing() -> List<track.Reading> {
  simulated_readings(36, 1, ground_speed: at => if at < 34.0 { 1.0 } else { 60.0 / (36.5 - at) })
}

// The answer and its dates

test "a quiet slope is calm, and has no dates" {
  var screen = Screen(hill_csv(), day(15))
  text = screen.after("")
  expect text.contains("NO. Every marker is reporting") and not text.contains("Projected failure")
  expect row(text, "A") == "A calm steady 1.00 1 0 min"
}

test "shared acceleration is named, with its dates" {
  var screen = Screen(hill_csv(), day(36))
  text = screen.after("")
  expect text.contains("YES. Sustained acceleration is shared by A, B.")
  expect text.contains("Projected failure: 9 Feb") and text.contains("! 2 to acknowledge")
  expect row(text, "B") == "B ! Watch ACCELERATING 4.46 1 0 min 9 Feb"
  expect row(text, "D") == "D - SILENT 1.00 6 d"
}

test "the answer names four markers, and counts the rest" {
  markers = List.filled_by(6, at => {
    Marker { name: "ABCDEF"[at..at + 1], east_m: F64(30 * at), north_m: 0.0 }
  })

  var screen = screen_of(failing_slope(), Site { ..pair_site(), markers })
  expect screen.after("").lines()[1]
    == "YES. Sustained acceleration is shared by A, B, C, D and 2 more."
}

test "each kind of ground has its own answer, row and account" {
  ground = each(Ground.all)
  var screen = Screen(among_others_csv(readings_on(ground)), day(36))
  screen.receive_rain(day(33), 40)
  text = screen.after("")
  answer = text.lines()[1]
  expect answer.starts_with(ground.answer) and (ground.answer == "NO." or answer.ends_with(" A."))
  expect row(text, "A").starts_with(ground.cells)
  expect screen.prose().contains(ground.account)
  expect text.contains("Projected failure") == (ground is :failing)
}

test "UNKNOWN gives each marker its own reason, and any rise outranks it" {
  fresh = copy readings_on(:creep).last_items(8)
  backward = simulated_readings(36, ground_speed: at => -failing_on_day_40(at))
  var screen = Screen(
    movement_csv([("A", fresh), ("B", readings_on(:lost)), ("C", backward), ("D", fresh)]),
    day(36),
  )
  expect screen.headline().ends_with(
    "UNKNOWN. There's no recent speed from B. The readings are too new to judge at A, D."
      + " Movement is uphill at C."
  )
  expect screen.after("").contains("It's too new to judge, as its speeds only go back to 4 Feb")

  screen =
    Screen(movement_csv([("A", fresh), ("B", readings_on(:just_rising)), ("C", backward)]), day(36))
  expect screen.headline().ends_with("TOO EARLY TO TELL. Speed has risen at B.")
}

test "the answer's dates cover those of all the markers that it names" {
  later = simulated_readings(36, ground_speed: at => failing_on_day_40(at - 5.0))
  var screen = Screen(among_others_csv(later, :failing), day(36))
  line = screen.after("").lines()[2]
  expect line.starts_with("Projected failure: 9 Feb") and line.contains(" to 14 Feb")
}

test "a failure that's projected for today isn't left out for one that's days away" {
  failing = readings_on(:failing)
  var screen = Screen(movement_csv([("A", failing), ("B", failing), ("D", collapsing())]), day(36))
  text = screen.headline()
  expect text.contains("YES.") and text.contains("Projected failure: 9 Feb")
  expect text.contains("Projected failure at D: 5 Feb")
}

test "whatever the answer is, the soonest and the latest of all dates are given with it" {
  later = simulated_readings(36, ground_speed: at => failing_on_day_40(at - 5.0))
  grounds = [readings_on(:creep), readings_on(:failing), later, collapsing()]
  var screen = Screen(
    movement_csv([
      ("A", grounds[each(0..4)]),
      ("B", grounds[each(0..4)]),
      ("D", grounds[each(0..4)]),
    ]),
    day(36),
  )

  text = screen.headline()
  range = words.dates_of(screen.monitor, [0, 1, 2, 3])
  expect text.contains("Projected failure") == (range is not none)
  if range is some(all) {
    for at in [all.earliest, all.latest] { expect text.contains(words.date_and_time(at, day(36))) }
  }
}

// The lamps and the table

test "once all are silent, the levels stay and nothing is calm" {
  var screen = Screen(hill_csv(), day(45))
  text = screen.after("a")
  expect row(text, "A") == "A Watch SILENT 4.46 1 9 d 9 Feb"
  expect text.contains("4 silent") and text.contains("already due") and not text.contains("calm")
}

test "an acknowledged level is still counted, even if it has left site.json" {
  var screen = Screen(hill_csv(), day(45))
  expect screen.after("ana").contains(" Watch 2   Alarm 0 ")

  site = Site { ..test_site(), levels: [Level { name: "Stop", mm_per_day: 90 }] }
  screen.monitor =
    Monitor.new(site, Map.of(screen.monitor.watches, watch => (watch.marker.name, watch.lamp)))
  expect screen.after("").contains(" Stop 0   Watch 2 ")
}

test "a marker that isn't known to be calm doesn't have calm's color either" {
  screen = Screen(among_others_csv(readings_on(each(Ground.lost, Ground.just_reset))), day(36))
  expect cell(screen.monitor, 1, :level).style == styles.calm
  for column in Column.all {
    expect cell(screen.monitor, 0, column).style.color != styles.calm.color
  }
}

test "an age is in minutes up to two hours, and in hours up to two days" {
  (now, names) = (day(40), ["A", "B", "C", "D", "E"])
  markers = List.filled_by(5, at => Marker { name: names[at], east_m: F64(30 * at), north_m: 0.0 })
  ages = [119m, 2h, 47h + 50m, 48h]
  rows = List.filled_by(4, at => {
    (names[at], creep().map(one => track.Reading { ..one, at: one.at - ages[at] }))
  })

  var screen = Screen(movement_csv(rows), now, Site { ..pair_site(), markers })
  text = screen.after("")
  expect text.lines()[1] == "UNKNOWN. There's no recent speed from C, D, E."
  expect names.map(name => row(text, name)) == [
    "A calm steady 0.48 1 119 min",
    "B calm steady 0.48 1 2 h",
    "C - SILENT 0.48 47 h",
    "D - SILENT 0.48 2 d",
    "E - SILENT never",
  ]
  expect screen.after(down.repeat(4)).contains("There are no readings.")
}

test "a partial speed uphill is shown as an upper bound, and lights its level" {
  var screen = screen_of([
    track.Reading { at: day(40) - 1h, position: 100 },
    track.Reading { at: day(40), position: 95 },
  ])

  screen.expect_pair("UNKNOWN.", "! Alert no speed ≤-10.00")
}

test "long names are shortened in the table, so that the dates show" {
  name = "Upper scarp north side - extensometer"
  var screen = screen_of(failing_slope(), pair_site("{name} 01", "{name} 02"))
  rows =
    screen.after("").lines().filter(line => line.contains("ACCELERATING")).map(line => copy line)
  expect rows.size == 2
  for at, line in rows {
    expect line.starts_with("Upper")
      and line.contains(" 0{at + 1} ! Alert")
      and line.ends_with(" 11 Feb")
  }
}

type Columns = Int where 80 <= it <= 160
type Letters = Int where 0 <= it <= 60

// A letter may take two columns, or be made of several characters. With nine markers, the table
// scrolls.
test "whatever the names, a row has all its other cells whole, and both ends of its name" (
  columns: Columns,
  letters: Letters,
) {
  (letter, count) = (each("x", "坡", "e\u{301}"), each(2, 9))
  markers = List.filled_by(count, at => {
    Marker { name: "<{letter.repeat(letters)}{at}>", east_m: 0.0, north_m: 0.0 }
  })

  var screen = screen_of(with_errors(failing_slope(), [(12, -8)]), Site { ..pair_site(), markers })
  screen.session = ui.Session.new((columns, 30))
  text = screen.after("")
  line = text.lines().first_where(one => one.contains("ACCELERATING")) else panic("it has no row")
  (name, some(cells)) = line.cut(' ') else panic("it has one cell")
  others = Column.all[1..].map(column => cell(screen.monitor, 0, column).text).join(" ")
  expect others.contains(" Feb to ") and cells.words().list().join(" ").starts_with(others)
  expect name.starts_with("<") and name.ends_with("0>")

  // It's shortened only if the row is full.
  expect name == markers[0].name or (name.contains("…") and tui.display_width(line) >= columns - 6)
}

// Rows that aren't used

test "rows that aren't used are counted on the screen, and u lists them" {
  var screen = Screen(hill_csv(), day(36))
  screen.monitor.read_movement("time,marker,mm,event\nnoon,A,1\n{day(1)},Z,1\n{day(99)},A,1\n2027")
  screen.monitor.read_rain("time,inches\n")
  screen.monitor.advance(day(36))
  text = screen.after("")
  expect text.contains("2 not used. movement.csv line 3: the marker isn't in site.json")
  expect text.contains("1 not used. rain.csv line 1: the header")
  expect text.contains("1 row is dated in the future") and text.contains("its line break")

  // The marker is out of sight here, so a does nothing.
  listed = screen.after("ua")
  expect listed.contains("movement.csv line 2: the time") and listed.contains("2 to acknowledge")
  expect row(screen.after("u"), "A") == "A ! Watch SILENT never"
}

test "each kind of trouble has a notice, and the list goes file by file and ends with wild readings" {
  var site = prism_site()
  site.markers[0].formerly = ["A0"]
  rows = alike_csv(with_errors(creep(every_hours: 1), [(5, 30)]))
    + "{day(40)},A0,1,\n{day(40)},Z,1,\n{day(99)},A,1,\n2027"
  var screen = Screen(rows, day(40), site)
  screen.monitor.read_rain("time,mm\nnoon,1\n2027")

  unknown = "movement.csv line 1925: the marker isn't in site.json"
  superseded = "movement.csv line 1924: a newer name of the marker has taken over"
  bad_time = "rain.csv line 2: the time isn't like 2027-01-08T06:00:00Z"
  expect screen.after("").lines()[3..10] == [
    "1 not used. {unknown}",
    "The last line of movement.csv is waiting for its line break",
    "1 not used. {bad_time}",
    "The last line of rain.csv is waiting for its line break",
    "1 not used. {superseded}",
    "1 row is dated in the future, and not used yet",
    "2 readings are wild, and not used",
  ]

  _ = screen.after("u")
  expect screen.prose().contains("{unknown} {superseded} {bad_time} A on 9 Feb 19:00: the reading")
}

fn creep_and_unlisted_csv() -> Text { "{alike_csv(creep())}{day(40)},Z,1,\n" }

test "their list takes the table's place, until Escape is pressed" {
  var screen = Screen(creep_and_unlisted_csv(), day(40) + 1m, pair_site())
  (usual, listed) = (screen.after(""), screen.after("u"))
  expect usual.contains("Marker ") and not usual.contains("Rows that weren't used")
  expect listed.contains("Rows that weren't used") and not listed.contains("Marker ")
  expect screen.after("\x1b") == usual
}

// The panel and its charts

test "the panel gives the onset and each span's date, and c goes round the charts" {
  var screen = Screen(hill_csv(), day(36))
  text = screen.after("")
  expect text.contains("A: 1/speed") and text.contains("Acceleration began on 21 Jan")
  expect text.contains(" onset ") and text.count("→ 9 Feb") == 4
  expect screen.after("c").contains("A: speed") and screen.after("c").contains("A: movement")
  expect screen.after("c").contains("A: 1/speed")
}

test "the chart of movement marks a reset, and + and - halve and double the time that it shows" {
  var screen = screen_of(with_outage(creep(), day(35) - 6h, day(35), is_reset: true))
  for (keys, top, has_mark) in [
    ("cc", "15.84", true),
    ("+", "7.92", true),
    ("+", "3.96", true),
    ("+", "2.11", false),
    ("-", "3.96", true),
  ] {
    text = screen.after(keys)
    expect text.contains(" {top}┤") and text.contains(" reset ") == has_mark
  }
}

test "a short screen keeps its answer, and says that there's no room for the chart" {
  var screen = Screen(creep_and_unlisted_csv(), day(40) + 1m, pair_site())
  screen.session = ui.Session.new((80, 12))
  text = screen.after("")
  expect text.lines()[1].starts_with("NO.") and text.contains("A: 1/speed")
  expect text.contains("There's no room for the chart.")
}

test "when a reading fails to rise, every date goes, and the panel says why" {
  var screen = Screen(hill_csv(), day(36))
  var readings = simulated_readings(36, ground_speed: failing_on_day_40)
  readings[readings.size - 1].position -= 0.4
  screen.monitor.read_movement(movement_csv([("A", readings)]))
  screen.monitor.advance(day(36))
  text = screen.after("")
  expect text.contains("ACCELERATING") and text.contains("No date:")
  expect not text.contains("9 Feb") and not text.contains("10 Feb") and not text.contains("→")
}

test "any readings can be drawn" (rows: List<(u8, i16, Bool)>, zoom: Zoom, plot: Plot) {
  var readings = List<track.Reading>(), at = day(0)
  for (hours, mm, is_reset) in rows {
    at += 1h * hours
    readings.push(track.Reading { at, position: track.Position.units(mm * 1000), is_reset })
  }

  var screen = Screen(movement_csv([("A", readings)]), at)
  screen.focus = Focus { plot, zoom }
  expect screen.after("").contains(plot.title)
}

test "a logger whose clock has gone back to the year 1 can be drawn" {
  var screen = Screen("time,marker,mm,event\n0001-01-01T00:00:00Z,A,0\n", day(0))
  expect screen.after("--------").contains("Silent since 1 Jan 1 00:00")
}

// Acknowledging

test "a acknowledges the selected marker, and n finds the next that's waiting" {
  var screen = Screen(hill_csv(), day(36))
  text = screen.after("{down}a")
  expect row(text, "A").starts_with("A ! Watch") and row(text, "B").starts_with("B Watch")
  expect not screen.after("na").contains("to acknowledge")
}

test "no key but a puts a warning out, on a screen of any size" (
  choices: List<u8>,
  size: (u8, u8),
) {
  var screen = Screen(hill_csv(), day(36))
  screen.session = ui.Session.new((Int(size.0), Int(size.1)))
  _ = screen.after("")
  for choice in choices.first_items(20) {
    events = screen.session.active_events().filter(event => event is not :key(:char('a'), _))
    screen.session.send_event(events[choice % events.size])
    _ = screen.after("")
  }

  expect screen.monitor.watches.count(is_unacknowledged) == 2
}

test "a doesn't acknowledge a marker whose row was scrolled out of sight when it was typed" {
  markers = List.filled_by(9, at => Marker { name: "M{at}", east_m: 0.0, north_m: 0.0 })
  var screen = screen_of(failing_slope(), Site { ..pair_site(), markers })
  text = screen.after("")
  visible = markers.count(
    marker => text.contains("{marker.name} ") and row(text, marker.name).contains("!")
  )
  _ = screen.after("an".repeat(8) + "a")
  expect visible < 9
    and screen.monitor.watches.map(is_unacknowledged) == List.filled_by(9, at => at >= visible)
  expect row(screen.after("a"), markers[screen.focus.selected].name).contains(" Alert ")
  expect screen.monitor.watches.count(is_unacknowledged) == 8 - visible
}

test "nor one that was hidden by the list of unused rows" {
  var screen = Screen(hill_csv(), day(36))
  screen.monitor.read_rain("time,inches\n")
  _ = screen.after("u")
  expect screen.after("ua").contains("2 to acknowledge")
  expect screen.after("a").contains("1 to acknowledge")
}
