// These tests run the real main on a simulated machine, where waiting takes no time.
import json
import extra/tui
import server/scenarios {
  HostProcess, becomes_true, main_host, power_loss, read_file, remove_file, run_command,
  set_disk_fault, start_command, wait, write_file,
}
import ./helpers {
  alike_csv, creep, day, failing_slope, movement_csv, pair_site, prism_site, readings_every,
  renamed_site, with_errors,
}
import ./site { Marker, Site }
import ./track { Reading }

const site_json = """
  \{"name": "Test hill",
   "markers": [\{"name": "A", "east_m": 0, "north_m": 0}],
   "levels": [\{"name": "Watch", "mm_per_day": 5}, \{"name": "Alarm", "mm_per_day": 50}]}
  """

const saved_file = "hill/saved/warnings.json"

// Writes A's readings, which are a day apart and end now.
fn write_movement(positions: [Int]) {
  var text = "time,marker,mm,event\n"
  for at, position in positions {
    text.add("{Clock.now() - 24h * (positions.size - 1 - at)},A,{position}\n")
  }

  write_file("hill/movement.csv", text)
}

fn on_hill(scene: fn()) {
  scenarios.run(main, autostart: false, () => {
    write_file("hill/site.json", site_json)
    write_file("hill/rain.csv", "time,mm\n")
    write_movement([0, 1, 2, 3, 4, 5])
    scene()
  })
}

fn screen(app: HostProcess) -> Text {
  var pane = tui.Pane.new(80, 24, 0)
  _ = pane.push(app.terminal_output().bytes)
  pane.frame(0).text()
}

fn shows(app: HostProcess, text: Str) -> Bool { becomes_true(5s, () => screen(app).contains(text)) }

fn start_showing(text: Str) -> HostProcess {
  app = start_command("hill", has_terminal: true)
  expect shows(app, text)
  app
}

fn exit_after(app: HostProcess, keys: Str) -> Int? {
  app.type_text(keys)
  app.wait_for_exit(5s)
}

// Returns the message of a run that won't start.
fn refusal() -> Text {
  ran = run_command("hill", has_terminal: true)
  expect ran.exit_code == 2
  ran.stderr
}

test "q, Ctrl-C and SIGTERM all end it, and put the terminal back" with scenarios {
  on_hill(() => {
    app = start_showing("Test hill")
    match each("q", "Ctrl-C", "SIGTERM") {
      "q" => expect exit_after(app, "q") == 0
      "Ctrl-C" => expect exit_after(app, "\x03") == 130
      else => {
        app.signal(:term)
        expect app.wait_for_exit(5s) == 143
      }
    }

    expect app.terminal_output().contains("\x1b[?1049l")
  })
}

test "it says so if there's no terminal" with scenarios {
  on_hill(() => {
    ran = run_command("hill")
    expect ran.exit_code == 1 and ran.stderr.contains("can't use the terminal")
  })
}

test "it says what's wrong with site.json" with scenarios {
  on_hill(() => {
    write_file("hill/site.json", site_json.replace("50", "2"))
    expect refusal().contains("from slowest to fastest")
  })
}

test "a warning outlasts a power cut and its readings, and so does an acknowledgment"
    with scenarios {
  on_hill(() => {
    first = start_showing("calm")
    write_movement([0, 60, 70])
    expect shows(first, "! Alarm")
    remove_file("hill/movement.csv")
    power_loss()

    second = start_showing("! Alarm SILENT")
    expect screen(second).contains("Can't read hill/movement.csv")
    second.type_text("a")
    expect shows(second, " Watch SILENT")
    power_loss()

    third = start_showing(" Watch SILENT")
    expect not screen(third).contains("to acknowledge") and exit_after(third, "q") == 0
  })
}

test "a warning from while it wasn't running is lit at the next start" with scenarios {
  on_hill(() => {
    expect exit_after(start_showing("calm"), "aq") == 0
    write_movement([0, 60, 61])
    expect exit_after(start_showing("! Alarm"), "q") == 0
  })
}

test "a marker goes silent while nobody touches a key" with scenarios {
  on_hill(() => {
    write_file("hill/site.json", site_json.replace("]}", `], "rules": {"silent_after": "1m"}}`))
    app = start_showing("calm")
    wait(1m)
    expect shows(app, "SILENT") and not screen(app).contains("calm") and exit_after(app, "q") == 0
  })
}

test "of two copies that start together, just one watches" with scenarios {
  on_hill(() => {
    apps = [start_command("hill", has_terminal: true), start_command("hill", has_terminal: true)]
    wait(2s)
    expect apps.count(app => app.exit_code() == 2 and app.stderr().contains("another copy")) == 1
    expect exit_after(
      apps.first_where(app => app.exit_code() is none) else panic("both ended"),
      "q",
    ) == 0
  })
}

test "saved warnings aren't dropped because their file is damaged, or their marker is gone"
    with scenarios {
  on_hill(() => {
    write_movement([0, 60, 61])
    expect exit_after(start_showing("! Alarm"), "q") == 0
    write_file("hill/site.json", site_json.replace(`"A"`, `"B"`))
    expect refusal().contains("has a warning lit")

    write_file(saved_file, "oops")
    expect refusal().contains("may hold lit warnings") and read_file(saved_file) == "oops"
  })
}

test "a save that fails is tried again, and is reported if it never works" with scenarios {
  on_hill(() => {
    app = start_showing("calm")
    write_movement([0, 60, 61])
    set_disk_fault(:full)
    expect shows(app, "! Alarm") and shows(app, "Warnings aren't being saved")
    if each(true, false) {
      expect exit_after(app, "q") == 1 and app.stderr().contains("weren't saved")
    } else {
      set_disk_fault(:ok)
      expect becomes_true(5s, () => read_file(saved_file)?.contains("Alarm") == true)
      expect exit_after(app, "q") == 0
    }
  })
}

test "a silent marker keeps its level, though its last speed was partial" with scenarios {
  on_hill(() => {
    write_file("hill/site.json", site_json.replace("50", "25"))
    now = Clock.now()
    var moving = "time,marker,mm,event\n"
    for hours in 0..=48 {
      moving.add("{now - 108h + 1h * hours},A,{F64(hours) * 1.25}\n")
    }

    whole = "{moving}{now - 36h},A,0,reset\n{now - 35h},A,1.25\n"

    before = each("not running", "stopped in between", "running")
    write_file("hill/movement.csv", if before == "not running" { whole } else { moving })
    var app = start_showing("! Alarm SILENT")
    if before == "stopped in between" { expect exit_after(app, "q") == 0 }
    write_file("hill/movement.csv", whole)
    if before == "stopped in between" { app = start_showing("! Alarm SILENT") }

    expect shows(app, "≥2.50")
    app.type_text("a")
    expect becomes_true(5s, () => not screen(app).contains("to acknowledge"))
    expect screen(app).contains(" Alarm SILENT") and exit_after(app, "q") == 0
  })
}

test "whatever fails while the lamps are saved, a warning that was lit still is" with scenarios {
  on_hill(() => {
    write_movement([0, 60, 61])
    expect exit_after(start_showing("! Alarm"), "q") == 0

    // Now only the saved file has the Alarm, and a new spell at Watch has to be saved beside it.
    write_movement([0, 1, 7])
    simulate(() => {
      app = start_command("hill", has_terminal: true)
      wait(2s)
      app.signal(:kill)
    })

    power_loss()
    expect exit_after(start_showing("! Alarm"), "q") == 0
  })
}

fn delete(path: Path) {
  main_host().run_function(() => io.remove_tree(path) catch e { panic("{e}") })
}

test "an acknowledgment is saved though saved/ has been deleted" with scenarios {
  on_hill(() => {
    name = "Upper scarp north side - extensometer"
    (site, shift) = (pair_site("{name} 01", "{name} 02"), Clock.now() - day(40))
    readings = failing_slope().map(reading => Reading { ..reading, at: reading.at + shift })
    write_file("hill/site.json", json.encode(site))
    write_file("hill/movement.csv", alike_csv(readings, site))

    first = start_showing("2 to acknowledge")
    delete("hill/saved")
    expect exit_after(first, "aq") == 0

    second = start_showing("1 to acknowledge")
    expect screen(second).contains(" 01 Alert") and screen(second).contains(" 02 ! Alert")
    expect exit_after(second, "q") == 0
  })
}

type Mishap = folder_deleted | file_deleted | folder_emptied | second_copy | power_cut
type Mishaps = List<Mishap> where it.size <= 5

test "a warning outlasts whatever is done to saved/, and no second copy starts" (mishaps: Mishaps)
    with scenarios {
  on_hill(() => {
    write_movement([0, 60, 61])
    var app = start_showing("! Alarm")
    remove_file("hill/movement.csv")  // Now the warning can't be worked out again.

    for mishap in mishaps + [Mishap.second_copy, :power_cut] {
      match mishap {
        :folder_deleted => delete("hill/saved")
        :file_deleted => delete(saved_file)
        :folder_emptied => {
          delete("hill/saved")
          write_file("hill/saved/other", "")
        }
        :second_copy => {
          other = start_command("hill", has_terminal: true)
          expect other.wait_for_exit(5s) == 2 and other.stderr().contains("another copy")
        }
        :power_cut => {
          power_loss()
          app = start_showing("! Alarm")
        }
      }

      wait(2s)
      expect not screen(app).contains("aren't being saved")
    }
  })
}

test "if a second copy starts just as saved/ is deleted, only one of the two saves" with scenarios {
  on_hill(() => {
    write_movement([0, 60, 61])
    first = start_showing("! Alarm")
    delete("hill/saved")
    second = start_showing("! Alarm")
    expect shows(first, "Warnings aren't being saved: another copy is watching this folder")

    before = read_file(saved_file)
    expect exit_after(first, "aq") == 1 and read_file(saved_file) == before
    expect exit_after(second, "q") == 0
  })
}

test "it names a kind that's unknown, sets neighbor_m or breaks a limit" with scenarios {
  on_hill(() => {
    (named, rules, reason) = each(
      ("prisim", "", "isn't in instruments"),
      ("prism", `"neighbor_m": 80`, "neighbor_m"),
      ("prism", `"speed_window": "49h"`, "at least twice"),
      ("prism", `"confirm_within": "2h"`, "needs scatter_mm"),
      ("prism", `"smoothing": "24h"`, "needs scatter_mm"),
      ("prism", `"scatter_mm": 3, "smoothing": "25h"`, "at least twice"),
      ("prism", `"rising_readings": 1`, "at least 2"),
      ("prism", `"silent_afterr": "1h"`, "silent_afterr"),
    )

    with_kind = site_json.replace(`"east_m"`, "\"instrument\": \"{named}\", \"east_m\"")
    write_file(
      "hill/site.json",
      with_kind.replace("]}", "], \"instruments\": \{\"prism\": \{{rules}}}}"),
    )
    message = refusal()
    expect message.contains(named) and message.contains(reason)
  })
}

test "a reading that's held back lights its level in time, with or without a restart"
    with scenarios {
  on_hill(() => {
    shift = Clock.now() - day(40) - 2h + 1m
    readings = with_errors(creep(every_hours: 1), [(0, 40)])
      .map(one => Reading { ..one, at: one.at + shift })
    write_file("hill/site.json", json.encode(prism_site()))
    write_file("hill/movement.csv", alike_csv(readings))

    var app = start_showing("held back: A, B")
    if each(true, false) {
      power_loss()
      app = start_showing("held back: A, B")
    }

    expect screen(app).contains("Close 0")
    wait(1m)
    expect shows(app, "! Close") and screen(app).contains("Close 2") and exit_after(app, "q") == 0
  })
}

test "it gives an earlier name that's listed twice, or is a marker's name" with scenarios {
  on_hill(() => {
    (of_a2, of_b, reused) =
      each((["A", "A"], [], "A"), (["A2"], [], "A2"), (["B"], [], "B"), (["A"], ["A"], "A"))
    var site = renamed_site(of_a2.map(name => copy name))
    site.markers[1].formerly = of_b.map(name => copy name)
    write_file("hill/site.json", json.encode(site))
    expect refusal().contains("the earlier name {reused} is listed twice, or is a marker's name")
  })
}

// Ground that moves 4.8 mm a day, up to a minute ago. The last nine readings are from two days on.
fn even_readings() -> List<Reading> {
  shift = Clock.now() - 1m - day(40)
  readings_every(6, at => 192.0 + 4.8 * at).map(one => Reading { ..one, at: one.at + shift })
}

fn write_hill(site: Site, markers: [(Str, List<Reading>)]) {
  write_file("hill/site.json", json.encode(site))
  write_file("hill/movement.csv", movement_csv(markers))
}

test "a warning is lit or acknowledged under a new name, just as it was under the old"
    with scenarios {
  on_hill(() => {
    (keys, cells) = each(("anaq", "A2 Watch steady 4.80"), ("naq", "A2 ! Watch steady 4.80"))
    readings = even_readings()
    early = copy readings[..152]
    write_hill(pair_site(), [("A", early), ("B", early)])
    expect exit_after(start_showing("2 to acknowledge"), keys) == 0

    write_hill(renamed_site(), [("A", early), ("A2", copy readings[152..]), ("B", readings)])
    for _ in 0..2 {
      expect screen(start_showing("Formerly A.")).words().list().join(" ").contains(cells)
      power_loss()
    }
  })
}

test "markers that become one keep both their warnings, even with no rows" with scenarios {
  on_hill(() => {
    readings = even_readings()
    fast = readings[152..].map(one => Reading { ..one, position: one.position * 2 })
    write_hill(pair_site("A", "A2"), [("A", copy readings[..152]), ("A2", fast)])
    expect exit_after(start_showing("2 to acknowledge"), "naq") == 0

    write_hill(renamed_site(), [])
    app = start_showing("! Alert SILENT")
    expect screen(app).contains("Reached Watch") and exit_after(app, "aq") == 0

    // Nothing is left under the old name, so it can be dropped.
    write_hill(renamed_site([]), [])
    expect exit_after(start_showing("A2     Alert SILENT"), "q") == 0
  })
}

// The program is held up in reading the readings until `meanwhile` has returned.
fn while_reading(meanwhile: fn()) {
  set_disk_fault(:stalled("hill/movement.csv"))
  wait(2s)
  meanwhile()
  set_disk_fault(:ok)
  wait(2s)
}

test "an a that's pressed while the files are being read doesn't acknowledge what they hold"
    with scenarios {
  on_hill(() => {
    write_movement([0, 6, 12])
    app = start_showing("! Watch")
    while_reading(() => {
      wait(1m)
      write_file(
        "hill/movement.csv",
        "{read_file("hill/movement.csv") else ""}{Clock.now()},A,72\n",
      )
      app.type_text("a")
    })

    expect screen(app).contains("! Alarm") and exit_after(app, "q") == 0

    again = start_showing("! Alarm")
    again.type_text("a")
    expect becomes_true(5s, () => not screen(again).contains("to acknowledge"))
    expect screen(again).contains(" Alarm rising") and exit_after(again, "q") == 0
  })
}

test "nor does one that's pressed before the first screen" with scenarios {
  on_hill(() => {
    write_movement([0, 60, 61])
    set_disk_fault(:stalled("hill/movement.csv"))
    app = start_command("hill", has_terminal: true)
    wait(2s)
    app.type_text("a")
    set_disk_fault(:ok)
    wait(2s)
    expect screen(app).contains("! Alarm") and exit_after(app, "q") == 0
  })
}

type Key = acknowledge | next | down | unused
type Place = Int where 0 <= it <= 9
type Keys = List<Key> where it.size <= 12

// Keys that are typed together, perhaps while the program reads of a slip at one of the markers.
type Bursts = List<(Keys, Place?)> where it.size <= 4

// Ten markers are at Watch, and the table has room for seven. One row is junk, so u hides them all.
test "whenever keys are typed, only warnings that were on the screen at an a are acknowledged" (
  bursts: Bursts,
) with scenarios {
  on_hill(() => {
    markers = List.filled_by(10, at => Marker { name: "M{at}", east_m: 0.0, north_m: 0.0 })
    readings = copy even_readings().last_items(5)
    var rows = movement_csv(markers.map(marker => (marker.name[..], copy readings))) + "junk\n"
    write_file("hill/site.json", json.encode(Site { ..pair_site(), markers }))
    write_file("hill/movement.csv", rows)

    app = start_showing("10 to acknowledge")
    var seen = Set<(Text, Text)>()
    for (keys, slip) in bursts {
      typed = keys.map(key => ["a", "n", "\x1b[B", "u"][Int(key)]).join("")
      for line in screen(app).lines() {
        if keys.has(:acknowledge) and line.words().list() is [marker, "!", level, ..] {
          for name in ["Watch", if level == "Close" { "Alert" } else { level }, level] {
            seen.add((marker, name))
          }
        }
      }

      if slip is some(at) {
        while_reading(() => {
          rows.add("{Clock.now()},M{at},{readings[4].position + 60},\n")
          write_file("hill/movement.csv", rows)
          app.type_text(typed)
        })
      } else {
        app.type_text(typed)
        wait(2s)
      }
    }

    expect exit_after(app, "q") == 0
    saved = json.decode<Map<Text, Map<Text, Lamp>>>(read_file(saved_file) else panic("it's saved"))
    for marker, lamp in saved.get("lamps") else panic("it has lamps") {
      for warning in lamp.acknowledged { expect seen.has((marker, warning.level.name)) }
    }
  })
}
