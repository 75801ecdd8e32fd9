// These tests run the real main on a fake terminal. Time is simulated, so waiting takes no time.
import sockets { FakeSignals }
import system { FakeDisk, FakeEnv, FakeLog, FakeStdin, FakeStdout }
import unix { FakeTerminal }
import extra/tui

const site_json = """
  \{"name": "Test hill",
   "markers": [\{"name": "A", "east_m": 0, "north_m": 0}],
   "levels": [\{"name": "Watch", "mm_per_day": 5}, \{"name": "Alarm", "mm_per_day": 50}]}
  """

fn disk_with_site() -> FakeDisk {
  var disk = FakeDisk.new()
  disk.write_file("hill/site.json", site_json)
  disk
}

with Env = FakeEnv { vars: Map(), arguments: ["hill"] },
  Fs, Disk = disk_with_site(),
  Log = FakeLog.new(),
  Signals = FakeSignals.new(),
  Stdin = FakeStdin { input: [], stays_open: true },
  Stdout, Console = FakeStdout.new(),
  Terminal = FakeTerminal.new()

// What the terminal showed just before the program gave it back.
fn last_screen() -> Text {
  var pane = tui.Pane.new(80, 24, 0)
  _ = pane.push(Stdout.out.cut_bytes("\x1b[?1049l").0)
  pane.frame(0).text()
}

test "q quits, and the terminal is put back" {
  // If the q were lost, the program would rightly keep running.
  run_as_written()
  Stdin.after(2s, "q")
  expect main() == 0 and Terminal.mode is :normal
  expect last_screen().contains("Test hill")
}

test "Ctrl-C isn't a success" {
  run_as_written()
  Stdin.after(1s, "\x03")
  expect main() == 130
}

test "the terminal is put back after SIGTERM" {
  run_as_written()  // If the signal were lost, the program would rightly keep running.
  Signals.after(1s, :term)
  _ = main()
  expect Terminal.mode is :normal and Signals.exit_signal == :term
}

test "it says so if there's no terminal" {
  Terminal.attached = false
  expect main() == 1 and Log.lines.any(line => line.contains("can't use the terminal"))
}

test "it says what's wrong with site.json" {
  run_as_written()
  Fs.write_file("hill/site.json", site_json.replace("50", "2"))
  expect main() == 2 and Log.lines.any(line => line.contains("from slowest to fastest"))
}
