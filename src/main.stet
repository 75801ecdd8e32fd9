// slope FOLDER
//
// Watches the hillside whose files are in FOLDER, until the user quits.
import cli
import io
import screen_io { ScreenIo }
import terminal
import extra/term_ui as ui
import ./folder { Folder }
import ./lamp { Lamp }
import ./monitor { Monitor }
import ./sight { Frames, Sight, Witness }
import ./view

// Watches a hillside for acceleration. FOLDER holds site.json, movement.csv and rain.csv.
data Options { folder: cli.File }

Options is cli.Cli { folder as "FOLDER" }

// How long the program has to finish after a signal such as SIGTERM.
const time_to_stop = 5s

const poll_interval = 1s

// Only the key that's for it puts a warning out.
claim never uses Lamp.acknowledge except [view.show]

fn update(edit focus: view.Focus, edit files: Folder, edit monitor: Monitor) {
  proved require are_in_step(files, monitor)

  claim are_in_step(files, monitor)

  if ui.every("poll", poll_interval) { files.refresh(edit monitor) }
  if view.show(edit focus, edit monitor, files.problems(), Sight.seen()) { files.save(monitor) }
  Sight.prepare(focus.in_view)
}

// No marker lags the rows that were read, and no lamp is unsaved unless that has been noted.
spec fn are_in_step(files: Folder, monitor: Monitor) -> Bool {
  monitor.is_current() and (files.has_saved(monitor) or files.save_problem is not none)
}

// Takes over the terminal, runs the view until it ends, and then puts the terminal back.
fn run_on_screen(edit files: Folder, edit monitor: Monitor) -> ui.Ending {
  proved require are_in_step(files, monitor)

  var focus = view.Focus {}
  (ending, received) = terminal.full_screen(time_to_stop, screen => with ScreenIo = screen.io() {
    with Sight = Frames.new() {
      with ScreenIo = Witness {} {
        // `ui.run` would carry on after a panic, with an old picture that might look calm.
        ui.run_without_undo((edit provider) => {
          invariant are_in_step(files, monitor)

          with ui.View = edit provider { update(edit focus, edit files, edit monitor) }
        })
      }
    }
  })

  // If a signal stopped the program, it exits by that signal once main has returned.
  if received is some(signal) { Signals.exit_with_signal(signal) }
  ending
}

fn main() -> u8 {
  options = cli.read<Options>("slope") catch e { return cli.report(e) }
  var (files, monitor) = folder.open(options.folder.path()) catch e {
    return io.report(2, "slope: {e.message}")
  }

  files.refresh(edit monitor)
  ending = run_on_screen(edit files, edit monitor) catch e {
    return io.report(1, "slope: can't use the terminal: {e}")
  }

  files.save(monitor)
  if files.save_problem is some(problem) {
    return io.report(1, "slope: the latest warnings and acknowledgments weren't saved: {problem}")
  }

  match ending {
    :quit => 0
    :interrupted => 130  // as a shell reports Ctrl-C
  }
}
