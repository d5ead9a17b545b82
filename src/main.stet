// failures FOLDER
//
// Browses the failures in a folder of test reports.
import cli
import io
import screen_io { ScreenIo }
import terminal
import extra/term_ui as ui
import ./app { App }
import ./archive
import ./view

// Browses the failures in FOLDER, which holds a JUnit XML report, or a subfolder of them, for each
// run. Name each NAME@REVISION, or give it a property called `revision`.
data Options { folder: cli.File }

Options is cli.Cli { folder as "FOLDER" }

// How long the program has to finish after a signal such as SIGTERM.
const time_to_stop = 5s

// Takes over the terminal, runs the view until it ends, and then puts the terminal back.
fn run_on_screen(edit app: App) -> ui.Ending {
  (ending, received) = terminal.full_screen(time_to_stop, screen => with ScreenIo = screen.io() {
    ui.run(edit app, (edit draft, edit provider) => with ui.View = edit provider {
      view.show(edit draft)
    })
  })

  // If a signal stopped the program, it exits by that signal once main has returned.
  if received is some(signal) { Signals.exit_with_signal(signal) }
  ending
}

fn main() -> u8 {
  options = cli.read<Options>("failures") catch e { return cli.report(e) }
  reports = archive.load(options.folder.path()) catch e { return io.report(1, "failures: {e}") }
  if reports.runs.is_empty() {
    for entry in reports.left_out { Log.line("failures: {entry.name}: {entry.reason}") }
    return io.report(1, "failures: that folder has no usable JUnit XML report")
  }

  var app = App.new(reports)
  ending = run_on_screen(edit app) catch e {
    return io.report(1, "failures: can't use the terminal: {e}")
  }

  match ending {
    :quit => 0
    :interrupted => 130  // as a shell reports Ctrl-C
  }
}
