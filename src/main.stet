// failures [--forget N] FOLDER
//
// Browses the failures in a folder of test reports.
import cli
import io
import screen_io { ScreenIo }
import terminal
import extra/term_ui as ui
import ./app { App }
import ./archive
import ./history { Streak }
import ./view

// Browses the failures in FOLDER, which holds a JUnit XML report, or a subfolder of them, for each
// run. Name each NAME@REVISION, or give it a property called `revision`.
data Options {
  folder: cli.File,
  forget: Streak?,  // forget a test's flakes once it has passed N revisions in a row (2 or more)
}

Options is cli.Cli { folder as "FOLDER", forget as "--forget N" }

// `--forget FOLDER` takes the folder for N, and cli would only say that the folder is missing.
fn explained(take error: cli.Error) -> cli.Error {
  if error.reason is :too_few and Env.args().any(argument => argument.starts_with("--forget")) {
    cli.invalid("failures", "expected a number after --forget, and a FOLDER")
  } else {
    error
  }
}

// How long the program has to finish after a signal such as SIGTERM.
const time_to_stop = 5s

// Takes over the terminal, runs the view until it ends, and then puts the terminal back.
fn run_on_screen(edit app: App) -> ui.Ending {
  (ending, received) = terminal.full_screen(time_to_stop, screen => with ScreenIo = screen.io() {
    ui.run(edit app, (edit draft, edit provider) => with ui.View = edit provider {
      view.show(edit draft)
    })
  })

  // If a signal stopped the program, it exits by that signal once main has returned.
  if received is some(signal) { Signals.exit_with_signal(signal) }
  ending
}

fn main() -> u8 {
  options = cli.read<Options>("failures") catch e { return cli.report(explained(e)) }
  reports = archive.load(options.folder.path()) catch e { return io.report(1, "failures: {e}") }
  if reports.runs.is_empty() {
    for entry in reports.left_out { Log.line("failures: {entry.name}: {entry.reason}") }
    return io.report(1, "failures: that folder has no usable JUnit XML report")
  }

  var app = App.new(reports, options.forget)
  ending = run_on_screen(edit app) catch e {
    return io.report(1, "failures: can't use the terminal: {e}")
  }

  match ending {
    :quit => 0
    :interrupted => 130  // as a shell reports Ctrl-C
  }
}
