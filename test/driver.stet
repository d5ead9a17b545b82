// Runs the built program, PROGRAM, on a terminal of its own, with the reports in reports/.
import exec
import net
import tasks
import extra/tui

const patience = 60s

// Waits for the screen to show each step's text, and then types its keys. The last has to quit.
pub fn play(steps: [(Str, Str)], forget: Int? = none) {
  program = Env.get("PROGRAM") else panic("PROGRAM isn't set")
  options = exec.Start {
    input: :terminal,
    output: :terminal,
    rows: 24,
    columns: 80,
    input_permit: exec.any_input(),
  }

  command: exec.Command = if forget is some(passes) {
    "{program} --forget {passes} reports"
  } else {
    "{program} reports"
  }

  :started(child) = exec.start(command, options) else panic("it didn't start")
  terminal = Exec.stream(child, :input) else panic("it has no terminal")
  var screen = tui.Pane.new(80, 24, 0)
  for (text, keys) in steps {
    wait_for(terminal, edit screen, text)
    terminal.add(keys.bytes)
  }

  // Read to the end, since it can't end while the terminal's buffer is full.
  while tasks.limit_waits(patience, () => terminal.next()) is not none {}
  if not exec.wait_for_end(child) is :exited(0) { panic("it didn't end cleanly") }
}

// Plays the program's output on `screen`, which is a terminal emulator, until that shows `text`.
fn wait_for(terminal: net.Conn, edit screen: tui.Pane, text: Str) {
  while not screen.frame(0).text().contains(text) {
    output = tasks.limit_waits(patience, () => terminal.next()) catch _ { none }
    _ = screen.push(output else panic("it didn't show {text}, but {screen.frame(0).text()}"))
  }
}
