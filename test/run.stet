// Types into the built program, PROGRAM, on a terminal of its own, and checks what it draws.
// The model has a billion states, so this shows that a real search can be canceled, and that one
// stops at the default limit.
import exec
import io
import net
import settings
import tasks
import extra/tui

// Plays the program's output on `screen`, which is a terminal emulator, until that shows `text`.
fn wait_for(terminal: net.Conn, edit screen: tui.Pane, text: Str) {
  while not screen.frame(0).text().contains(text) {
    output = tasks.limit_waits(10s, () => terminal.next()) catch _ { none }
    _ = screen.push(output else panic("it didn't show {text}, but {screen.frame(0).text()}"))
  }
}

fn main() {
  program = settings.program("PROGRAM") else panic("PROGRAM isn't set")
  options = exec.Start {
    input: :terminal,
    output: :terminal,
    rows: 24,
    columns: 80,
    input_permit: exec.any_input(),
  }

  io.save("wide.threads", List.filled_by(30, at => "thread t{at} \{ work }\n").join(""))
  :started(child) = exec.start("{program} wide.threads", options) else panic("it didn't start")
  terminal = Exec.stream(child, :input) else panic("it has no terminal")
  var screen = tui.Pane.new(80, 24, 0)
  wait_for(terminal, edit screen, "step 0 of 0")
  for (keys, expected) in [
    ("1", "step 1 of 1"),
    ("b", "step 0 of 1"),
    ("s", "Searching"),
    ("\x1b", "Inconclusive: canceled"),
    ("s", "Inconclusive: stopped at the limit of 1,600,000 states."),
    ("e\rs", "Deadlock in 5 steps"),
  ] {
    terminal.add(keys.bytes)
    wait_for(terminal, edit screen, expected)
  }

  terminal.add("q".bytes)

  // Read to the end, since it can't end while the terminal's buffer is full.
  while tasks.limit_waits(10s, () => terminal.next()) is not none {}
  if not exec.wait_for_end(child) is :exited(0) { panic("it didn't end cleanly") }
}
