// Types into the built program, PROGRAM, on a terminal of its own, and checks what it draws.
import exec
import settings
import tasks
import extra/tui

// `screen` is a terminal emulator, which is given the program's output.
pub type Player { child: exec.Child, screen: tui.Pane }

pub fn start(file: Str) -> exec.Child {
  program = settings.program("PROGRAM") else panic("PROGRAM isn't set")
  options = exec.Start {
    input: :terminal,
    output: :terminal,
    rows: 24,
    columns: 80,
    input_permit: exec.any_input(),
  }

  :started(child) =
    exec.start("{program} {exec.any_argument(file)}", options) else panic("it didn't start")
  child
}

// Waits until the program has drawn its first screen.
pub fn Player.new(take child: exec.Child) -> Player {
  var player = Player { child, screen: tui.Pane.new(80, 24, 0) }
  player.wait_for("step 0 of 0")
  player
}

fn Player.send(self, keys: Str) {
  terminal = Exec.stream(@child, :input) else panic("it has no terminal")
  terminal.add(keys.bytes)
}

// Returns none once the program has ended.
fn Player.next_output(self) -> List<u8>? {
  terminal = Exec.stream(@child, :input) else panic("it has no terminal")
  tasks.limit_waits(10s, () => terminal.next())
}

fn Player.wait_for(edit self, text: Str) {
  while not @screen.frame(0).text().contains(text) {
    output = @next_output() catch _ { none }
    _ = @screen.push(output else panic("it didn't show {text}, but {@screen.frame(0).text()}"))
  }
}

// Types each run of keys, and waits for the text that goes with it. Returns how long they all took.
pub fn Player.play(edit self, turns: [(Str, Str)]) -> Duration {
  started = Clock.monotonic()
  for (keys, expected) in turns {
    @send(keys)
    @wait_for(expected)
  }

  Clock.monotonic() - started
}

pub fn Player.quit(take self) {
  @send("q")

  // Read to the end, since it can't end while the terminal's buffer is full.
  while @next_output() is not none {}
  if not exec.wait_for_end(@child) is :exited(0) { panic("it didn't end cleanly") }
}

pub fn play_and_quit(take child: exec.Child, turns: [(Str, Str)]) {
  var player = Player(child)
  _ = player.play(turns)
  player.quit()
}
