// Runs the program on a file with no terminal, so that a test can press keys, read the screen, and
// edit the file in between. Time passes only when the test waits.
import cli
import system { FakeDisk, FakeEnv }
import extra/term_ui as ui
import extra/tui
import ./app { App }
import ./main

pub const up = "\x1b[A"
pub const down = "\x1b[B"
pub const right = "\x1b[C"
pub const left = "\x1b[D"
pub const home = "\x1b[H"
pub const end = "\x1b[F"
pub const page_down = "\x1b[6~"
pub const escape = "\x1b"
pub const enter = "\r"
pub const backspace = "\x7f"

// Sizes of terminal in which short facts and explanations don't wrap, and in which long ones don't.
pub const wide = (120, 30)
pub const widest = (160, 30)

// Each has a disk of its own, so a test can compare two.
pub type Driver {
  pub app: App,
  pub session: ui.Session,
  name: Text,
  file: cli.File?,
  disk: FakeDisk,
}

// Saves the source in the file `name`, and opens that as the command line would.
pub fn Driver.new(
  source: Str,
  size: (Int, Int) = (80, 24),
  limit: Int? = none,
  name: Str = "m.threads",
) -> Driver {
  run_as_written()
  var disk = FakeDisk.new(), arguments: List<Text> = [name]
  disk.files[name] = copy source.bytes
  if limit is some(states) { arguments.append(["--limit", "{states}"]) }
  options = with Env = FakeEnv { arguments } { cli.read<main.Options>("deadlock") }
  app = with Fs, Disk = edit disk { main.open(options) }
  Driver { app, session: ui.Session.new(size), name, file: options.file, disk }
}

pub fn Driver.frame(edit self) -> tui.Frame {
  with Fs, Disk = edit @disk {
    @session.render((edit provider) => with ui.View = edit provider { main.show(edit @app, @file) })
  }
}

// This and the other methods that return text return what's on the screen afterward.
pub fn Driver.press(edit self, keys: Str) -> Text {
  @session.send_keys(keys, uses_alt: false)
  @frame().text()
}

pub fn Driver.wait(edit self, time: Duration) -> Text {
  @session.advance(time)
  @press("")
}

// Waits until the search that's running, if any, has ended.
pub fn Driver.finish_search(edit self) -> Text {
  while @app.progress is :running(_, _) { _ = @wait(1ms) }
  @press("")
}

pub fn Driver.search(edit self) -> Text {
  _ = @press("s")
  @finish_search()
}

// Writes the file again, or removes it if the source is none.
pub fn Driver.save(edit self, source: Str?) {
  if source is some(text) {
    @disk.files[@name] = copy text.bytes
  } else {
    @disk.files.swap_remove(@name)
  }
}

pub fn Driver.reload_as(edit self, source: Str?) -> Text {
  @save(source)
  @press("r")
}
