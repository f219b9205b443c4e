// deadlock [FILE]
//
// Steps a model of concurrent threads by hand, or searches it for the shortest route to deadlock.
import cli
import io
import screen_io { ScreenIo }
import tasks
import terminal
import extra/term_ui as ui
import ./app { App }
import ./examples
import ./model { Model }
import ./notices
import ./parser
import ./view

// A Map has room for no more than this.
type StateLimit = Int where 1 <= it <= 4_000_000_000

// Steps a model of threads by hand, or searches it for the shortest route to deadlock.
pub data Options {
  file: cli.File?,
  example: Text?,      // open a built-in model, such as philosophers or transfers
  limit: StateLimit?,  // stop a search at N states. By default it's up to 2,000,000
} where file is none or example is none, "give a file or --example, but not both"

Options is cli.Cli { file as "FILE", example as "-e --example NAME" }

// How long the program has to finish after a signal such as SIGTERM.
const time_to_stop = 5s

// Keys aren't read during a reload, not even Ctrl-C, and a pipe may never be written again.
const time_to_reload = 2s

type Unusable { message: Text }

fn read_model(path: Path) -> Model {
  contents = io.read_text(path) catch e { fail Unusable { message: "can't read {e.unquoted()}" } }
  source = contents.trim_prefix("\u{feff}")
  parser.parse(source) catch mistake {
    fail Unusable { message: mistake.report(path.display(), source) }
  }
}

pub fn open(options: Options) -> App {
  if options.file is some(file) {
    return App(file.path().display(), read_model(file.path()), options.limit)
  }

  name = options.example else examples.all[0].name
  example = examples.named(name) else {
    names = examples.all.map(each => each.name).join(", ")
    fail Unusable { message: "there's no example called {name}. The examples are: {names}" }
  }

  App(example.name, example.model(), options.limit, :example)
}

// The model on the screen stays as it is if the file can't be used.
fn reload(edit app: App, file: cli.File?) {
  path = file?.path() else {
    app.notice = notices.no_file_to_reload
    return
  }

  reloaded = tasks.limit_waits(time_to_reload, () => read_model(path)) catch problem {
    app.report_failed_reload(problem.message)
    return
  }

  app.reload(path.display(), reloaded)
}

pub fn show(edit app: App, file: cli.File?) {
  view.show(edit app, (edit current) => reload(edit current, file))
}

// Takes over the terminal, runs the view until it ends, and then puts the terminal back.
fn run_on_screen(edit app: App, file: cli.File?) -> ui.Ending {
  (ending, received) = terminal.full_screen(time_to_stop, screen => with ScreenIo = screen.io() {
    // `ui.run` would copy the state at every key, and that can be millions of a model's states.
    ui.run_without_undo(ui.Options { uses_mouse: false, uses_alt: false }, (edit provider) => {
      with ui.View = edit provider { show(edit app, file) }
    })
  })

  // If a signal stopped the program, it exits by that signal once main has returned.
  if received is some(signal) { Signals.exit_with_signal(signal) }
  ending
}

fn main() -> u8 {
  options = cli.read<Options>("deadlock") catch e { return cli.report(e) }
  var app = open(options) catch problem {
    io.print_error(problem.message)
    return 1
  }

  ending = run_on_screen(edit app, options.file) catch e {
    return io.report(1, "deadlock: can't use the terminal: {e}")
  }

  match ending {
    :quit => 0
    :interrupted => 130  // as a shell reports Ctrl-C
  }
}
