// These tests run the real main on a fake terminal. Time is simulated, so waiting takes no time.
import sockets { FakeSignals }
import system { FakeDisk, FakeEnv, FakeLog, FakeStdin, FakeStdout }
import unix { FakeStderr, FakeTerminal }

with Env = FakeEnv.new(),
  Fs, Disk = FakeDisk.new(),
  Log = FakeLog.new(),
  Signals = FakeSignals.new(),
  Stderr = FakeStderr.new(),
  Stdin = FakeStdin { input: [], stays_open: true },
  Stdout, Console = FakeStdout.new(),
  Terminal = FakeTerminal.new()

test "q quits, and the terminal is put back" {
  // If the q were lost, the program would rightly keep running.
  run_as_written()
  Stdin.after(1s, "1")
  Stdin.after(2s, "q")
  expect main() == 0 and Terminal.mode is :normal
  expect Stdout.out.contains("holds fork1")
}

test "Ctrl-C isn't a success" {
  run_as_written()
  Stdin.after(1s, "\x03")
  expect main() == 130
}

test "the terminal is put back after SIGTERM" {
  run_as_written()  // If the signal were lost, the program would rightly keep running.
  Signals.after(1s, :term)
  _ = main()
  expect Terminal.mode is :normal and Signals.exit_signal == :term
}

test "it says so if there's no terminal" {
  Terminal.attached = false
  expect main() == 1 and Log.lines.any(line => line.contains("can't use the terminal"))
}

fn give_file(source: Str) {
  Env.arguments = ["m.threads"]
  Fs.files["m.threads"] = copy source.bytes
}

test "it opens a file, even one from Windows" {
  run_as_written()
  give_file("\u{feff}thread solo \{\r\n  work\r\n}\r\n")
  Stdin.after(1s, "q")
  expect main() == 0 and Stdout.out.contains("1 solo")
}

test "a mistake in the file is printed, and the screen isn't opened" {
  run_as_written()
  give_file("thread t \{\n  lock a\n}")
  expect main() == 1 and Stdout.out.is_empty()
  expect Stderr.bytes.contains("m.threads:2:8: `a` isn't declared")
}

test "a file that's missing is reported" {
  run_as_written()
  Env.arguments = ["m.threads"]
  expect main() == 1 and Stderr.bytes.contains("can't read m.threads")
}

test "an example is opened by name, and a wrong name lists them" {
  run_as_written()
  Env.arguments = ["--example", "nope"]
  expect main() == 1 and Stderr.bytes.contains("philosophers, philosophers-fixed")

  Env.arguments = ["--example", "transfers"]
  Stdin.after(1s, "q")
  expect main() == 0 and Stdout.out.contains("to_savings")
}

test "--limit sets how many states a search may keep" {
  run_as_written()
  Env.arguments = ["--limit", "10"]
  Stdin.after(1s, "s")
  Stdin.after(2s, "q")
  expect main() == 0 and Stdout.out.contains("limit of 10 states")
}

test "a wrong command line is refused" {
  run_as_written()
  Env.arguments = each("--limit 0", "m.threads --example flags").words().map(word => "{word}")
  expect main() == 2
}

test "a reload drops the verdict on the old model, and a failed one changes nothing" {
  run_as_written()
  var app = App("m.threads", parser.parse(`thread old_one { work }`), max_states: 50)
  app.start_search()
  app.continue_search()
  give_file(`thread new_one { lock a }`)
  file = cli.read<Options>("deadlock").file

  reload(edit app, file)
  expect app.dialog is :problem(report) and report.starts_with("m.threads:1:23:")
  expect app.history.model.threads[0].name == "old_one" and app.progress is :ended(_)

  give_file(`mutex a; thread new_one { lock a }`)
  reload(edit app, file)
  expect app.history.model.threads[0].name == "new_one" and app.progress is :not_started
  expect app.max_states == 50
}

test "a reload drops the line below a verdict" {
  run_as_written()
  source = `mutex m; thread bad { unlock m }; thread t { work; work; work }`
  var app = App("m.threads", parser.parse(source), max_states: 3)
  app.start_search()
  app.continue_search()
  expect app.progress.side_finding() is not none

  give_file(source)
  reload(edit app, cli.read<Options>("deadlock").file)
  expect app.progress is :not_started and not app.load_side_finding()
}

test "r says so if there's no file" {
  run_as_written()
  Stdin.after(1s, "r")
  Stdin.after(2s, "q")
  expect main() == 0 and Stdout.out.contains("no file to reload")
}
