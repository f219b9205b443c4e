// These tests run the real main on a fake terminal. Time is simulated, so waiting takes no time.
import sockets { FakeSignals }
import system { FakeDisk, FakeEnv, FakeLog, FakeStdin, FakeStdout }
import unix { FakeStderr, FakeTerminal }
import ./driver { Driver, widest }
import ./sample_models { pair }

with Env = FakeEnv.new(),
  Fs, Disk = FakeDisk.new(),
  Log = FakeLog.new(),
  Signals = FakeSignals.new(),
  Stderr = FakeStderr.new(),
  Stdin = FakeStdin { input: [], stays_open: true },
  Stdout, Console = FakeStdout.new(),
  Terminal = FakeTerminal.new()

fn give_file(source: Str) {
  Env.arguments = ["m.threads"]
  Fs.files["m.threads"] = copy source.bytes
}

fn pair_with_comment(ending: Str) -> Text {
  pair.replace("thread two", "# the other order{ending}thread two")
}

// The terminal

test "q quits, and the terminal is put back" {
  // If the q were lost, the program would rightly keep running.
  run_as_written()
  Stdin.after(1s, "1")
  Stdin.after(2s, "q")
  expect main() == 0 and Terminal.mode is :normal
  expect Stdout.out.contains("holds fork1")
}

test "Ctrl-C isn't a success" {
  run_as_written()
  Stdin.after(1s, "\x03")
  expect main() == 130
}

test "the terminal is put back after SIGTERM" {
  run_as_written()  // If the signal were lost, the program would rightly keep running.
  Signals.after(1s, :term)
  _ = main()
  expect Terminal.mode is :normal and Signals.exit_signal == :term
}

test "it says so if there's no terminal" {
  Terminal.attached = false
  expect main() == 1 and Log.lines.any(line => line.contains("can't use the terminal"))
}

// The command line

test "an example is opened by name, and a wrong name lists them" {
  run_as_written()
  Env.arguments = ["--example", "nope"]
  expect main() == 1 and Stderr.bytes.contains("philosophers, philosophers-fixed")

  Env.arguments = ["--example", "transfers"]
  Stdin.after(1s, "q")
  expect main() == 0 and Stdout.out.contains("to_savings")
}

test "--limit sets how many states a search may keep" {
  run_as_written()
  Env.arguments = ["--limit", "10"]
  Stdin.after(1s, "s")
  Stdin.after(2s, "q")
  expect main() == 0 and Stdout.out.contains("limit of 10 states")
}

test "a wrong command line is refused" {
  run_as_written()
  Env.arguments = each("--limit 0", "m.threads --example flags").words().map(word => "{word}")
  expect main() == 2
}

test "r says so if there's no file" {
  run_as_written()
  Stdin.after(1s, "r")
  Stdin.after(2s, "q")
  expect main() == 0 and Stdout.out.contains("no file to reload")
}

// Reading the file

test "it opens a file, even one from Windows" {
  run_as_written()
  give_file("\u{feff}thread solo \{\r\n  work\r\n}\r\n")
  Stdin.after(1s, "q")
  expect main() == 0 and Stdout.out.contains("1 solo")
}

test "a file that's missing is reported" {
  run_as_written()
  Env.arguments = ["m.threads"]
  expect main() == 1 and Stderr.bytes.contains("can't read m.threads")
}

test "a mistake in the file is printed, and the screen isn't opened" {
  run_as_written()
  give_file("thread t \{\n  lock a\n}")
  expect main() == 1 and Stdout.out.is_empty()
  expect Stderr.bytes.contains("m.threads:2:8: `a` isn't declared")
}

test "a habit from another language is reported as that" {
  run_as_written()
  (thread, report) = each(
    (`thread t { if (n == 0) { work } }`, "m.threads:2:15: models don't use parentheses"),
    (
      `thread t { work } // note`,
      "m.threads:2:19: a comment starts with `#`, and there's no division",
    ),
  )
  give_file("counter n\n{thread}")
  expect main() == 1 and Stderr.bytes.starts_with(report)
}

test "a comment that would hide a thread is refused, at the start and by r" {
  run_as_written()
  source = pair_with_comment(each("\r", "\u{2028}", "\u{85}", "\x0c"))
  report = "m.threads:3:18: only a line feed can end a comment"
  var driver = Driver(pair, widest)
  screen = driver.reload_as(source)
  expect screen.contains("Not reloaded") and screen.contains(report)

  give_file(source)
  expect main() == 1 and Stderr.bytes.starts_with(report)
}

test "a comment's line can end in CR LF, or in CR CR LF" {
  var driver =
    Driver((pair_with_comment("\n") + "\n").replace("\n", each("\r\n", "\r\r\n")), widest)
  screen = driver.search()
  expect screen.contains("Deadlock in 2 steps, and no shorter schedule has one.")
  expect screen.contains("two waits for a, held by one (line 4).")
}
