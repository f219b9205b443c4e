// These tests run the real main on a fake terminal. Time is simulated, so waiting takes no time.
import random
import sockets { FakeSignals }
import system { FakeDisk, FakeEnv, FakeLog, FakeStdin, FakeStdout }
import unix { FakeStderr, FakeTerminal }
import ./driver { Driver, down, end, enter, escape, page_down, widest }
import ./plain { World }
import ./random_models
import ./sample_models { handoff, pair, with_note }
import ./screen_parts { bottom_line }

with Env = FakeEnv.new(),
  Fs, Disk = FakeDisk.new(),
  Log = FakeLog.new(),
  Signals = FakeSignals.new(),
  Stderr = FakeStderr.new(),
  Stdin = FakeStdin { input: [], stays_open: true },
  Stdout, Console = FakeStdout.new(),
  Terminal = FakeTerminal.new()

test "q quits, and the terminal is put back" {
  // If the q were lost, the program would rightly keep running.
  run_as_written()
  Stdin.after(1s, "1")
  Stdin.after(2s, "q")
  expect main() == 0 and Terminal.mode is :normal
  expect Stdout.out.contains("holds fork1")
}

test "Ctrl-C isn't a success" {
  run_as_written()
  Stdin.after(1s, "\x03")
  expect main() == 130
}

test "the terminal is put back after SIGTERM" {
  run_as_written()  // If the signal were lost, the program would rightly keep running.
  Signals.after(1s, :term)
  _ = main()
  expect Terminal.mode is :normal and Signals.exit_signal == :term
}

test "it says so if there's no terminal" {
  Terminal.attached = false
  expect main() == 1 and Log.lines.any(line => line.contains("can't use the terminal"))
}

fn give_file(source: Str) {
  Env.arguments = ["m.threads"]
  Fs.files["m.threads"] = copy source.bytes
}

test "it opens a file, even one from Windows" {
  run_as_written()
  give_file("\u{feff}thread solo \{\r\n  work\r\n}\r\n")
  Stdin.after(1s, "q")
  expect main() == 0 and Stdout.out.contains("1 solo")
}

test "a mistake in the file is printed, and the screen isn't opened" {
  run_as_written()
  give_file("thread t \{\n  lock a\n}")
  expect main() == 1 and Stdout.out.is_empty()
  expect Stderr.bytes.contains("m.threads:2:8: `a` isn't declared")
}

test "a file that's missing is reported" {
  run_as_written()
  Env.arguments = ["m.threads"]
  expect main() == 1 and Stderr.bytes.contains("can't read m.threads")
}

test "an example is opened by name, and a wrong name lists them" {
  run_as_written()
  Env.arguments = ["--example", "nope"]
  expect main() == 1 and Stderr.bytes.contains("philosophers, philosophers-fixed")

  Env.arguments = ["--example", "transfers"]
  Stdin.after(1s, "q")
  expect main() == 0 and Stdout.out.contains("to_savings")
}

test "--limit sets how many states a search may keep" {
  run_as_written()
  Env.arguments = ["--limit", "10"]
  Stdin.after(1s, "s")
  Stdin.after(2s, "q")
  expect main() == 0 and Stdout.out.contains("limit of 10 states")
}

test "a wrong command line is refused" {
  run_as_written()
  Env.arguments = each("--limit 0", "m.threads --example flags").words().map(word => "{word}")
  expect main() == 2
}

test "r says so if there's no file" {
  run_as_written()
  Stdin.after(1s, "r")
  Stdin.after(2s, "q")
  expect main() == 0 and Stdout.out.contains("no file to reload")
}

fn pair_with_comment(ending: Str) -> Text {
  pair.replace("thread two", "# the other order{ending}thread two")
}

test "a comment that would hide a thread is refused, at the start and by r" {
  run_as_written()
  source = pair_with_comment(each("\r", "\u{2028}", "\u{85}", "\x0c"))
  report = "m.threads:3:18: only a line feed can end a comment"
  var driver = Driver(pair, widest)
  screen = driver.reload_as(source)
  expect screen.contains("Not reloaded") and screen.contains(report)

  give_file(source)
  expect main() == 1 and Stderr.bytes.starts_with(report)
}

test "a comment's line can end in CR LF, or in CR CR LF" {
  var driver =
    Driver((pair_with_comment("\n") + "\n").replace("\n", each("\r\n", "\r\r\n")), widest)
  screen = driver.search()
  expect screen.contains("Deadlock in 2 steps, and no shorter schedule has one.")
  expect screen.contains("two waits for a, held by one (line 4).")
}

// Returns a random model and three edits of it, no two of which run alike.
fn random_versions(seed: u64) -> List<World> {
  var versions = List.filled(4, random_models.searchable(seed))
  versions[1].threads.pop()
  versions[2].threads[0].insert(1, :unlock(0))
  versions[3].permits[0] = (versions[3].permits[0] + 1) % 3
  versions
}

// Changes only names, labels, comments or layout, or nothing.
fn reworded(source: Str, way: Int) -> Text {
  match way {
    0 => source.replace("t0", "first").replace("m0", "gate").replace("n1", "total")
    1 => source.replace("work", "work hard")
    2 => with_note(source)
    3 => source.replace("; ", "\n  ")
    else => source
  }
}

// What a reload keeps, done plainly. `version` is the one that's open.
type PlainHistory {
  versions: List<World>,
  version: Size = 0,
  steps: List<Size> = [],
  aside: List<Size> = [],
  at: Size = 0,
}

fn PlainHistory.count_runnable(self, steps: [Size]) -> Size {
  var world = copy @versions[@version]
  for taken, thread in steps {
    some(:moved(next)) = world.moves().get(thread) else return taken
    world = next
  }

  steps.size
}

fn PlainHistory.step(edit self, thread: Size) {
  steps = @steps[..@at] + [thread]
  if @count_runnable(steps) < steps.size { return }
  if @steps.get(@at) != thread { (@steps, @aside) = (steps, []) }
  @at += 1
}

fn PlainHistory.load(edit self, schedule: [Size]) {
  (@steps, @aside, @at) = (schedule, [], schedule.size)
}

// Returns the bottom line.
fn PlainHistory.reload(edit self, version: Size) -> Text {
  (all, before, is_changed) = (@steps + @aside, @steps.size, version != @version)
  @version = version
  now = @count_runnable(all)
  (@steps, @aside, @at) = (all[..now], all[now..], min(@at, now))

  place = "Reloaded, at step {@at} of {now}."
  difference = (now - before).abs().with_noun("step", "steps")
  if now > before { return "{place} Brought back {difference}." }
  if now < before {
    return "{place} Dropped {difference}, since step {now + 1} can't be taken now."
  }

  if now == 0 { return "Reloaded." }
  if is_changed { "{place} The model changed, so these steps may differ." } else { place }
}

test "after any keys and edits, the steps and the bottom line are the plain version's" (seed: u64) {
  set_time_limit(120s)
  var rng = random.new(seed), expected = PlainHistory { versions: random_versions(seed) }
  var driver = Driver(expected.versions[0].source(), widest, limit: 100)
  for _ in 0..60 {
    match rng.below(20) {
      0..=8 => {
        thread = rng.below(3)
        _ = driver.press("{thread + 1}")
        expected.step(thread)
      }
      9 | 10 => {
        _ = driver.press("b")
        expected.at = max(expected.at - 1, 0)
      }
      11 => {
        _ = if rng.below(2) == 0 { driver.search() } else { driver.press("l") }
        if driver.app.progress is :ended(outcome)
            and outcome.verdict is :deadlock(found) | :fault(found) | :stuck(found) {
          expected.load(found)
        }
      }
      12 => {
        _ = driver.finish_search()
        _ = driver.press("a")
        if driver.app.progress.side_finding() is some(found) { expected.load(found.schedule) }
      }
      else => {
        version = rng.below(expected.versions.size)
        screen = driver.reload_as(reworded(expected.versions[version].source(), rng.below(5)))
        expect bottom_line(screen) == expected.reload(version)
        _ = driver.finish_search()
      }
    }

    expect driver.app.history.schedule == expected.steps and driver.app.history.at == expected.at
  }
}

test "r reads the file again while Not reloaded is shown" {
  var driver = Driver(pair, widest)
  _ = driver.press("12")
  first = driver.reload_as(pair + "\n}")
  expect first.contains("Not reloaded") and first.contains("m.threads:4:1:")

  second = driver.reload_as(with_note(pair + "\n}"))
  expect second.contains("Not reloaded") and second.contains("m.threads:5:1:")
  expect second.contains("↑ ↓ scroll  r reload  Esc close")

  mended = driver.reload_as(with_note(pair))
  expect not mended.contains("Not reloaded") and bottom_line(mended) == "Reloaded, at step 2 of 2."
}

test "the help and the menu of examples ignore r" {
  var driver = Driver(pair, widest)
  before = driver.press(each("?", "e"))
  expect driver.reload_as(each(handoff, "}")) == before and not before.contains("r reload")
}

// One report is long enough to scroll, and may come twice in a row.
test "r in the box does just what Esc and then r do" (seed: u64) {
  set_time_limit(120s)
  too_long = "thread t \{ lock {"x".repeat(3000)} }"
  sources: [Str?; _] = [pair, handoff, "}", too_long, too_long, none]
  keys = ["", "1", "2", "s", down, end, page_down, "e{enter}"]
  var rng = random.new(seed)
  var driver = Driver(pair, widest)
  var expected = Driver(pair, widest)
  var is_open = false
  for _ in 0..12 {
    typed = keys[rng.below(keys.size - if is_open { 1 } else { 0 })]
    _ = driver.press(typed)
    _ = expected.press(typed)
    if is_open { _ = expected.press(escape) }

    source = sources[rng.below(sources.size)]
    is_open = expected.reload_as(source).contains("Not reloaded")
    expect driver.reload_as(source).contains("Not reloaded") == is_open
    expect driver.finish_search() == expected.finish_search()
  }
}
