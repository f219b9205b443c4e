// These tests run the real main on a fake terminal. Time is simulated, so waiting takes no time.
import random
import sockets { FakeSignals }
import system { FakeDisk, FakeEnv, FakeLog, FakeStdin, FakeStdout }
import unix { FakeStderr, FakeTerminal }
import ./driver { Driver, down, end, enter, escape, home, left, page_down, right, widest }
import ./plain { World }
import ./random_models
import ./sample_models { handoff, logger, many_threads, pair, with_note }
import ./screen_parts { bottom_line }

with Env = FakeEnv.new(),
  Fs, Disk = FakeDisk.new(),
  Log = FakeLog.new(),
  Signals = FakeSignals.new(),
  Stderr = FakeStderr.new(),
  Stdin = FakeStdin { input: [], stays_open: true },
  Stdout, Console = FakeStdout.new(),
  Terminal = FakeTerminal.new()

test "q quits, and the terminal is put back" {
  // If the q were lost, the program would rightly keep running.
  run_as_written()
  Stdin.after(1s, "1")
  Stdin.after(2s, "q")
  expect main() == 0 and Terminal.mode is :normal
  expect Stdout.out.contains("holds fork1")
}

test "Ctrl-C isn't a success" {
  run_as_written()
  Stdin.after(1s, "\x03")
  expect main() == 130
}

test "the terminal is put back after SIGTERM" {
  run_as_written()  // If the signal were lost, the program would rightly keep running.
  Signals.after(1s, :term)
  _ = main()
  expect Terminal.mode is :normal and Signals.exit_signal == :term
}

test "it says so if there's no terminal" {
  Terminal.attached = false
  expect main() == 1 and Log.lines.any(line => line.contains("can't use the terminal"))
}

fn give_file(source: Str) {
  Env.arguments = ["m.threads"]
  Fs.files["m.threads"] = copy source.bytes
}

test "it opens a file, even one from Windows" {
  run_as_written()
  give_file("\u{feff}thread solo \{\r\n  work\r\n}\r\n")
  Stdin.after(1s, "q")
  expect main() == 0 and Stdout.out.contains("1 solo")
}

test "a mistake in the file is printed, and the screen isn't opened" {
  run_as_written()
  give_file("thread t \{\n  lock a\n}")
  expect main() == 1 and Stdout.out.is_empty()
  expect Stderr.bytes.contains("m.threads:2:8: `a` isn't declared")
}

test "a file that's missing is reported" {
  run_as_written()
  Env.arguments = ["m.threads"]
  expect main() == 1 and Stderr.bytes.contains("can't read m.threads")
}

test "an example is opened by name, and a wrong name lists them" {
  run_as_written()
  Env.arguments = ["--example", "nope"]
  expect main() == 1 and Stderr.bytes.contains("philosophers, philosophers-fixed")

  Env.arguments = ["--example", "transfers"]
  Stdin.after(1s, "q")
  expect main() == 0 and Stdout.out.contains("to_savings")
}

test "--limit sets how many states a search may keep" {
  run_as_written()
  Env.arguments = ["--limit", "10"]
  Stdin.after(1s, "s")
  Stdin.after(2s, "q")
  expect main() == 0 and Stdout.out.contains("limit of 10 states")
}

test "a wrong command line is refused" {
  run_as_written()
  Env.arguments = each("--limit 0", "m.threads --example flags").words().map(word => "{word}")
  expect main() == 2
}

test "a reload drops the verdict on the old model, and a failed one changes nothing" {
  var driver = Driver(`thread old_one { work }`, limit: 50)
  _ = driver.search()

  _ = driver.reload_as(`thread new_one { lock a }`)
  expect driver.app.dialog is :problem(report) and report.starts_with("m.threads:1:23:")
  expect driver.app.history.model.threads[0].name == "old_one" and driver.app.progress is :ended(_)

  _ = driver.reload_as(`mutex a; thread new_one { lock a }`)
  expect driver.app.history.model.threads[0].name == "new_one"
  expect driver.app.progress is :running(_, _) and driver.app.max_states == 50
}

test "a reload of another model drops the line below a verdict" {
  source = `mutex m; thread bad { unlock m }; thread t { work; work; work }`
  var driver = Driver(source, limit: 3)
  _ = driver.search()
  expect driver.app.progress.side_finding() is not none

  _ = driver.reload_as(source.replace("unlock", "lock"))
  expect driver.app.progress is :running(_, _) and not driver.app.load_side_finding()
}

test "r says so if there's no file" {
  run_as_written()
  Stdin.after(1s, "r")
  Stdin.after(2s, "q")
  expect main() == 0 and Stdout.out.contains("no file to reload")
}

test "r keeps the steps, with those that lie ahead, and the chosen thread" {
  var driver = Driver(handoff, widest)
  screen = driver.press("122br")
  expect bottom_line(screen) == "Reloaded, at step 2 of 3."
  expect screen.contains("│holds m") and screen.contains("Not searched yet")

  next = driver.press(enter)
  expect next.contains("step 3 of 3") and next.contains("n=1")
}

test "the chosen thread stays chosen, or else the last one is" {
  var driver = Driver(handoff + `; thread third { work }`, widest)
  expect bottom_line(driver.press("1{left}r")) == "Reloaded, at step 1 of 1."
  expect driver.app.selected == 2

  _ = driver.reload_as(handoff)
  expect driver.press(enter).contains("2 sender lock m")
}

test "r names a place only if there were steps" {
  var driver = Driver(handoff, widest)
  expect bottom_line(driver.press("r")) == "Reloaded."
  expect bottom_line(driver.press("1br")) == "Reloaded, at step 0 of 1."
}

test "r drops the steps from the first whose thread is gone, finished, waiting or in error" {
  first = `mutex m; thread t { lock m; work; work }; `
  var driver = Driver(first + `thread u { work }`, widest)
  (keys, place) = each(("1121", 2), ("1121bbb", 1))
  _ = driver.press(keys)
  second = each("", `thread u {}`, `thread u { lock m }`, `thread u { unlock m }`)
  expect bottom_line(driver.reload_as(first + second))
    == "Reloaded, at step {place} of 2. Dropped 2 steps, since step 3 can't be taken now."
}

test "r says so if no step is left" {
  var driver = Driver(`thread t { work }`, widest)
  _ = driver.press("1")
  expect bottom_line(driver.reload_as(`thread t {}`))
    == "Reloaded, at step 0 of 0. Dropped 1 step, since step 1 can't be taken now."
}

test "the steps that are kept do what the new file says" {
  var driver = Driver(handoff, widest)
  _ = driver.press("22")
  screen = driver.reload_as(handoff.replace("n = 1", "n = 7"))
  expect screen.contains("2 sender n = 7") and screen.contains("n=7")
}

test "r pauses a replay" {
  var driver = Driver(handoff, widest)
  _ = driver.press("122p")
  expect driver.wait(600ms).contains("step 1 of 3")
  expect bottom_line(driver.press("r")) == "Reloaded, at step 1 of 3."
  expect not driver.wait(600ms).contains("step 2 of 3")
}

test "r starts afresh from an example, even one with the file's name" {
  var driver = Driver(handoff, widest, name: each("m.threads", "transfers"))
  _ = driver.press("e" + down + down + enter)
  expect driver.search().contains("Deadlock in 2 steps") and driver.app.name == "transfers"

  screen = driver.press("r")
  expect screen.contains("1 waiter") and screen.contains("step 0 of 0")
  expect screen.contains("Not searched yet") and bottom_line(screen) == "Reloaded."
  expect bottom_line(driver.press("1r")) == "Reloaded, at step 1 of 1."
}

const seven_steps = "Deadlock in 7 steps, and no shorter schedule has one."

test "an edit that mends the model gets a new verdict, and never shows the old one" {
  var driver = Driver(handoff, widest)
  expect driver.search().contains(seven_steps)

  mended = handoff.replace(
    `if n == 0 { lock m; wait c, m; unlock m }`,
    `lock m; if n == 0 { wait c, m }; unlock m`,
  )
  screen = driver.reload_as(mended)
  expect screen.contains("Searching") and not screen.contains("Deadlock")
  expect driver.finish_search().contains("Free of deadlock")
  expect not driver.reload_as(handoff).contains("Free of deadlock")
  expect driver.finish_search().contains(seven_steps)
}

fn slower_handoff() -> Text { handoff.replace("n = 1", "work; n = 1") }

test "the search that a reload starts leaves my steps, my place and my thread alone" {
  var driver = Driver(handoff, widest)
  _ = driver.search()
  _ = driver.press(home + "222b" + left)
  _ = driver.reload_as(handoff.replace("n = 1", "n = 2"))
  _ = driver.reload_as(slower_handoff())
  screen = driver.finish_search()
  expect screen.contains("Deadlock in 8 steps")
    and bottom_line(screen)
      == "Reloaded, at step 2 of 3. The model changed, so these steps may differ."
  expect driver.app.history.schedule == [1, 1, 1] and driver.app.selected == 0
  expect driver.press("l").contains("step 8 of 8")
}

test "a search that s asked for loads its schedule, whether r came before or after" {
  var driver = Driver(handoff, widest)
  _ = driver.search()
  driver.save(slower_handoff())
  _ = driver.press(each("sr", "rs"))
  screen = driver.finish_search()
  expect screen.contains("Deadlock in 8 steps") and screen.contains("step 8 of 8")
}

test "Esc cancels the search that a reload starts" {
  var driver = Driver(handoff, widest)
  _ = driver.search()
  _ = driver.reload_as(slower_handoff())
  expect driver.press(escape).contains("Inconclusive: canceled")
}

test "the search that a reload starts has the same limit" {
  var driver = Driver(handoff, widest, limit: 5)
  _ = driver.search()
  _ = driver.reload_as(slower_handoff())
  expect driver.finish_search().contains("stopped at the limit of 5 states")
}

test "an edit starts no search if there hadn't been one" {
  var driver = Driver(handoff, widest)
  expect driver.reload_as(slower_handoff()).contains("Not searched yet")
}

test "a note keeps the verdict, and moves the line numbers" {
  var driver = Driver(handoff, widest)
  _ = driver.search()
  screen = driver.reload_as(with_note(handoff))
  expect screen.contains("step 7 of 7") and screen.contains(seven_steps)
  expect screen.contains(
    "waiter waits for c, which only sender can notify (line 5). The notify at step 4 woke nobody."
  )
}

test "a thread that's renamed keeps its steps" {
  var driver = Driver(handoff, widest)
  _ = driver.search()
  _ = driver.press("bbb")
  screen = driver.reload_as(handoff.replace("sender", "boss"))
  expect screen.contains("step 4 of 7") and screen.contains("▶ 4 boss notify c")
  expect screen.contains("waiter waits for m, held by boss (line 4).")
  expect screen.contains(seven_steps) and not screen.contains("sender")
  expect driver.wait(5s) == screen
  expect driver.press("l").contains("step 7 of 7")
}

test "r keeps the Also line, and a and l still load their schedules" {
  source = """
    mutex a, b
    thread one \{ lock a; lock b; unlock b; unlock a }
    thread two \{ lock b; if trylock a \{ unlock a; unlock a } else \{ work; work; lock a } }
    """
  var driver = Driver(source, widest)
  _ = driver.search()
  screen = driver.reload_as(with_note(source))
  expect screen.contains("Deadlock in 5 steps, and no shorter schedule has one.")
  expect screen.contains("Also an error after 3 steps. Press a to load it.")
  expect driver.press("a").contains("two would unlock a, which it doesn't hold (line 4).")
  expect driver.app.history.schedule == [1, 1, 1]
  expect driver.press("l").contains("step 5 of 5")
}

test "r keeps a verdict at the limit, and a step that was taken after it" {
  var driver = Driver(handoff, widest, limit: 5)
  _ = driver.search()
  _ = driver.press("2")
  screen = driver.reload_as(with_note(handoff))
  expect screen.contains("step 1 of 1") and screen.contains("│holds m")
  expect screen.contains(
    "Inconclusive: stopped at the limit of 5 states. No deadlock in under 1 step."
  )
}

test "a reload that fails loses nothing" {
  var driver = Driver(handoff, widest)
  _ = driver.search()
  before = driver.press("bb")
  report = driver.reload_as(handoff + "\n}")
  expect report.contains("Not reloaded") and report.contains("m.threads:6:1:")
  expect driver.press(escape) == before

  screen = driver.reload_as(handoff)
  expect screen.contains("step 5 of 7") and screen.contains(seven_steps)
}

test "a note doesn't restart a search that's running or canceled, but a new thread does" {
  source = many_threads(30)
  var driver = Driver(source, widest)
  _ = driver.press("s")
  _ = driver.wait(1ms)
  banner = driver.press(each("", escape)).lines().filter(line => line.contains(" states")).join("")
  expect banner.contains("Searching") or banner.contains("canceled")
  expect driver.reload_as(with_note(source)).contains(banner)
  expect driver.reload_as(source + `thread last {}`).contains("Searching: 1 state,")
}

test "a search that's running when a note is added gives its verdict in the new file's words" {
  var driver = Driver(handoff, widest)
  _ = driver.press("s")
  expect driver.reload_as(with_note(handoff.replace("sender", "boss"))).contains("Searching")
  screen = driver.finish_search()
  expect screen.contains(seven_steps) and screen.contains("only boss can notify (line 5).")
}

test "r leaves the explanation scrolled as it was" {
  var driver = Driver(many_threads(40).replace("work", "await 0 == 1"), widest)
  expect driver.press("").contains("(line 1)")
  expect not driver.press(page_down).contains("(line 1)")
  expect not driver.press("r").contains("(line 1)")
}

fn random_source(seed: u64) -> Text {
  (if seed % 2 == 0 {
    random_models.searchable(seed)
  } else {
    random_models.monitors(seed)
  }).source()
}

fn after_random_work(source: Str, seed: u64) -> Driver {
  var rng = random.new(seed), driver = Driver(source, widest, limit: 200)
  keys = ["1", "1", "2", "2", "3", "b", "a", "s", escape, right]
  for _ in 0..15 {
    _ = driver.press(keys[rng.below(keys.size)])
    if rng.below(3) == 0 { _ = driver.finish_search() }
  }

  driver
}

// Pressing x clears the bottom line.
test "after a reload, it's as if the file had always had its new names and lines" (seed: u64) {
  set_time_limit(120s)
  source = random_source(seed)
  var renamed = with_note(source)
  for name in "t0 t1 m0 m1 s0 s1 c0 c1 n0 n1".words() { renamed = renamed.replace(name, "{name}x") }

  var driver = after_random_work(source, seed), expected = after_random_work(renamed, seed)
  before = driver.press("x")
  _ = driver.reload_as(source)
  expect driver.press("x") == before

  _ = driver.reload_as(renamed)
  expect driver.press("x") == expected.press("x")
  expect driver.finish_search() == expected.finish_search()
}

const two_steps = "Deadlock in 2 steps, and no shorter schedule has one."

fn pair_with_comment(ending: Str) -> Text {
  pair.replace("thread two", "# the other order{ending}thread two")
}

test "a comment that would hide a thread is refused, at the start and by r" {
  run_as_written()
  source = pair_with_comment(each("\r", "\u{2028}", "\u{85}", "\x0c"))
  report = "m.threads:3:18: only a line feed can end a comment"
  var driver = Driver(pair, widest)
  screen = driver.reload_as(source)
  expect screen.contains("Not reloaded") and screen.contains(report)

  give_file(source)
  expect main() == 1 and Stderr.bytes.starts_with(report)
}

test "a comment's line can end in CR LF, or in CR CR LF" {
  var driver =
    Driver((pair_with_comment("\n") + "\n").replace("\n", each("\r\n", "\r\r\n")), widest)
  screen = driver.search()
  expect screen.contains(two_steps) and screen.contains("two waits for a, held by one (line 4).")
}

fn mistype_one(source: Str) -> Text { source.replace("lock a; lock b", "lock a; lock a") }
fn mistype_two(source: Str) -> Text { source.replace("lock b; lock a", "lock b; lock b") }

fn pair_after_eight_steps() -> Driver {
  var driver = Driver(pair, widest)
  _ = driver.press("11112222")
  driver
}

test "mending a typo brings back the steps that it dropped" {
  var driver = pair_after_eight_steps()
  expect bottom_line(driver.reload_as(mistype_one(pair)))
    == "Reloaded, at step 1 of 1. Dropped 7 steps, since step 2 can't be taken now."
  expect bottom_line(driver.press("bfr")) == "Reloaded, at step 1 of 1."
  expect bottom_line(driver.reload_as(pair)) == "Reloaded, at step 1 of 8. Brought back 7 steps."

  screen = driver.press(end)
  expect screen.contains("step 8 of 8") and screen.contains("Every thread has finished.")
}

test "the steps that two typos dropped come back in order, as each is mended" {
  var driver = pair_after_eight_steps()
  expect bottom_line(driver.reload_as(mistype_two(pair)))
    == "Reloaded, at step 5 of 5. Dropped 3 steps, since step 6 can't be taken now."
  expect bottom_line(driver.reload_as(mistype_one(mistype_two(pair))))
    == "Reloaded, at step 1 of 1. Dropped 4 steps, since step 2 can't be taken now."
  expect bottom_line(driver.reload_as(mistype_two(pair)))
    == "Reloaded, at step 1 of 5. Brought back 4 steps."
  expect bottom_line(driver.reload_as(pair)) == "Reloaded, at step 1 of 8. Brought back 3 steps."
}

test "a step comes back even if none was left" {
  var driver = Driver(`thread t { work }`, widest)
  _ = driver.press("1")
  _ = driver.reload_as(`thread t {}`)
  expect bottom_line(driver.press("r")) == "Reloaded."
  expect bottom_line(driver.reload_as(`thread t { work }`))
    == "Reloaded, at step 0 of 1. Brought back 1 step."
}

test "keys that change no step don't forget those that were dropped" {
  var driver = pair_after_eight_steps()
  _ = driver.reload_as(mistype_one(pair))
  _ = driver.press(each("b1", "1", "9", "l", "a", "s{escape}", "e{escape}", "?{escape}", "pf"))
  _ = driver.reload_as("}")
  _ = driver.press(escape)
  expect bottom_line(driver.reload_as(pair)) == "Reloaded, at step 1 of 8. Brought back 7 steps."
}

test "a new step, a search's schedule or an example forgets the steps that were dropped" {
  var driver = pair_after_eight_steps()
  _ = driver.reload_as(mistype_one(pair))
  (keys, steps) = each(("2", 2), ("b2", 1), ("s", 2), ("e{enter}", 0))
  _ = driver.press(keys)
  _ = driver.finish_search()
  expect not driver.reload_as(pair).contains("Brought back")
  expect driver.app.history.schedule.size == steps
}

// Returns a random model and three edits of it, no two of which run alike.
fn random_versions(seed: u64) -> List<World> {
  var versions = List.filled(4, random_models.searchable(seed))
  versions[1].threads.pop()
  versions[2].threads[0].insert(1, :unlock(0))
  versions[3].permits[0] = (versions[3].permits[0] + 1) % 3
  versions
}

// Changes only names, labels, comments or layout, or nothing.
fn reworded(source: Str, way: Int) -> Text {
  match way {
    0 => source.replace("t0", "first").replace("m0", "gate").replace("n1", "total")
    1 => source.replace("work", "work hard")
    2 => with_note(source)
    3 => source.replace("; ", "\n  ")
    else => source
  }
}

// What a reload keeps, done plainly. `version` is the one that's open.
type PlainHistory {
  versions: List<World>,
  version: Size = 0,
  steps: List<Size> = [],
  aside: List<Size> = [],
  at: Size = 0,
}

fn PlainHistory.count_runnable(self, steps: [Size]) -> Size {
  var world = copy @versions[@version]
  for taken, thread in steps {
    some(:moved(next)) = world.moves().get(thread) else return taken
    world = next
  }

  steps.size
}

fn PlainHistory.step(edit self, thread: Size) {
  steps = @steps[..@at] + [thread]
  if @count_runnable(steps) < steps.size { return }
  if @steps.get(@at) != thread { (@steps, @aside) = (steps, []) }
  @at += 1
}

fn PlainHistory.load(edit self, schedule: [Size]) {
  (@steps, @aside, @at) = (schedule, [], schedule.size)
}

// Returns the bottom line.
fn PlainHistory.reload(edit self, version: Size) -> Text {
  (all, before, is_changed) = (@steps + @aside, @steps.size, version != @version)
  @version = version
  now = @count_runnable(all)
  (@steps, @aside, @at) = (all[..now], all[now..], min(@at, now))

  place = "Reloaded, at step {@at} of {now}."
  difference = (now - before).abs().with_noun("step", "steps")
  if now > before { return "{place} Brought back {difference}." }
  if now < before {
    return "{place} Dropped {difference}, since step {now + 1} can't be taken now."
  }

  if now == 0 { return "Reloaded." }
  if is_changed { "{place} The model changed, so these steps may differ." } else { place }
}

test "after any keys and edits, the steps and the bottom line are the plain version's" (seed: u64) {
  set_time_limit(120s)
  var rng = random.new(seed), expected = PlainHistory { versions: random_versions(seed) }
  var driver = Driver(expected.versions[0].source(), widest, limit: 100)
  for _ in 0..60 {
    match rng.below(20) {
      0..=8 => {
        thread = rng.below(3)
        _ = driver.press("{thread + 1}")
        expected.step(thread)
      }
      9 | 10 => {
        _ = driver.press("b")
        expected.at = max(expected.at - 1, 0)
      }
      11 => {
        _ = if rng.below(2) == 0 { driver.search() } else { driver.press("l") }
        if driver.app.progress is :ended(outcome)
            and outcome.verdict is :deadlock(found) | :fault(found) | :stuck(found) {
          expected.load(found)
        }
      }
      12 => {
        _ = driver.finish_search()
        _ = driver.press("a")
        if driver.app.progress.side_finding() is some(found) { expected.load(found.schedule) }
      }
      else => {
        version = rng.below(expected.versions.size)
        screen = driver.reload_as(reworded(expected.versions[version].source(), rng.below(5)))
        expect bottom_line(screen) == expected.reload(version)
        _ = driver.finish_search()
      }
    }

    expect driver.app.history.schedule == expected.steps and driver.app.history.at == expected.at
  }
}

test "r reads the file again while Not reloaded is shown" {
  var driver = Driver(pair, widest)
  _ = driver.press("12")
  first = driver.reload_as(pair + "\n}")
  expect first.contains("Not reloaded") and first.contains("m.threads:4:1:")

  second = driver.reload_as(with_note(pair + "\n}"))
  expect second.contains("Not reloaded") and second.contains("m.threads:5:1:")
  expect second.contains("↑ ↓ scroll  r reload  Esc close")

  mended = driver.reload_as(with_note(pair))
  expect not mended.contains("Not reloaded") and bottom_line(mended) == "Reloaded, at step 2 of 2."
}

test "the help and the menu of examples ignore r" {
  var driver = Driver(pair, widest)
  before = driver.press(each("?", "e"))
  expect driver.reload_as(each(handoff, "}")) == before and not before.contains("r reload")
}

// One report is long enough to scroll, and may come twice in a row.
test "r in the box does just what Esc and then r do" (seed: u64) {
  set_time_limit(120s)
  too_long = "thread t \{ lock {"x".repeat(3000)} }"
  sources: [Str?; _] = [pair, handoff, "}", too_long, too_long, none]
  keys = ["", "1", "2", "s", down, end, page_down, "e{enter}"]
  var rng = random.new(seed)
  var driver = Driver(pair, widest)
  var expected = Driver(pair, widest)
  var is_open = false
  for _ in 0..12 {
    typed = keys[rng.below(keys.size - if is_open { 1 } else { 0 })]
    _ = driver.press(typed)
    _ = expected.press(typed)
    if is_open { _ = expected.press(escape) }

    source = sources[rng.below(sources.size)]
    is_open = expected.reload_as(source).contains("Not reloaded")
    expect driver.reload_as(source).contains("Not reloaded") == is_open
    expect driver.finish_search() == expected.finish_search()
  }
}

const may_differ = "Reloaded, at step 2 of 2. The model changed, so these steps may differ."

test "r warns that steps which passed to other threads may differ" {
  var driver = Driver(pair, widest)
  _ = driver.search()
  logged = pair.replace("thread one", "{logger}\nthread one")
  expect bottom_line(driver.reload_as(logged)) == may_differ

  screen = driver.finish_search()
  expect screen.contains("1 logger work") and screen.contains("▶ 2 one lock a")
  expect screen.contains("No deadlock, but a thread can be stuck for good after 2 steps.")
  expect bottom_line(screen) == may_differ
  expect bottom_line(driver.reload_as(logged.replace("logger", "clock")))
    == "Reloaded, at step 2 of 2."

  loaded = driver.press("l")
  expect loaded.contains("1 one lock a") and loaded.contains("▶ 2 two lock b")
}

test "r warns when the file is put back after a new step, and no step comes back" {
  var driver = pair_after_eight_steps()
  _ = driver.reload_as(mistype_one(pair))
  _ = driver.press("2")
  expect bottom_line(driver.reload_as(pair)) == may_differ
}
