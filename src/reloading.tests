// What r keeps, and what it says. dialogs.tests has the box that says "Not reloaded".
import random
import ./driver { Driver, down, end, enter, escape, home, left, page_down, right, widest }
import ./random_models
import ./sample_models { handoff, lines, logger, many_threads, pair, with_note }
import ./screen_parts { banner_on, bottom_line, holdings_on }

const seven_steps = "Deadlock in 7 steps, and no shorter schedule has one."

const may_differ = "Reloaded, at step 2 of 2. The model changed, so these steps may differ."

fn slower_handoff() -> Text { handoff.replace("n = 1", "work; n = 1") }

fn mistype_one(source: Str) -> Text { source.replace("lock a; lock b", "lock a; lock a") }

fn mistype_two(source: Str) -> Text { source.replace("lock b; lock a", "lock b; lock b") }

fn pair_after_eight_steps() -> Driver {
  var driver = Driver(pair, widest)
  _ = driver.press("11112222")
  driver
}

fn random_source(seed: u64) -> Text {
  (if seed % 2 == 0 {
    random_models.searchable(seed)
  } else {
    random_models.monitors(seed)
  }).source()
}

fn after_random_work(source: Str, seed: u64) -> Driver {
  var rng = random.new(seed), driver = Driver(source, widest, limit: 200)
  keys = ["1", "1", "2", "2", "3", "b", "a", "s", escape, right]
  for _ in 0..15 {
    _ = driver.press(keys[rng.below(keys.size)])
    if rng.below(3) == 0 { _ = driver.finish_search() }
  }

  driver
}

// The steps, the place and the chosen thread

test "r keeps the steps, with those that lie ahead, and the chosen thread" {
  var driver = Driver(handoff, widest)
  screen = driver.press("122br")
  expect bottom_line(screen) == "Reloaded, at step 2 of 3."
  expect screen.contains("│holds m") and screen.contains("Not searched yet")

  next = driver.press(enter)
  expect next.contains("step 3 of 3") and next.contains("n=1")
}

test "the chosen thread stays chosen, or else the last one is" {
  var driver = Driver(handoff + `; thread third { work }`, widest)
  expect bottom_line(driver.press("1{left}r")) == "Reloaded, at step 1 of 1."
  expect driver.app.selected == 2

  _ = driver.reload_as(handoff)
  expect driver.press(enter).contains("2 sender lock m")
}

test "r names a place only if there were steps" {
  var driver = Driver(handoff, widest)
  expect bottom_line(driver.press("r")) == "Reloaded."
  expect bottom_line(driver.press("1br")) == "Reloaded, at step 0 of 1."
}

test "the steps that are kept do what the new file says" {
  var driver = Driver(handoff, widest)
  _ = driver.press("22")
  screen = driver.reload_as(handoff.replace("n = 1", "n = 7"))
  expect screen.contains("2 sender n = 7") and screen.contains("n=7")
}

test "a thread that's renamed keeps its steps" {
  var driver = Driver(handoff, widest)
  _ = driver.search()
  _ = driver.press("bbb")
  screen = driver.reload_as(handoff.replace("sender", "boss"))
  expect screen.contains("step 4 of 7") and screen.contains("▶ 4 boss notify c")
  expect screen.contains("waiter waits for m, held by boss (line 4).")
  expect screen.contains(seven_steps) and not screen.contains("sender")
  expect driver.wait(5s) == screen
  expect driver.press("l").contains("step 7 of 7")
}

test "r warns that steps which passed to other threads may differ" {
  var driver = Driver(pair, widest)
  _ = driver.search()
  logged = pair.replace("thread one", "{logger}\nthread one")
  expect bottom_line(driver.reload_as(logged)) == may_differ

  screen = driver.finish_search()
  expect screen.contains("1 logger work") and screen.contains("▶ 2 one lock a")
  expect screen.contains("No deadlock, but a thread can be stuck for good after 2 steps.")
  expect bottom_line(screen) == may_differ
  expect bottom_line(driver.reload_as(logged.replace("logger", "clock")))
    == "Reloaded, at step 2 of 2."

  loaded = driver.press("l")
  expect loaded.contains("1 one lock a") and loaded.contains("▶ 2 two lock b")
}

test "r warns if the declarations are reordered, but not if a sum is only spelled out" {
  source = lines([`mutex a, b`, `counter n`, `thread t { lock a; n += 1; unlock a }`])
  var driver = Driver(source, widest)
  _ = driver.press("11")
  spelled_out = source.replace("n += 1", "n = n + 1")
  var screen = driver.reload_as(spelled_out)
  expect bottom_line(screen) == "Reloaded, at step 2 of 2." and screen.contains("2 t n = n + 1")

  screen = driver.reload_as(spelled_out.replace("a, b", "b, a"))
  expect bottom_line(screen) == may_differ and holdings_on(screen) == ["a"]
}

test "r pauses a replay" {
  var driver = Driver(handoff, widest)
  _ = driver.press("122p")
  expect driver.wait(600ms).contains("step 1 of 3")
  expect bottom_line(driver.press("r")) == "Reloaded, at step 1 of 3."
  expect not driver.wait(600ms).contains("step 2 of 3")
}

test "r leaves the explanation scrolled as it was" {
  var driver = Driver(many_threads(40).replace("work", "await 0 == 1"), widest)
  expect driver.press("").contains("(line 1)")
  expect not driver.press(page_down).contains("(line 1)")
  expect not driver.press("r").contains("(line 1)")
}

test "r starts afresh from an example, even one with the file's name" {
  var driver = Driver(handoff, widest, name: each("m.threads", "transfers"))
  _ = driver.press("e" + down + down + enter)
  expect driver.search().contains("Deadlock in 2 steps") and driver.app.name == "transfers"

  screen = driver.press("r")
  expect screen.contains("1 waiter") and screen.contains("step 0 of 0")
  expect screen.contains("Not searched yet") and bottom_line(screen) == "Reloaded."
  expect bottom_line(driver.press("1r")) == "Reloaded, at step 1 of 1."
}

test "a reload that fails loses nothing" {
  var driver = Driver(handoff, widest)
  _ = driver.search()
  before = driver.press("bb")
  report = driver.reload_as(handoff + "\n}")
  expect report.contains("Not reloaded") and report.contains("m.threads:6:1:")
  expect driver.press(escape) == before

  screen = driver.reload_as(handoff)
  expect screen.contains("step 5 of 7") and screen.contains(seven_steps)
}

// Pressing x clears the bottom line.
test "after a reload, it's as if the file had always had its new names and lines" (seed: u64) {
  set_time_limit(120s)
  source = random_source(seed)
  var renamed = with_note(source)
  for name in "t0 t1 m0 m1 s0 s1 c0 c1 n0 n1".words() { renamed = renamed.replace(name, "{name}x") }

  var driver = after_random_work(source, seed), expected = after_random_work(renamed, seed)
  before = driver.press("x")
  _ = driver.reload_as(source)
  expect driver.press("x") == before

  _ = driver.reload_as(renamed)
  expect driver.press("x") == expected.press("x")
  expect driver.finish_search() == expected.finish_search()
}

// Steps that are set aside

test "r drops the steps from the first whose thread is gone, finished, waiting or in error" {
  first = `mutex m; thread t { lock m; work; work }; `
  var driver = Driver(first + `thread u { work }`, widest)
  (keys, place) = each(("1121", 2), ("1121bbb", 1))
  _ = driver.press(keys)
  second = each("", `thread u {}`, `thread u { lock m }`, `thread u { unlock m }`)
  expect bottom_line(driver.reload_as(first + second))
    == "Reloaded, at step {place} of 2. Dropped 2 steps, since step 3 can't be taken now."
}

test "r says so if no step is left" {
  var driver = Driver(`thread t { work }`, widest)
  _ = driver.press("1")
  expect bottom_line(driver.reload_as(`thread t {}`))
    == "Reloaded, at step 0 of 0. Dropped 1 step, since step 1 can't be taken now."
}

test "mending a typo brings back the steps that it dropped" {
  var driver = pair_after_eight_steps()
  expect bottom_line(driver.reload_as(mistype_one(pair)))
    == "Reloaded, at step 1 of 1. Dropped 7 steps, since step 2 can't be taken now."
  expect bottom_line(driver.press("bfr")) == "Reloaded, at step 1 of 1."
  expect bottom_line(driver.reload_as(pair)) == "Reloaded, at step 1 of 8. Brought back 7 steps."

  screen = driver.press(end)
  expect screen.contains("step 8 of 8") and screen.contains("Every thread has finished.")
}

test "the steps that two typos dropped come back in order, as each is mended" {
  var driver = pair_after_eight_steps()
  expect bottom_line(driver.reload_as(mistype_two(pair)))
    == "Reloaded, at step 5 of 5. Dropped 3 steps, since step 6 can't be taken now."
  expect bottom_line(driver.reload_as(mistype_one(mistype_two(pair))))
    == "Reloaded, at step 1 of 1. Dropped 4 steps, since step 2 can't be taken now."
  expect bottom_line(driver.reload_as(mistype_two(pair)))
    == "Reloaded, at step 1 of 5. Brought back 4 steps."
  expect bottom_line(driver.reload_as(pair)) == "Reloaded, at step 1 of 8. Brought back 3 steps."
}

test "a step comes back even if none was left" {
  var driver = Driver(`thread t { work }`, widest)
  _ = driver.press("1")
  _ = driver.reload_as(`thread t {}`)
  expect bottom_line(driver.press("r")) == "Reloaded."
  expect bottom_line(driver.reload_as(`thread t { work }`))
    == "Reloaded, at step 0 of 1. Brought back 1 step."
}

test "keys that change no step don't forget those that were dropped" {
  var driver = pair_after_eight_steps()
  _ = driver.reload_as(mistype_one(pair))
  _ = driver.press(each("b1", "1", "9", "l", "a", "s{escape}", "e{escape}", "?{escape}", "pf"))
  _ = driver.reload_as("}")
  _ = driver.press(escape)
  expect bottom_line(driver.reload_as(pair)) == "Reloaded, at step 1 of 8. Brought back 7 steps."
}

test "a new step, a search's schedule or an example forgets the steps that were dropped" {
  var driver = pair_after_eight_steps()
  _ = driver.reload_as(mistype_one(pair))
  (keys, steps) = each(("2", 2), ("b2", 1), ("s", 2), ("e{enter}", 0))
  _ = driver.press(keys)
  _ = driver.finish_search()
  expect not driver.reload_as(pair).contains("Brought back")
  expect driver.app.history.schedule.size == steps
}

test "the Also line's schedule forgets the steps that were dropped" {
  two_threads = lines([
    `mutex m`,
    `counter x`,
    `thread one { if x == 0 { unlock m }; lock m; lock m }`,
    `thread two { x = 1 }`,
  ])
  three_threads = lines([two_threads, `thread three { work }`])
  also = "Also an error after 1 step. Press a to load it."
  var driver = Driver(three_threads, widest)
  expect banner_on(driver.search(), 2)
    == ["Deadlock in 4 steps, and no shorter schedule has one.", also]
  expect bottom_line(driver.reload_as(two_threads))
    == "Reloaded, at step 3 of 3. Dropped 1 step, since step 4 can't be taken now."
  expect banner_on(driver.finish_search(), 2)
    == ["Deadlock in 3 steps, and no shorter schedule has one.", also]

  _ = driver.press("a")
  expect bottom_line(driver.reload_as(three_threads))
    == "Reloaded, at step 1 of 1. The model changed, so these steps may differ."
}

test "r warns when the file is put back after a new step, and no step comes back" {
  var driver = pair_after_eight_steps()
  _ = driver.reload_as(mistype_one(pair))
  _ = driver.press("2")
  expect bottom_line(driver.reload_as(pair)) == may_differ
}

// A verdict or a search that's kept

test "a note keeps the verdict, and moves the line numbers" {
  var driver = Driver(handoff, widest)
  _ = driver.search()
  screen = driver.reload_as(with_note(handoff))
  expect screen.contains("step 7 of 7") and screen.contains(seven_steps)
  expect screen.contains(
    "waiter waits for c, which only sender can notify (line 5). The notify at step 4 woke nobody."
  )
}

test "r keeps the Also line, and a and l still load their schedules" {
  source = """
    mutex a, b
    thread one \{ lock a; lock b; unlock b; unlock a }
    thread two \{ lock b; if trylock a \{ unlock a; unlock a } else \{ work; work; lock a } }
    """
  var driver = Driver(source, widest)
  _ = driver.search()
  screen = driver.reload_as(with_note(source))
  expect screen.contains("Deadlock in 5 steps, and no shorter schedule has one.")
  expect screen.contains("Also an error after 3 steps. Press a to load it.")
  expect driver.press("a").contains("two would unlock a, which it doesn't hold (line 4).")
  expect driver.app.history.schedule == [1, 1, 1]
  expect driver.press("l").contains("step 5 of 5")
}

test "r keeps a verdict at the limit, and a step that was taken after it" {
  var driver = Driver(handoff, widest, limit: 5)
  _ = driver.search()
  _ = driver.press("2")
  screen = driver.reload_as(with_note(handoff))
  expect screen.contains("step 1 of 1") and screen.contains("│holds m")
  expect screen.contains(
    "Inconclusive: stopped at the limit of 5 states. No deadlock in under 1 step."
  )
}

test "a note doesn't restart a search that's running or canceled, but a new thread does" {
  source = many_threads(30)
  var driver = Driver(source, widest)
  _ = driver.press("s")
  _ = driver.wait(1ms)
  banner = driver.press(each("", escape)).lines().filter(line => line.contains(" states")).join("")
  expect banner.contains("Searching") or banner.contains("canceled")
  expect driver.reload_as(with_note(source)).contains(banner)
  expect driver.reload_as(source + `thread last {}`).contains("Searching: 1 state,")
}

test "a search that's running when a note is added gives its verdict in the new file's words" {
  var driver = Driver(handoff, widest)
  _ = driver.press("s")
  expect driver.reload_as(with_note(handoff.replace("sender", "boss"))).contains("Searching")
  screen = driver.finish_search()
  expect screen.contains(seven_steps) and screen.contains("only boss can notify (line 5).")
}

// The search that an edit starts

test "an edit that mends the model gets a new verdict, and never shows the old one" {
  var driver = Driver(handoff, widest)
  expect driver.search().contains(seven_steps)

  mended = handoff.replace(
    `if n == 0 { lock m; wait c, m; unlock m }`,
    `lock m; if n == 0 { wait c, m }; unlock m`,
  )
  screen = driver.reload_as(mended)
  expect screen.contains("Searching") and not screen.contains("Deadlock")
  expect driver.finish_search().contains("Free of deadlock")
  expect not driver.reload_as(handoff).contains("Free of deadlock")
  expect driver.finish_search().contains(seven_steps)
}

test "a reload drops the verdict on the old model, and a failed one changes nothing" {
  var driver = Driver(`thread old_one { work }`, limit: 50)
  _ = driver.search()

  _ = driver.reload_as(`thread new_one { lock a }`)
  expect driver.app.dialog is :problem(report) and report.starts_with("m.threads:1:23:")
  expect driver.app.history.model.threads[0].name == "old_one" and driver.app.progress is :ended(_)

  _ = driver.reload_as(`mutex a; thread new_one { lock a }`)
  expect driver.app.history.model.threads[0].name == "new_one"
  expect driver.app.progress is :running(_, _) and driver.app.max_states == 50
}

test "a reload of another model drops the line below a verdict" {
  source = `mutex m; thread bad { unlock m }; thread t { work; work; work }`
  var driver = Driver(source, limit: 3)
  _ = driver.search()
  expect driver.app.progress.side_finding() is not none

  _ = driver.reload_as(source.replace("unlock", "lock"))
  expect driver.app.progress is :running(_, _) and not driver.app.load_side_finding()
}

test "an edit starts no search if there hadn't been one" {
  var driver = Driver(handoff, widest)
  expect driver.reload_as(slower_handoff()).contains("Not searched yet")
}

test "the search that a reload starts leaves my steps, my place and my thread alone" {
  var driver = Driver(handoff, widest)
  _ = driver.search()
  _ = driver.press(home + "222b" + left)
  _ = driver.reload_as(handoff.replace("n = 1", "n = 2"))
  _ = driver.reload_as(slower_handoff())
  screen = driver.finish_search()
  expect screen.contains("Deadlock in 8 steps")
    and bottom_line(screen)
      == "Reloaded, at step 2 of 3. The model changed, so these steps may differ."
  expect driver.app.history.schedule == [1, 1, 1] and driver.app.selected == 0
  expect driver.press("l").contains("step 8 of 8")
}

test "the search that a reload starts has the same limit" {
  var driver = Driver(handoff, widest, limit: 5)
  _ = driver.search()
  _ = driver.reload_as(slower_handoff())
  expect driver.finish_search().contains("stopped at the limit of 5 states")
}

test "a search that s asked for loads its schedule, whether r came before or after" {
  var driver = Driver(handoff, widest)
  _ = driver.search()
  driver.save(slower_handoff())
  _ = driver.press(each("sr", "rs"))
  screen = driver.finish_search()
  expect screen.contains("Deadlock in 8 steps") and screen.contains("step 8 of 8")
}

test "Esc cancels the search that a reload starts" {
  var driver = Driver(handoff, widest)
  _ = driver.search()
  _ = driver.reload_as(slower_handoff())
  expect driver.press(escape).contains("Inconclusive: canceled")
}
