// A search as the user meets it: s, Esc and l, the verdict, and the "Also" line. search.tests
// checks what a search finds.
import ./driver { Driver, escape, home, page_down, right, up, wide }
import ./parser { parse }
import ./random_models
import ./sample_models {
  behind_a_quitter, example, lines, logger, many_threads, pair, waiting_threads,
}
import ./screen_parts { banner_on, explanation_on, holdings_on }

const early_error = [
  `mutex m`,
  `counter x`,
  `thread bad { work; unlock m }`,
  `thread count { while x < 999 { x += 1 } }`,
].join("\n")

const counting = `counter x; thread count { loop { while x < 999 { x += 1 }; x = 0 } }`

const also_an_error = "Also an error after 1 step. Press a to load it."

const also_stuck = "Also a thread stuck for good after 2 steps. Press a to load it."

fn taker_and_giver(declaration: Str, wait: Str, give: Str) -> Text {
  [
    "mutex m; {declaration}",
    "thread taker \{ lock m; {wait}; unlock m }",
    "thread giver \{ lock m; {give}; unlock m }",
  ].join("\n")
}

type Press = first | second | third | back | scroll | load | search

type Presses = List<Press> where it.size <= 12

table keys_of(press: Press) -> Str {
  :first  => "1"
  :second => "2"
  :third  => "3"
  :back   => up
  :scroll => page_down
  :load   => "l"
  :search => "s"
}

// Starting and canceling

test "a search shows its progress, and is inconclusive if it's canceled" {
  var driver = Driver(many_threads(30))
  _ = driver.press("s")
  expect driver.wait(1ms).contains("Searching")
  _ = driver.press(escape)
  screen = driver.wait(1s)
  expect screen.contains("Inconclusive: canceled after") and not screen.contains("Free of")
}

test "a canceled search is inconclusive, whatever it would have found" (seed: u64) {
  var driver = Driver(random_models.searchable(seed).source())
  _ = driver.press("s")
  driver.session.send_event(:key(:escape, :plain))
  _ = driver.frame()
  screen = driver.wait(1s)
  expect screen.contains("Inconclusive: canceled after") and not screen.contains("Free of")
  expect driver.app.history.schedule.is_empty()
}

test "Esc doesn't disturb a search that has ended" {
  var driver = Driver(example("back-off"))
  ended = driver.search()
  _ = driver.press(escape)
  expect driver.wait(1s) == ended
}

test "steps can be taken during a search, and what it finds replaces them" {
  var driver = Driver(example("transfers"))
  screen = driver.press("s222")
  expect screen.contains("Searching") and screen.contains("step 3 of 3")
  expect driver.search().contains("Deadlock in 2 steps") and driver.app.history.schedule == [0, 1]
}

// The verdicts

test "a search loads the deadlock that it finds, and explains it" {
  var driver = Driver(example("philosophers"))
  _ = driver.press("1111")
  screen = driver.search()
  expect driver.app.history.schedule == [0, 1, 2, 3, 4] and screen.contains("step 5 of 5")
  expect screen.contains("Deadlock in 5 steps, and no shorter schedule has one.")
  expect screen.contains("Cycle: plato → hypatia → kant → hume → arendt")
  expect screen.contains("arendt waits for fork1, held by plato (line 47).")
}

test "a deadlock may need no steps at all" {
  var driver = Driver(`semaphore s = 0; thread t { wait s }`)
  expect driver.search().contains("Deadlock at the start")
}

test "a model is called free of deadlock, and the user's steps are kept" {
  var driver = Driver(many_threads(3))
  _ = driver.press("2")
  expect driver.search().contains("Free of deadlock: every reachable state was covered, 8 in all.")
  expect driver.app.history.schedule == [1]
}

test "a search that hits its limit is inconclusive" {
  var driver = Driver(many_threads(3), limit: 7)
  screen = driver.search()
  expect screen.contains("Inconclusive: stopped at the limit of 7 states.")
  expect not screen.contains("Free of")
}

test "a search that meets an error loads it, and is inconclusive" {
  var driver = Driver(`mutex a; thread t { work; unlock a }`)
  screen = driver.search()
  expect screen.contains("Inconclusive: the model has an error") and screen.contains("step 1 of 1")
  expect screen.contains("t would unlock a, which it doesn't hold")
}

test "a search says that a thread can be stuck for good, and loads that schedule" {
  var driver = Driver("{pair}\n{logger}")
  found = driver.search()
  expect found.contains("No deadlock, but a thread can be stuck for good after 2 steps.")
  expect driver.app.history.schedule == [0, 1] and explanation_on(found)[0] == "Stuck for good"
  expect explanation_on(driver.press(up))[0] == "Who is waiting"
  _ = driver.press(home + "333")
  expect driver.press("l") == found
}

test "a search finds a thread that waits for one that has finished" {
  var driver = Driver(lines([behind_a_quitter, logger]), wide)
  expect driver.search().contains("No deadlock, but a thread can be stuck for good after 2 steps.")
  expect driver.app.history.schedule == [0, 1]
}

test "a search finds a thread that waits for itself" {
  var driver = Driver(lines([`mutex m`, `thread twice { lock m; lock m }`, logger]), wide)
  expect driver.search().contains("No deadlock, but a thread can be stuck for good after 1 step.")
}

test "a thread can be stuck for good from the start" {
  var driver = Driver(lines([`thread idle { await 0 == 1 }`, logger]), wide)
  expect explanation_on(driver.press(""))[..2] == ["Stuck for good", "idle can never step again."]
  expect driver.search().contains("No deadlock, but a thread can be stuck for good after 0 steps.")
}

test "a wait for a permit or a condition is stuck if its only helper waits for its lock" {
  (declaration, wait, give) =
    each(("semaphore s = 0", "wait s", "signal s"), ("counter s = 0", "await s == 1", "s = 1"))
  var driver = Driver(lines([taker_and_giver(declaration, wait, give), logger]), wide)
  screen = driver.search()
  expect banner_on(screen, 1) == ["No deadlock, but a thread can be stuck for good after 1 step."]
  expect driver.app.history.schedule == [0]
  expect explanation_on(screen)[..2] == ["Stuck for good", "taker and giver can never step again."]
}

test "a thread that only has to wait its turn isn't stuck for good" {
  body = `{ lock a; lock b; unlock b; unlock a }`
  var driver = Driver(lines([`mutex a, b`, "thread one {body}", "thread two {body}", logger]), wide)
  expect explanation_on(driver.press("1"))[..2]
    == ["Who is waiting", "two waits for a, held by one (line 3)."]
  expect driver.search().contains("Free of deadlock: every reachable state was covered, 16 in all.")
  expect driver.press("a").contains("nothing to load") and driver.app.history.schedule == [0]
}

test "a helper that can still run counts as help, even if it never gives any" {
  idler = `thread logger { loop { if 1 == 0 { signal s } } }`
  var driver =
    Driver(lines([taker_and_giver("semaphore s = 0", "wait s", "signal s"), idler]), wide)
  expect driver.search().contains("Free of deadlock: every reachable state was covered, 8 in all.")
}

test "the verdict shown is the plain version's, or inconclusive" (seed: u64, limit: u8) {
  world = random_models.searchable(seed)
  var driver = Driver(world.source(), wide, limit: Int(limit) + 1)
  screen = driver.search()
  answer = world.answer()
  :ended(outcome) = driver.app.progress else panic("the search has ended")
  if outcome.verdict is :limit_reached {
    expect screen.contains("Inconclusive: stopped at the limit of {Int(limit) + 1} state")
    expect not screen.contains("Free of")
    if answer is :deadlock(steps) { expect outcome.depth <= steps }
    return
  }

  expect screen.contains(match answer {
    :deadlock(0) => "Deadlock at the start"
    :deadlock(steps) => "Deadlock in {steps} step"
    :error(steps) => "Inconclusive: the model has an error after {steps} step"
    :stuck(steps) => "No deadlock, but a thread can be stuck for good after {steps} step"
    :safe => "Free of deadlock"
  })

  expect screen.contains("Free of") == (answer is :safe)
  expect screen.contains("no thread can move") == (answer is :deadlock(_))

  // Each column shows the locks that its thread holds at the end of the schedule.
  holders = world.after(driver.app.history.schedule).holders
  for thread, held in holdings_on(screen) {
    for lock, holder in holders { expect held.contains("m{lock}") == (holder == thread) }
  }
}

// Loading a schedule

test "l brings back the search's schedule after other steps" {
  var driver = Driver(example("transfers"))
  expect driver.press("l").contains("No search has found a schedule to load.")
  found = driver.search()
  expect driver.press(home + "222") != found
  expect driver.press("l") == found
}

test "an error that a search loads isn't scrolled out of view" {
  var driver = Driver(`mutex a; thread u { work; unlock a }` + "\n" + waiting_threads())
  _ = driver.press("1")
  _ = driver.press(page_down)
  expect driver.search().contains("u would unlock a")
}

test "a deadlock that a search loads isn't shown with a notice about the steps that it replaced" {
  var driver = Driver(example("transfers"))
  expect driver.press("s2221").contains("to_savings waits for checking, held by to_checking")
  screen = driver.finish_search()
  expect screen.contains("Deadlock in 2 steps")
    and not screen.contains("to_savings waits for checking")
}

// Each model's finding is one step long, and has more to explain than fits.
test "what's loaded or opened looks the same, whatever came before" (presses: Presses) {
  source = each(`mutex a; thread u { work; unlock a }`, `mutex a; thread u { lock a }`)
    + "\n"
    + waiting_threads()
  var fresh = Driver(source), used = Driver(source)
  opened = fresh.press("")
  _ = used.press("")
  for press in presses { _ = used.press(keys_of(press)) }

  if each(true, false) {
    used.app.open("m.threads", parse(source), :example)
    expect used.press("") == opened
  } else {
    used.app.start_search()
    used.app.continue_search()
    expect used.press("") == fresh.search()
  }
}

// The "Also" line

test "an error that was met before the limit is named, and is only loaded by a" {
  var driver = Driver(early_error, limit: 100)
  var screen = driver.search()
  expect banner_on(screen, 3).join(" ")
    == "Inconclusive: stopped at the limit of 100 states. No deadlock in under 49 steps. "
      + also_an_error
  expect banner_on(screen, 1) == [also_an_error] and screen.contains("step 0 of 0")
  expect driver.press("l").contains("step 0 of 0")

  screen = driver.press("a")
  expect driver.app.history.schedule == [0] and screen.contains("bad would unlock m")

  driver.app.open("m.threads", parse(early_error), :example)
  screen = driver.press("")
  expect screen.contains("Not searched yet") and not screen.contains("Also")
}

test "a stuck thread that was met before the limit is named" {
  var driver = Driver(lines([pair, counting]), limit: 100)
  screen = driver.search()
  expect banner_on(screen, 3).join(" ")
    == "Inconclusive: stopped at the limit of 100 states. No deadlock in under 8 steps. "
      + also_stuck
  expect banner_on(screen, 1) == [also_stuck] and screen.contains("step 0 of 0")
  expect explanation_on(driver.press("a"))[0] == "Stuck for good"
  expect driver.app.history.schedule == [0, 1]
}

test "a sleeper that was met stuck before the limit is named" {
  var driver =
    Driver(lines([`mutex m; condvar c; thread t { lock m; wait c, m }`, counting]), limit: 100)
  expect banner_on(driver.search(), 1) == [also_stuck]
  expect explanation_on(driver.press("a"))[..2] == ["Stuck for good", "t can never step again."]
}

test "a canceled search names what it has met, until the next search starts" {
  (source, also) = each((early_error, also_an_error), (pair, also_stuck))
  var driver = Driver("{source}\n{many_threads(30)}")
  _ = driver.press("s")
  expect not driver.wait(1ms).contains("Also")
  _ = driver.press(escape)
  var screen = driver.wait(1s)
  expect screen.contains("Inconclusive: canceled after") and screen.contains("step 0 of 0")
  expect banner_on(screen, 1) == [also]

  screen = driver.press("sa")
  expect screen.contains("nothing to load") and not screen.contains("Also")
}

test "a and l go between a deadlock and an error that was met before it" {
  var driver = Driver(
    lines([
      `mutex m`,
      `counter x`,
      `thread one { if x == 0 { unlock m }; lock m; lock m }`,
      `thread two { x = 1 }`,
    ]),
    wide,
  )
  both: List<Text> = ["Deadlock in 3 steps, and no shorter schedule has one.", also_an_error]
  expect banner_on(driver.search(), 2) == both and driver.app.history.schedule == [1, 0, 0]
  expect banner_on(driver.press("a"), 2) == both and driver.app.history.schedule == [0]
  expect banner_on(driver.press("l"), 2) == both and driver.app.history.schedule == [1, 0, 0]
}

test "a deadlock has no line about a stuck thread, even one that was stuck sooner" {
  (rest, steps) = each(("", 2), (`thread slow { work; work }`, 4))
  var driver = Driver(lines([pair, rest]), wide)
  expect banner_on(driver.search(), 1)
    == ["Deadlock in {steps} steps, and no shorter schedule has one."]
}

test "an error that's the verdict has no line below it" {
  var driver = Driver(lines([pair, logger, `thread bad { work; work; work; unlock a }`]), wide)
  expect banner_on(driver.search(), 1)
    == ["Inconclusive: the model has an error after 3 steps, which may hide a deadlock."]
  expect driver.app.history.schedule == [3, 3, 3]
}

test "with nothing to load, a says so, and leaves the steps and the scrolling alone" {
  var driver = Driver(`thread u { work }; thread v { work }` + "\n" + waiting_threads())
  if each(true, false) { _ = driver.search() }
  _ = driver.press(home + "21" + up + right)
  before = driver.press(page_down).lines()
  after = driver.press("a").lines()
  expect after[..23] == before[..23] and after[23].starts_with("There's nothing to load")
}
