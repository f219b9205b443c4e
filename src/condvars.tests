// What the screen shows as threads sleep and wake. machine.tests has the single steps.
import ./driver { Driver, up, wide, widest }
import ./sample_models { example, lines }
import ./screen_parts {
  banner_on, explanation_on, history_on, holdings_on, shared_on, summaries_on,
}

const sender = `thread sender { lock m; n = 1; notify c; unlock m }`

const one_slot = [
  `thread p { loop { lock m; while n == 1 { wait c, m }; n = 1; notify c; unlock m } }`,
  `thread c1 { loop { lock m; while n == 0 { wait c, m }; n = 0; notify c; unlock m } }`,
  `thread c2 { loop { lock m; while n == 0 { wait c, m }; n = 0; notify c; unlock m } }`,
].join("\n")

fn monitor(threads: [Str]) -> Text { "mutex m\ncondvar c\ncounter n\n{lines(threads)}" }

fn three_sleepers(notify: Str) -> Text {
  sleepers = ["one", "two", "late"].map(name => "thread {name} \{ lock m; wait c, m; unlock m }")
  monitor([sleepers.join("\n"), "thread boss \{ loop \{ {notify} c } }"])
}

// Sleeping and waking

test "a wait on a condvar sleeps, wakes and relocks, with its mark on the wait" {
  var driver = Driver(
    monitor([`thread waiter { lock m; while n == 0 { wait c, m }; unlock m }`, sender]),
    widest,
  )
  expect driver.search().contains("Free of deadlock")
  var screen = driver.press("111")
  expect summaries_on(screen)[0] == "waits for c" and screen.contains("■   wait c, m")
  screen = driver.press("222")
  expect summaries_on(screen)[0] == "ready to wake" and screen.contains("▶   wait c, m")
  screen = driver.press("1")
  expect summaries_on(screen)[0] == "waits for m" and screen.contains("■   wait c, m")
  expect screen.contains("waiter waits for m, held by sender (line 4).")

  screen = driver.press("21")
  expect holdings_on(screen) == ["m", "nothing"] and screen.contains("▶ while n == 0")
  for entry in ["3 waiter sleep c", "6 sender notify c", "7 waiter wake c", "9 waiter relock m"] {
    expect screen.contains(entry)
  }
}

test "it's an error to wait on a condvar without holding the mutex" {
  var driver = Driver(monitor([`thread bad { work; wait c, m }`]), widest)
  screen = driver.search()
  expect banner_on(screen, 1)
    == ["Inconclusive: the model has an error after 1 step, which may hide a deadlock."]
  expect screen.contains("bad would wait on c, but doesn't hold m (line 4).")
}

test "any thread that was asleep for a notify may take its wakeup, but only one does" {
  var driver = Driver(three_sleepers("notify"), widest)
  var screen = driver.press("1122433")
  expect shared_on(screen) == "n=0   c: 3 asleep, 1 wakeup"
  expect summaries_on(screen)[..3] == ["ready to wake", "ready to wake", "waits for c"]
  expect summaries_on(driver.press("2"))[..3] == ["waits for c", "ready", "waits for c"]
  expect summaries_on(driver.press(up))[..3] == ["ready to wake", "ready to wake", "waits for c"]
  expect shared_on(driver.press("4")) == "n=0   c: 3 asleep, 2 wakeups"

  screen = driver.press("1")
  expect summaries_on(screen)[..3] == ["ready", "ready to wake", "ready to wake"]
  expect shared_on(screen) == "n=0   c: 2 asleep, 1 wakeup"
}

test "notify_all only adds the wakeups that are missing, and every sleeper gets one" {
  var driver = Driver(three_sleepers("notify_all"), widest)
  expect shared_on(driver.press("1142233")) == "n=0   c: 3 asleep, 1 wakeup"
  expect shared_on(driver.press("44")) == "n=0   c: 3 asleep, 3 wakeups"
  expect shared_on(driver.press(each("123", "213", "321"))) == "n=0   c: 0 asleep"
}

test "a thread that sleeps again can't take a wakeup from its last sleep" {
  var driver = Driver(
    monitor([
      `thread again { lock m; loop { wait c, m } }`,
      `thread other { lock m; wait c, m }`,
      `thread boss { notify_all c }`,
    ]),
    widest,
  )
  expect summaries_on(driver.press("11223" + "111"))[..2] == ["waits for c", "ready to wake"]
}

test "only its own condvar's latest notify, up to the step shown, is said to have woken nobody" {
  var driver = Driver(
    monitor([
      `condvar d`,
      `thread t { lock m; loop { wait c, m } }`,
      `thread u { notify_all c; notify c; notify d; notify c }`,
    ]),
    widest,
  )
  expect driver.press("211").contains("(line 5). The notify at step 1 woke nobody.")
  expect not driver.press("21112").contains("woke nobody")
  expect driver.press(up.repeat(5)).contains("The notify at step 1 woke nobody.")

  // The last notify is lost because the only sleeper already has a wakeup.
  expect driver.press("222111").contains("The notify at step 6 woke nobody.")
}

// Common mistakes

test "a lost wakeup is found, and the notify that woke nobody is named" {
  var driver =
    Driver(monitor([`thread waiter { if n == 0 { lock m; wait c, m; unlock m } }`, sender]), widest)
  expect shared_on(driver.press("")) == "n=0   c: 0 asleep"
  screen = driver.search()
  expect banner_on(screen, 1) == ["Deadlock in 7 steps, and no shorter schedule has one."]
  expect driver.app.history.schedule == [0, 1, 1, 1, 1, 0, 0]
  expect history_on(screen).has("▶ 7 waiter sleep c")
  expect holdings_on(screen)[0] == "nothing" and shared_on(screen) == "n=1   c: 1 asleep"
  expect explanation_on(screen)[1]
    == "waiter waits for c, which only sender can notify (line 4). The notify at step 4 woke nobody."
}

test "a search finds that a consumer can wake the other consumer" {
  var driver = Driver(monitor([one_slot]), widest)
  screen = driver.search()
  expect banner_on(screen, 1) == ["Deadlock in 27 steps, and no shorter schedule has one."]
  expect driver.app.history.schedule == [(1, 3), (2, 3), (0, 8), (1, 9), (2, 4)].flat_map(
    ((thread, steps)) => List.filled(steps, Size(thread))
  )
  expect shared_on(screen) == "n=0   c: 3 asleep" and not screen.contains("woke nobody")
}

test "notify_all mends that buffer" {
  var driver = Driver(monitor([one_slot.replace("notify", "notify_all")]), widest)
  expect driver.search().contains("Free of deadlock")
}

test "a nested monitor leaves the sleeper and its notifier stuck for good" {
  var driver = Driver(example("nested-monitor"))
  screen = driver.search()
  expect banner_on(screen, 1) == ["No deadlock, but a thread can be stuck for good after 4 steps."]
  expect driver.app.history.schedule == [0, 0, 0, 0]
  expect explanation_on(screen)[..2] == ["Stuck for good", "get and put can never step again."]
}

// Names

test "a model that uses the words for condvars as names still loads" {
  var driver = Driver(
    lines([
      `counter notify, condvar`,
      `thread notify_all { notify = 1; condvar += notify; work notify }`,
    ]),
    wide,
  )
  expect driver.search().contains("Free of deadlock: every reachable state was covered, 4 in all.")
}
