import random
import ./driver { Driver, down, end, enter, home, left, page_down, right, up, wide, widest }
import ./examples
import ./random_models
import ./sample_models {
  behind_a_quitter, example, lines, logger, many_threads, pair, waiting_threads,
}
import ./screen_parts {
  banner_on, columns_of, explanation_on, history_on, holdings_on, shared_on, summaries_on,
}

test "each column shows the next instruction, what's held and what's awaited" {
  var driver = Driver(example("transfers"), (60, 24))
  screen = driver.press("112")
  expect screen.contains("▶ if in_checking >= 30") and screen.contains("│■ lock savings")
  expect screen.contains("holds checking, savings") and screen.contains("│holds nothing")
  expect screen.contains("│waits for savings")
  expect screen.contains("in_checking=100   in_savings=50")
}

test "a step that can't be taken says why, until the next key" {
  var driver = Driver(`mutex a; thread t { lock a }; thread u { unlock a }`)
  expect driver.press("11").contains("t has finished.")
  expect driver.press("2").contains("u would unlock a, which it doesn't hold (line 1).")
  expect driver.press("3").contains("There's no thread 3.")
  expect driver.press("x").contains("q quit") and driver.app.history.schedule == [0]
}

test "the arrows reach threads that have no digit and don't fit" {
  var driver = Driver(many_threads(12))
  expect driver.press("").contains("threads 1-5 of 12")
  screen = driver.press(left + enter)
  expect screen.contains("threads 8-12 of 12") and screen.contains("✓ end")
  _ = driver.press(right + " ")
  expect driver.app.history.schedule == [11, 0]
}

test "long code scrolls, and a long instruction wraps" {
  code = "work;".repeat(50) + "await n == 1 or n == 2 or n == 345;" + "work;".repeat(50)
  var driver = Driver("counter n; thread t \{ {code} }", (24, 24))
  screen = driver.press("1".repeat(50))
  expect screen.contains("■ await n == 1 or n == 2\n  or n == 345\n")
}

test "it draws at any size" (width: u8, height: u8) {
  var driver = Driver(example("philosophers-fixed"), (width, height % 40))
  _ = driver.press("1122")
}

test "the history lists the steps, with the way that each test went" {
  var driver = Driver(`counter n; thread t { while n == 0 { n = 1 } }`)
  screen = driver.press("111" + up)
  for entry in ["  0 start", "  1 t ✓ while n == 0", "▶ 2 t n = 1", "  3 t ✗ while n == 0"] {
    expect screen.contains(entry)
  }

  expect driver.press(home + up).contains("step 0 of 3")
  expect driver.press(down + "f").contains("step 2 of 3")
  expect driver.press(end + down).contains("step 3 of 3")
}

test "a long history scrolls" {
  var driver = Driver(`thread t { loop { work } }`)
  expect driver.press("1".repeat(120) + "b".repeat(50)).contains("▶  70 t work")
}

test "a deadlock that's reached by hand is explained" {
  var driver = Driver(example("transfers"), (100, 24))
  expect not driver.press("1").contains("Deadlock")
  screen = driver.press("2")
  expect screen.contains("Deadlock: no thread can move")
  expect screen.contains("Cycle: to_savings → to_checking → to_savings")
  expect screen.contains("to_savings waits for savings, held by to_checking (line 7).")
  expect screen.contains("to_checking waits for checking, held by to_savings (line 18).")
}

test "threads that have all finished aren't deadlocked" {
  var driver = Driver(many_threads(2))
  expect driver.press("1").contains("No thread is waiting.")
  screen = driver.press("2")
  expect screen.contains("Every thread has finished.") and not screen.contains("Deadlock")
}

test "a long explanation scrolls" {
  var driver = Driver(waiting_threads())
  expect not driver.press("").contains("t12 waits")
  expect driver.press(page_down.repeat(3)).contains("t12 waits")
}

test "the explanation goes back to its top after a step" {
  var driver = Driver(`thread u { work }` + "\n" + waiting_threads())
  _ = driver.press("")
  expect not driver.press(page_down).contains("t1 waits")
  expect driver.press("1").contains("t1 waits")
}

test "stepping back restores every column and shared value" (which: u8, threads: List<u8>) {
  set_time_limit(120s)
  var driver = Driver(examples.all[which % examples.all.size].source)
  var earlier: List<Text> = [columns_of(driver.press(""))]
  for thread in threads {
    screen = driver.press("{1 + thread % driver.app.thread_count()}")
    if driver.app.notice.is_empty() { earlier.push(columns_of(screen)) }
  }

  expect earlier[0].contains("holds nothing")
  _ = earlier.pop()
  for expected in reverse earlier { expect columns_of(driver.press(up)) == expected }
}

test "p replays a schedule from the start, and stops at its end" {
  var driver = Driver(example("transfers"))
  expect driver.press("p").contains("There are no steps to play yet.")
  found = driver.search()
  expect driver.press("p").contains("step 0 of 2")
  expect driver.wait(replay_beat).contains("step 1 of 2")
  expect driver.wait(replay_beat) == found and not driver.app.is_playing
}

test "any key pauses a replay, and p carries on from there" {
  var driver = Driver(example("transfers"))
  _ = driver.press("111p")
  _ = driver.wait(replay_beat)
  _ = driver.press(each("p", right))
  expect driver.wait(1m).contains("step 1 of 3")
  _ = driver.press("p")
  expect driver.wait(replay_beat).contains("step 2 of 3")
}

test "any keys can be pressed, in any order" (width: u8, height: u8, choices: List<u8>) {
  var driver = Driver(example("flags"), (width, height % 40))
  _ = driver.press("")
  for choice in choices {
    events = driver.session.active_events()
    driver.session.send_event(events[choice % events.size])
    _ = driver.wait(300ms)
    expect driver.app.selected < driver.app.thread_count()
  }
}

test "an error isn't hidden below the threads that are waiting" {
  var driver = Driver(waiting_threads() + `mutex a; thread u { unlock a }`)
  expect driver.search().contains("u would unlock a")
}

test "the title, the selected thread and the verdict are highlighted" {
  var driver = Driver(example("transfers"))
  _ = driver.search()
  highlighted = ui.highlighted_text(driver.frame())
  for text in ["m.threads", "step 2 of 2", "2 to_checking", "Deadlock in 2 steps"] {
    expect highlighted.contains(text)
  }

  expect not highlighted.contains("1 to_savings")
}

const readers_and_writers: [Str; _] = [
  `semaphore room = 1`,
  `mutex m`,
  `counter n`,
  `thread r1 { lock m; n += 1; if n == 1 { wait room }; unlock m; work read; lock m; n -= 1; if n == 0 { signal room }; unlock m }`,
  `thread r2 { lock m; n += 1; if n == 1 { wait room }; unlock m; work read; lock m; n -= 1; if n == 0 { signal room }; unlock m }`,
  `thread w1 { wait room; work write; signal room }`,
  `thread w2 { wait room; work write; signal room }`,
]

test "the last reader gives back the permit that the first one took" {
  var driver = Driver(lines(readers_and_writers), wide)
  var screen = driver.press("11111" + "2222" + "11111" + "222222" + "3")
  expect screen.contains("step 21 of 21")
  expect holdings_on(screen) == ["nothing", "nothing", "room", "nothing"]
  expect screen.contains("w2 waits for room, held by w1 (line 7).")

  screen = driver.press(up + up)
  expect screen.contains("step 19 of 21") and screen.contains("room: 1 permit ")
  expect holdings_on(screen) == ["nothing", "m", "nothing", "nothing"]

  screen = driver.press(up)
  expect screen.contains("step 18 of 21") and screen.contains("room: 0 permits")
  expect holdings_on(screen) == ["room", "m", "nothing", "nothing"]
  expect screen.contains("w1 waits for room, held by r1 (line 6).")
  expect driver.search().contains("Free of deadlock: every reachable state was covered, 448 in")
}

test "a deadlock doesn't blame a thread whose permit was given back" {
  var driver = Driver(
    lines([
      `semaphore slot = 1, go = 0`,
      `thread opener { wait slot; signal go }`,
      `thread closer { wait go; signal slot; wait slot; wait slot }`,
    ]),
    wide,
  )
  screen = driver.search()
  expect screen.contains("Deadlock in 5 steps") and holdings_on(screen) == ["nothing", "slot"]
  expect screen.contains("closer waits for slot, held by closer (line 3).")
}

test "a thread that holds no permit gives back the one that has been held longest" {
  var driver = Driver(
    lines([
      `semaphore s = 3`,
      `thread a { wait s; wait s }`,
      `thread b { wait s }`,
      `thread c { signal s; signal s; wait s }`,
    ]),
    wide,
  )
  expect holdings_on(driver.press("121")) == ["s×2", "s", "nothing"]
  var screen = driver.press("3")
  expect holdings_on(screen) == ["s", "s", "nothing"] and screen.contains("s: 1 permit")
  screen = driver.press("3")
  expect holdings_on(screen) == ["s", "nothing", "nothing"] and screen.contains("s: 2 permits")
  screen = driver.press("3")
  expect holdings_on(screen) == ["s", "nothing", "s"] and screen.contains("s: 1 permit")
}

test "a thread gives back its own permit before an older one" {
  var driver =
    Driver(lines([`semaphore s = 3`, `thread a { wait s }`, `thread b { wait s; signal s }`]), wide)
  screen = driver.press("122")
  expect holdings_on(screen) == ["s", "nothing"] and screen.contains("s: 2 permits")
}

test "a signal while nobody holds a permit doesn't hide a later wait" {
  var driver =
    Driver(lines([`semaphore gate = 0`, `thread t { signal gate; wait gate; signal gate }`]), wide)
  var screen = driver.press("11")
  expect holdings_on(screen) == ["gate"] and screen.contains("gate: 0 permits")
  screen = driver.press("1")
  expect holdings_on(screen) == ["nothing"] and screen.contains("gate: 1 permit")
}

test "permits that pass between a producer and a consumer aren't shown as held" {
  var driver = Driver(example("buffer"), wide)
  screen = driver.search()
  expect screen.contains("Deadlock in 10 steps") and holdings_on(screen) == ["buffer", "nothing"]
  expect screen.contains("producer waits for room, which only consumer can signal (line 8).")
}

test "a column that has no room for all that its thread holds says so" {
  names = "alice bob carol dave erin frank grace heidi ivan judy".words().list()
  accounts = names.map(name => "account_{name}")
  locks = accounts.map(account => "lock {account}; ").join("")
  var driver = Driver(
    [
      "mutex {accounts.join(", ")}",
      "thread audit \{ {locks}work sum }",
      "thread pay \{ lock account_judy }",
      many_threads(3),
    ].join("\n")
  )
  screen = columns_of(driver.press("1".repeat(10)))
  expect screen.contains("account_alice") and screen.contains("…")
  expect screen.contains("│■ lock") and screen.contains("│  account_judy")
}

test "a long wait doesn't push out what its thread holds" {
  condition = List.filled(8, "ticket == 1").join(" and ") + " and ticket == 2".repeat(2)
  var driver = Driver(
    "mutex printer; counter ticket; thread t \{ lock printer; await {condition} }\n"
      + many_threads(4)
  )
  expect columns_of(driver.press("1")).contains("holds printer")
}

test "the history tells apart threads whose names only differ at the end" {
  source = many_threads(6).replace("thread t", "thread philosopher_")
  var first = Driver(source), sixth = Driver(source)
  expect history_on(first.press("1")) != history_on(sixth.press("6"))
  expect history_on(sixth.press("")).has("▶ 1 #6 philosop… work")
}

// The names differ at their start, their middle or their end, and longer histories have less room.
test "no two threads' steps read alike in the history" (seed: u64) {
  var rng = random.new(seed)
  (start, rest) = ("t".repeat(1 + rng.below(30)), "x".repeat(rng.below(2) * rng.below(30)))
  count = 2 + rng.below(12)
  threads = List.filled_by(count, at => "thread {start}{at}{rest} \{ loop \{ work } }\n")
  var driver = Driver(threads.join(""), (80 + rng.below(60), 24))
  for _ in 0..rng.below(120) { driver.app.step(0) }

  var entries = Set<Text>()
  for thread in 0..count {
    driver.app.step(thread)
    entry = history_on(driver.press("")).first_where(row => row.starts_with("▶"))
    expect entries.add(entry else panic("the history marks the current step"))
    driver.app.move_by(-1)
  }
}

test "threads that are stuck for good are named first, however the state was reached" {
  var driver = Driver("{pair}\n{logger}")
  stuck = [
    "Stuck for good",
    "one and two can never step again.",
    "Cycle: one → two → one",
    "one waits for b, held by two (line 2).",
    "two waits for a, held by one (line 3).",
  ].join("\n")
  expect explanation_on(driver.press("21")).join("\n").starts_with(stuck)
  expect explanation_on(driver.press(up))[0] == "Who is waiting"
  expect explanation_on(driver.press(down + "33")).join("\n").starts_with(stuck)
}

test "threads that queue behind one that has finished are stuck for good" {
  var driver = Driver(lines([behind_a_quitter, logger]), wide)
  expect explanation_on(driver.press("12"))[..2]
    == ["Stuck for good", "first and second can never step again."]
}

test "a deadlock keeps its own heading and explanation" {
  var driver = Driver(pair, wide)
  expect explanation_on(driver.press("12"))[..2]
    == ["Deadlock: no thread can move", "Cycle: one → two → one"]
}

test "an error and other waits follow the threads that are stuck, and aren't named with them" {
  var driver = Driver(
    lines([`counter n; thread idle { await n == 1 }`, pair, `thread bad { unlock a; n = 1 }`]),
    wide,
  )
  expect explanation_on(driver.press("23"))[..5] == [
    "Stuck for good",
    "one and two can never step again.",
    "bad would unlock a, which it doesn't hold (line 5).",
    "Cycle: one → two → one",
    "idle waits until n == 1, but n is 0 (line 1).",
  ]
}

test "every stuck thread's name can be read, even if they fill several pages" {
  var driver = Driver("mutex m\n{many_threads(200).replace("work", "lock m")}{logger}")
  var seen = explanation_on(driver.press("1")).join(" ")
  for _ in 0..5 { seen.add(explanation_on(driver.press(page_down)).join(" ")) }
  expect seen.starts_with("Stuck for good t2, t3, ")
  for number in 2..199 { expect seen.contains("t{number},") }
  expect seen.contains("t199 and t200 can never step again.")
}

test "the explanation names the plain version's stuck threads, at every step" (seed: u64) {
  var rng = random.new(seed), world = random_models.tangled(seed)
  var driver = Driver(world.source(), wide)
  for _ in 0..12 {
    thread = rng.below(world.threads.size)
    rows = explanation_on(driver.press("{thread + 1}"))
    if world.move(thread) is :moved(next) { world = next }
    names = world.stuck_threads().map(stuck => "t{stuck}")
    is_headed = not names.is_empty() and not world.is_deadlocked()
    expect (rows[0] == "Stuck for good") == is_headed
    if is_headed {
      expect rows[1].replace(" and ", ", ") == "{names.join(", ")} can never step again."
    }
  }
}

fn monitor(threads: [Str]) -> Text { "mutex m\ncondvar c\ncounter n\n{lines(threads)}" }

const sender = `thread sender { lock m; n = 1; notify c; unlock m }`

test "a wait on a condvar sleeps, wakes and relocks, with its mark on the wait" {
  var driver = Driver(
    monitor([`thread waiter { lock m; while n == 0 { wait c, m }; unlock m }`, sender]),
    widest,
  )
  expect driver.search().contains("Free of deadlock")
  var screen = driver.press("111")
  expect summaries_on(screen)[0] == "waits for c" and screen.contains("■   wait c, m")
  screen = driver.press("222")
  expect summaries_on(screen)[0] == "ready to wake" and screen.contains("▶   wait c, m")
  screen = driver.press("1")
  expect summaries_on(screen)[0] == "waits for m" and screen.contains("■   wait c, m")
  expect screen.contains("waiter waits for m, held by sender (line 4).")

  screen = driver.press("21")
  expect holdings_on(screen) == ["m", "nothing"] and screen.contains("▶ while n == 0")
  for entry in ["3 waiter sleep c", "6 sender notify c", "7 waiter wake c", "9 waiter relock m"] {
    expect screen.contains(entry)
  }
}

test "it's an error to wait on a condvar without holding the mutex" {
  var driver = Driver(monitor([`thread bad { work; wait c, m }`]), widest)
  screen = driver.search()
  expect banner_on(screen, 1)
    == ["Inconclusive: the model has an error after 1 step, which may hide a deadlock."]
  expect screen.contains("bad would wait on c, but doesn't hold m (line 4).")
}

test "a model that uses the words for condvars as names still loads" {
  var driver = Driver(
    lines([
      `counter notify, condvar`,
      `thread notify_all { notify = 1; condvar += notify; work notify }`,
    ]),
    wide,
  )
  expect driver.search().contains("Free of deadlock: every reachable state was covered, 4 in all.")
}

test "a lost wakeup is found, and the notify that woke nobody is named" {
  var driver =
    Driver(monitor([`thread waiter { if n == 0 { lock m; wait c, m; unlock m } }`, sender]), widest)
  expect shared_on(driver.press("")) == "n=0   c: 0 asleep"
  screen = driver.search()
  expect banner_on(screen, 1) == ["Deadlock in 7 steps, and no shorter schedule has one."]
  expect driver.app.history.schedule == [0, 1, 1, 1, 1, 0, 0]
  expect history_on(screen).has("▶ 7 waiter sleep c")
  expect holdings_on(screen)[0] == "nothing" and shared_on(screen) == "n=1   c: 1 asleep"
  expect explanation_on(screen)[1]
    == "waiter waits for c, which only sender can notify (line 4). The notify at step 4 woke nobody."
}

test "only its own condvar's latest notify, up to the step shown, is said to have woken nobody" {
  var driver = Driver(
    monitor([
      `condvar d`,
      `thread t { lock m; loop { wait c, m } }`,
      `thread u { notify_all c; notify c; notify d; notify c }`,
    ]),
    widest,
  )
  expect driver.press("211").contains("(line 5). The notify at step 1 woke nobody.")
  expect not driver.press("21112").contains("woke nobody")
  expect driver.press(up.repeat(5)).contains("The notify at step 1 woke nobody.")

  // The last notify is lost because the only sleeper already has a wakeup.
  expect driver.press("222111").contains("The notify at step 6 woke nobody.")
}

const one_slot = [
  `thread p { loop { lock m; while n == 1 { wait c, m }; n = 1; notify c; unlock m } }`,
  `thread c1 { loop { lock m; while n == 0 { wait c, m }; n = 0; notify c; unlock m } }`,
  `thread c2 { loop { lock m; while n == 0 { wait c, m }; n = 0; notify c; unlock m } }`,
].join("\n")

test "a search finds that a consumer can wake the other consumer" {
  var driver = Driver(monitor([one_slot]), widest)
  screen = driver.search()
  expect banner_on(screen, 1) == ["Deadlock in 27 steps, and no shorter schedule has one."]
  expect driver.app.history.schedule == [(1, 3), (2, 3), (0, 8), (1, 9), (2, 4)].flat_map(
    ((thread, steps)) => List.filled(steps, Size(thread))
  )
  expect shared_on(screen) == "n=0   c: 3 asleep" and not screen.contains("woke nobody")
}

test "notify_all mends that buffer" {
  var driver = Driver(monitor([one_slot.replace("notify", "notify_all")]), widest)
  expect driver.search().contains("Free of deadlock")
}

fn three_sleepers(notify: Str) -> Text {
  sleepers = ["one", "two", "late"].map(name => "thread {name} \{ lock m; wait c, m; unlock m }")
  monitor([sleepers.join("\n"), "thread boss \{ loop \{ {notify} c } }"])
}

test "any thread that was asleep for a notify may take its wakeup, but only one does" {
  var driver = Driver(three_sleepers("notify"), widest)
  var screen = driver.press("1122433")
  expect shared_on(screen) == "n=0   c: 3 asleep, 1 wakeup"
  expect summaries_on(screen)[..3] == ["ready to wake", "ready to wake", "waits for c"]
  expect summaries_on(driver.press("2"))[..3] == ["waits for c", "ready", "waits for c"]
  expect summaries_on(driver.press(up))[..3] == ["ready to wake", "ready to wake", "waits for c"]
  expect shared_on(driver.press("4")) == "n=0   c: 3 asleep, 2 wakeups"

  screen = driver.press("1")
  expect summaries_on(screen)[..3] == ["ready", "ready to wake", "ready to wake"]
  expect shared_on(screen) == "n=0   c: 2 asleep, 1 wakeup"
}

test "notify_all only adds the wakeups that are missing, and every sleeper gets one" {
  var driver = Driver(three_sleepers("notify_all"), widest)
  expect shared_on(driver.press("1142233")) == "n=0   c: 3 asleep, 1 wakeup"
  expect shared_on(driver.press("44")) == "n=0   c: 3 asleep, 3 wakeups"
  expect shared_on(driver.press(each("123", "213", "321"))) == "n=0   c: 0 asleep"
}

test "a thread that sleeps again can't take a wakeup from its last sleep" {
  var driver = Driver(
    monitor([
      `thread again { lock m; loop { wait c, m } }`,
      `thread other { lock m; wait c, m }`,
      `thread boss { notify_all c }`,
    ]),
    widest,
  )
  expect summaries_on(driver.press("11223" + "111"))[..2] == ["waits for c", "ready to wake"]
}

test "a nested monitor leaves the sleeper and its notifier stuck for good" {
  var driver = Driver(example("nested-monitor"))
  screen = driver.search()
  expect banner_on(screen, 1) == ["No deadlock, but a thread can be stuck for good after 4 steps."]
  expect driver.app.history.schedule == [0, 0, 0, 0]
  expect explanation_on(screen)[..2] == ["Stuck for good", "get and put can never step again."]
}
