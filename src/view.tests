import ./driver { Driver, up, wide }
import ./sample_models { example, lines }
import ./screen_parts { holdings_on }

test "it draws at any size" (width: u8, height: u8) {
  var driver = Driver(example("philosophers-fixed"), (width, height % 40))
  _ = driver.press("1122")
}

test "any keys can be pressed, in any order" (width: u8, height: u8, choices: List<u8>) {
  var driver = Driver(example("flags"), (width, height % 40))
  _ = driver.press("")
  for choice in choices {
    events = driver.session.active_events()
    driver.session.send_event(events[choice % events.size])
    _ = driver.wait(300ms)
    expect driver.app.selected < driver.app.thread_count()
  }
}

test "the title, the selected thread and the verdict are highlighted" {
  var driver = Driver(example("transfers"))
  _ = driver.search()
  highlighted = ui.highlighted_text(driver.frame())
  for text in ["m.threads", "step 2 of 2", "2 to_checking", "Deadlock in 2 steps"] {
    expect highlighted.contains(text)
  }

  expect not highlighted.contains("1 to_savings")
}

const readers_and_writers: [Str; _] = [
  `semaphore room = 1`,
  `mutex m`,
  `counter n`,
  `thread r1 { lock m; n += 1; if n == 1 { wait room }; unlock m; work read; lock m; n -= 1; if n == 0 { signal room }; unlock m }`,
  `thread r2 { lock m; n += 1; if n == 1 { wait room }; unlock m; work read; lock m; n -= 1; if n == 0 { signal room }; unlock m }`,
  `thread w1 { wait room; work write; signal room }`,
  `thread w2 { wait room; work write; signal room }`,
]

test "the last reader gives back the permit that the first one took" {
  var driver = Driver(lines(readers_and_writers), wide)
  var screen = driver.press("11111" + "2222" + "11111" + "222222" + "3")
  expect screen.contains("step 21 of 21")
  expect holdings_on(screen) == ["nothing", "nothing", "room", "nothing"]
  expect screen.contains("w2 waits for room, held by w1 (line 7).")

  screen = driver.press(up + up)
  expect screen.contains("step 19 of 21") and screen.contains("room: 1 permit ")
  expect holdings_on(screen) == ["nothing", "m", "nothing", "nothing"]

  screen = driver.press(up)
  expect screen.contains("step 18 of 21") and screen.contains("room: 0 permits")
  expect holdings_on(screen) == ["room", "m", "nothing", "nothing"]
  expect screen.contains("w1 waits for room, held by r1 (line 6).")
  expect driver.search().contains("Free of deadlock: every reachable state was covered, 448 in")
}

test "a deadlock doesn't blame a thread whose permit was given back" {
  var driver = Driver(
    lines([
      `semaphore slot = 1, go = 0`,
      `thread opener { wait slot; signal go }`,
      `thread closer { wait go; signal slot; wait slot; wait slot }`,
    ]),
    wide,
  )
  screen = driver.search()
  expect screen.contains("Deadlock in 5 steps") and holdings_on(screen) == ["nothing", "slot"]
  expect screen.contains("closer waits for slot, held by closer (line 3).")
}

test "a thread that holds no permit gives back the one that has been held longest" {
  var driver = Driver(
    lines([
      `semaphore s = 3`,
      `thread a { wait s; wait s }`,
      `thread b { wait s }`,
      `thread c { signal s; signal s; wait s }`,
    ]),
    wide,
  )
  expect holdings_on(driver.press("121")) == ["s×2", "s", "nothing"]
  var screen = driver.press("3")
  expect holdings_on(screen) == ["s", "s", "nothing"] and screen.contains("s: 1 permit")
  screen = driver.press("3")
  expect holdings_on(screen) == ["s", "nothing", "nothing"] and screen.contains("s: 2 permits")
  screen = driver.press("3")
  expect holdings_on(screen) == ["s", "nothing", "s"] and screen.contains("s: 1 permit")
}

test "a thread gives back its own permit before an older one" {
  var driver =
    Driver(lines([`semaphore s = 3`, `thread a { wait s }`, `thread b { wait s; signal s }`]), wide)
  screen = driver.press("122")
  expect holdings_on(screen) == ["s", "nothing"] and screen.contains("s: 2 permits")
}

test "a signal while nobody holds a permit doesn't hide a later wait" {
  var driver =
    Driver(lines([`semaphore gate = 0`, `thread t { signal gate; wait gate; signal gate }`]), wide)
  var screen = driver.press("11")
  expect holdings_on(screen) == ["gate"] and screen.contains("gate: 0 permits")
  screen = driver.press("1")
  expect holdings_on(screen) == ["nothing"] and screen.contains("gate: 1 permit")
}

test "permits that pass between a producer and a consumer aren't shown as held" {
  var driver = Driver(example("buffer"), wide)
  screen = driver.search()
  expect screen.contains("Deadlock in 10 steps") and holdings_on(screen) == ["buffer", "nothing"]
  expect screen.contains("producer waits for room, which only consumer can signal (line 8).")
}
