import random
import ./driver { Driver, down, end, home, page_down, up, wide }
import ./random_models
import ./sample_models {
  behind_a_quitter, example, lines, logger, many_threads, pair, waiting_threads,
}
import ./screen_parts { explanation_on, history_on }

// The history

test "the history lists the steps, with the way that each test went" {
  var driver = Driver(`counter n; thread t { while n == 0 { n = 1 } }`)
  screen = driver.press("111" + up)
  for entry in ["  0 start", "  1 t ✓ while n == 0", "▶ 2 t n = 1", "  3 t ✗ while n == 0"] {
    expect screen.contains(entry)
  }

  expect driver.press(home + up).contains("step 0 of 3")
  expect driver.press(down + "f").contains("step 2 of 3")
  expect driver.press(end + down).contains("step 3 of 3")
}

test "a long history scrolls" {
  var driver = Driver(`thread t { loop { work } }`)
  expect driver.press("1".repeat(120) + "b".repeat(50)).contains("▶  70 t work")
}

test "the history tells apart threads whose names only differ at the end" {
  source = many_threads(6).replace("thread t", "thread philosopher_")
  var first = Driver(source), sixth = Driver(source)
  expect history_on(first.press("1")) != history_on(sixth.press("6"))
  expect history_on(sixth.press("")).has("▶ 1 #6 philosop… work")
}

// The names differ at their start, their middle or their end, and longer histories have less room.
test "no two threads' steps read alike in the history" (seed: u64) {
  var rng = random.new(seed)
  (start, rest) = ("t".repeat(1 + rng.below(30)), "x".repeat(rng.below(2) * rng.below(30)))
  count = 2 + rng.below(12)
  threads = List.filled_by(count, at => "thread {start}{at}{rest} \{ loop \{ work } }\n")
  var driver = Driver(threads.join(""), (80 + rng.below(60), 24))
  for _ in 0..rng.below(120) { driver.app.step(0) }

  var entries = Set<Text>()
  for thread in 0..count {
    driver.app.step(thread)
    entry = history_on(driver.press("")).first_where(row => row.starts_with("▶"))
    expect entries.add(entry else panic("the history marks the current step"))
    driver.app.move_by(-1)
  }
}

// The explanation

test "a deadlock that's reached by hand is explained" {
  var driver = Driver(example("transfers"), (100, 24))
  expect not driver.press("1").contains("Deadlock")
  screen = driver.press("2")
  expect screen.contains("Deadlock: no thread can move")
  expect screen.contains("Cycle: to_savings → to_checking → to_savings")
  expect screen.contains("to_savings waits for savings, held by to_checking (line 7).")
  expect screen.contains("to_checking waits for checking, held by to_savings (line 18).")
}

test "a deadlock keeps its own heading and explanation" {
  var driver = Driver(pair, wide)
  expect explanation_on(driver.press("12"))[..2]
    == ["Deadlock: no thread can move", "Cycle: one → two → one"]
}

test "threads that have all finished aren't deadlocked" {
  var driver = Driver(many_threads(2))
  expect driver.press("1").contains("No thread is waiting.")
  screen = driver.press("2")
  expect screen.contains("Every thread has finished.") and not screen.contains("Deadlock")
}

test "threads that are stuck for good are named first, however the state was reached" {
  var driver = Driver("{pair}\n{logger}")
  stuck = [
    "Stuck for good",
    "one and two can never step again.",
    "Cycle: one → two → one",
    "one waits for b, held by two (line 2).",
    "two waits for a, held by one (line 3).",
  ].join("\n")
  expect explanation_on(driver.press("21")).join("\n").starts_with(stuck)
  expect explanation_on(driver.press(up))[0] == "Who is waiting"
  expect explanation_on(driver.press(down + "33")).join("\n").starts_with(stuck)
}

test "threads that queue behind one that has finished are stuck for good" {
  var driver = Driver(lines([behind_a_quitter, logger]), wide)
  expect explanation_on(driver.press("12"))[..2]
    == ["Stuck for good", "first and second can never step again."]
}

test "an error and other waits follow the threads that are stuck, and aren't named with them" {
  var driver = Driver(
    lines([`counter n; thread idle { await n == 1 }`, pair, `thread bad { unlock a; n = 1 }`]),
    wide,
  )
  expect explanation_on(driver.press("23"))[..5] == [
    "Stuck for good",
    "one and two can never step again.",
    "bad would unlock a, which it doesn't hold (line 5).",
    "Cycle: one → two → one",
    "idle waits until n == 1, but n is 0 (line 1).",
  ]
}

test "the explanation names the plain version's stuck threads, at every step" (seed: u64) {
  var rng = random.new(seed), world = random_models.tangled(seed)
  var driver = Driver(world.source(), wide)
  for _ in 0..12 {
    thread = rng.below(world.threads.size)
    rows = explanation_on(driver.press("{thread + 1}"))
    if world.move(thread) is :moved(next) { world = next }
    names = world.stuck_threads().map(stuck => "t{stuck}")
    is_headed = not names.is_empty() and not world.is_deadlocked()
    expect (rows[0] == "Stuck for good") == is_headed
    if is_headed {
      expect rows[1].replace(" and ", ", ") == "{names.join(", ")} can never step again."
    }
  }
}

// An explanation that doesn't fit

test "a long explanation scrolls" {
  var driver = Driver(waiting_threads())
  expect not driver.press("").contains("t12 waits")
  expect driver.press(page_down.repeat(3)).contains("t12 waits")
}

test "the explanation goes back to its top after a step" {
  var driver = Driver(`thread u { work }` + "\n" + waiting_threads())
  _ = driver.press("")
  expect not driver.press(page_down).contains("t1 waits")
  expect driver.press("1").contains("t1 waits")
}

test "an error isn't hidden below the threads that are waiting" {
  var driver = Driver(waiting_threads() + `mutex a; thread u { unlock a }`)
  expect driver.search().contains("u would unlock a")
}

test "every stuck thread's name can be read, even if they fill several pages" {
  var driver = Driver("mutex m\n{many_threads(200).replace("work", "lock m")}{logger}")
  var seen = explanation_on(driver.press("1")).join(" ")
  for _ in 0..5 { seen.add(explanation_on(driver.press(page_down)).join(" ")) }
  expect seen.starts_with("Stuck for good t2, t3, ")
  for number in 2..199 { expect seen.contains("t{number},") }
  expect seen.contains("t199 and t200 can never step again.")
}
