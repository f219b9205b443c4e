import random
import ./history { History }
import ./parser { parse }
import ./random_models

fn stuck_after(threads: [Str], schedule: [Size]) -> List<Size> {
  var history =
    History(parse("mutex a, b, c; semaphore s = 0; condvar cv; counter x, y\n{threads.join("\n")}"))
  history.load(schedule)
  stuck_threads(history.model, history.state())
}

test "a cycle is stuck, and so are the threads that queue behind it, in any order" {
  threads = [
    `thread far { lock c }`,
    `thread t { lock a; lock b }`,
    `thread near { lock c; lock a }`,
    `thread u { lock b; lock a }`,
    `thread free { work }`,
  ]
  expect stuck_after(threads, [1, 2]) == []
  expect stuck_after(threads, [1, 3]) == [1, 3]
  expect stuck_after(threads, [1, 2, 3]) == [0, 1, 2, 3]
}

test "a thread that waits for a lock that it holds is stuck" {
  expect stuck_after([`thread t { lock a; lock a }`], [0]) == [0]
}

test "those that wait for a finished thread are stuck, but it isn't" {
  threads = [`thread t { lock a; work }`, `thread u { lock b; lock a }`, `thread v { lock b }`]
  expect stuck_after(threads, [0, 1]) == []
  expect stuck_after(threads, [0, 1, 0]) == [1, 2]
}

test "a holder that can still run, or whose next step is an error, counts as help" {
  rest = each("unlock b", `loop { work }`, `while trylock a {}`)
  expect stuck_after(["thread t \{ lock a; {rest} }", `thread u { lock a }`], [0]) == []
}

test "a wait that has no helper is stuck, and so is a wait for that thread's lock" {
  rest = each("wait s", "await 0 == 1")
  expect stuck_after(["thread t \{ lock a; {rest} }", `thread u { lock a }`], [0]) == [0, 1]
}

test "a helper counts until it finishes, even if it never gives any help" {
  (wait, help) = each(
    ("wait s", "signal s"),
    ("wait cv, a", "notify cv"),
    ("wait cv, a", "notify_all cv"),
    ("await x == 1", "x = 0"),
    ("await x == 1 or x == 0 and 2 < 1 - y", "y -= 1"),
  )
  threads = ["thread t \{ lock a; {wait} }", "thread u \{ if 1 == 0 \{ {help} }; work }"].join("\n")
  to_wait = List.filled(if wait == "wait cv, a" { 2 } else { 1 }, Size(0))
  expect stuck_after([threads], to_wait + [1]) == []
  expect stuck_after([threads], to_wait + [1, 1]) == [0]
}

test "a thread can't help itself, and reading a counter or setting another is no help" {
  expect stuck_after([`thread t { await x == 1; x = 1 }`, `thread u { y = x }`], []) == [0]
}

test "one helper that can run is enough, through any kinds of wait" {
  threads = [
    `thread t { wait s; x = 1 }`,
    `thread u { await x == 1; signal s }`,
    `thread v { lock a; wait cv, a; x = 1 }`,
    `thread w { notify cv; work }`,
  ]
  expect stuck_after(threads, [3, 2, 2]) == []
  expect stuck_after(threads, [3, 2, 2, 3]) == [0, 1, 2]
}

test "a sleeper isn't stuck until another has taken the last wakeup" {
  threads = [
    `thread t { lock a; wait cv, a }`,
    `thread u { lock a; wait cv, a }`,
    `thread v { notify cv }`,
  ]
  expect stuck_after(threads, [0, 0, 1, 1, 2]) == []
  expect stuck_after(threads, [0, 0, 1, 1, 2, 1]) == [0]
}

test "they're the plain version's, and none of them steps again" (seed: u64) {
  var rng = random.new(seed)
  var world = match each(0..3) {
    0 => random_models.tangled(seed)
    1 => random_models.unrestricted(seed)
    else => random_models.monitors(seed, thread_count: 5)
  }

  var history = History(parse(world.source())), ever_stuck = Set<Size>()
  for _ in 0..60 {
    stuck = stuck_threads(history.model, history.state())
    expect stuck.map(thread => Int(thread)) == world.stuck_threads()
    ever_stuck.extend(stuck)
    for thread in ever_stuck { expect world.move(thread) is :waits }

    thread = rng.below(world.threads.size)
    if history.step(thread) { world = world.after([thread]) }
  }
}
