import random
import ./history { History }
import ./parser { parse }
import ./random_models

fn stuck_after(threads: [Str], schedule: [Size]) -> List<Size> {
  var history = History(parse("mutex a, b, c; semaphore s = 0\n{threads.join("\n")}"))
  history.load(schedule)
  stuck_threads(history.model, history.state())
}

test "a cycle is stuck, and so are the threads that queue behind it, in any order" {
  threads = [
    `thread far { lock c }`,
    `thread t { lock a; lock b }`,
    `thread near { lock c; lock a }`,
    `thread u { lock b; lock a }`,
    `thread free { work }`,
  ]
  expect stuck_after(threads, [1, 2]) == []
  expect stuck_after(threads, [1, 3]) == [1, 3]
  expect stuck_after(threads, [1, 2, 3]) == [0, 1, 2, 3]
}

test "a thread that waits for a lock that it holds is stuck" {
  expect stuck_after([`thread t { lock a; lock a }`], [0]) == [0]
}

test "those that wait for a finished thread are stuck, but it isn't" {
  threads = [`thread t { lock a; work }`, `thread u { lock b; lock a }`, `thread v { lock b }`]
  expect stuck_after(threads, [0, 1]) == []
  expect stuck_after(threads, [0, 1, 0]) == [1, 2]
}

test "a wait isn't judged if it leads to a permit, a condition, an error or a loop" {
  rest = each("wait s", "await 0 == 1", "unlock b", `loop { work }`, `while trylock a {}`)
  expect stuck_after(["thread t \{ lock a; {rest} }", `thread u { lock a }`], [0]) == []
}

test "they're the plain version's, and none of them steps again" (seed: u64) {
  var rng = random.new(seed)
  var world = if each(true, false) {
    random_models.tangled(seed)
  } else {
    random_models.unrestricted(seed)
  }

  var history = History(parse(world.source())), ever_stuck = Set<Size>()
  for _ in 0..60 {
    stuck = stuck_threads(history.model, history.state())
    expect stuck.map(thread => Int(thread)) == world.stuck_threads()
    ever_stuck.extend(stuck)
    for thread in ever_stuck { expect world.move(thread) is :waits }

    thread = rng.below(world.threads.size)
    if history.step(thread) { world = world.after([thread]) }
  }
}
