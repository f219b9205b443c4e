import ./parser { parse }

fn history_of(threads: Str, schedule: [Size]) -> History {
  var history = History(
    parse("mutex a, b, c, d; semaphore s = 2, z = 0; condvar v1, v2; counter n = 1, m\n{threads}")
  )
  history.load(schedule)
  history
}

// Returns the first thread's trouble.
fn trouble_after(threads: Str, schedule: [Size]) -> Text? {
  Scene(history_of(threads, schedule)).trouble(0)
}

test "a thread holds its locks, and the permits that it hasn't given back" {
  var history = history_of(`thread t { lock b; wait s; wait s; signal s }`, [0, 0, 0, 0])
  expect Scene(history).holdings(0) == ["b", "s"]
  history.move_by(-1)
  expect Scene(history).holdings(0) == ["b", "s×2"]
}

test "a permit that another thread sends isn't held" {
  expect Scene(history_of(`thread t { wait z }; thread u { signal z }`, [1, 0])).holdings(0) == []
}

test "a wait for a lock names its holder" {
  expect trouble_after(`thread t { lock a }; thread u { lock a; work }`, [1])
    == "waits for a, held by u (line 2)."
  expect trouble_after(`thread t { lock a }; thread u { lock a }`, [1])
    == "waits for a, but u finished without unlocking it (line 2)."
  expect trouble_after("thread t \{ lock a\n lock a }", [0])
    == "waits for a, which it already holds (line 3)."
}

test "a wait for a semaphore names who could end it" {
  expect trouble_after(`thread t { wait s }; thread u { wait s }; thread v { wait s }`, [1, 2])
    == "waits for s, held by u and v (line 2)."
  expect trouble_after(`thread t { wait z }; thread u { signal z }`, [])
    == "waits for z, which only u can signal (line 2)."
  expect trouble_after(`thread t { wait z }`, [])
    == "waits for z, which no thread signals (line 2)."
}

test "a sleeper's wait names who could notify it, in either way" {
  sleeper = `thread t { lock a; wait v1, a }; thread u { notify v2 }`
  expect trouble_after(sleeper, [0, 0]) == "waits for v1, which no thread notifies (line 2)."
  expect trouble_after(sleeper + `; thread v { notify v1 }; thread w { notify_all v1 }`, [0, 0])
    == "waits for v1, which only v and w can notify (line 2)."
}

test "a wait to relock is a wait for a lock, in a cycle too" {
  threads = `thread t { lock b; lock a; wait v1, a }; thread u { lock a; notify v1; lock b }`
  history = history_of(threads, [0, 0, 0, 1, 1, 0])
  expect Scene(history).trouble(0) == "waits for a, held by u (line 2)."
  expect Scene(history).cycles() == [[0, 1]]
}

test "a wait for a condition gives its counters" {
  expect trouble_after(`thread t { await n < m or n == 5 }`, [])
    == "waits until n < m or n == 5, but n is 1 and m is 0 (line 2)."
  expect trouble_after(`thread t { await 1 == 2 }`, [])
    == "waits until 1 == 2, which is never true (line 2)."
}

test "an error is described, and a thread that's ready or finished has no trouble" {
  expect trouble_after(`thread t { unlock b }`, [])
    == "would unlock b, which it doesn't hold (line 2)."
  expect trouble_after(`thread t { n += 999 }`, [])
    == "would set n to 1000, outside -999 to 999 (line 2)."
  expect trouble_after(`thread t { loop { signal s } }`, List.filled(997, Size(0)))
    == "would give s more than 999 permits (line 2)."
  expect trouble_after(`thread t { work }`, List.filled(each(0, 1), Size(0))) is none
}

test "each cycle is found once, without the threads that queue behind it" {
  threads = [
    `thread behind { lock b }`,
    `thread t { lock a; lock b }; thread u { lock b; lock a }`,
    `thread v { lock c; lock d }; thread w { lock d; lock c }`,
  ].join("\n")
  expect Scene(history_of(threads, [1, 2, 3, 4])).cycles() == [[2, 1], [3, 4]]
  expect Scene(history_of(threads, [1, 3])).cycles().is_empty()
}
