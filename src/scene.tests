import random { Rng }
import ./parser { parse }

fn history_of(threads: Str, schedule: [Size]) -> History {
  var history = History(
    parse("mutex a, b, c, d; semaphore s = 2, z = 0; condvar v1, v2; counter n = 1, m\n{threads}")
  )
  history.load(schedule)
  history
}

// Returns the first thread's trouble.
fn trouble_after(threads: Str, schedule: [Size]) -> Text? {
  Scene(history_of(threads, schedule)).trouble(0)
}

test "a thread holds its locks, and the permits that it hasn't given back" {
  var history = history_of(`thread t { lock b; wait s; wait s; signal s }`, [0, 0, 0, 0])
  expect Scene(history).holdings(0) == ["b", "s"]
  history.move_by(-1)
  expect Scene(history).holdings(0) == ["b", "s×2"]
}

test "a permit that another thread sends isn't held" {
  expect Scene(history_of(`thread t { wait z }; thread u { signal z }`, [1, 0])).holdings(0) == []
}

test "a wait for a lock names its holder" {
  expect trouble_after(`thread t { lock a }; thread u { lock a; work }`, [1])
    == "waits for a, held by u (line 2)."
  expect trouble_after(`thread t { lock a }; thread u { lock a }`, [1])
    == "waits for a, but u finished without unlocking it (line 2)."
  expect trouble_after("thread t \{ lock a\n lock a }", [0])
    == "waits for a, which it already holds (line 3)."
}

test "a wait for a semaphore names who could end it" {
  expect trouble_after(`thread t { wait s }; thread u { wait s }; thread v { wait s }`, [1, 2])
    == "waits for s, held by u and v (line 2)."
  expect trouble_after(`thread t { wait z }; thread u { signal z }`, [])
    == "waits for z, which only u can signal (line 2)."
  expect trouble_after(`thread t { wait z }`, [])
    == "waits for z, which no thread signals (line 2)."
}

test "a sleeper's wait names who could notify it, in either way" {
  sleeper = `thread t { lock a; wait v1, a }; thread u { notify v2 }`
  expect trouble_after(sleeper, [0, 0]) == "waits for v1, which no thread notifies (line 2)."
  expect trouble_after(sleeper + `; thread v { notify v1 }; thread w { notify_all v1 }`, [0, 0])
    == "waits for v1, which only v and w can notify (line 2)."
}

test "a wait to relock is a wait for a lock, in a cycle too" {
  threads = `thread t { lock b; lock a; wait v1, a }; thread u { lock a; notify v1; lock b }`
  history = history_of(threads, [0, 0, 0, 1, 1, 0])
  expect Scene(history).trouble(0) == "waits for a, held by u (line 2)."
  expect Scene(history).cycles() == [[0, 1]]
}

test "a wait for a condition gives its counters" {
  expect trouble_after(`thread t { await n < m or n == 5 }`, [])
    == "waits until n < m or n == 5, but n is 1 and m is 0 (line 2)."
  expect trouble_after(`thread t { await 1 == 2 }`, [])
    == "waits until 1 == 2, which is never true (line 2)."
}

test "an error is described, and a thread that's ready or finished has no trouble" {
  expect trouble_after(`thread t { unlock b }`, [])
    == "would unlock b, which it doesn't hold (line 2)."
  expect trouble_after(`thread t { n += 999 }`, [])
    == "would set n to 1000, outside -999 to 999 (line 2)."
  expect trouble_after(`thread t { loop { signal s } }`, List.filled(997, Size(0)))
    == "would give s more than 999 permits (line 2)."
  expect trouble_after(`thread t { work }`, List.filled(each(0, 1), Size(0))) is none
}

test "each cycle is found once, without the threads that queue behind it" {
  threads = [
    `thread behind { lock b }`,
    `thread t { lock a; lock b }; thread u { lock b; lock a }`,
    `thread v { lock c; lock d }; thread w { lock d; lock c }`,
  ].join("\n")
  expect Scene(history_of(threads, [1, 2, 3, 4])).cycles() == [[2, 1], [3, 4]]
  expect Scene(history_of(threads, [1, 3])).cycles().is_empty()
}

// A thread of a random model is a list of these.
data Use { is_wait: Bool, semaphore: Size }

// It has the semaphores s0 and s1, and each thread has a line of its own after theirs.
data Sample { initial: List<Int>, threads: List<List<Use>> }

// Threads wait and signal in any order and any proportion, so some signal what they never wait on.
fn random_sample(edit rng: Rng) -> Sample {
  var threads = List<List<Use>>()
  for _ in 0..1 + rng.below(4) {
    threads.push(List.filled_by(1 + rng.below(12), _ => Use {
      is_wait: rng.below(5) < 3,
      semaphore: rng.below(4) / 3,
    }))
  }

  Sample { initial: [rng.below(7), rng.below(3)], threads }
}

fn Sample.start(self) -> History {
  var source = "semaphore s0 = {@initial[0]}, s1 = {@initial[1]}\n"
  for thread, code in @threads {
    statements = code.map(use => "{if use.is_wait { "wait" } else { "signal" }} s{use.semaphore}")
    source.add("thread t{thread} \{ {statements.join("; ")} }\n")
  }

  History(parse(source))
}

fn Sample.shows_holders(self, semaphore: Size) -> Bool {
  signalers = @threads.filter(code => code.has(Use { is_wait: false, semaphore }))
  signalers.all(code => code.has(Use { is_wait: true, semaphore }))
}

// Returns what the thread does after the steps of the schedule, or none if it has finished.
fn Sample.next_use(self, schedule: [Size], thread: Size) -> Use? {
  @threads[thread].get(schedule.count(stepped => stepped == thread))
}

// README.md's convention, done plainly. Returns the holder of each permit, oldest first.
fn Sample.holders(self, schedule: [Size], semaphore: Size) -> List<Size> {
  var holders = List<Size>()
  if not @shows_holders(semaphore) { return holders }
  for step, thread in schedule {
    use = @next_use(schedule[..step], thread) else panic("a finished thread takes no step")
    if use.semaphore != semaphore { continue }
    if use.is_wait {
      holders.push(thread)
    } else if holders.find(thread) is some(own_oldest) {
      holders.remove(own_oldest)
    } else if not holders.is_empty() {
      holders.remove(0)
    }
  }

  holders
}

// Reads how many permits the thread's column shows.
fn Scene.permits_shown(self, thread: Size, semaphore: Size) -> Int {
  held = @holdings(thread).first_where(item => item.starts_with("s{semaphore}")) else return 0
  count = held.cut_text("×").1 else return 1
  count.to_int() else panic("a number follows the ×")
}

fn Scene.all_permits_shown(self, semaphore: Size) -> Int {
  List.filled_by(@model.threads.size, thread => @permits_shown(thread, semaphore)).sum()
}

// This doesn't use the convention, and has to hold whoever's permit a signal gives back.
test "no permit is shown twice or lost" (seed: u64) {
  var rng = random.new(seed)
  sample = random_sample(edit rng)
  var history = sample.start(), totals = copy sample.initial
  for _ in 0..60 {
    thread = rng.below(sample.threads.size)
    use = sample.next_use(history.schedule, thread) else continue
    if not use.is_wait and Scene(history).all_permits_shown(use.semaphore) == 0 {
      totals[use.semaphore] += 1
    }

    _ = history.step(thread)
    scene = Scene(history)
    for semaphore, total in totals {
      if not sample.shows_holders(semaphore) { continue }
      expect scene.all_permits_shown(semaphore) + scene.state.permits[semaphore] == total
    }
  }
}

test "after any moves, the columns and explanations name each permit's holder" (seed: u64) {
  var rng = random.new(seed)
  sample = random_sample(edit rng)
  var history = sample.start()
  for _ in 0..80 {
    if rng.below(6) == 0 {
      history.move_by(rng.below(7) - 3)
    } else {
      _ = history.step(rng.below(sample.threads.size))
    }

    for semaphore in 0..2 { expect_holders(sample, history, semaphore) }
  }
}

fn expect_holders(sample: Sample, history: History, semaphore: Size) {
  schedule = history.schedule[..history.at]
  holders = sample.holders(schedule, semaphore)
  names = in_words(Set.of(holders).keys().sorted().map(holder => "t{holder}"))
  scene = Scene(history)
  for thread in 0..sample.threads.size {
    expect scene.permits_shown(thread, semaphore) == holders.count(holder => holder == thread)
    if sample.next_use(schedule, thread) != Use { is_wait: true, semaphore } { continue }
    trouble = scene.trouble(thread) else continue
    if holders.is_empty() {
      expect not trouble.contains("held by")
    } else {
      expect trouble == "waits for s{semaphore}, held by {names} (line {thread + 2})."
    }
  }
}

// Its threads loop, and give back their own permits and those of others.
fn long_history_start() -> History {
  threads = [
    `loop { wait s0; wait s0; signal s0 }`,
    `loop { wait s0; signal s0; signal s0 }`,
    `loop { signal s0; wait s0; notify c }`,
    `loop { wait s0; lock m; wait c, m; unlock m; signal s0 }`,
  ]
  var source = "semaphore s0 = 40; mutex m; condvar c\n"
  for thread, code in threads { source.add("thread t{thread} \{ {code} }\n") }
  History(parse(source))
}

// Works out from every step so far who holds each permit, and whether the last notify was lost.
fn expect_as_from_the_start(history: History) {
  var holders = List<Size>(), lost: Size? = none
  for step, thread in history.schedule[..history.at] {
    match history.instruction(step).operation {
      :wait(_) => holders.push(thread)
      :signal(_) => if not holders.is_empty() { holders.remove(holders.find(thread) else 0) }
      :notify(_) => {
        tally = machine.tallies(history.model, history.states[step])[0]
        lost = if tally.asleep > tally.wakeups { none } else { step }
      }
      else => {}
    }
  }

  scene = Scene(history)
  for thread in 0..4 {
    expect scene.permits_shown(thread, 0) == holders.count(holder => holder == thread)
  }

  expect history.lost_notify(0) == lost
}

// It often stops at or beside a power of two, where anything that's kept in blocks would slip.
test "however long the history, each step shows what the steps up to it lead to" (seed: u64) {
  set_time_limit(120s)
  var rng = random.new(seed), history = long_history_start()
  for _ in 0..16 {
    near_edge = (1 + rng.below(3)) * (1024 << rng.below(3)) + rng.below(3) - 1
    target = if rng.below(3) == 0 { rng.below(13_000) } else { near_edge }
    history.move_by(target - history.at)
    expect_as_from_the_start(history)
    for _ in 0..2 * (target - history.at) + rng.below(3) { _ = history.step(rng.below(4)) }
    expect_as_from_the_start(history)
    match rng.below(12) {
      0 => history.load(copy history.schedule[..history.at / 2])
      1 => history.replay_in(copy history.model)
      else => history.move_by(-rng.below(3))
    }

    expect_as_from_the_start(history)
  }
}
