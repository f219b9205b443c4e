// Who is shown holding each permit.
import random { Rng }
import ./driver { Driver, up, wide }
import ./parser { parse }
import ./sample_models { example, lines }
import ./scene { Scene }
import ./screen_parts { holdings_on }

const readers_and_writers: [Str; _] = [
  `semaphore room = 1`,
  `mutex m`,
  `counter n`,
  `thread r1 { lock m; n += 1; if n == 1 { wait room }; unlock m; work read; lock m; n -= 1; if n == 0 { signal room }; unlock m }`,
  `thread r2 { lock m; n += 1; if n == 1 { wait room }; unlock m; work read; lock m; n -= 1; if n == 0 { signal room }; unlock m }`,
  `thread w1 { wait room; work write; signal room }`,
  `thread w2 { wait room; work write; signal room }`,
]

// A thread of a random model is a list of these.
data Use { is_wait: Bool, semaphore: Size }

// It has the semaphores s0 and s1, and each thread has a line of its own after theirs.
data Sample { initial: List<Int>, threads: List<List<Use>> }

// Threads wait and signal in any order and any proportion, so some signal what they never wait on.
fn random_sample(edit rng: Rng) -> Sample {
  var threads = List<List<Use>>()
  for _ in 0..1 + rng.below(4) {
    threads.push(List.filled_by(1 + rng.below(12), _ => Use {
      is_wait: rng.below(5) < 3,
      semaphore: rng.below(4) / 3,
    }))
  }

  Sample { initial: [rng.below(7), rng.below(3)], threads }
}

fn Sample.start(self) -> History {
  var source = "semaphore s0 = {@initial[0]}, s1 = {@initial[1]}\n"
  for thread, code in @threads {
    statements = code.map(use => "{if use.is_wait { "wait" } else { "signal" }} s{use.semaphore}")
    source.add("thread t{thread} \{ {statements.join("; ")} }\n")
  }

  History(parse(source))
}

fn Sample.shows_holders(self, semaphore: Size) -> Bool {
  signalers = @threads.filter(code => code.has(Use { is_wait: false, semaphore }))
  signalers.all(code => code.has(Use { is_wait: true, semaphore }))
}

// Returns what the thread does after the steps of the schedule, or none if it has finished.
fn Sample.next_use(self, schedule: [Size], thread: Size) -> Use? {
  @threads[thread].get(schedule.count(stepped => stepped == thread))
}

// README.md's convention, done plainly. Returns the holder of each permit, oldest first.
fn Sample.holders(self, schedule: [Size], semaphore: Size) -> List<Size> {
  var holders = List<Size>()
  if not @shows_holders(semaphore) { return holders }
  for step, thread in schedule {
    use = @next_use(schedule[..step], thread) else panic("a finished thread takes no step")
    if use.semaphore != semaphore { continue }
    if use.is_wait {
      holders.push(thread)
    } else if holders.find(thread) is some(own_oldest) {
      holders.remove(own_oldest)
    } else if not holders.is_empty() {
      holders.remove(0)
    }
  }

  holders
}

// Reads how many permits the thread's column shows.
pub fn permits_shown(scene: Scene, thread: Size, semaphore: Size) -> Int {
  held = scene.holdings(thread).first_where(item => item.starts_with("s{semaphore}")) else return 0
  count = held.cut_text("×").1 else return 1
  count.to_int() else panic("a number follows the ×")
}

fn all_permits_shown(scene: Scene, semaphore: Size) -> Int {
  List
    .filled_by(scene.model().threads.size, thread => permits_shown(scene, thread, semaphore))
    .sum()
}

fn listed(names: [Text]) -> Text {
  if names.size < 2 { return names.join("") }
  "{names[..names.size - 1].join(", ")} and {names[names.size - 1]}"
}

fn expect_holders(sample: Sample, history: History, semaphore: Size) {
  schedule = history.schedule[..history.at]
  holders = sample.holders(schedule, semaphore)
  names = listed(Set.of(holders).keys().sorted().map(holder => "t{holder}"))
  scene = Scene(history)
  for thread in 0..sample.threads.size {
    expect permits_shown(scene, thread, semaphore) == holders.count(holder => holder == thread)
    if sample.next_use(schedule, thread) != Use { is_wait: true, semaphore } { continue }
    trouble = scene.trouble(thread) else continue
    if holders.is_empty() {
      expect not trouble.contains("held by")
    } else {
      expect trouble == "waits for s{semaphore}, held by {names} (line {thread + 2})."
    }
  }
}

// The convention, case by case

test "a thread gives back its own permit before an older one" {
  var driver =
    Driver(lines([`semaphore s = 3`, `thread a { wait s }`, `thread b { wait s; signal s }`]), wide)
  screen = driver.press("122")
  expect holdings_on(screen) == ["s", "nothing"] and screen.contains("s: 2 permits")
}

test "a thread that holds no permit gives back the one that has been held longest" {
  var driver = Driver(
    lines([
      `semaphore s = 3`,
      `thread a { wait s; wait s }`,
      `thread b { wait s }`,
      `thread c { signal s; signal s; wait s }`,
    ]),
    wide,
  )
  expect holdings_on(driver.press("121")) == ["s×2", "s", "nothing"]
  var screen = driver.press("3")
  expect holdings_on(screen) == ["s", "s", "nothing"] and screen.contains("s: 1 permit")
  screen = driver.press("3")
  expect holdings_on(screen) == ["s", "nothing", "nothing"] and screen.contains("s: 2 permits")
  screen = driver.press("3")
  expect holdings_on(screen) == ["s", "nothing", "s"] and screen.contains("s: 1 permit")
}

test "a signal while nobody holds a permit doesn't hide a later wait" {
  var driver =
    Driver(lines([`semaphore gate = 0`, `thread t { signal gate; wait gate; signal gate }`]), wide)
  var screen = driver.press("11")
  expect holdings_on(screen) == ["gate"] and screen.contains("gate: 0 permits")
  screen = driver.press("1")
  expect holdings_on(screen) == ["nothing"] and screen.contains("gate: 1 permit")
}

test "permits that pass between a producer and a consumer aren't shown as held" {
  var driver = Driver(example("buffer"), wide)
  screen = driver.search()
  expect screen.contains("Deadlock in 10 steps") and holdings_on(screen) == ["buffer", "nothing"]
  expect screen.contains("producer waits for room, which only consumer can signal (line 8).")
}

test "a reload works out again whether permits are shown as held" {
  source = lines([
    `semaphore s = 2`,
    `thread one { wait s; wait s; signal s }`,
    `thread two { wait s; signal s }`,
  ])
  var driver = Driver(source, wide)
  var screen = driver.press("11")
  expect holdings_on(screen) == ["s×2", "nothing"]
  expect screen.contains("two waits for s, held by one (line 3).")

  screen = driver.reload_as(lines([source, `thread three { signal s }`]))
  expect holdings_on(screen) == ["nothing", "nothing", "nothing"]
  expect screen.contains("two waits for s, which only one, two and three can signal (line 3).")
  expect holdings_on(driver.reload_as(source)) == ["s×2", "nothing"]
}

test "the last reader gives back the permit that the first one took" {
  var driver = Driver(lines(readers_and_writers), wide)
  var screen = driver.press("11111" + "2222" + "11111" + "222222" + "3")
  expect screen.contains("step 21 of 21")
  expect holdings_on(screen) == ["nothing", "nothing", "room", "nothing"]
  expect screen.contains("w2 waits for room, held by w1 (line 7).")

  screen = driver.press(up + up)
  expect screen.contains("step 19 of 21") and screen.contains("room: 1 permit ")
  expect holdings_on(screen) == ["nothing", "m", "nothing", "nothing"]

  screen = driver.press(up)
  expect screen.contains("step 18 of 21") and screen.contains("room: 0 permits")
  expect holdings_on(screen) == ["room", "m", "nothing", "nothing"]
  expect screen.contains("w1 waits for room, held by r1 (line 6).")
  expect driver.search().contains("Free of deadlock: every reachable state was covered, 448 in")
}

test "a deadlock doesn't blame a thread whose permit was given back" {
  var driver = Driver(
    lines([
      `semaphore slot = 1, go = 0`,
      `thread opener { wait slot; signal go }`,
      `thread closer { wait go; signal slot; wait slot; wait slot }`,
    ]),
    wide,
  )
  screen = driver.search()
  expect screen.contains("Deadlock in 5 steps") and holdings_on(screen) == ["nothing", "slot"]
  expect screen.contains("closer waits for slot, held by closer (line 3).")
}

// Random models

// This doesn't use the convention, and has to hold whoever's permit a signal gives back.
test "no permit is shown twice or lost" (seed: u64) {
  var rng = random.new(seed)
  sample = random_sample(edit rng)
  var history = sample.start(), totals = copy sample.initial
  for _ in 0..60 {
    thread = rng.below(sample.threads.size)
    use = sample.next_use(history.schedule, thread) else continue
    if not use.is_wait and all_permits_shown(Scene(history), use.semaphore) == 0 {
      totals[use.semaphore] += 1
    }

    _ = history.step(thread)
    scene = Scene(history)
    for semaphore, total in totals {
      if not sample.shows_holders(semaphore) { continue }
      expect all_permits_shown(scene, semaphore) + scene.state().permits[semaphore] == total
    }
  }
}

test "after any moves, the columns and explanations name each permit's holder" (seed: u64) {
  var rng = random.new(seed)
  sample = random_sample(edit rng)
  var history = sample.start()
  for _ in 0..80 {
    if rng.below(6) == 0 {
      history.move_by(rng.below(7) - 3)
    } else {
      _ = history.step(rng.below(sample.threads.size))
    }

    for semaphore in 0..2 { expect_holders(sample, history, semaphore) }
  }
}
