import ./parser { parse }
import ./plain { World }
import ./random_models
import ./sample_models { example, logger, many_threads }

fn finish(edit search: Search, slice: Size = 1000) -> Verdict {
  loop {
    if search.advance(slice) is some(verdict) { return verdict }
  }
}

fn verdict_of(source: Str, max_states: Size = 100_000) -> Verdict {
  var search = Search(parse(source), max_states)
  finish(edit search)
}

fn flawed(flaw: Flaw, schedule: List<Size>) -> Verdict { :flawed(Finding { flaw, schedule }) }

test "the examples that deadlock do so in the fewest steps" {
  (name, steps) = each(
    ("philosophers", 5),
    ("transfers", 2),
    ("buffer", 10),
    ("early-exit", 13),
    ("flags", 2),
    ("lost-wakeup", 7),
    ("notify-one", 27),
  )
  expect verdict_of(example(name)) is :deadlock(schedule) and schedule.size == steps
}

test "the other examples are free of deadlock" {
  name = each("philosophers-fixed", "transfers-fixed", "back-off")
  expect verdict_of(example(name)) == :deadlock_free
}

test "a logger doesn't hide the examples that hang on a permit or a condition" {
  (name, steps) = each(("buffer", 10), ("flags", 2))
  expect verdict_of(example(name) + logger) is :flawed(Finding { flaw: :stuck, schedule })
    and schedule.size == steps
}

test "a worker that's left idle once its producer has finished is stuck for good" {
  threads =
    `thread worker { loop { wait s } }; thread producer { signal s }; thread u { loop { work } }`
  expect verdict_of("semaphore s = 0; {threads}") == flawed(:stuck, [1, 0])
}

test "a model may be deadlocked before any step" {
  expect verdict_of(`semaphore s = 0; thread t { wait s }`, max_states: 1) == :deadlock([])
}

test "it isn't a deadlock while one thread can still move" {
  expect verdict_of(`mutex a; thread t { lock a; lock a }; thread u { loop { work } }`)
    == flawed(:stuck, [0])
}

test "a deadlock or an error decides the verdict, even if a thread is stuck sooner" {
  twice = `mutex a; thread t { lock a; lock a }`
  expect verdict_of(twice + `; thread u { work; work }`) == :deadlock([0, 1, 1])
  expect verdict_of(twice + `; thread u { work; work; unlock a }`) == flawed(:error, [1, 1])
}

test "a thread that's stuck isn't the verdict until every state has been covered" {
  source = `mutex a; thread t { lock a; lock a }; thread u { loop { work; work; work } }`
  expect verdict_of(source, max_states: 6) == flawed(:stuck, [0])
  expect verdict_of(source, max_states: 5) == :limit_reached
}

test "of several shortest deadlocks, the first in the order of the threads is reported" {
  opposed = `thread t { lock a; lock b; unlock a; unlock b }; `
    + `thread u { lock b; lock a; unlock b; unlock a }`
  expect verdict_of("mutex a, b; {opposed}") == :deadlock([0, 1])
  expect verdict_of("mutex a, b; thread late \{ await 0 == 1 }; {opposed}; thread w \{ work }")
    == :deadlock([1, 2, 3])
}

test "a limit one short of the model's states is inconclusive" {
  source = `thread t { work; work }; thread u { work; work }`
  expect verdict_of(source, max_states: 9) == :deadlock_free
  expect verdict_of(source, max_states: 8) == :limit_reached
}

test "a model with an error isn't called free of deadlock" {
  expect verdict_of(`mutex a; thread t { work; unlock a }`) == flawed(:error, [0])
}

test "an error doesn't hide a deadlock in another ordering" {
  expect verdict_of(
    `mutex a; counter n; thread t { if n == 0 { unlock a }; await n == 0 }; thread u { n = 1 }`
  ) == :deadlock([1, 0])
}

fn agrees_with_plain(world: World, slice: Size) -> plain.Answer {
  var search = Search(parse(world.source()), 1_000_000)
  answer = world.answer()
  match finish(edit search, slice) {
    :deadlock(schedule) => {
      expect answer == :deadlock(schedule.size)
      expect world.after(schedule).is_deadlocked()
      expect world.first_schedule(World.is_deadlocked) == schedule
    }
    :flawed(Finding { flaw: :error, schedule }) => {
      expect answer == :error(schedule.size)
      expect world.after(schedule).moves().has(:error)
      expect world.first_schedule(World.has_error) == schedule
    }
    :flawed(Finding { flaw: :stuck, schedule }) => {
      expect answer == :stuck(schedule.size)
      expect world.first_schedule(World.has_stuck_thread) == schedule
    }
    :deadlock_free => expect answer == :safe
    :limit_reached | :canceled => panic("these models are small")
  }

  answer
}

test "the search agrees with the plain version, in slices of any size" (seed: u64, slice: u8) {
  _ = agrees_with_plain(random_models.searchable(seed), Int(slice) + 1)
}

test "it agrees on models that take locks in any order" (seed: u64, slice: u8) {
  _ = agrees_with_plain(random_models.tangled(seed), Int(slice) + 1)
}

test "those models often have a thread stuck for good, and often don't" {
  answers = List.filled_by(100, seed => agrees_with_plain(random_models.tangled(u64(seed)), 7))
  expect answers.count(answer => answer is :stuck(steps) and steps > 1) >= 10
  expect answers.count(answer => answer is :safe) >= 10
}

test "the random models have every kind of answer" {
  answers = List.filled_by(200, seed => agrees_with_plain(random_models.searchable(u64(seed)), 7))
  expect answers.count(answer => answer is :deadlock(steps) and steps > 5) >= 20
  expect answers.count(answer => answer is :safe) >= 20
  expect answers.count(answer => answer is :error(_)) >= 5
}

test "it agrees on models with condvars, whoever wakes" (seed: u64, slice: u8) {
  _ = agrees_with_plain(random_models.monitors(seed), Int(slice) + 1)
}

test "the models with condvars have every kind of answer" {
  answers = List.filled_by(200, seed => agrees_with_plain(random_models.monitors(u64(seed)), 7))
  expect answers.count(answer => answer is :deadlock(steps) and steps > 5) >= 10
  expect answers.count(answer => answer is :stuck(steps) and steps > 2) >= 10
  expect answers.count(answer => answer is :safe) >= 20
  expect answers.count(answer => answer is :error(_)) >= 5
}

test "it never keeps more states than its limit, however many threads can move" {
  var search = Search(parse(many_threads(50)), 10)
  expect finish(edit search) == :limit_reached and search.state_count() == 10
}

test "a model with large states gets a lower limit" {
  locks = List.filled_by(979, at => "mutex m{at}\n").join("")
  expect default_max_states(parse(`thread t {}`)) == 2_000_000
  expect default_max_states(parse(locks + `thread t {}`)) == 80_000

  threads = List.filled_by(489, at => "thread t{at} \{}\n").join("")
  expect default_max_states(parse("condvar c, d\n" + threads)) == 80_000
}

test "a search that hits its limit never gives a different answer" (seed: u64, limit: u8) {
  source = random_models.searchable(seed).source()
  expect [:limit_reached, verdict_of(source)].has(verdict_of(source, Int(limit) + 1))
}

// Checks a verdict's side finding, and returns its flaw.
fn checked_side_finding(world: World, search: Search, verdict: Verdict) -> Flaw? {
  found = search.side_finding(verdict)
  if verdict is :deadlock_free | :flawed(_) {
    expect found is none
    return none
  }

  own_steps = if verdict is :deadlock(schedule) { schedule.size } else { search.depth() }
  error = world.first_schedule(World.has_error)
  stuck = if verdict is :deadlock(_) { none } else { world.first_schedule(World.has_stuck_thread) }
  if error is some(steps) and steps.size < own_steps { expect found?.flaw == :error }
  if stuck is some(steps) and steps.size < own_steps { expect found is not none }
  finding = try found
  expect (if finding.flaw is :error { error } else { stuck }) == finding.schedule
  finding.flaw
}

fn either_kind(seed: u64) -> World {
  if seed % 2 == 0 { random_models.searchable(seed) } else { random_models.tangled(seed) }
}

fn side_finding_at_limit(world: World, max_states: Size) -> Flaw? {
  var search = Search(parse(world.source()), max_states)
  verdict = finish(edit search)
  checked_side_finding(world, search, verdict)
}

test "what's met on the way is the plain version's, at any limit" (seed: u64, limit: u8) {
  _ = side_finding_at_limit(either_kind(seed), each(Int(limit) + 1, 1_000_000))
}

test "what's met on the way is the plain version's, at any cancel" (seed: u64, count: u8) {
  world = either_kind(seed)
  var search = Search(parse(world.source()), 1_000_000)
  verdict = search.advance(count % 64) else :canceled
  _ = checked_side_finding(world, search, verdict)
}

test "the random models meet both kinds of finding on the way" {
  flaws = List.filled_by(200, seed => side_finding_at_limit(either_kind(u64(seed)), 25))
  for flaw in Flaw.all { expect flaws.count(found => found == flaw) >= 10 }
}

test "an error is reported ahead of a thread that was stuck sooner" {
  source = `mutex a; counter n; thread t { lock a; lock a }; thread u { work; work; unlock a }; `
    + `thread v { while n < 999 { n += 1 } }`
  var search = Search(parse(source), 100)
  expect finish(edit search) == :limit_reached
  expect search.side_finding(:limit_reached) == Finding { flaw: :error, schedule: [1, 1] }
}
