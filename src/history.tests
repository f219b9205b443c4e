import random
import ./parser { parse }
import ./plain { World }
import ./random_models
import ./sample_models { example }

fn transfers() -> History { History(parse(example("transfers"))) }

fn after_steps(schedule: [Size]) -> History {
  var history = transfers()
  history.load(schedule)
  history
}

test "going back restores locks, counters and positions" {
  var history = after_steps([0, 0, 0, 0, 0, 0])
  expect history.state().counters == [70, 80] and history.state().holders == [0, none]
  history.move_by(-2)
  expect history.state()
    == State { positions: [4, 0], holders: [0, 0], permits: [], counters: [70, 50], wakeups: [] }
  history.move_by(-99)
  expect history.at == 0 and history.state() == transfers().state()
  history.move_by(99)
  expect history == after_steps([0, 0, 0, 0, 0, 0])
}

test "a thread that's blocked leaves the history alone" {
  var history = after_steps([0, 1])
  expect not history.step(each(0, 1)) and history == after_steps([0, 1])
}

test "repeating the next step keeps the rest, and taking another drops it" {
  var history = after_steps([0, 0, 0])
  history.move_by(-3)
  expect history.step(0) and history.schedule == [0, 0, 0]
  expect history.step(1) and history == after_steps([0, 1])
}

test "loading a schedule replaces all of the steps" {
  var history = after_steps([0, 0, 0])
  history.load([0])
  expect history == after_steps([0])
}

test "after any moves, the state is what the steps so far lead to" (moves: List<(Bool, u8)>) {
  var history = transfers()
  for (is_step, number) in moves {
    if is_step { _ = history.step(number % 2) } else { history.move_by(Int(number % 5) - 2) }
    expect history.state() == after_steps(history.schedule[..history.at]).state()
    expect back_undoes_step(history, number % 2)
  }
}

// The parser decides what each instruction is and where it jumps, which no claim covers.
test "after any moves, every value and every thread is as in the plain version" (seed: u64) {
  _ = walk_beside_plain(random_models.unrestricted(seed), seed, 100)
}

test "so is every sleeper, and every wakeup" (seed: u64) {
  set_time_limit(120s)
  _ = walk_beside_plain(random_models.monitors(seed, thread_count: 8), seed, 200)
}

test "those walks often meet wakeups that different sleepers may take" {
  walks = List.filled_by(100, seed => {
    walk_beside_plain(random_models.monitors(u64(seed), thread_count: 8), u64(seed), 200)
  })

  expect walks.count(worlds => worlds.any(world => Set.of(world.condvars[0]).size > 1)) >= 10
}

// Makes random moves, and checks each. Returns the worlds along the schedule that they leave.
fn walk_beside_plain(first: World, seed: u64, moves: Size) -> List<World> {
  var rng = random.new(seed), worlds: List<World> = [first]
  var history = History(parse(first.source()))
  for _ in 0..moves {
    expect_same(history, worlds[history.at])
    if rng.below(8) == 0 {
      history.move_by(rng.below(7) - 4)
      continue
    }

    thread = rng.below(history.model.threads.size)
    (at, is_repeat) = (history.at, history.schedule.get(history.at) == thread)
    move = worlds[at].move(thread)
    expect history.step(thread) == (move is :moved(_))
    if move is :moved(next) and not is_repeat {
      worlds.truncate(at + 1)
      worlds.push(next)
    }
  }

  worlds
}

fn expect_same(history: History, world: World) {
  (model, state) = (history.model, history.state())
  expect state.holders.map(holder => holder.map(thread => Int(thread)) else plain.free)
    == world.holders
  expect state.permits.map(permits => Int(permits)) == world.permits
  expect state.counters.map(value => Int(value)) == world.counters
  for condvar, tally in machine.tallies(model, state) {
    expect tally.asleep == world.sleepers(condvar).size
    expect tally.wakeups == world.condvars[condvar].size
  }

  for thread, move in world.moves() {
    expect match machine.status(model, state, thread) {
      :ready => move is :moved(_)
      :blocked => move is :waits
      :finished => move is :done
      :error(_) => move is :error
    }

    if machine.next_instruction(model, state, thread) is some(next) {
      expect world.next_text(thread) == "{model.threads[thread].text_of(next).trim_prefix("else ")}"
    }
  }
}

test "a replay in another model keeps just the steps that the plain version takes" (seed: u64) {
  var rng = random.new(seed), history = History(parse(random_models.unrestricted(seed).source()))
  for _ in 0..30 { _ = history.step(rng.below(history.model.threads.size)) }
  history.move_by(-rng.below(10))
  (schedule, place) = (copy history.schedule, history.at)

  var worlds: List<World> = [
    each(random_models.unrestricted(seed +% 1), random_models.monitors(seed)),
  ]
  for at, thread in schedule {
    some(:moved(next)) = worlds[at].moves().get(thread) else break
    worlds.push(next)
  }

  history.replay_in(parse(worlds[0].source()))
  kept = worlds.size - 1
  expect history.schedule == schedule[..kept] and history.at == min(place, kept)
  for at, world in worlds {
    history.move_by(at - history.at)
    expect_same(history, world)
  }
}
