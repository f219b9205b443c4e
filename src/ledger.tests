import random
import ./history { History }
import ./loans { permits_shown }
import ./parser { parse }
import ./scene { Scene }

// Its threads loop, and give back their own permits and those of others.
fn long_history_start() -> History {
  threads = [
    `loop { wait s0; wait s0; signal s0 }`,
    `loop { wait s0; signal s0; signal s0 }`,
    `loop { signal s0; wait s0; notify c }`,
    `loop { wait s0; lock m; wait c, m; unlock m; signal s0 }`,
  ]
  var source = "semaphore s0 = 40; mutex m; condvar c\n"
  for thread, code in threads { source.add("thread t{thread} \{ {code} }\n") }
  History(parse(source))
}

// Works out from every step so far who holds each permit, and whether the last notify was lost.
fn expect_as_from_the_start(history: History) {
  var holders = List<Size>(), lost: Size? = none
  for step, thread in history.schedule[..history.at] {
    match history.instruction(step).operation {
      :wait(_) => holders.push(thread)
      :signal(_) => if not holders.is_empty() { holders.remove(holders.find(thread) else 0) }
      :notify(_) => {
        tally = machine.tallies(history.model, history.states[step])[0]
        lost = if tally.asleep > tally.wakeups { none } else { step }
      }
      else => {}
    }
  }

  scene = Scene(history)
  for thread in 0..4 {
    expect permits_shown(scene, thread, 0) == holders.count(holder => holder == thread)
  }

  expect history.lost_notify(0) == lost
}

// It often stops at or beside a power of two, where anything that's kept in blocks would slip.
test "however long the history, each step shows what the steps up to it lead to" (seed: u64) {
  set_time_limit(120s)
  var rng = random.new(seed), history = long_history_start()
  for _ in 0..16 {
    near_edge = (1 + rng.below(3)) * (1024 << rng.below(3)) + rng.below(3) - 1
    target = if rng.below(3) == 0 { rng.below(13_000) } else { near_edge }
    history.move_by(target - history.at)
    expect_as_from_the_start(history)
    for _ in 0..2 * (target - history.at) + rng.below(3) { _ = history.step(rng.below(4)) }
    expect_as_from_the_start(history)
    match rng.below(12) {
      0 => history.load(copy history.schedule[..history.at / 2])
      1 => history.replay_in(copy history.model)
      else => history.move_by(-rng.below(3))
    }

    expect_as_from_the_start(history)
  }
}
