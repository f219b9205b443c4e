// Why a step never panics.
part of machine

pub proof fn step_returns(model: Model, state: State, thread: Size) {
  require fits(model, state) and thread < model.threads.size
  claim status(model, state, thread) returns _ and step(model, state, thread) returns _

  if upcoming(model, state, thread) is some(instruction) {
    match instruction.operation {
      :assign(_, sum) => prove value_in_range(sum, state.counters) returns _
      :wait_until(condition) | :branch(condition) => prove holds_in_range(condition, state.counters) returns _
      :wake(condvar) | :notify(condvar) | :notify_all(condvar) => {
        prove wakeups_in_range(model, state, condvar, thread) returns _
      }
      else => {}
    }
  }
}

// Only the lemma above calls these. `never panics` can't have a condition, so it needs a wrapper.
fn value_in_range(sum: Sum, counters: [Value]) -> Int {
  proved require sum.is_in_range(counters.size)
  claim never panics

  sum.value(counters)
}

fn holds_in_range(condition: Condition, counters: [Value]) -> Bool {
  proved require condition.is_in_range(counters.size)
  claim never panics

  condition.holds(counters)
}

fn wakeups_in_range(model: Model, state: State, condvar: Size, thread: Size) -> [List<Wakeups>; 3] {
  proved require fits(model, state)
    and condvar < model.condvars.size
    and thread < model.threads.size
  claim never panics

  [
    if state.wakeups[thread] > 0 { after_wake(model, state, condvar, thread) } else { [] },
    after_notify(model, state, condvar, 1),
    after_notify(model, state, condvar, model.threads.size),
  ]
}
