// Why the rules about waking hold in every schedule.
part of machine

proof fn wakeups_come_from_notifies(model: Model, schedule: [Size], thread: Size) {
  claim if run(model, schedule) is some(state)
      and state.wakeups.get(thread) is some(count)
      and count > 0 {
    upcoming(model, state, thread) is some(next)
      and next.operation is :wake(condvar)
      and was_notified(model, schedule, thread, condvar)
  }

  decreases schedule.size

  if schedule.size > 0 {
    wakeups_come_from_notifies(model, schedule[..schedule.size - 1], thread)
  }
}

proof fn step_counts_wakeups(
  model: Model,
  before: State,
  mover: Size,
  after: State,
  condvar: Size,
) {
  require fits(model, before) and mover < model.threads.size and step(model, before, mover) == after
  require (before.wakeups.get(mover) else 0) == 0
    or (upcoming(model, before, mover) is some(taken) and taken.operation is :wake(_))
  claim upcoming(model, before, mover) is some(taken)
    and counts_wakeups(model, taken.operation, before, after, condvar)

  threads = model.threads.size
  if upcoming(model, before, mover) is some(taken) {
    if taken.operation == :wake(condvar) {
      prove every thread in 0..threads {
        may_take(model, after, thread, condvar) < untaken(model, before, condvar, threads)
      }
    } else if taken.operation == :notify(condvar) or taken.operation == :notify_all(condvar) {
      missing = shortfall(model, before, condvar)
      added = if taken.operation == :notify(condvar) { min(missing, 1) } else { missing }
      prove every thread in 0..threads {
        may_take(model, after, thread, condvar) - may_take(model, before, thread, condvar)
          == if is_asleep(model, before, thread, condvar) { added } else { 0 }
      }
    } else {
      prove every thread in 0..threads {
        may_take(model, after, thread, condvar) == may_take(model, before, thread, condvar)
      }
    }
  }
}

proof fn goes_through_wait(
  model: Model,
  schedule: [Size],
  rest: [Size],
  thread: Size,
  at: Size,
  condvar: Size,
  lock: Size,
) {
  require thread < model.threads.size
    and is_wait_at(model.threads[thread].instructions, at, condvar, lock)
  require run(model, schedule) is some(state) and state.positions[thread] == at
  claim if run(model, schedule + rest) is some(later) {
    is_into_wait(later, thread, at, lock, rest.count(mover => mover == thread))
  }

  decreases rest.size

  if rest.last() is some(mover) {
    earlier = rest[..rest.size - 1]
    goes_through_wait(model, schedule, earlier, thread, at, condvar, lock)
  }
}

// What's so when the thread has taken this many steps from the wait at position `at`.
spec fn is_into_wait(state: State, thread: Size, at: Size, lock: Size, steps: Int) -> Bool {
  if steps < 3 {
    return state.positions.get(thread) is some(position) and position == at + steps
  }

  steps > 3 or (state.holders.get(lock) is some(some(holder)) and holder == thread)
}
