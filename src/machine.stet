// The rules by which a model runs. Stepping by hand and the search both go through `step`.
part condvars, proofs/alike_runs, proofs/condvars, proofs/machine

import ./model {
  Condition, Sum, Instruction, Model, Operation, Permits, Position, Value, are_alike, is_true,
  is_wait_at, max_value, value_of,
}

// All that changes as a model runs. Each list matches one of the model's.
pub data State {
  positions: List<Position>,
  holders: List<Holder?>,
  permits: List<Permits>,
  counters: List<Value>,
  wakeups: List<Wakeups>,  // It has an item for each thread, or none if the model has no condvars.
}

// The state has an item for each of the model's, and every thread is in its code or just past it.
pub spec fn fits(model: Model, state: State) -> Bool {
  state.positions.size == model.threads.size
    and state.holders.size == model.locks.size
    and state.permits.size == model.semaphores.size
    and state.counters.size == model.counters.size
    and state.wakeups.size == (if model.condvars.is_empty() { 0 } else { model.threads.size })
    and every thread, code in model.threads { state.positions[thread] <= code.instructions.size }
}

// The thread that holds a lock. It's narrow because a search keeps millions of states.
pub type Holder = u32

// A thread whose next step is an error isn't waiting for anything, but that step is never taken.
pub type Status = ready | blocked | finished | error(StepError)

pub type StepError =
  | not_holder(lock: Size)
  | sleep_without_lock(condvar: Size, lock: Size)
  | too_many_permits(semaphore: Size)
  | out_of_range(counter: Size, value: Int)

pub fn start(model: Model) -> State {
  claim result.positions.size == model.threads.size and every at in result.positions { at == 0 }
  claim result.holders.size == model.locks.size
    and every holder in result.holders { holder is none }
  claim result.permits.size == model.semaphores.size
    and every at, semaphore in model.semaphores { result.permits[at] == semaphore.initial }
  claim result.counters.size == model.counters.size
    and every at, counter in model.counters { result.counters[at] == counter.initial }
  claim every wakeups in result.wakeups { wakeups == 0 }

  State {
    positions: List.filled(model.threads.size, Position(0)),
    holders: List<Holder?>.filled(model.locks.size, none),
    permits: model.semaphores.map(semaphore => semaphore.initial),
    counters: model.counters.map(counter => counter.initial),
    wakeups: List.filled(
      if model.condvars.is_empty() { 0 } else { model.threads.size },
      Wakeups(0),
    ),
  }
}

// Returns none if the thread has finished.
pub fn next_instruction(model: Model, state: State, thread: Size) -> read Instruction? {
  model.threads[thread].instructions.get(state.positions[thread])
}

pub fn status(model: Model, state: State, thread: Size) -> Status {
  // So a thread is ready exactly when it's none of these.
  claim (result is :finished) == has_finished(model, state, thread)
  claim (result is :blocked) == has_to_wait(model, state, thread)
  claim (result is :error(_)) == would_err(model, state, thread)

  instruction = next_instruction(model, state, thread) else return :finished
  match instruction.operation {
    :lock(lock) | :relock(lock) => if state.holders[lock] is none { :ready } else { :blocked }
    :wait(semaphore) => if state.permits[semaphore] > 0 { :ready } else { :blocked }
    :wait_until(condition) => if condition.holds(state.counters) { :ready } else { :blocked }
    :wake(_) => if state.wakeups[thread] > 0 { :ready } else { :blocked }
    :unlock(lock) => if holds(state, thread, lock) { :ready } else { :error(:not_holder(lock)) }
    :sleep(condvar, lock) => if holds(state, thread, lock) {
      :ready
    } else {
      :error(:sleep_without_lock(condvar, lock))
    }
    :signal(semaphore) => {
      has_room = state.permits[semaphore] < max_value
      if has_room { :ready } else { :error(:too_many_permits(semaphore)) }
    }
    :assign(counter, sum) => {
      value = sum.value(state.counters)
      if Value.of(value) is none { :error(:out_of_range(counter, value)) } else { :ready }
    }
    :try_lock(_) | :notify(_) | :notify_all(_) | :branch(_) | :pass => :ready
  }
}

fn holds(state: State, thread: Size, lock: Size) -> Bool {
  state.holders[lock] is some(holder) and holder == thread
}

// Returns the state after the thread's next instruction, or none if the thread isn't ready.
pub fn step(model: Model, state: State, thread: Size) -> State? {
  claim if fits(model, state) and result is some(after) { fits(model, after) }
  claim (result is not none) == (status(model, state, thread) is :ready)

  // A step does what its statement says, and changes nothing else.
  claim if result is some(after) {
    upcoming(model, state, thread) is some(taken)
      and after.positions == state.positions.with_item_at(thread, destination(taken, state))
      and changes_locks(taken.operation, thread, state.holders, after.holders)
      and changes_permits(taken.operation, state.permits, after.permits)
      and changes_counters(taken.operation, state.counters, after.counters)
      and changes_wakeups(model, taken.operation, thread, state, after.wakeups)
  }

  // No thread takes or frees a lock that another holds, or gives a lock to another.
  claim if result is some(after) {
    after.holders.size == state.holders.size and every lock, holder in state.holders {
      after.holders[lock] == holder
        or (holder is none and after.holders[lock] is some(taker) and taker == thread)
        or (after.holders[lock] is none and holder is some(giver) and giver == thread)
    }
  }

  // A thread gets past `lock` only by taking a free lock, and past `wait` only by taking a permit.
  claim if result is some(after) and next_instruction(model, state, thread) is some(taken) {
    match taken.operation {
      :lock(lock) | :relock(lock) => state.holders[lock] is none and after.holders[lock] is not none
      :wait(semaphore) => 0 <= after.permits[semaphore] == state.permits[semaphore] - 1
      else => true
    }
  }

  if status(model, state, thread) is not :ready { return none }
  instruction = try next_instruction(model, state, thread)
  var after = copy state
  match instruction.operation {
    :lock(lock) | :relock(lock) => after.holders[lock] = Holder(thread)
    :try_lock(lock) => if state.holders[lock] is none { after.holders[lock] = Holder(thread) }
    :unlock(lock) | :sleep(_, lock) => after.holders[lock] = none
    :wait(semaphore) => after.permits[semaphore] -= 1
    :signal(semaphore) => after.permits[semaphore] += 1
    :wake(condvar) => after.wakeups = after_wake(model, state, condvar, thread)
    :notify(condvar) => after.wakeups = after_notify(model, state, condvar, 1)
    :notify_all(condvar) => after.wakeups = after_notify(model, state, condvar, model.threads.size)
    :assign(counter, sum) => after.counters[counter] = Value(sum.value(state.counters))
    :wait_until(_) | :branch(_) | :pass => {}
  }

  is_false = test_result(instruction.operation, state) == false
  after.positions[thread] = if is_false { instruction.otherwise } else { instruction.next }
  after
}

// Returns which way an operation that branches would go, or none for any other.
pub fn test_result(operation: Operation, state: State) -> Bool? {
  match operation {
    :try_lock(lock) => state.holders[lock] is none
    :branch(condition) => condition.holds(state.counters)
    else => none
  }
}

pub fn is_deadlocked(model: Model, state: State) -> Bool {
  claim result == is_deadlock(model, state)

  // Nobody is told of a deadlock that they could step out of.
  claim if result {
    every thread in 0..model.threads.size { step(model, state, thread) is none }
  }

  var is_anyone_blocked = false
  for thread in 0..model.threads.size {
    match status(model, state, thread) {
      :ready | :error(_) => return false
      :blocked => is_anyone_blocked = true
      :finished => {}
    }
  }

  is_anyone_blocked
}

// A deadlock, in SPEC.md's words: some thread is unfinished, and none is able to move.
pub spec fn is_deadlock(model: Model, state: State) -> Bool {
  opaque

  (any thread in 0..model.threads.size { not has_finished(model, state, thread) })
    and every thread in 0..model.threads.size {
      has_finished(model, state, thread) or has_to_wait(model, state, thread)
    }
}

pub spec fn has_error(model: Model, state: State) -> Bool {
  opaque

  any thread in 0..model.threads.size { would_err(model, state, thread) }
}

pub spec fn has_finished(model: Model, state: State, thread: Size) -> Bool {
  model.threads.get(thread) is some(code)
    and state.positions.get(thread) is some(position)
    and position >= code.instructions.size
}

// This says when a thread can't move without asking `status`, which it's a check on.
pub spec fn has_to_wait(model: Model, state: State, thread: Size) -> Bool {
  instruction = upcoming(model, state, thread) else return false
  match instruction.operation {
    :lock(lock) | :relock(lock) => state.holders.get(lock) is some(holder) and holder is not none
    :wait(semaphore) => state.permits.get(semaphore) is some(permits) and permits == 0
    :wake(_) => state.wakeups.get(thread) is some(wakeups) and wakeups == 0
    :wait_until(condition) => not is_true(condition, state.counters)
    else => false
  }
}

// A step that's an error, in README.md's words.
pub spec fn would_err(model: Model, state: State, thread: Size) -> Bool {
  instruction = upcoming(model, state, thread) else return false
  match instruction.operation {
    :unlock(lock) | :sleep(_, lock) =>
      not (state.holders.get(lock) is some(some(holder)) and holder == thread)
    :signal(semaphore) => state.permits.get(semaphore) is some(permits) and permits + 1 > 999
    :assign(_, sum) => not -999 <= value_of(sum, state.counters) <= 999
    else => false
  }
}

pub spec fn upcoming(model: Model, state: State, thread: Size) -> Instruction? {
  (try model.threads.get(thread)).instructions.get(try state.positions.get(thread))
}

spec fn destination(instruction: Instruction, state: State) -> Position {
  is_refused = match instruction.operation {
    :try_lock(lock) => state.holders.get(lock) is some(some(_))
    :branch(condition) => not is_true(condition, state.counters)
    else => false
  }

  if is_refused { instruction.otherwise } else { instruction.next }
}

spec fn changes_locks(
  operation: Operation,
  thread: Size,
  before: [Holder?],
  after: [Holder?],
) -> Bool {
  after.size == before.size and every lock, holder in before {
    if holder is none
        and operation is :lock(named) | :try_lock(named) | :relock(named)
        and named == lock {
      after[lock] is some(taker) and taker == thread
    } else if operation is :unlock(named) | :sleep(_, named) and named == lock {
      after[lock] is none
    } else {
      after[lock] == holder
    }
  }
}

// Only a `signal` makes a permit, and only one, and only a `wait` uses one up.
spec fn changes_permits(operation: Operation, before: [Permits], after: [Permits]) -> Bool {
  after.size == before.size and every semaphore, permits in before {
    after[semaphore] - permits == match operation {
      :wait(named) if named == semaphore => -1
      :signal(named) if named == semaphore => 1
      else => 0
    }
  }
}

spec fn changes_counters(operation: Operation, before: [Value], after: [Value]) -> Bool {
  after.size == before.size and every counter, value in before {
    if operation is :assign(named, sum) and named == counter {
      after[counter] == value_of(sum, before)
    } else {
      after[counter] == value
    }
  }
}

// Returns the state that a schedule leads to from the start, or none if a step can't be taken.
pub spec fn run(model: Model, schedule: [Size]) -> State? {
  claim if result is some(state) { fits(model, state) }

  thread = schedule.last() else return start(model)
  before = try run(model, schedule[..schedule.size - 1])
  if thread < model.threads.size { step(model, before, thread) } else { none }
}

// To a proof, a step that panics is one that can't be taken. This shows that no schedule is lost
// that way: it goes on by any thread that's unfinished, needn't wait and wouldn't make an error.
pub proof fn every_move_is_run(model: Model, schedule: [Size], thread: Size) {
  require thread < model.threads.size
  claim if run(model, schedule) is some(state) {
    (run(model, schedule + [thread]) is none)
      == (has_finished(model, state, thread)
        or has_to_wait(model, state, thread)
        or would_err(model, state, thread))
  }

  if run(model, schedule) is some(state) { step_returns(model, state, thread) }
}
