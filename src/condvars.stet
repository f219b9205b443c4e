// Who is asleep on each condvar, and which wakeups they may take.
//
// A thread is asleep while its next instruction is a `wake`. It may take the wakeups that were
// added since it fell asleep, which are its condvar's newest, so a state only has to say how many
// those are. The thread that has slept longest may take any, so its number is also the condvar's.
part of machine

// How many wakeups a thread may take. It's narrow because a search keeps millions of states.
pub type Wakeups = u32

// A condvar's sleepers, and its untaken wakeups.
pub data Tally { asleep: Size = 0, wakeups: Wakeups = 0 }

// Returns one for each condvar.
pub fn tallies(model: Model, state: State) -> List<Tally> {
  claim result.size == model.condvars.size and every condvar, tally in result {
    tally.asleep == sleepers(model, state, condvar, model.threads.size)
      and tally.wakeups == untaken(model, state, condvar, model.threads.size)
  }

  if model.condvars.is_empty() { return [] }
  var all = List.filled(model.condvars.size, Tally {})
  for thread in 0..model.threads.size {
    condvar = condvar_slept_on(model, state, thread) else continue
    all[condvar].asleep += 1
    all[condvar].wakeups = max(all[condvar].wakeups, state.wakeups[thread])
  }

  all
}

fn condvar_slept_on(model: Model, state: State, thread: Size) -> Size? {
  :wake(condvar) = (try next_instruction(model, state, thread)).operation else return none
  condvar
}

// Adds up to `most` wakeups, but stops at one for each sleeper.
fn after_notify(model: Model, state: State, condvar: Size, most: Size) -> List<Wakeups> {
  var wakeups = state.wakeups
  tally = tallies(model, state)[condvar]
  if tally.asleep <= tally.wakeups { return wakeups }
  added = Wakeups(min(tally.asleep - tally.wakeups, most))
  for thread, count in state.wakeups {
    if condvar_slept_on(model, state, thread) == condvar {
      // So the sum fits, as `step_returns` needs.
      prove count == may_take(model, state, thread, condvar) <= tally.wakeups
      prove count + added <= tally.asleep <= model.threads.size < 1 << 32
      wakeups[thread] = count + added
    }
  }

  wakeups
}

// The waker takes the oldest that it may. A sleeper that may take fewer never had a right to that.
fn after_wake(model: Model, state: State, condvar: Size, waker: Size) -> List<Wakeups> {
  var wakeups = state.wakeups
  for thread, count in state.wakeups {
    if count >= state.wakeups[waker] and condvar_slept_on(model, state, thread) == condvar {
      wakeups[thread] = count - 1
    }
  }

  wakeups[waker] = 0  // Its right to the rest ends with this sleep.
  wakeups
}

// The rest says what a step does to the wakeups without asking the code above.
pub spec fn is_asleep(model: Model, state: State, thread: Size, condvar: Size) -> Bool {
  upcoming(model, state, thread) is some(instruction) and instruction.operation == :wake(condvar)
}

// This and `untaken` look at the first `threads` threads.
spec fn sleepers(model: Model, state: State, condvar: Size, threads: Size) -> Int {
  claim 0 <= result <= threads
  claim result == 0 or any thread in 0..threads { is_asleep(model, state, thread, condvar) }

  if threads == 0 { return 0 }
  others = sleepers(model, state, condvar, threads - 1)
  if is_asleep(model, state, threads - 1, condvar) { others + 1 } else { others }
}

spec fn untaken(model: Model, state: State, condvar: Size, threads: Size) -> Int {
  claim result >= 0
    and every thread in 0..threads { may_take(model, state, thread, condvar) <= result }
  claim result == 0
    or any thread in 0..threads { may_take(model, state, thread, condvar) == result }

  if threads == 0 { return 0 }
  max(untaken(model, state, condvar, threads - 1), may_take(model, state, threads - 1, condvar))
}

spec fn may_take(model: Model, state: State, thread: Size, condvar: Size) -> Int {
  if is_asleep(model, state, thread, condvar) { state.wakeups.get(thread) else 0 } else { 0 }
}

spec fn changes_wakeups(
  model: Model,
  operation: Operation,
  mover: Size,
  before: State,
  after: [Wakeups],
) -> Bool {
  after.size == before.wakeups.size and every thread, wakeups in before.wakeups {
    after[thread] - wakeups == match operation {
      :notify(condvar) if is_asleep(model, before, thread, condvar) =>
        min(shortfall(model, before, condvar), 1)
      :notify_all(condvar) if is_asleep(model, before, thread, condvar) =>
        shortfall(model, before, condvar)
      :wake(_) if thread == mover => -wakeups
      :wake(condvar) if is_asleep(model, before, thread, condvar) => if wakeups
          < may_take(model, before, mover, condvar) {
        0
      } else {
        -1
      }
      else => 0
    }
  }
}

// How many more sleepers the condvar has than untaken wakeups.
spec fn shortfall(model: Model, state: State, condvar: Size) -> Int {
  threads = model.threads.size
  max(sleepers(model, state, condvar, threads) - untaken(model, state, condvar, threads), 0)
}

// A sleeper wakes only by a notify given during that sleep.
pub proof fn wakes_only_if_notified(model: Model, schedule: [Size], thread: Size, condvar: Size) {
  require run(model, schedule) is some(state) and is_asleep(model, state, thread, condvar)
  claim if run(model, schedule + [thread]) is not none {
    was_notified(model, schedule, thread, condvar)
  }

  wakeups_come_from_notifies(model, schedule, thread)
}

// Since the thread's own last step, another has notified the condvar while it was asleep there.
spec fn was_notified(model: Model, schedule: [Size], thread: Size, condvar: Size) -> Bool {
  mover = schedule.last() else return false
  earlier = schedule[..schedule.size - 1]
  before = run(model, earlier) else return false
  taken = upcoming(model, before, mover) else return false
  mover != thread
    and is_asleep(model, before, thread, condvar)
    and (taken.operation == :notify(condvar)
      or taken.operation == :notify_all(condvar)
      or was_notified(model, earlier, thread, condvar))
}

// One `notify` wakes at most one thread: it adds at most one wakeup, each thread that wakes uses
// one up, and only a notify adds any.
pub proof fn one_notify_wakes_one(model: Model, schedule: [Size], mover: Size, condvar: Size) {
  claim if run(model, schedule) is some(before)
      and run(model, schedule + [mover]) is some(after)
      and upcoming(model, before, mover) is some(taken) {
    counts_wakeups(model, taken.operation, before, after, condvar)
  }

  wakeups_come_from_notifies(model, schedule, mover)
  if run(model, schedule) is some(before) and run(model, schedule + [mover]) is some(after) {
    step_counts_wakeups(model, before, mover, after, condvar)
  }
}

spec fn counts_wakeups(
  model: Model,
  operation: Operation,
  before: State,
  after: State,
  condvar: Size,
) -> Bool {
  threads = model.threads.size
  added = untaken(model, after, condvar, threads) - untaken(model, before, condvar, threads)
  match operation {
    :notify(named) if named == condvar => added == min(shortfall(model, before, condvar), 1)
    :notify_all(named) if named == condvar => added == shortfall(model, before, condvar)
    :wake(named) if named == condvar => added < 0
    else => added == 0
  }
}

// After a notify that isn't lost, there's a schedule in which any one of the sleepers wakes.
pub proof fn any_sleeper_may_wake(
  model: Model,
  schedule: [Size],
  sender: Size,
  sleeper: Size,
  condvar: Size,
) {
  require run(model, schedule) is some(state)
    and upcoming(model, state, sender) is some(next)
    and (next.operation == :notify(condvar) or next.operation == :notify_all(condvar))
    and is_asleep(model, state, sleeper, condvar)
    and shortfall(model, state, condvar) > 0
  claim run(model, schedule + [sender] + [sleeper]) is not none

  every_move_is_run(model, schedule, sender)
  every_move_is_run(model, schedule + [sender], sleeper)
}

// A thread holds m once it has taken the three steps of `wait c, m`, whatever the others do.
pub proof fn holds_lock_after_wait(
  model: Model,
  schedule: [Size],
  rest: [Size],
  thread: Size,
  condvar: Size,
  lock: Size,
) {
  require run(model, schedule) is some(state)
    and upcoming(model, state, thread) is some(next)
    and next.operation == :sleep(condvar, lock)
  require rest.count(mover => mover == thread) == 3
  claim if run(model, schedule + rest) is some(later) {
    later.holders.get(lock) is some(some(holder)) and holder == thread
  }

  if run(model, schedule) is some(state) {
    goes_through_wait(model, schedule, rest, thread, state.positions[thread], condvar, lock)
  }
}
