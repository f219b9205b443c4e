// Why a schedule leads to the same state in two models that are alike.
part of machine

pub proof fn runs_alike(one: Model, other: Model, schedule: [Size]) {
  require are_alike(one, other)
  claim run(one, schedule) == run(other, schedule)
  decreases schedule.size

  if schedule.last() is some(thread) {
    earlier = schedule[..schedule.size - 1]
    runs_alike(one, other, earlier)
    if run(one, earlier) is some(state) and thread < one.threads.size {
      steps_alike(one, other, state, thread)
    }
  }
}

pub proof fn stands_alike(one: Model, other: Model, state: State) {
  require are_alike(one, other)
  claim every thread: Size {
    upcoming(one, state, thread)?.operation == upcoming(other, state, thread)?.operation
      and has_finished(one, state, thread) == has_finished(other, state, thread)
      and has_to_wait(one, state, thread) == has_to_wait(other, state, thread)
      and would_err(one, state, thread) == would_err(other, state, thread)
  }

  claim is_deadlock(one, state) == is_deadlock(other, state)
  claim has_error(one, state) == has_error(other, state)
}

proof fn steps_alike(one: Model, other: Model, state: State, thread: Size) {
  require are_alike(one, other) and fits(one, state) and thread < one.threads.size
  claim step(one, state, thread) returns _ and step(other, state, thread) returns _
  claim step(one, state, thread) == step(other, state, thread)

  step_returns(one, state, thread)
  step_returns(other, state, thread)
  stands_alike(one, other, state)
  prove every condvar: Size {
    shortfall(one, state, condvar) == shortfall(other, state, condvar)
  } by {
    sleeps_alike(one, other, state, condvar, one.threads.size)
  }
}

proof fn sleeps_alike(one: Model, other: Model, state: State, condvar: Size, threads: Size) {
  require are_alike(one, other)
  claim sleepers(one, state, condvar, threads) == sleepers(other, state, condvar, threads)
  claim untaken(one, state, condvar, threads) == untaken(other, state, condvar, threads)
  decreases threads

  if threads > 0 { sleeps_alike(one, other, state, condvar, threads - 1) }
}
