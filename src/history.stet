// The steps that have been taken, and a place among them that can move backward and forward.
part proofs/history

import ./ledger { Ledger, ledger_after }
import ./machine { State, next_instruction, run, runs_alike }
import ./model { Instruction, Model, are_alike }

// A ledger can hold 999 permits of each semaphore, which is too much to keep for every step. At
// this spacing, the copies take less memory than the states, and a move is still instant.
const steps_per_checkpoint = 4096

// `at` steps of the schedule have been taken, and the rest can be replayed. Every state is kept, so
// going back undoes nothing, and can't undo it wrongly. `set_aside` has the steps that followed the
// schedule until a reload dropped them. `ledger` is for the steps that have been taken, and a move
// makes it again from the last checkpoint, which is a copy from earlier on.
pub type History {
  pub readonly model: Model,
  pub readonly schedule: List<Size> = [],
  pub readonly states: List<State>,
  pub readonly at: Size = 0,
  pub readonly set_aside: List<Size> = [],
  pub readonly ledger: Ledger,
  checkpoints: List<Ledger>,
}
  claim @at <= @schedule.size and @states.size == @schedule.size + 1

  // Each state is exactly the one that the steps before it lead to from the start.
  claim every steps in 0..@states.size { run(@model, @schedule[..steps]) == @states[steps] }

  // So is each ledger, whichever way the user came to it.
  claim identical(ledger_after(@model, @schedule[..@at]), some(@ledger))
  claim @checkpoints.size == @schedule.size / steps_per_checkpoint + 1
    and every index, saved in @checkpoints {
      identical(ledger_after(@model, @schedule[..index * steps_per_checkpoint]), some(saved))
    }

  // Steps stay aside only while the first of them can't be taken.
  claim if @set_aside.first() is some(thread) { run(@model, @schedule + [thread]) is none }

pub fn History.new(take model: Model) -> History {
  claim result.model == old model and result.schedule.is_empty()

  states: List<State> = [machine.start(model)]
  ledger = Ledger(model)
  History { model, states, ledger, checkpoints: [ledger] }
}

pub fn History.state(self) -> read State { @states[@at] }

pub fn History.is_at_end(self) -> Bool { @at == @schedule.size }

// Returns what a step of the schedule ran. The first step is 0.
pub fn History.instruction(self, step: Size) -> read Instruction {
  next_instruction(@model, @states[step], @schedule[step]) else panic("that step was taken")
}

// Returns the condvar's latest notify among the steps that have been taken, if that one was lost.
pub fn History.lost_notify(self, condvar: Size) -> Size? {
  step = try @ledger.latest_notifies[condvar]
  if @states[step + 1].wakeups == @states[step].wakeups { step } else { none }
}

// Returns false, and changes nothing, if the thread isn't ready. The steps that lay ahead are kept
// if this is the first of them, and are otherwise dropped, along with any that were set aside.
pub fn History.step(edit self, thread: Size) -> Bool {
  require thread < @model.threads.size
  claim @model == old @model
  claim result == (machine.step(@model, (old self).state(), thread) is not none)
  claim if not result { identical(self, old self) }
  claim if @schedule == old @schedule {
    @set_aside == old @set_aside
  } else {
    @set_aside.is_empty()
  }

  claim if result {
    @at == old @at + 1
      and @schedule[..@at] == (old @schedule)[..old @at] + [thread]
      and @states[..@at] == (old @states)[..@at]
  }

  next = machine.step(@model, @state(), thread) else return false
  if @schedule.get(@at) != thread {
    @schedule.truncate(@at)
    @states.truncate(@at + 1)
    @checkpoints.truncate(@at / steps_per_checkpoint + 1)
    @schedule.push(thread)
    @states.push(next)
    @set_aside.clear()
  }

  @ledger = @ledger.with_step(@model, @at, thread, @states[@at])
  @at += 1
  if @at == @checkpoints.size * steps_per_checkpoint { @checkpoints.push(@ledger) }
  true
}

// Moves by a number of steps, which is negative to go back, and stops at either end.
pub fn History.move_by(edit self, steps: Int) {
  claim @model == old @model and @schedule == old @schedule and @states == old @states
  claim @set_aside == old @set_aside
  claim @at == max(0, min(old @at + steps, @schedule.size))

  target = (@at + steps).clamp(0, @schedule.size)
  index = target / steps_per_checkpoint
  var ledger = @checkpoints[index]
  for step in index * steps_per_checkpoint..target {
    invariant identical(ledger_after(@model, @schedule[..step]), some(ledger))

    ledger = ledger.with_step(@model, step, @schedule[step], @states[step])
  }

  (@at, @ledger) = (target, ledger)
}

// Replaces the steps with a schedule that a search found, and goes to its end.
pub fn History.load(edit self, schedule: [Size]) {
  claim @model == old @model and @schedule[..@at] == schedule and @set_aside.is_empty()

  self = History(@model)
  for thread in schedule {
    if not @step(thread) { panic("a search only finds schedules that can be run") }
  }
}

// Takes the same threads' steps in another model, and then those that were set aside, up to the
// first that can't be taken. It sets the rest aside, and keeps the place if that's left.
pub fn History.replay_in(edit self, take model: Model) {
  claim @model == old model and @keeps_what_runs(old self)
  claim if are_alike(old @model, @model) { @schedule == old @schedule }

  (steps, place) = (@schedule + @set_aside, @at)
  self = History(model)
  for taken, thread in steps {
    invariant @model == old model and @at == taken and @schedule == steps[..taken]
    invariant if are_alike(old @model, @model) { taken <= old @schedule.size }

    prove if taken < old @schedule.size {
      steps[..taken + 1] == (old @schedule)[..taken + 1]
        and run(old @model, steps[..taken + 1]) == (old @states)[taken + 1]
    }

    prove if are_alike(old @model, @model) {
      run(@model, steps[..taken + 1]) == run(old @model, steps[..taken + 1])
    } by {
      runs_alike(old @model, @model, steps[..taken + 1])
    }

    if thread >= @model.threads.size or not @step(thread) { break }
  }

  @set_aside = steps[@schedule.size..]
  @move_by(place - @at)
}

// It has the earlier history's steps and place, and stops short only at a step that can't be taken.
pub spec fn History.keeps_what_runs(self, before: History) -> Bool {
  @schedule + @set_aside == before.schedule + before.set_aside
    and @at == min(before.at, @schedule.size)
    and (@set_aside.is_empty() or run(@model, @schedule + [@set_aside[0]]) is none)
}
