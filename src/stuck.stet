// Finds the threads that are stuck for good: the largest group of waiting threads in which every
// helper of each has finished, or is in the group.
part proofs/stuck

import ./machine { State, has_finished, has_to_wait, next_instruction, run, status, step, upcoming }
import ./model {
  Help, Model, Operation, are_alike, help_from, ignores_other_counters, lists_offers, names_counter,
}
import ./waiters { Waiters }

// Returns none unless the thread is waiting for a lock.
pub fn lock_holder_awaited_by(model: Model, state: State, thread: Size) -> Size? {
  claim result == blocker(model, state, thread)

  (:lock(lock) | :relock(lock)) =
    (try next_instruction(model, state, thread)).operation else return none
  Size(try state.holders[lock])
}

// Returns them in the order of the threads. Every waiting thread is a suspect until one of its
// helpers turns out to be live, which is to say neither finished nor stuck. A search asks this of
// every state, so no wait is followed twice.
pub fn stuck_threads(model: Model, state: State) -> List<Size> {
  claim every thread: Size { result.has(thread) == is_stuck(model, state, thread) }
  claim result.is_empty() == not has_stuck_thread(model, state)
  claim every at in 1..result.size { result[at - 1] < result[at] }
  claim terminates

  proof stuck_threads_wait(model, state)
  if not is_anyone_waiting(model, state) { return [] }
  var inquiry = Inquiry(model, state), asked: Size = 0
  while inquiry.suspects > 0 and inquiry.live.get(asked) is some(helper) {
    // Each unfinished thread is still a suspect, or is known not to be stuck.
    invariant inquiry.is_true_of(model, state) and asked <= inquiry.live.size

    // No thread that has been asked is the helper of one that's still a suspect.
    invariant every at in 0..asked { inquiry.is_done_with(model, state, inquiry.live[at]) }
    decreases inquiry.suspects + inquiry.live.size - asked

    spec before = inquiry
    inquiry.clear_suspects(model.offers[helper])
    proof clears_rightly(model, state, before, helper, inquiry)
    asked += 1
  }

  stuck = inquiry.suspects_left()
  proof suspects_are_stuck(model, state, inquiry, stuck)
  stuck
}

fn is_anyone_waiting(model: Model, state: State) -> Bool {
  claim result or every thread in 0..model.threads.size { not has_to_wait(model, state, thread) }

  for thread in 0..model.threads.size {
    if status(model, state, thread) is :blocked { return true }
  }

  false
}

// What's known so far about the threads of one state.
type Inquiry { is_suspect: List<Bool>, suspects: Size, waiters: Waiters, live: List<Size> }
  claim @suspects == @is_suspect.count(is_suspect => is_suspect)

fn Inquiry.new(model: Model, state: State) -> Inquiry {
  claim result.is_true_of(model, state)

  var is_suspect = List.filled(model.threads.size, false), suspects: Size = 0
  var waiters = Waiters(model.threads.size), live = List<Size>()
  live.reserve(model.threads.size)
  for thread in 0..model.threads.size {
    invariant every other: Size {
      live.has(other) == (other < thread and is_running(model, state, other))
    }

    invariant lists_needs(model, state, waiters, thread)

    match status(model, state, thread) {
      :blocked => {
        is_suspect[thread] = true
        suspects += 1
        add_waiter(model, state, thread, edit waiters)
      }
      :ready | :error(_) => live.push(thread)
      :finished => {}
    }
  }

  proof stuck_threads_wait(model, state)
  Inquiry { is_suspect, suspects, waiters, live }
}

fn add_waiter(model: Model, state: State, thread: Size, edit waiters: Waiters) {
  claim every help: Help {
    every other: Size {
      waiters.has(help, other)
        == ((old waiters).has(help, other)
          or (other == thread and needs(model, state, thread, help)))
    }
  }

  instruction = next_instruction(model, state, thread) else panic("a waiter hasn't finished")
  match instruction.operation {
    :lock(lock) | :relock(lock) => {
      holder = state.holders[lock] else panic("a free lock blocks nobody")
      waiters.add(:unlock_by(holder), thread)
    }
    :wait(semaphore) => waiters.add(:permit(semaphore), thread)
    :wake(condvar) => waiters.add(:wakeup(condvar), thread)
    :wait_until(condition) => for at, counter in condition.counters {
      invariant every help: Help {
        every other: Size {
          waiters.has(help, other)
            == ((old waiters).has(help, other)
              or (other == thread
                and help is :change(named)
                and condition.counters[..at].has(named)))
        }
      }

      waiters.add(:change(counter), thread)
    }
    else => panic("nothing else blocks")
  }
}

// A live thread offers this help, so each suspect that's waiting for any of it is live too.
fn Inquiry.clear_suspects(edit self, offers: [Help]) {
  claim @follows(old self, offers)
  claim every help in offers { @waiters.count(help) == 0 }
  claim terminates

  for at, help in offers {
    while @waiters.pop(help) is some(thread) {
      invariant @follows(old self, offers)
        and every done in offers[..at] { @waiters.count(done) == 0 }
      decreases @waiters.count(help)

      if not @is_suspect[thread] { continue }
      @is_suspect[thread] = false
      @suspects -= 1
      @live.push(thread)
    }
  }
}

fn Inquiry.suspects_left(self) -> List<Size> {
  claim every thread: Size { result.has(thread) == (@is_suspect.get(thread) == true) }
  claim every at in 1..result.size { result[at - 1] < result[at] }

  if @suspects == 0 { return [] }
  var left = List<Size>()
  for thread, is_suspect in @is_suspect {
    if is_suspect { left.push(thread) }
  }

  left
}

// The rest says what it is to be stuck without asking the code above, which it's a check on.
pub spec fn has_stuck_thread(model: Model, state: State) -> Bool {
  opaque

  any thread in 0..model.threads.size { is_stuck(model, state, thread) }
}

// The largest group that's beyond help has the threads of every such group.
pub spec fn is_stuck(model: Model, state: State, thread: Size) -> Bool {
  opaque

  any group: List<Size> { group.has(thread) and is_beyond_help(model, state, group) }
}

spec fn is_beyond_help(model: Model, state: State, group: [Size]) -> Bool {
  opaque

  every thread in group {
    has_to_wait(model, state, thread) and every helper in 0..model.threads.size {
      if is_helper(model, state, helper, thread) {
        has_finished(model, state, helper) or group.has(helper)
      }
    }
  }
}

spec fn is_helper(model: Model, state: State, helper: Size, thread: Size) -> Bool {
  opaque

  code = model.threads.get(helper) else return false
  wait = upcoming(model, state, thread) else return false
  blocker(model, state, thread) == helper
    or any instruction in code.instructions { could_end(instruction.operation, wait.operation) }
}

spec fn blocker(model: Model, state: State, thread: Size) -> Size? {
  (:lock(lock) | :relock(lock)) = (try upcoming(model, state, thread)).operation else return none
  Size(try try state.holders.get(lock))
}

spec fn could_end(operation: Operation, wait: Operation) -> Bool {
  match operation {
    :signal(semaphore) => wait == :wait(semaphore)
    :notify(condvar) | :notify_all(condvar) => wait == :wake(condvar)
    :assign(counter, _) =>
      wait is :wait_until(condition) and names_counter(condition.alternatives, counter)
    else => false
  }
}

// A thread that's stuck for good takes no step in any schedule that goes on from there.
pub proof fn never_steps_again(model: Model, schedule: [Size], rest: [Size], thread: Size) {
  require run(model, schedule) is some(state) and is_stuck(model, state, thread)
  claim if run(model, schedule + rest) is some(later) {
    is_stuck(model, later, thread) and not rest.has(thread)
  }

  decreases rest.size

  if rest.last() is some(mover) {
    earlier = rest[..rest.size - 1]
    never_steps_again(model, schedule, earlier, thread)
    if run(model, schedule + earlier) is some(before)
        and run(model, schedule + rest) is some(after) {
      stays_stuck(model, before, mover, after, thread)
    }
  }
}
