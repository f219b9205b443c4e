// Finds the threads that are stuck for good: each waits for a lock, and going from each waiting
// thread to the holder of its lock leads to a finished thread, or round a cycle.
part proofs/stuck

import ./machine { State, has_finished, next_instruction, run, step, upcoming }
import ./model { Model }

// Returns none unless the thread is waiting for a lock.
pub fn lock_holder_awaited_by(model: Model, state: State, thread: Size) -> Size? {
  claim result == blocker(model, state, thread)

  (:lock(lock) | :relock(lock)) =
    (try next_instruction(model, state, thread)).operation else return none
  Size(try state.holders[lock])
}

// Returns them in the order of the threads. A search asks this of every state, so no wait is
// followed twice: a walk that joins an earlier one ends as that one did.
pub fn stuck_threads(model: Model, state: State) -> List<Size> {
  claim every thread: Size { result.has(thread) == is_stuck(model, state, thread) }
  claim result.is_empty() == not has_stuck_thread(model, state)
  claim every at in 1..result.size { result[at - 1] < result[at] }
  claim terminates

  var passed_by = List<Size?>.filled(model.threads.size, none), stuck = List<Size>()
  for first in 0..model.threads.size {
    invariant every thread in stuck { thread < first and is_stuck(model, state, thread) }
    invariant every thread in 0..first {
      if is_stuck(model, state, thread) { stuck.has(thread) }
    }

    invariant every thread, mark in passed_by {
      if mark is some(walker) { walker < first and ends_alike(model, state, thread, walker) }
    }

    var last = lock_holder_awaited_by(model, state, first) else continue
    while passed_by[last] is none and lock_holder_awaited_by(model, state, last) is some(holder) {
      invariant every thread, mark in passed_by {
        if mark is some(walker) { walker <= first and ends_alike(model, state, thread, walker) }
      }

      invariant is_dead_end(model, state, last) == is_dead_end(model, state, first)
      invariant is_one_walk(model, state, passed_by, first, last)
      decreases passed_by.count(mark => mark is none)

      passed_by[last] = first
      last = holder
    }

    proof follows_holder(model, state, last)
    proof cycle_is_dead_end(model, state, passed_by, first, last)
    is_for_good = match passed_by[last] {
      some(walker) => walker == first or has_in_order(stuck, walker)
      none => next_instruction(model, state, last) is none
    }

    if is_for_good { stuck.push(first) }
  }

  stuck
}

fn has_in_order(threads: [Size], wanted: Size) -> Bool {
  proved require threads.is_sorted()
  claim result == threads.has(wanted)

  threads.get(threads.partition_point(thread => thread < wanted)) == wanted
}

// The rest says what it is to be stuck without asking the code above, which it's a check on.
pub spec fn has_stuck_thread(model: Model, state: State) -> Bool {
  opaque

  any thread in 0..model.threads.size { is_stuck(model, state, thread) }
}

pub spec fn is_stuck(model: Model, state: State, thread: Size) -> Bool {
  blocker(model, state, thread) is not none and is_dead_end(model, state, thread)
}

spec fn blocker(model: Model, state: State, thread: Size) -> Size? {
  (:lock(lock) | :relock(lock)) = (try upcoming(model, state, thread)).operation else return none
  Size(try try state.holders.get(lock))
}

spec data Hops { count: Int }

// However far the waits are followed, they only lead to a finished thread, or go round and round.
spec fn is_dead_end(model: Model, state: State, thread: Size) -> Bool {
  opaque

  every hops: Hops { not leads_out(model, state, thread, hops.count) }
}

// Within that many hops, the waits lead to an unfinished thread that isn't waiting for a lock.
spec fn leads_out(model: Model, state: State, thread: Size, hops: Int) -> Bool {
  decreases hops

  holder = blocker(model, state, thread) else return not has_finished(model, state, thread)
  hops > 0 and leads_out(model, state, holder, hops - 1)
}

// A thread that's stuck for good takes no step in any schedule that goes on from there.
pub proof fn never_steps_again(model: Model, schedule: [Size], rest: [Size], thread: Size) {
  require run(model, schedule) is some(state) and is_stuck(model, state, thread)
  claim if run(model, schedule + rest) is some(later) {
    is_stuck(model, later, thread) and not rest.has(thread)
  }

  decreases rest.size

  if rest.last() is some(mover) {
    earlier = rest[..rest.size - 1]
    never_steps_again(model, schedule, earlier, thread)
    if run(model, schedule + earlier) is some(before)
        and run(model, schedule + rest) is some(after) {
      stays_stuck(model, before, mover, after, thread)
    }
  }
}
