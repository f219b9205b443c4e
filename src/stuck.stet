// Finds the threads that are stuck for good: each waits for a lock, and going from each waiting
// thread to the holder of its lock leads to a finished thread, or round a cycle.
import ./machine { State, next_instruction }
import ./model { Model }

// Returns none unless the thread is waiting for a lock.
pub fn lock_holder_awaited_by(model: Model, state: State, thread: Size) -> Size? {
  :lock(lock) = (try next_instruction(model, state, thread)).operation else return none
  Size(try state.holders[lock])
}

// Returns them in the order of the threads. A search asks this of every state, so no wait is
// followed twice: a walk that joins an earlier one ends as that one did.
pub fn stuck_threads(model: Model, state: State) -> List<Size> {
  var passed_by = List<Size?>.filled(model.threads.size, none), stuck = List<Size>()
  for first in 0..model.threads.size {
    var last = lock_holder_awaited_by(model, state, first) else continue
    while passed_by[last] is none and lock_holder_awaited_by(model, state, last) is some(holder) {
      passed_by[last] = first
      last = holder
    }

    is_stuck = match passed_by[last] {
      some(walker) => walker == first or stuck.has(walker)
      none => next_instruction(model, state, last) is none
    }

    if is_stuck { stuck.push(first) }
  }

  stuck
}
