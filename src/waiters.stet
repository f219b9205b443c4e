// The threads that are waiting for each kind of help. A search fills one of these for every state,
// so it chains them through one list, and doesn't allocate a list for each kind.
import ./model { Help }

// A link is one more than a position in `entries`, or 0 at the end of a chain. `newest` has a link
// for each slot, and grows as it's needed.
pub type Waiters { newest: List<Size> = [], entries: List<Entry> = [] }

data Entry { thread: Size, older: Size }

// It starts with room for each thread to wait once.
pub fn Waiters.new(threads: Size) -> Waiters {
  var waiters = Waiters {}
  waiters.newest.reserve(4 * threads)
  waiters.entries.reserve(threads)
  waiters
}

pub fn Waiters.add(edit self, help: Help, thread: Size) {
  slot = slot_of(help)
  @newest.grow_to(slot + 1, 0)
  @entries.push(Entry { thread, older: @newest[slot] })
  @newest[slot] = @entries.size
}

// Removes and returns a thread that's waiting for this help.
pub fn Waiters.pop(edit self, help: Help) -> Size? {
  edit link = try @newest.get(slot_of(help))
  if link == 0 { return none }
  entry = @entries[link - 1]
  link = entry.older
  entry.thread
}

fn slot_of(help: Help) -> Size {
  match help {
    :unlock_by(thread) => 4 * thread
    :permit(semaphore) => 4 * semaphore + 1
    :wakeup(condvar) => 4 * condvar + 2
    :change(counter) => 4 * counter + 3
  }
}

test "each waiter is given back once, and only for the help that it's waiting for" {
  kinds: List<Help> = [:unlock_by(1), :permit(1), :wakeup(1), :change(1), :change(0)]
  var waiters = Waiters(2)
  for thread in 0..10 { waiters.add(kinds[thread % 5], thread) }
  expect waiters.pop(:permit(each(0, 2))) is none
  for at, help in kinds {
    expect waiters.pop(help) == at + 5 and waiters.pop(help) == at and waiters.pop(help) is none
  }
}
