// The threads that are waiting for each kind of help. A search fills one of these for every state,
// so it chains them through one list, and doesn't allocate a list for each kind.
import ./model { Help }

// A link is one more than a position in `entries`, or 0 at the end of a chain. `newest` has a link
// for each slot, and grows as it's needed.
pub type Waiters { newest: List<Size> = [], entries: List<Entry> = [] }
  claim every link in @newest { link <= @entries.size }
  claim every at, entry in @entries { entry.older <= at }

data Entry { thread: Size, older: Size }

const kinds_of_help = 4

// It starts with room for each thread to wait once.
pub fn Waiters.new(threads: Size) -> Waiters {
  claim every help: Help {
    every thread: Size { not result.has(help, thread) }
  }

  var waiters = Waiters {}
  waiters.newest.reserve(kinds_of_help * threads)
  waiters.entries.reserve(threads)
  waiters
}

pub fn Waiters.add(edit self, help: Help, thread: Size) {
  claim every kind: Help {
    every other: Size {
      @has(kind, other) == ((old self).has(kind, other) or (kind == help and other == thread))
    }
  }

  slot = slot_of(help)
  @newest.grow_to(slot + 1, 0)
  @entries.push(Entry { thread, older: @newest[slot] })
  @newest[slot] = @entries.size
}

// Removes and returns a thread that's waiting for this help.
pub fn Waiters.pop(edit self, help: Help) -> Size? {
  claim if result is some(thread) {
    (old self).has(help, thread) and @count(help) < (old self).count(help)
  } else {
    @count(help) == 0
  }

  claim every kind: Help { @count(kind) <= (old self).count(kind) }
  claim every kind: Help {
    every other: Size {
      (kind == help and result == other) or @has(kind, other) == (old self).has(kind, other)
    }
  }

  edit link = try @newest.get(slot_of(help))
  if link == 0 { return none }
  entry = @entries[link - 1]
  link = entry.older
  entry.thread
}

// The kinds of help take turns along the slots. So no two share a slot, and there's no need to know
// how many threads, semaphores, condvars or counters the model has.
fn slot_of(help: Help) -> Size {
  claim result == slot_number(help)

  match help {
    :unlock_by(thread) => kinds_of_help * thread
    :permit(semaphore) => kinds_of_help * semaphore + 1
    :wakeup(condvar) => kinds_of_help * condvar + 2
    :change(counter) => kinds_of_help * counter + 3
  }
}

pub spec fn Waiters.has(self, help: Help, thread: Size) -> Bool {
  opaque

  @of(help).has(thread)
}

pub spec fn Waiters.count(self, help: Help) -> Int {
  opaque

  claim result >= 0
  claim result > 0 or every thread: Size { not @has(help, thread) }

  @of(help).size
}

// The threads that are waiting for this help, oldest first.
spec fn Waiters.of(self, help: Help) -> [Size] {
  chain(@entries, @newest.get(slot_number(help)) else 0)
}

spec fn slot_number(help: Help) -> Int {
  match help {
    :unlock_by(thread) => 4 * thread
    :permit(semaphore) => 4 * semaphore + 1
    :wakeup(condvar) => 4 * condvar + 2
    :change(counter) => 4 * counter + 3
  }
}

spec fn chain(entries: [Entry], link: Size) -> [Size] {
  decreases link

  if not 0 < link <= entries.size or entries[link - 1].older >= link { return [] }
  chain(entries, entries[link - 1].older) + [entries[link - 1].thread]
}

test "each waiter is given back once, and only for the help that it's waiting for" {
  kinds: List<Help> = [:unlock_by(1), :permit(1), :wakeup(1), :change(1), :change(0)]
  var waiters = Waiters(2)
  for thread in 0..10 { waiters.add(kinds[thread % 5], thread) }
  expect waiters.pop(:permit(each(0, 2))) is none
  for at, help in kinds {
    expect waiters.pop(help) == at + 5 and waiters.pop(help) == at and waiters.pop(help) is none
  }
}
