// Who holds a semaphore's permits. A model can't always say whose permit a signal returns, so this
// follows the convention in README.md.
part proofs/loans

import ./history { History }
import ./ledger { Ledger, ledger_after }
import ./machine { run, upcoming }
import ./model { Model }

// A permit has no owner, but it reads as held if the threads that signal are those that wait. One
// that a producer sends to a consumer doesn't.
pub fn lends_permits(model: Model, semaphore: Size) -> Bool {
  model.threads.all(thread => thread.has(:wait(semaphore)) or not thread.has(:signal(semaphore)))
}

// These are one semaphore's. `taken` has each thread that holds any of its permits, with the steps
// at which it took them, oldest first.
pub type Loans { taken: Map<Size, Deque<Size>> = Map() }
  claim every _, steps in @taken { steps.size > 0 }

pub fn Loans.new() -> Loans { Loans {} }

pub fn Loans.held_by(self, thread: Size) -> Size { @taken.get(thread)?.size else 0 }

pub spec fn Loans.total(self) -> Int { @taken.values().sum(steps => steps.size) }

pub fn Loans.wait(edit self, thread: Size, step: Size) {
  claim @total() == (old self).total() + 1

  @taken.get_or_insert(thread, Deque()).push_back(step)
}

// Gives back the thread's own oldest permit, or else the one that has been held longest, if any.
pub fn Loans.signal(edit self, thread: Size) {
  claim @total() == max((old self).total() - 1, 0)

  holder = if @taken.has(thread) { thread } else { @longest_holder() else return }
  edit steps = @taken.get(holder) else panic("a holder has taken a permit")
  steps.pop_front()
  if steps.is_empty() { @taken.swap_remove(holder) }
}

fn Loans.longest_holder(self) -> Size? {
  claim (result is none) == @taken.is_empty()

  var oldest: (Size, Size)? = none
  for thread, steps in @taken {
    if oldest is some((_, earliest)) and earliest < steps[0] { continue }
    oldest = (thread, steps[0])
  }

  (try oldest).0
}

// No permit is held twice or lost, at any point in any history.
pub proof fn keeps_every_permit(history: History) {
  claim permits_add_up(history, history.at, history.ledger)

  steps_keep_permits(history, history.at)
}

spec fn permits_add_up(history: History, steps: Size, ledger: Ledger) -> Bool {
  require steps <= history.schedule.size

  ledger.loans.size == history.model.semaphores.size and every semaphore, shown in ledger.loans {
    if lends_permits(history.model, semaphore) {
      shown is some(loans)
        and history.states[steps].permits.get(semaphore) is some(free)
        and loans.total() + free == permit_count(history, semaphore, steps)
    }
  }
}

// The semaphore's starting number, plus one for each signal given while all its permits were free.
spec fn permit_count(history: History, semaphore: Size, steps: Size) -> Int {
  require semaphore < history.model.semaphores.size and steps <= history.schedule.size

  if steps == 0 { return history.model.semaphores[semaphore].initial }
  before = permit_count(history, semaphore, steps - 1)
  state = history.states[steps - 1]
  taken = upcoming(history.model, state, history.schedule[steps - 1])
  is_signal = taken?.operation == :signal(semaphore)
  was_none_held = state.permits.get(semaphore) is some(free) and free == before
  if is_signal and was_none_held { before + 1 } else { before }
}
