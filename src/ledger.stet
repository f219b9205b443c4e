// What the screen says of a moment that its state can't tell, since it depends on the way there.
import ./loans { Loans, lends_permits }
import ./machine { State, next_instruction, run, upcoming }
import ./model { Model }

// `loans` has an item for each semaphore, which is none if its permits aren't shown as held.
// `latest_notifies` has the step at which each condvar was last notified.
pub type Ledger { pub readonly loans: List<Loans?>, pub readonly latest_notifies: List<Size?> }

pub fn Ledger.new(model: Model) -> Ledger {
  loans: List<Loans?> = List.filled_by(model.semaphores.size, semaphore => {
    if lends_permits(model, semaphore) { Loans() } else { none }
  })

  Ledger { loans, latest_notifies: List<Size?>.filled(model.condvars.size, none) }
}

pub fn Ledger.permits_held(self, semaphore: Size, thread: Size) -> Size {
  @loans[semaphore]?.held_by(thread) else 0
}

// Enters a step that the thread took from the state `before`. The first step is 0.
// It's inline because one move through the history can enter thousands.
pub inline fn Ledger.with_step(
  take self,
  model: Model,
  step: Size,
  thread: Size,
  before: State,
) -> Ledger {
  // A wait lends one permit, a signal gives one back if any is held, and nothing else moves any.
  claim result.loans.size == old @loans.size and every semaphore, earlier in old @loans {
    if earlier is some(loans) {
      result.loans[semaphore] is some(later)
        and later.total() == match upcoming(model, before, thread)?.operation {
          some(:wait(named)) if named == semaphore => loans.total() + 1
          some(:signal(named)) if named == semaphore => max(loans.total() - 1, 0)
          else => loans.total()
        }
    }
  }

  instruction = next_instruction(model, before, thread) else panic("that step was taken")
  match instruction.operation {
    :wait(semaphore) => if edit @loans[semaphore] is some(loans) { loans.wait(thread, step) }
    :signal(semaphore) => if edit @loans[semaphore] is some(loans) { loans.signal(thread) }
    :notify(condvar) | :notify_all(condvar) => @latest_notifies[condvar] = step
    else => {}
  }

  self
}

// Enters every step from the start.
pub spec fn ledger_after(model: Model, schedule: [Size]) -> Ledger? {
  thread = schedule.last() else return Ledger(model)
  earlier = schedule[..schedule.size - 1]
  step = try Size.of(earlier.size)
  before = try run(model, earlier)
  entered(try ledger_after(model, earlier), model, step, thread, before)
}

// To a proof, this is none if the call would panic. So where it isn't, `with_step`'s claim holds.
fn entered(ledger: Ledger, model: Model, step: Size, thread: Size, before: State) -> Ledger? {
  ledger.with_step(model, step, thread, before)
}
