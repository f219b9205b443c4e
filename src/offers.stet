// What each thread could do for one that's waiting, going by all of its code. It's worked out once,
// since a search asks for it in every state.
part of model

pub type Help =
  | unlock_by(thread: Size)
  | permit(semaphore: Size)
  | wakeup(condvar: Size)
  | change(counter: Size)

// Returns each once.
fn offers_of(thread: Size, code: Thread) -> List<Help> {
  claim lists_offers(result, thread, code)

  var offers = Set.of([Help.unlock_by(thread)])
  for instruction in code.instructions {
    match instruction.operation {
      :signal(semaphore) => offers.add(:permit(semaphore))
      :notify(condvar) | :notify_all(condvar) => offers.add(:wakeup(condvar))
      :assign(counter, _) => offers.add(:change(counter))
      else => {}
    }
  }

  offers.into_list()
}

pub spec fn lists_offers(offers: [Help], thread: Size, code: Thread) -> Bool {
  opaque

  every help: Help {
    offers.has(help)
      == (help == :unlock_by(thread)
        or any instruction in code.instructions { gives(instruction.operation, help) })
  }
}

pub spec fn gives(operation: Operation, help: Help) -> Bool {
  match help {
    :unlock_by(_) => false
    :permit(semaphore) => operation == :signal(semaphore)
    :wakeup(condvar) => operation == :notify(condvar) or operation == :notify_all(condvar)
    :change(counter) => operation is :assign(named, _) and named == counter
  }
}
