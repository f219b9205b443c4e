// What each thread could do for one that's waiting, going by all of its code. It's worked out once,
// since a search asks for it in every state.
part of model

pub type Help =
  | unlock_by(thread: Size)
  | permit(semaphore: Size)
  | wakeup(condvar: Size)
  | change(counter: Size)

// Returns each once.
fn offers_of(thread: Size, code: Thread) -> List<Help> {
  claim lists_offers(result, thread, code)

  var offers = Set.of([Help.unlock_by(thread)])
  offers.extend(code.instructions.filter_map(instruction => help_from(instruction.operation)))
  offers.into_list()
}

pub fn help_from(operation: Operation) -> Help? {
  match operation {
    :signal(semaphore) => :permit(semaphore)
    :notify(condvar) | :notify_all(condvar) => :wakeup(condvar)
    :assign(counter, _) => :change(counter)
    else => none
  }
}

pub spec fn lists_offers(offers: [Help], thread: Size, code: Thread) -> Bool {
  opaque

  every help: Help {
    offers.has(help)
      == (help == :unlock_by(thread)
        or any instruction in code.instructions { help_from(instruction.operation) == help })
  }
}
