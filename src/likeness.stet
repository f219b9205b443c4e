// Whether two models differ only in their names, listings and line numbers, which no step reads.
part of model

pub fn Model.runs_like(self, other: Model) -> Bool {
  claim result == are_alike(self, other)

  @scope() == other.scope()
    and @semaphores.map(each => each.initial) == other.semaphores.map(each => each.initial)
    and @counters.map(each => each.initial) == other.counters.map(each => each.initial)
    and all_pairs(@threads, other.threads, (ours, theirs) => ours.runs_like(theirs))
}

fn Thread.runs_like(self, other: Thread) -> Bool {
  claim result == has_same_code(self, other)

  all_pairs(@instructions, other.instructions, (ours, theirs) => ours.runs_like(theirs))
}

fn Instruction.runs_like(self, other: Instruction) -> Bool {
  @operation == other.operation and @next == other.next and @otherwise == other.otherwise
}

fn all_pairs<T>(ours: [T], theirs: [T], is_match: fn(T, T) -> Bool) -> Bool {
  if ours.size != theirs.size { return false }
  for at, item in ours {
    if not is_match(item, theirs[at]) { return false }
  }

  true
}

pub spec fn are_alike(one: Model, other: Model) -> Bool {
  one.locks.size == other.locks.size
    and one.condvars.size == other.condvars.size
    and one.semaphores.size == other.semaphores.size
    and one.counters.size == other.counters.size
    and one.threads.size == other.threads.size
    and (every at, each in one.semaphores { each.initial == other.semaphores[at].initial })
    and (every at, each in one.counters { each.initial == other.counters[at].initial })
    and every at, thread in one.threads { has_same_code(thread, other.threads[at]) }
}

spec fn has_same_code(one: Thread, other: Thread) -> Bool {
  one.instructions.size == other.instructions.size and every at, each in one.instructions {
    each.operation == other.instructions[at].operation
      and each.next == other.instructions[at].next
      and each.otherwise == other.instructions[at].otherwise
  }
}
