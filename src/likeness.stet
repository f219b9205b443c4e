// Whether two models differ only in their names, listings and line numbers, which no step reads.
part of model

pub fn Model.runs_like(self, other: Model) -> Bool {
  @scope() == other.scope()
    and @semaphores.map(each => each.initial) == other.semaphores.map(each => each.initial)
    and @counters.map(each => each.initial) == other.counters.map(each => each.initial)
    and all_pairs(@threads, other.threads, (ours, theirs) => ours.runs_like(theirs))
}

fn Thread.runs_like(self, other: Thread) -> Bool {
  all_pairs(@instructions, other.instructions, (ours, theirs) => ours.runs_like(theirs))
}

fn Instruction.runs_like(self, other: Instruction) -> Bool {
  @operation == other.operation and @next == other.next and @otherwise == other.otherwise
}

fn all_pairs<T>(ours: [T], theirs: [T], is_match: fn(T, T) -> Bool) -> Bool {
  if ours.size != theirs.size { return false }
  for at, item in ours {
    if not is_match(item, theirs[at]) { return false }
  }

  true
}
