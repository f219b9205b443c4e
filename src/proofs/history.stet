// Two rules that each span several of a history's operations. Their functions exist only for their
// claims, and the program never calls them.
part of history

// Whatever has happened before, a step and then a step back leave the state as it was.
fn back_undoes_step(take history: History, thread: Size) -> Bool {
  require thread < history.model.threads.size
  claim result

  (before, at) = (copy history.state(), history.at)
  if history.step(thread) { history.move_by(-1) }
  history.state() == before and history.at == at
}

// Whatever edits come between, going back to the same model restores every step.
fn undoing_edits_restores_steps(take history: History, edits: [Model]) -> Bool {
  claim result

  (original, steps) = (copy history.model, copy history.schedule)
  spec before = history
  for edited in edits {
    invariant history.schedule + history.set_aside == before.schedule + before.set_aside

    history.replay_in(edited)
  }

  history.replay_in(original)
  proof stops_no_sooner(before, history)
  proof stops_no_sooner(history, before)
  history.schedule == steps
}

// With the same model and the same steps to try, one history gets as far as another.
proof fn stops_no_sooner(one: History, other: History) {
  require one.model == other.model
  require one.schedule + one.set_aside == other.schedule + other.set_aside
  claim one.schedule.size >= other.schedule.size

  kept = one.schedule.size
  if kept < other.schedule.size {
    prove run(other.model, other.schedule[..kept + 1]) == other.states[kept + 1]
  }
}
