// Why the threads that are stuck stay stuck.
part of stuck

proof fn stays_stuck(model: Model, before: State, mover: Size, after: State, thread: Size) {
  require mover < model.threads.size and step(model, before, mover) == after
  require is_stuck(model, before, thread)
  claim mover != thread and is_stuck(model, after, thread)
}
