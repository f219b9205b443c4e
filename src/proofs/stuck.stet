// Why the walks find the threads that are stuck, and why those stay stuck.
part of stuck

spec fn ends_alike(model: Model, state: State, thread: Size, walker: Size) -> Bool {
  blocker(model, state, walker) is not none
    and is_dead_end(model, state, thread) == is_dead_end(model, state, walker)
}

// Each thread that this walk has passed waits for another of them, or for the one that it has got
// to.
spec fn is_one_walk(
  model: Model,
  state: State,
  passed_by: [Size?],
  walker: Size,
  last: Size,
) -> Bool {
  every thread, mark in passed_by {
    if mark == walker {
      blocker(model, state, thread) is some(holder)
        and (holder == last or (holder < passed_by.size and passed_by[holder] == walker))
    }
  }
}

proof fn follows_holder(model: Model, state: State, thread: Size) {
  claim is_dead_end(model, state, thread) == match blocker(model, state, thread) {
    some(holder) => is_dead_end(model, state, holder)
    none => has_finished(model, state, thread)
  }

  if blocker(model, state, thread) is some(holder) {
    prove every hops: Hops {
      if leads_out(model, state, holder, hops.count) { not is_dead_end(model, state, thread) }
    } by {
      more = Hops { count: max(hops.count, 0) + 1 }
      way_out(model, state, thread, more)
    }

    prove every hops: Hops {
      if leads_out(model, state, thread, hops.count) { not is_dead_end(model, state, holder) }
    } by {
      way_out(model, state, holder, Hops { count: hops.count - 1 })
    }
  } else {
    way_out(model, state, thread, Hops { count: 0 })
  }
}

// This names the number of hops for the prover to try.
proof fn way_out(model: Model, state: State, thread: Size, hops: Hops) {
  claim if leads_out(model, state, thread, hops.count) { not is_dead_end(model, state, thread) }
}

proof fn cycle_is_dead_end(
  model: Model,
  state: State,
  passed_by: [Size?],
  walker: Size,
  last: Size,
) {
  require is_one_walk(model, state, passed_by, walker, last)
  claim if last < passed_by.size and passed_by[last] == walker { is_dead_end(model, state, last) }

  if last < passed_by.size and passed_by[last] == walker {
    prove every hops: Hops { not leads_out(model, state, last, hops.count) } by {
      stays_in_cycle(model, state, passed_by, walker, last, last, hops.count)
    }
  }
}

proof fn stays_in_cycle(
  model: Model,
  state: State,
  passed_by: [Size?],
  walker: Size,
  last: Size,
  thread: Size,
  hops: Int,
) {
  require is_one_walk(model, state, passed_by, walker, last)
  require last < passed_by.size and passed_by[last] == walker
  require thread < passed_by.size and passed_by[thread] == walker
  claim not leads_out(model, state, thread, hops)
  decreases hops

  if hops > 0 and blocker(model, state, thread) is some(holder) {
    stays_in_cycle(model, state, passed_by, walker, last, holder, hops - 1)
  }
}

proof fn stays_stuck(model: Model, before: State, mover: Size, after: State, thread: Size) {
  require mover < model.threads.size and step(model, before, mover) == after
  require is_stuck(model, before, thread)
  claim mover != thread and is_stuck(model, after, thread)

  prove every hops: Hops { not leads_out(model, after, thread, hops.count) } by {
    opens_no_way_out(model, before, mover, after, thread, hops.count)
  }
}

// The thread can't move, and nor can the holder of its lock, who alone could free it.
proof fn keeps_its_wait(model: Model, before: State, mover: Size, after: State, thread: Size) {
  require mover < model.threads.size and step(model, before, mover) == after
  require is_dead_end(model, before, thread)
  claim mover != thread and blocker(model, after, thread) == blocker(model, before, thread)
  claim has_finished(model, after, thread) == has_finished(model, before, thread)

  follows_holder(model, before, thread)
}

proof fn opens_no_way_out(
  model: Model,
  before: State,
  mover: Size,
  after: State,
  thread: Size,
  hops: Int,
) {
  require mover < model.threads.size and step(model, before, mover) == after
  require is_dead_end(model, before, thread)
  claim not leads_out(model, after, thread, hops)
  decreases hops

  follows_holder(model, before, thread)

  // The step leaves each wait on the way as it was.
  keeps_its_wait(model, before, mover, after, thread)
  if hops > 0 and blocker(model, before, thread) is some(holder) {
    opens_no_way_out(model, before, mover, after, holder, hops - 1)
  }
}
