// Why a search's verdict is true.
part of search

// The first state is the start, and each of the others is one step on from an earlier one.
spec fn is_tree(model: Model, visits: Map<State, Visit>) -> Bool {
  visits.size > 0
    and visits.key_at(0) == start(model)
    and visits.value_at(0).depth == 0
    and every at in 1..visits.size {
      visit = visits.value_at(at)
      visit.parent < at
        and visit.thread < model.threads.size
        and visit.depth == visits.value_at(visit.parent).depth + 1
        and step(model, visits.key_at(visit.parent), visit.thread) == visits.key_at(at)
    }
}

// The states are in order of depth, and those that are waiting span two depths at most.
spec fn is_breadth_first(visits: Map<State, Visit>, explored: Size) -> Bool {
  every early in 0..visits.size {
    every late in early..visits.size {
      visits.value_at(early).depth <= visits.value_at(late).depth
        and (early < explored or visits.value_at(late).depth <= visits.value_at(early).depth + 1)
    }
  }
}

// Steps are tried state by state and thread by thread. So a step that's ahead of the one that found
// a state leads to a state that was found sooner.
spec fn is_in_thread_order(model: Model, visits: Map<State, Visit>) -> Bool {
  opaque

  every at in 1..visits.size { is_after_earlier_steps(model, visits, at) }
}

spec fn is_after_earlier_steps(model: Model, visits: Map<State, Visit>, at: Int) -> Bool {
  opaque

  0 <= at < visits.size and every from in 0..=visits.value_at(at).parent {
    every thread in 0..model.threads.size {
      if from < visits.value_at(at).parent or thread < visits.value_at(at).thread {
        leads_before(model, visits, from, thread, at)
      }
    }
  }
}

spec fn leads_before(
  model: Model,
  visits: Map<State, Visit>,
  from: Int,
  thread: Size,
  at: Int,
) -> Bool {
  0 <= from < visits.size
    and if step(model, visits.key_at(from), thread) is some(next) {
      visits.position(next) is some(found) and found < at
    } else {
      true
    }
}

spec fn is_explored(model: Model, visits: Map<State, Visit>, at: Int) -> Bool {
  0 <= at < visits.size
    and every thread in 0..model.threads.size { has_successor(model, visits, at, thread) }
}

// If the thread can step from that state, then where it leads has been found, at most one deeper.
spec fn has_successor(model: Model, visits: Map<State, Visit>, at: Int, thread: Size) -> Bool {
  0 <= at < visits.size
    and if step(model, visits.key_at(at), thread) is some(next) {
      is_found_within(visits, next, visits.value_at(at).depth + 1)
    } else {
      true
    }
}

spec fn is_found_within(visits: Map<State, Visit>, state: State, steps: Int) -> Bool {
  visits.get(state) is some(visit) and visit.depth <= steps
}

// `first` is the first state that has the flaw, or else none of those that have been explored has
// it.
spec fn is_first_with(
  model: Model,
  visits: Map<State, Visit>,
  explored: Size,
  first: Size?,
  flaw: Flaw,
) -> Bool {
  sound = first else explored
  sound <= explored <= visits.size
    and (first is none or (sound < visits.size and has_flaw(model, visits.key_at(sound), flaw)))
    and every at in 0..sound { not has_flaw(model, visits.key_at(at), flaw) }
}

spec fn path(visits: Map<State, Visit>, at: Size) -> [Size] {
  decreases at

  if not 0 < at < visits.size or visits.value_at(at).parent >= at { return [] }
  path(visits, visits.value_at(at).parent) + [visits.value_at(at).thread]
}

proof fn path_leads_there(model: Model, visits: Map<State, Visit>, at: Size) {
  require is_tree(model, visits) and at < visits.size
  claim run(model, path(visits, at)) == visits.key_at(at)
  claim path(visits, at).size == visits.value_at(at).depth
  decreases at

  if at > 0 { path_leads_there(model, visits, visits.value_at(at).parent) }
}

// A schedule that's shorter than the way to the head of the queue, or any schedule once the queue
// is empty, ends in a state that has been explored.
spec fn is_covered(search: Search, schedule: [Size]) -> Bool {
  state = run(search.model, schedule) else return true
  (search.explored < search.visits.size
      and search.visits.value_at(search.explored).depth <= schedule.size)
    or (search.visits.position(state) is some(at)
      and at < search.explored
      and search.visits.value_at(at).depth <= schedule.size)
}

proof fn covers(search: Search, schedule: [Size]) {
  claim is_covered(search, schedule)
  decreases schedule.size

  if schedule.size > 0 { covers(search, schedule[..schedule.size - 1]) }
}

// A new state keeps the order, since all of the steps ahead of its own have been tried.
proof fn stays_in_thread_order(
  model: Model,
  before: Map<State, Visit>,
  after: Map<State, Visit>,
  parent: Size,
  thread: Size,
) {
  require is_in_thread_order(model, before) and parent < before.size
  require every at in 0..parent { is_explored(model, before, at) }
  require every tried in 0..thread { has_successor(model, before, parent, tried) }
  require after.size == before.size + 1
  require every at in 0..before.size {
    identical(after.key_at(at), before.key_at(at)) and after.value_at(at) == before.value_at(at)
  }

  require after.value_at(before.size).parent == parent
    and after.value_at(before.size).thread == thread
  claim is_in_thread_order(model, after)

  prove every state: State {
    if before.position(state) is some(at) { after.position(state) == at }
  }
}

// A schedule that comes before the way to a state ends in one that was found sooner.
spec fn is_found_first(search: Search, schedule: [Size], at: Size) -> Bool {
  state = run(search.model, schedule) else return true
  not comes_before(schedule, path(search.visits, at))
    or (search.visits.position(state) is some(found) and found < at)
}

proof fn finds_first(search: Search, schedule: [Size], at: Size) {
  require at < search.visits.size
  claim is_found_first(search, schedule, at)
  decreases at

  if at > 0 and schedule.size > 0 {
    visit = search.visits.value_at(at)
    earlier = schedule[..schedule.size - 1]
    thread = schedule[schedule.size - 1]
    finds_first(search, earlier, visit.parent)
    path_leads_there(search.model, search.visits, visit.parent)
    prove schedule == earlier + [thread]
    last_step_breaks_tie(earlier, thread, path(search.visits, visit.parent), visit.thread)
  }
}

proof fn last_step_breaks_tie(early: [Size], early_last: Size, late: [Size], late_last: Size) {
  claim if comes_before(early + [early_last], late + [late_last]) {
    comes_before(early, late) or (early == late and early_last < late_last)
  }
}

// Any schedule that's shorter, or comes before, ends in a state that was found sooner.
proof fn meets_first_way(search: Search, first: Size?, flaw: Flaw) {
  require is_first_with(search.model, search.visits, search.explored, first, flaw)
  claim if first is some(at) { is_first_way_to(search.model, path(search.visits, at), flaw) }

  if first is some(at) {
    way = path(search.visits, at)
    path_leads_there(search.model, search.visits, at)
    prove every other: List<Size> {
      if other.size < way.size { not ends_at(search.model, other, flaw) }
    } by {
      covers(search, other)
    }

    prove every other: List<Size> {
      if comes_before(other, way) { not ends_at(search.model, other, flaw) }
    } by {
      finds_first(search, other, at)
    }
  }
}
