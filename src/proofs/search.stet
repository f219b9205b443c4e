// Why a search's verdict is true.
part of search

// The first state is the start, and each of the others is one step on from an earlier one.
spec fn is_tree(model: Model, visits: Map<State, Visit>) -> Bool {
  visits.size > 0
    and visits.key_at(0) == start(model)
    and visits.value_at(0).depth == 0
    and every at in 1..visits.size {
      visit = visits.value_at(at)
      visit.parent < at
        and visit.thread < model.threads.size
        and visit.depth == visits.value_at(visit.parent).depth + 1
        and step(model, visits.key_at(visit.parent), visit.thread) == visits.key_at(at)
    }
}

// The states are in order of depth, and those that are waiting span two depths at most.
spec fn is_breadth_first(visits: Map<State, Visit>, explored: Size) -> Bool {
  every early in 0..visits.size {
    every late in early..visits.size {
      visits.value_at(early).depth <= visits.value_at(late).depth
        and (early < explored or visits.value_at(late).depth <= visits.value_at(early).depth + 1)
    }
  }
}

spec fn is_explored(model: Model, visits: Map<State, Visit>, at: Int) -> Bool {
  0 <= at < visits.size
    and every thread in 0..model.threads.size { has_successor(model, visits, at, thread) }
}

// If the thread can step from that state, then where it leads has been found, at most one deeper.
spec fn has_successor(model: Model, visits: Map<State, Visit>, at: Int, thread: Size) -> Bool {
  0 <= at < visits.size
    and if step(model, visits.key_at(at), thread) is some(next) {
      is_found_within(visits, next, visits.value_at(at).depth + 1)
    } else {
      true
    }
}

spec fn is_found_within(visits: Map<State, Visit>, state: State, steps: Int) -> Bool {
  visits.get(state) is some(visit) and visit.depth <= steps
}

// `faulty` is a state that has an error, or else none of those that have been explored has one.
spec fn knows_of_errors(
  model: Model,
  visits: Map<State, Visit>,
  explored: Size,
  faulty: Size?,
) -> Bool {
  if faulty is some(at) {
    return at < visits.size and has_error(model, visits.key_at(at))
  }

  explored <= visits.size and every at in 0..explored { not has_error(model, visits.key_at(at)) }
}

spec fn path(visits: Map<State, Visit>, at: Size) -> [Size] {
  decreases at

  if not 0 < at < visits.size or visits.value_at(at).parent >= at { return [] }
  path(visits, visits.value_at(at).parent) + [visits.value_at(at).thread]
}

proof fn path_leads_there(model: Model, visits: Map<State, Visit>, at: Size) {
  require is_tree(model, visits) and at < visits.size
  claim run(model, path(visits, at)) == visits.key_at(at)
  claim path(visits, at).size == visits.value_at(at).depth
  decreases at

  if at > 0 { path_leads_there(model, visits, visits.value_at(at).parent) }
}

// A schedule that's shorter than the way to the head of the queue, or any schedule once the queue
// is empty, ends in a state that has been explored.
spec fn is_covered(search: Search, schedule: [Size]) -> Bool {
  state = run(search.model, schedule) else return true
  (search.explored < search.visits.size
      and search.visits.value_at(search.explored).depth <= schedule.size)
    or (search.visits.position(state) is some(at)
      and at < search.explored
      and search.visits.value_at(at).depth <= schedule.size)
}

proof fn covers(search: Search, schedule: [Size]) {
  claim is_covered(search, schedule)
  decreases schedule.size

  if schedule.size > 0 { covers(search, schedule[..schedule.size - 1]) }
}
