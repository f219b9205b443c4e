// Searches every ordering of a model's threads, breadth first, for the shortest route to deadlock.
// It works a slice at a time, so that the screen can show its progress and take keys.
import ./machine { State, is_deadlock, is_deadlocked, start, status, step }
import ./model { Model }

// A schedule is the threads that take each step from the start, in order.
pub type Verdict =
  | deadlock(schedule: List<Size>)
  | deadlock_free
  | fault(schedule: List<Size>)  // There's no deadlock, but after this, some step is an error.
  | limit_reached
  | canceled

// How a state was first reached: by a step of `thread`, from the state at position `parent`.
data Visit { parent: Size, thread: Size, depth: Size }

// `visits` is in the order that the states were found, so it's also the queue: the first `explored`
// have had all of their steps tried, and the rest are waiting.
pub type Search {
  pub readonly model: Model,
  pub readonly max_states: Size,
  visits: Map<State, Visit>,
  explored: Size = 0,
  first_faulty: Size? = none,
}

pub fn Search.new(take model: Model, max_states: Size) -> Search {
  var visits = Map<State, Visit>()
  visits.put(start(model), Visit { parent: 0, thread: 0, depth: 0 })
  Search { model, max_states, visits }
}

pub fn Search.state_count(self) -> Size { @visits.size }

// Returns a number of steps such that no shorter schedule reaches a deadlock.
pub fn Search.depth(self) -> Size { @visits.value_at(min(@explored, @visits.size - 1)).depth }

// Explores up to `count` more states. Returns none if there's more to do.
pub fn Search.advance(edit self, count: Size) -> Verdict? {
  for _ in 0..count {
    if @explored == @visits.size {
      faulty = @first_faulty else return :deadlock_free
      return :fault(@schedule_to(faulty))
    }

    if is_deadlocked(@model, @visits.key_at(@explored)) {
      return :deadlock(@schedule_to(@explored))
    }

    if @visits.size > @max_states { return :limit_reached }
    @explore_next()
  }

  none
}

fn Search.explore_next(edit self) {
  parent = @explored
  state = copy @visits.key_at(parent)
  depth = @visits.value_at(parent).depth + 1
  for thread in 0..@model.threads.size {
    if step(@model, state, thread) is some(next) {
      if not @visits.has(next) { @visits.put(next, Visit { parent, thread, depth }) }
    } else if @first_faulty is none and status(@model, state, thread) is :faulty(_) {
      @first_faulty = parent
    }
  }

  @explored += 1
}

fn Search.schedule_to(self, target: Size) -> List<Size> {
  var schedule = List<Size>(), at = target
  while at > 0 {
    visit = @visits.value_at(at)
    schedule.push(visit.thread)
    at = visit.parent
  }

  schedule.reverse()
  schedule
}
