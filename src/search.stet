// Searches every ordering of a model's threads, breadth first, for the shortest route to deadlock.
// It works a slice at a time, so that the screen can show its progress and take keys.
part proofs/alike_verdicts, proofs/search

import ./machine {
  State, has_error, would_err, is_deadlock, is_deadlocked, run, runs_alike, stands_alike, start,
  status, step,
}
import ./model { Model, are_alike }
import ./stuck { has_stuck_thread, is_stuck_alike, stuck_threads }

// A schedule is the threads that take each step from the start, in order.
pub type Verdict =
  | deadlock(schedule: List<Size>)
  | deadlock_free
  | flawed(Finding)  // There's no deadlock, but there's an error, or else a thread stuck for good.
  | limit_reached
  | canceled

// Something short of a deadlock that a search can meet: a thread whose next step is an error, or
// one that's stuck for good.
pub type Flaw = error | stuck

// A flaw, and the schedule that leads to it.
pub data Finding { flaw: Flaw, schedule: List<Size> }

// Returns the schedule that the verdict rests on, if it has one.
pub fn Verdict.schedule(self) -> read List<Size>? {
  match self {
    :deadlock(schedule) => schedule
    :flawed(finding) => finding.schedule
    :deadlock_free | :limit_reached | :canceled => none
  }
}

// What each verdict promises about the model.
pub spec fn is_true_of(model: Model, verdict: Verdict) -> Bool {
  match verdict {
    :deadlock(schedule) => ends_in_deadlock(model, schedule)
      and has_no_deadlock_under(model, schedule.size)
      and has_no_deadlock_before(model, schedule)
    :deadlock_free =>
      has_no_deadlock(model) and never_has(model, :error) and never_has(model, :stuck)
    :flawed(finding) => has_no_deadlock(model)
      and (finding.flaw is :error or never_has(model, :error))
      and is_first_way_to(model, finding.schedule, finding.flaw)
    :limit_reached | :canceled => true
  }
}

// What a verdict's side finding promises, if the search got `depth` steps deep.
pub spec fn is_true_side_finding(
  model: Model,
  verdict: Verdict,
  depth: Size,
  side_finding: Finding?,
) -> Bool {
  if side_finding is some(finding) and not is_first_way_to(model, finding.schedule, finding.flaw) {
    return false
  }

  is_error = side_finding?.flaw == :error
  match verdict {
    :deadlock(schedule) =>
      is_error or (side_finding is none and has_none_under(model, :error, schedule.size))
    :limit_reached | :canceled => (is_error or has_none_under(model, :error, depth))
      and (side_finding is not none or has_none_under(model, :stuck, depth))
    :deadlock_free | :flawed(_) => side_finding is none
  }
}

pub spec fn has_no_deadlock(model: Model) -> Bool {
  every schedule: List<Size> { not ends_in_deadlock(model, schedule) }
}

pub spec fn has_no_deadlock_under(model: Model, steps: Int) -> Bool {
  every schedule: List<Size> {
    if schedule.size < steps { not ends_in_deadlock(model, schedule) }
  }
}

// No schedule of the same length that comes earlier in the order of the threads has one.
spec fn has_no_deadlock_before(model: Model, schedule: [Size]) -> Bool {
  every other: List<Size> {
    if comes_before(other, schedule) { not ends_in_deadlock(model, other) }
  }
}

// They're the same length, and where they first differ, `early` steps the earlier thread.
spec fn comes_before(early: [Size], late: [Size]) -> Bool {
  opaque

  early.size == late.size
    and any at in 0..late.size { early[..at] == late[..at] and early[at] < late[at] }
}

pub spec fn ends_in_deadlock(model: Model, schedule: [Size]) -> Bool {
  run(model, schedule) is some(state) and is_deadlock(model, state)
}

spec fn never_has(model: Model, flaw: Flaw) -> Bool {
  every schedule: List<Size> { not ends_at(model, schedule, flaw) }
}

spec fn has_none_under(model: Model, flaw: Flaw, steps: Int) -> Bool {
  every schedule: List<Size> {
    if schedule.size < steps { not ends_at(model, schedule, flaw) }
  }
}

// It's a shortest schedule to such a flaw, and of several, the first in the order of the threads.
spec fn is_first_way_to(model: Model, schedule: [Size], flaw: Flaw) -> Bool {
  opaque

  ends_at(model, schedule, flaw) and every other: List<Size> {
    if other.size < schedule.size or comes_before(other, schedule) {
      not ends_at(model, other, flaw)
    }
  }
}

spec fn ends_at(model: Model, schedule: [Size], flaw: Flaw) -> Bool {
  run(model, schedule) is some(state) and has_flaw(model, state, flaw)
}

spec fn has_flaw(model: Model, state: State, flaw: Flaw) -> Bool {
  match flaw {
    :error => has_error(model, state)
    :stuck => has_stuck_thread(model, state)
  }
}

// How a state was first reached: by a step of `thread`, from the state at position `parent`.
// Those are narrow because a search keeps millions of states.
data Visit { parent: u32, thread: u32, depth: Size }

// `visits` is in the order that the states were found, so it's also the queue: the first `explored`
// have had all of their steps tried, and the rest are waiting.
pub type Search {
  pub readonly model: Model,
  pub readonly max_states: Size,
  visits: Map<State, Visit>,
  explored: Size = 0,
  first_error: Size? = none,
  first_stuck: Size? = none,
}
  claim @explored <= @visits.size <= max(@max_states, 1)
  claim is_tree(@model, @visits)
  claim is_breadth_first(@visits, @explored)
  claim is_in_thread_order(@model, @visits)
  claim every at in 0..@explored { not is_deadlock(@model, @visits.key_at(at)) }
  claim every at in 0..@explored { is_explored(@model, @visits, at) }
  claim is_first_with(@model, @visits, @explored, @first_error, :error)
  claim is_first_with(@model, @visits, @explored, @first_stuck, :stuck)

pub fn Search.new(take model: Model, max_states: Size) -> Search {
  claim result.model == old model and result.max_states == max_states

  var visits = Map<State, Visit>()
  visits.put(start(model), Visit { parent: 0, thread: 0, depth: 0 })
  Search { model, max_states, visits }
}

// This keeps a search under a gigabyte or so, by allowing fewer states when they're large.
pub fn default_max_states(model: Model) -> Size { min(2_000_000, 80_000_000 / state_cost(model)) }

// Returns how many states can be explored in about a hundredth of a second.
pub fn Search.slice_size(self) -> Size {
  claim result > 0

  max(2_000_000 / (state_cost(@model) * @model.threads.size), 1)
}

// It's roughly in proportion to a state's memory, and to the time that a step takes.
fn state_cost(model: Model) -> Int {
  per_thread = if model.condvars.is_empty() { 1 } else { 2 }  // Its position, and any wakeups.
  20
    + per_thread * model.threads.size
    + model.locks.size
    + model.semaphores.size
    + model.condvars.size
    + model.counters.size
}

pub fn Search.state_count(self) -> Size { @visits.size }

// The most states that it can still explore.
pub spec fn Search.work_left(self) -> Int {
  claim result >= 0

  max(@max_states, 1) - @explored
}

// Returns how many steps deep the search has got.
pub fn Search.depth(self) -> Size {
  claim has_no_deadlock_under(@model, result)

  prove every schedule: List<Size> { is_covered(self, schedule) } by { covers(self, schedule) }
  @visits.value_at(min(@explored, @visits.size - 1)).depth
}

// Explores up to `count` more states. Returns none if there's more to do.
pub fn Search.advance(edit self, count: Size) -> Verdict? {
  claim @model == old @model
  claim if result is some(verdict) { is_true_of(@model, verdict) }
  claim if result is some(:deadlock(schedule)) { schedule.size == @depth() }

  // It says that there's no deadlock only when it has found every state that can be reached.
  claim if result is some(:deadlock_free | :flawed(_)) {
    every schedule: List<Size> {
      if run(@model, schedule) is some(state) { @visits.has(state) }
    }
  }

  // It gives up only when it has as many states as it's allowed.
  claim if result is some(:limit_reached) { @state_count() >= old @max_states }

  // Every slice ends, and so does the search, since each slice leaves less to do.
  claim terminates
  claim if result is none { @work_left() == (old self).work_left() - count }

  for done in 0..count {
    invariant @work_left() == (old self).work_left() - done

    prove every schedule: List<Size> { is_covered(self, schedule) } by { covers(self, schedule) }
    if @explored == @visits.size {
      proof meets_first_way(self, @first_error, :error)
      proof meets_first_way(self, @first_stuck, :stuck)
      finding = @first_finding() else return :deadlock_free
      return :flawed(finding)
    }

    if is_deadlocked(@model, @visits.key_at(@explored)) {
      prove every schedule: List<Size> { is_found_first(self, schedule, @explored) } by {
        finds_first(self, schedule, @explored)
      }

      return :deadlock(@schedule_to(@explored))
    }

    if not @explore_next() { return :limit_reached }
  }

  none
}

// A side finding is one that the search has met, and that this verdict would leave unsaid.
pub fn Search.side_finding(self, verdict: Verdict) -> Finding? {
  proved require if verdict is :deadlock(schedule) { schedule.size == @depth() }
  claim is_true_side_finding(@model, verdict, @depth(), result)

  prove every schedule: List<Size> { is_covered(self, schedule) } by { covers(self, schedule) }
  proof meets_first_way(self, @first_error, :error)
  proof meets_first_way(self, @first_stuck, :stuck)
  if verdict is :deadlock_free | :flawed(_) { return none }
  if verdict is :deadlock(_) and @first_error is none { return none }
  @first_finding()
}

// Returns the first error that it has met, or else the first thread stuck for good.
fn Search.first_finding(self) -> Finding? {
  if @first_error is some(at) { return Finding { flaw: :error, schedule: @schedule_to(at) } }
  Finding { flaw: :stuck, schedule: @schedule_to(try @first_stuck) }
}

// Returns false, and leaves the state in the queue, if there's no room for one that it leads to.
fn Search.explore_next(edit self) -> Bool {
  proved require @explored < @visits.size and not is_deadlock(@model, @visits.key_at(@explored))
  claim @model == old @model and @max_states == old @max_states
  claim if result { @explored == old @explored + 1 } else { @visits.size >= @max_states }

  parent = @explored
  state = copy @visits.key_at(parent)
  depth = @visits.value_at(parent).depth + 1
  if @first_stuck is none and not stuck_threads(@model, state).is_empty() { @first_stuck = parent }
  for thread in 0..@model.threads.size {
    invariant @visits.size >= old @visits.size
    invariant every at in 0..old @visits.size {
      identical(@visits.key_at(at), (old @visits).key_at(at))
        and @visits.value_at(at) == (old @visits).value_at(at)
    }

    invariant every at in old @visits.size..@visits.size { @visits.value_at(at).depth == depth }
    invariant is_tree(@model, @visits)
    invariant is_in_thread_order(@model, @visits)
    invariant every at in 0..parent { is_explored(@model, @visits, at) }
    invariant every tried in 0..thread { has_successor(@model, @visits, parent, tried) }
    invariant is_first_with(@model, @visits, parent, @first_error, :error)
    invariant is_first_with(@model, @visits, parent, @first_stuck, :stuck)
    invariant if @first_error is none {
      every tried in 0..thread { not would_err(@model, state, tried) }
    }

    match status(@model, state, thread) {
      :ready => {
        next = step(@model, state, thread) else panic("a thread that's ready can step")
        if @visits.has(next) { continue }
        if @visits.size >= @max_states { return false }
        spec before = @visits
        @visits.put(next, Visit { parent: u32(parent), thread: u32(thread), depth })
        proof stays_in_thread_order(@model, before, @visits, parent, thread)
      }
      :error(_) => if @first_error is none { @first_error = parent }
      :blocked | :finished => {}
    }
  }

  @explored += 1
  true
}

fn Search.schedule_to(self, target: Size) -> List<Size> {
  proved require target < @visits.size
  claim result == path(@visits, target)
  claim run(@model, result) == @visits.key_at(target)
  claim result.size == @visits.value_at(target).depth

  proof path_leads_there(@model, @visits, target)
  var schedule = List<Size>(), at = target
  while at > 0 {
    invariant path(@visits, target) == path(@visits, at) + schedule.reversed()

    visit = @visits.value_at(at)
    schedule.push(visit.thread)
    at = visit.parent
  }

  schedule.reverse()
  schedule
}
