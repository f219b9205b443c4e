import ./model { Comparison, Condition, Counter, Relation, Scope, Semaphore, Sum, Term, Thread }

// A test that's false skips the rest of its thread.
fn straight_thread(operations: [Operation]) -> Thread {
  instructions = List.filled_by(operations.size, at => Instruction {
    operation: operations[at],
    next: Position(at + 1),
    otherwise: Position(operations.size),
  })

  Thread { name: "thread", instructions }
}

// It has two locks and a condvar, and a semaphore and a counter, which both start at `initial`.
fn two_threads(first: [Operation], second: [Operation], initial: Permits = 1) -> Model {
  proved require every operation in first + second {
    operation.is_in_range(Scope { locks: 2, semaphores: 1, condvars: 1, counters: 1 })
  }

  var model = Model()
  for name in ["a", "b"] { model.add_lock(name) }
  model.add_semaphore(Semaphore { name: "s", initial })
  model.add_condvar("c")
  model.add_counter(Counter { name: "n", initial })
  for operations in [first, second] { model.add_thread(straight_thread(operations)) }
  model
}

fn after_steps(model: Model, schedule: [Size]) -> State {
  var state = start(model)
  for thread in schedule {
    state = step(model, state, thread) else panic("it isn't ready")
  }

  state
}

fn counter_plus(number: Value) -> Sum {
  Sum { terms: [Term { operand: :counter(0) }, Term { operand: :number(number) }] }
}

fn counter_is(relation: Relation, number: Value) -> Condition {
  right = Sum { terms: [Term { operand: :number(number) }] }
  Condition([[Comparison { left: counter_plus(0), relation, right }]])
}

test "a lock blocks another thread until it's unlocked" {
  model = two_threads([:lock(0), :unlock(0)], [:lock(0)])
  expect status(model, after_steps(model, [0]), 1) == :blocked
  expect after_steps(model, [0, 0, 1]).holders == [1, none]
}

test "locking in opposite orders deadlocks, but only once both threads are stuck" {
  model = two_threads([:lock(0), :lock(1)], [:lock(1), :lock(0)])
  expect not is_deadlocked(model, after_steps(model, [0]))
  expect is_deadlocked(model, after_steps(model, [0, 1]))
}

test "a thread can be stuck on a lock of its own, or of a thread that has finished" {
  model = two_threads([:lock(0), :lock(0)], [:lock(0)])
  expect is_deadlocked(model, after_steps(model, [each(0, 1)]))
}

test "it isn't a deadlock when every thread has finished" {
  model = two_threads([:pass], [])
  expect not is_deadlocked(model, after_steps(model, [0]))
}

test "a semaphore lets in one thread for each permit" {
  model = two_threads([:wait(0), :signal(0)], [:wait(0)])
  expect status(model, after_steps(model, [0]), 1) == :blocked
  expect after_steps(model, [0, 0, 1]).permits == [0]
}

test "a try at a lock takes it or goes the other way" {
  model = two_threads([:try_lock(0), :pass], [:try_lock(0), :pass])
  state = after_steps(model, [1, 0])
  expect state.holders == [1, none] and state.positions == [2, 1]
}

test "a thread waits until its condition holds" {
  model = two_threads([:wait_until(counter_is(:equal, 3))], [:assign(0, counter_plus(2))])
  expect status(model, start(model), 0) == :blocked
  expect status(model, after_steps(model, [1, 0]), 0) == :finished
}

test "each relation compares as its symbol says" {
  holds_for = Relation.all.map(relation => {
    [Value(0), 1, 2].filter(value => counter_is(relation, 1).holds([value]))
  })

  expect holds_for == [[1], [0, 2], [0], [0, 1], [2], [1, 2]]
}

test "a step that's an error is never taken, and isn't a deadlock" {
  (operation, error) = each(
    (Operation.unlock(0), StepError.not_holder(0)),
    (Operation.unlock(1), StepError.not_holder(1)),
    (Operation.sleep(0, 0), StepError.sleep_without_lock(0, 0)),
    (Operation.sleep(0, 1), StepError.sleep_without_lock(0, 1)),
    (Operation.signal(0), StepError.too_many_permits(0)),
    (Operation.assign(0, counter_plus(1)), StepError.out_of_range(0, 1000)),
  )
  rest: List<Operation> = if operation is :sleep(_, lock) { [:wake(0), :relock(lock)] } else { [] }
  model = two_threads([operation] + rest, [:lock(0), :lock(0)], initial: 999)
  state = after_steps(model, [1])
  expect status(model, state, 0) == :error(error)
  expect step(model, state, 0) is none and not is_deadlocked(model, state)
}

test "a step may reach a limit" {
  model = two_threads([:signal(0), :assign(0, counter_plus(1))], [], initial: 998)
  state = after_steps(model, [0, 0])
  expect state.permits == [999] and state.counters == [999]
}

fn sleeper_and_notifier() -> Model {
  two_threads(
    [:lock(0), :sleep(0, 0), :wake(0), :relock(0)],
    [:notify(0), :notify_all(0), :lock(0)],
  )
}

test "a sleeper frees its lock, waits for a wakeup, and then competes for the lock" {
  model = sleeper_and_notifier()
  asleep = after_steps(model, [0, 0])
  expect asleep.holders == [none, none] and status(model, asleep, 0) == :blocked
  expect after_steps(model, [0, 0, 1, 0, 0]).holders == [0, none]
  expect status(model, after_steps(model, [0, 0, 1, 0, 1, 1]), 0) == :blocked
}

test "a notify is lost if nobody is asleep, or each sleeper has a wakeup" {
  model = sleeper_and_notifier()
  expect tallies(model, after_steps(model, [1, 1, 0, 0])) == [Tally { asleep: 1, wakeups: 0 }]
  expect tallies(model, after_steps(model, [1, 0, 0, 1])) == [Tally { asleep: 1, wakeups: 1 }]
  expect tallies(model, after_steps(model, [0, 0, 1, 1])) == [Tally { asleep: 1, wakeups: 1 }]
}
