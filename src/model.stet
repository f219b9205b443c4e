// A model, in the form that's run: what's shared, and each thread's instructions.
//
// Everything is named by its position in one of the model's lists. Control flow has already been
// turned into each instruction's `next`, so a jump is never a step of its own.
part likeness, offers, proofs/model

// Counters and semaphores are small, so that a model has few enough states to cover them all.
pub const max_value = 999

pub type Value = i16 where -max_value <= it <= max_value
pub type Permits = i16 where 0 <= it <= max_value

// A state names the holder of a lock by a u32, and counts wakeups in one.
const max_threads = (1 << 32) - 1

pub type Model {
  pub readonly locks: List<Text> = [],
  pub readonly semaphores: List<Semaphore> = [],
  pub readonly condvars: List<Text> = [],
  pub readonly counters: List<Counter> = [],
  pub readonly threads: List<Thread> = [],
  pub readonly offers: List<List<Help>> = [],  // What each thread could do for one that's waiting.
}
  // No model names something that it doesn't have, or jumps out of a thread.
  claim every thread in @threads {
    thread.is_in_range(Scope {
      locks: @locks.size,
      semaphores: @semaphores.size,
      condvars: @condvars.size,
      counters: @counters.size,
    })
  }
  claim every thread in @threads { thread.has_whole_waits() }
  claim @threads.size <= max_threads
  claim @offers.size == @threads.size
    and every thread, code in @threads { lists_offers(@offers[thread], thread, code) }

pub fn Model.new() -> Model { Model {} }

pub fn Model.add_lock(edit self, name: Str) { @locks.push(name) }
pub fn Model.add_semaphore(edit self, take semaphore: Semaphore) { @semaphores.push(semaphore) }
pub fn Model.add_condvar(edit self, name: Str) { @condvars.push(name) }
pub fn Model.add_counter(edit self, take counter: Counter) { @counters.push(counter) }

pub fn Model.add_thread(edit self, take thread: Thread) {
  proved require thread.is_in_range(@scope()) and @threads.size < max_threads

  thread.check_waits()
  @offers.push(offers_of(@threads.size, thread))
  @threads.push(thread)
}

// How many of each kind of thing there are for a thread to name.
pub data Scope { locks: Size, semaphores: Size, condvars: Size, counters: Size }

pub fn Model.scope(self) -> Scope {
  Scope {
    locks: @locks.size,
    semaphores: @semaphores.size,
    condvars: @condvars.size,
    counters: @counters.size,
  }
}

pub data Semaphore { name: Text, initial: Permits }
pub data Counter { name: Text, initial: Value }

// `listing` is the thread's code as the screen shows it.
pub data Thread { name: Text, instructions: List<Instruction> = [], listing: List<Line> = [] }

pub fn Thread.text_of(self, instruction: Instruction) -> Str {
  @listing[instruction.listing_line].text
}

pub fn Thread.has(self, operation: Operation) -> Bool {
  @instructions.any(instruction => instruction.operation == operation)
}

pub fn Thread.notifies(self, condvar: Size) -> Bool {
  @has(:notify(condvar)) or @has(:notify_all(condvar))
}

// Each `sleep` leads to the other two steps of its wait.
spec fn Thread.has_whole_waits(self) -> Bool {
  every at, instruction in @instructions {
    if instruction.operation is :sleep(condvar, lock) {
      is_wait_at(@instructions, at, condvar, lock)
    }
  }
}

fn Thread.check_waits(self) {
  claim @has_whole_waits()

  for at, instruction in @instructions {
    :sleep(condvar, lock) = instruction.operation else continue
    if not is_wait_at(@instructions, at, condvar, lock) { panic("a wait is read as three steps") }
  }
}

pub fn is_wait_at(code: [Instruction], at: Size, condvar: Size, lock: Size) -> Bool {
  at + 2 < code.size
    and code[at].operation == :sleep(condvar, lock)
    and code[at].next == at + 1
    and code[at + 1].operation == :wake(condvar)
    and code[at + 1].next == at + 2
    and code[at + 2].operation == :relock(lock)
}

pub data Line { depth: Size, text: Text }

// An index in a thread's instructions. The one past the last means that the thread has finished.
pub type Position = u32

// One step of a thread. It goes on to `next`, or to `otherwise` if it tests something that's false.
pub data Instruction {
  operation: Operation,
  next: Position,
  otherwise: Position = 0,
  listing_line: Size = 0,
  source_line: Size = 0,
}

// `wait c, m` is three instructions in a row: `sleep`, `wake` and `relock`.
pub type Operation =
  | lock(Size)
  | unlock(Size)
  | try_lock(Size)
  | wait(Size)
  | signal(Size)
  | sleep(condvar: Size, lock: Size)
  | wake(Size)
  | relock(Size)
  | notify(Size)
  | notify_all(Size)
  | assign(Size, Sum)
  | wait_until(Condition)
  | branch(Condition)
  | pass

// This holds if all of the comparisons in any one alternative do. `counters` has those that it
// reads, each once.
pub type Condition {
  pub readonly alternatives: List<List<Comparison>>,
  pub readonly counters: List<Size>,
}
  claim every counter: Size {
    @counters.has(counter) == names_counter(@alternatives, counter)
  }

pub data Comparison { left: Sum, relation: Relation, right: Sum }

pub table Relation | symbol: Str {
  equal            | "=="
  unequal          | "!="
  less             | "<"
  at_most          | "<="
  greater          | ">"
  at_least         | ">="
}

pub data Sum { terms: List<Term> }
pub data Term { operand: Operand, is_negated: Bool = false }
pub type Operand = number(Value) | counter(Size)

pub fn Condition.new(take alternatives: List<List<Comparison>>) -> Condition {
  claim result.alternatives == old alternatives

  named = alternatives.flat_map(comparisons => counters_in(comparisons))
  Condition { alternatives, counters: Set.of(named).into_list() }
}

fn counters_in(comparisons: [Comparison]) -> List<Size> {
  claim every counter: Size {
    result.has(counter)
      == any each in comparisons { reads(each.left, counter) or reads(each.right, counter) }
  }

  comparisons.flat_map(comparison => comparison.left.counters() + comparison.right.counters())
}

fn Sum.counters(self) -> List<Size> {
  claim every counter: Size { result.has(counter) == reads(self, counter) }

  @terms.filter_map(term => if term.operand is :counter(counter) { counter } else { none })
}

pub fn Sum.value(self, counters: [Value]) -> Int {
  claim result == value_of(self, counters)

  @terms.sum(term => {
    value: Int = match term.operand {
      :number(number) => number
      :counter(counter) => counters[counter]
    }

    if term.is_negated { -value } else { value }
  })
}

pub fn Comparison.holds(self, counters: [Value]) -> Bool {
  claim result == is_true_comparison(self, counters)

  left = @left.value(counters)
  right = @right.value(counters)
  match @relation {
    :equal => left == right
    :unequal => left != right
    :less => left < right
    :at_most => left <= right
    :greater => left > right
    :at_least => left >= right
  }
}

pub fn Condition.holds(self, counters: [Value]) -> Bool {
  claim result == is_true(self, counters)

  @alternatives.any(comparisons => comparisons.all(comparison => comparison.holds(counters)))
}

// These say what sums and conditions mean without asking the code above, which they're a check on.
pub spec fn value_of(sum: Sum, counters: [Value]) -> Int {
  sum.terms.sum(term => (if term.is_negated { -1 } else { 1 }) * amount(term.operand, counters))
}

spec fn amount(operand: Operand, counters: [Value]) -> Int {
  match operand {
    :number(number) => number
    :counter(counter) => counters.get(counter) else 0
  }
}

pub spec fn is_true(condition: Condition, counters: [Value]) -> Bool {
  any comparisons in condition.alternatives {
    every comparison in comparisons { is_true_comparison(comparison, counters) }
  }
}

spec fn is_true_comparison(comparison: Comparison, counters: [Value]) -> Bool {
  difference = value_of(comparison.left, counters) - value_of(comparison.right, counters)
  if difference < 0 { return comparison.relation is :less | :at_most | :unequal }
  if difference > 0 {
    return comparison.relation is :greater | :at_least | :unequal
  }

  comparison.relation is :equal | :at_most | :at_least
}

pub spec fn names_counter(alternatives: [List<Comparison>], counter: Size) -> Bool {
  opaque

  any comparisons in alternatives {
    any comparison in comparisons {
      reads(comparison.left, counter) or reads(comparison.right, counter)
    }
  }
}

spec fn reads(sum: Sum, counter: Size) -> Bool {
  any term in sum.terms { term.operand == :counter(counter) }
}

pub spec fn Thread.is_in_range(self, scope: Scope) -> Bool {
  every instruction in @instructions {
    instruction.operation.is_in_range(scope)
      and instruction.next <= @instructions.size
      and instruction.otherwise <= @instructions.size
  }
}

pub spec fn Operation.is_in_range(self, scope: Scope) -> Bool {
  match self {
    :lock(lock) | :unlock(lock) | :try_lock(lock) | :relock(lock) => lock < scope.locks
    :wait(semaphore) | :signal(semaphore) => semaphore < scope.semaphores
    :sleep(condvar, lock) => condvar < scope.condvars and lock < scope.locks
    :wake(condvar) | :notify(condvar) | :notify_all(condvar) => condvar < scope.condvars
    :assign(counter, sum) => counter < scope.counters and sum.is_in_range(scope.counters)
    :wait_until(condition) | :branch(condition) => condition.is_in_range(scope.counters)
    :pass => true
  }
}

pub spec fn Condition.is_in_range(self, counters: Size) -> Bool {
  every comparisons in @alternatives {
    every comparison in comparisons { comparison.is_in_range(counters) }
  }
}

pub spec fn Comparison.is_in_range(self, counters: Size) -> Bool {
  @left.is_in_range(counters) and @right.is_in_range(counters)
}

pub spec fn Sum.is_in_range(self, counters: Size) -> Bool {
  every term in @terms {
    if term.operand is :counter(counter) { counter < counters }
  }
}
