// A slow, plain version of the language, written from its description. It runs a program's tree
// directly, and shares nothing with the parser, the machine or the search.

pub type Statement =
  | lock(Int)
  | unlock(Int)
  | wait(Int)
  | signal(Int)
  | wait_on(condvar: Int, lock: Int)
  | notify(Int)
  | notify_all(Int)
  | set(counter: Int, symbol: Text, List<Part>)  // The symbol is =, += or -=.
  | wait_until(Clauses)
  | work
  | branch(Test, List<Statement>, List<Statement>)
  | repeat(Test?, List<Statement>)
  | leave
  | again(Statement)                 // This follows a loop's body while that's being run.
  | asleep(condvar: Int, lock: Int)  // A `wait_on` becomes this, and then `woken`.
  | woken(condvar: Int, lock: Int)

pub type Test = holds(Clauses) | try_lock(Int)

// The inner lists are joined by `and`, and the outer one by `or`.
pub type Clauses = List<List<Check>>
pub data Check { left: List<Part>, symbol: Text, right: List<Part> }

// One part of a sum. `sign` is 1 or -1.
pub data Part { sign: Int, atom: Atom }
pub type Atom = number(Int) | counter(Int)

// `takers` were asleep when it was given, and haven't woken since.
pub data Wakeup { takers: List<Int> }

// Each thread is what it has left to do, and each condvar is its untaken wakeups, oldest first.
// `code` has the threads as they were at the start.
pub data World {
  code: List<List<Statement>>,
  threads: List<List<Statement>>,
  holders: List<Int>,
  permits: List<Int>,
  counters: List<Int>,
  condvars: List<List<Wakeup>> = [],
}

pub type Move = moved(World) | waits | done | error
pub type Answer = deadlock(steps: Int) | error(steps: Int) | stuck(steps: Int) | safe

pub const free = -1

pub fn World.source(self) -> Text {
  var source = ""
  for which in 0..@holders.size { source.add("mutex m{which}\n") }
  for which, permits in @permits { source.add("semaphore s{which} = {permits}\n") }
  for which, value in @counters { source.add("counter n{which} = {value}\n") }
  for which in 0..@condvars.size { source.add("condvar c{which}\n") }
  for thread, block in @threads { source.add("thread t{thread} {block_source(block)}\n") }
  source
}

fn block_source(block: [Statement]) -> Text { "\{ {block.map(statement_source).join("; ")} }" }

fn statement_source(statement: Statement) -> Text {
  match statement {
    :lock(which) => "lock m{which}"
    :unlock(which) => "unlock m{which}"
    :wait(which) => "wait s{which}"
    :signal(which) => "signal s{which}"
    :wait_on(which, lock) | :asleep(which, lock) | :woken(which, lock) => "wait c{which}, m{lock}"
    :notify(which) => "notify c{which}"
    :notify_all(which) => "notify_all c{which}"
    :set(which, symbol, parts) => "n{which} {symbol} {sum_source(parts)}"
    :wait_until(clauses) => "await {clauses_source(clauses)}"
    :work => "work"
    :branch(asked, yes, no) => "if {test_source(asked)} {block_source(yes)}{else_source(no)}"
    :repeat(some(asked), body) => "while {test_source(asked)} {block_source(body)}"
    :repeat(none, body) => "loop {block_source(body)}"
    :leave => "break"
    :again(_) => panic("only a running thread has this")
  }
}

fn else_source(block: [Statement]) -> Text {
  match block {
    [] => ""
    [:branch(_, _, _)] => " else {statement_source(block[0])}"
    else => " else {block_source(block)}"
  }
}

fn test_source(asked: Test) -> Text {
  match asked {
    :holds(clauses) => clauses_source(clauses)
    :try_lock(which) => "trylock m{which}"
  }
}

fn clauses_source(clauses: Clauses) -> Text {
  clauses.map(checks => checks.map(check_source).join(" and ")).join(" or ")
}

fn check_source(check: Check) -> Text {
  "{sum_source(check.left)} {check.symbol} {sum_source(check.right)}"
}

fn sum_source(parts: [Part]) -> Text {
  var source = ""
  for part in parts {
    source.add(if part.sign < 0 { " - " } else { " + " })
    source.add(match part.atom {
      :number(number) => "{number}"
      :counter(which) => "n{which}"
    })
  }

  source.trim_prefix(" + ").trim()
}

pub fn World.move(take self, thread: Int) -> Move {
  if @threads[thread].is_empty() { return :done }
  statement = @threads[thread].remove(0)
  match statement {
    :lock(which) | :woken(_, which) => if not @passes(thread, :try_lock(which)) { return :waits }
    :unlock(which) => if replace(edit @holders[which], free) != thread { return :error }
    :wait(which) => if @permits[which] == 0 { return :waits } else { @permits[which] -= 1 }
    :signal(which) => if @permits[which] == 999 { return :error } else { @permits[which] += 1 }
    :wait_on(which, lock) => {
      if replace(edit @holders[lock], free) != thread { return :error }
      @threads[thread].insert(0, :asleep(which, lock))
    }
    :asleep(which, lock) => {
      oldest = @condvars[which].find_where(wakeup => wakeup.takers.has(thread)) else return :waits
      @condvars[which].remove(oldest)
      for edit wakeup in @condvars[which] { wakeup.takers.retain(taker => taker != thread) }
      @threads[thread].insert(0, :woken(which, lock))
    }
    :notify(which) => _ = @notify(which)
    :notify_all(which) => while @notify(which) {}
    :set(which, symbol, parts) => {
      total = @total(parts)
      match symbol {
        "+=" => @counters[which] += total
        "-=" => @counters[which] -= total
        else => @counters[which] = total
      }

      if @counters[which].abs() > 999 { return :error }
    }
    :wait_until(clauses) => if not @passes(thread, :holds(clauses)) { return :waits }
    :work => {}
    :branch(asked, yes, no) => {
      chosen = if @passes(thread, asked) { yes } else { no }
      @threads[thread] = chosen + @threads[thread]
    }
    :repeat(asked, body) => {
      if asked is some(condition) and not @passes(thread, condition) { return :moved(self) }
      @threads[thread].insert(0, :again(statement))
      @threads[thread] = body + @threads[thread]
      if asked is none { return @move(thread) }
    }
    :again(repeated) => {
      @threads[thread].insert(0, repeated)
      return @move(thread)
    }
    :leave => while @threads[thread].remove(0) is not :again(_) {}
  }

  :moved(self)
}

// Returns false if it's lost.
fn World.notify(edit self, condvar: Int) -> Bool {
  takers = @sleepers(condvar)
  if takers.size <= @condvars[condvar].size { return false }
  @condvars[condvar].push(Wakeup { takers })
  true
}

pub fn World.sleepers(self, condvar: Int) -> List<Int> {
  @threads_where(thread => @threads[thread].first() is some(:asleep(which, _)) and which == condvar)
}

fn World.threads_where(self, is_wanted: fn(Int) -> Bool) -> List<Int> {
  List.filled_by(@threads.size, thread => thread).filter(thread => is_wanted(thread))
}

fn World.passes(edit self, thread: Int, asked: Test) -> Bool {
  match asked {
    :holds(clauses) => clauses.any(checks => checks.all(check => @meets(check)))
    :try_lock(which) => {
      if @holders[which] != free { return false }
      @holders[which] = thread
      true
    }
  }
}

// A symbol is made of the ways in which it lets the two sides compare, apart from `!=`.
fn World.meets(self, check: Check) -> Bool {
  difference = @total(check.left) - @total(check.right)
  if check.symbol == "!=" { return difference != 0 }
  check.symbol.contains(["<", "=", ">"][difference.sign() + 1])
}

fn World.total(self, parts: [Part]) -> Int {
  parts.sum(
    part => part.sign * match part.atom {
      :number(number) => number
      :counter(which) => @counters[which]
    }
  )
}

// Returns the statement or the test that the thread runs next, as it's written.
pub fn World.next_text(self, thread: Int) -> Text? {
  "{statement_source(first_step(try @threads[thread].first())).cut('{').0.trim()}"
}

fn first_step(statement: Statement) -> Statement {
  match statement {
    :again(repeated) => first_step(repeated)
    :repeat(none, body) => first_step(body[0])
    else => statement
  }
}

pub fn World.moves(self) -> List<Move> { List.filled_by(@threads.size, thread => @move(thread)) }

pub fn World.after(self, schedule: [Size]) -> World {
  var world = copy self
  for thread in schedule {
    :moved(next) = world.move(thread) else panic("the schedule can't be run")
    world = next
  }

  world
}

pub fn World.is_deadlocked(self) -> Bool {
  moves = @moves()
  moves.has(:waits) and moves.all(move => move is :waits | :done)
}

// Starts with all of the waiting threads, and drops any that has a helper outside the group who
// hasn't finished, until there's none to drop.
pub fn World.stuck_threads(self) -> List<Int> {
  moves = @moves()
  var group = @threads_where(thread => moves[thread] is :waits)
  loop {
    outside = @threads_where(other => moves[other] is not :done and not group.has(other))
    kept = group.filter(thread => not outside.any(other => @is_helper(other, thread)))
    if kept == group { return group }
    group = kept
  }
}

fn World.is_helper(self, helper: Int, thread: Int) -> Bool {
  code = statements_in(@code[helper])
  match first_step(@threads[thread][0]) {
    :lock(which) | :woken(_, which) => @holders[which] == helper
    :wait(which) => code.has(:signal(which))
    :asleep(which, _) => code.has(:notify(which)) or code.has(:notify_all(which))
    :wait_until(clauses) => {
      parts = clauses.flat_map(checks => checks.flat_map(check => check.left + check.right))
      code.any(
        each => each is :set(which, _, _) and parts.any(part => part.atom == :counter(which))
      )
    }
    else => panic("nothing else waits")
  }
}

fn statements_in(block: [Statement]) -> List<Statement> {
  block.flat_map(statement => match statement {
    :branch(_, yes, no) => statements_in(yes + no)
    :repeat(_, body) => statements_in(body)
    else => [statement]
  })
}

pub fn World.has_error(self) -> Bool { @moves().has(:error) }
pub fn World.has_stuck_thread(self) -> Bool { not @stuck_threads().is_empty() }

// Goes through the worlds that are one step away, then two steps, and so on. Returns the least of
// the shortest schedules to one that's wanted.
pub fn World.first_schedule(self, is_wanted: fn(World) -> Bool) -> List<Size>? {
  var seen = Set.of([self]), layer: List<(List<Size>, World)> = [([], self)]
  while not layer.is_empty() {
    wanted = layer.filter(((_, world)) => is_wanted(world)).map(((schedule, _)) => schedule)
    if not wanted.is_empty() { return wanted.sorted()[0] }
    for (schedule, world) in replace(edit layer, []) {
      for thread, move in world.moves() {
        if move is :moved(next) and seen.add(next) { layer.push((schedule + [thread], next)) }
      }
    }
  }

  none
}

pub fn World.answer(self) -> Answer {
  if @first_schedule(World.is_deadlocked) is some(schedule) { return :deadlock(schedule.size) }
  if @first_schedule(World.has_error) is some(schedule) { return :error(schedule.size) }
  if @first_schedule(World.has_stuck_thread) is some(schedule) { return :stuck(schedule.size) }
  :safe
}
