// A slow, plain version of the language, written from its description. It runs a program's tree
// directly, and shares nothing with the parser, the machine or the search.
import random { Rng }

pub type Statement =
  | lock(Int)
  | unlock(Int)
  | wait
  | signal
  | set(Int)
  | wait_until(Int)
  | work
  | branch(Test, List<Statement>, List<Statement>)
  | repeat(Test?, List<Statement>)
  | leave
  | again(Statement)  // This follows a loop's body while that's being run.

pub type Test = counter_is(Int) | try_lock(Int)

// There are two locks, a semaphore and a counter. Each thread is what it has left to do.
pub data World { threads: List<List<Statement>>, holders: [Int; 2], permits: Int, counter: Int }

pub type Move = moved(World) | waits | done | error
pub type Answer = deadlock(steps: Int) | error | safe

const free = -1

pub fn random_world(seed: u64) -> World {
  var rng = random.new(seed), threads = List<List<Statement>>()
  for _ in 0..2 + rng.below(2) { threads.push(random_block(edit rng, 0, false)) }
  World { threads, holders: [free, free], permits: rng.below(3), counter: 0 }
}

// Most locks and permits are given back, since otherwise nearly every program would be stuck at
// once. A signal always follows a wait, so the permits can't grow.
fn random_block(edit rng: Rng, depth: Int, is_in_loop: Bool) -> List<Statement> {
  var block = List<Statement>()
  for _ in 0..1 + rng.below(2) {
    which = rng.below(2)
    condition: Test = if rng.below(4) == 0 { :try_lock(which) } else { :counter_is(which) }
    block.append(match rng.below(if depth < 2 { 16 } else { 8 }) {
      0..=2 => [:set(which)]
      3 => [:wait_until(which)]
      4 if is_in_loop => [:leave]
      5 if rng.below(2) == 0 => [:unlock(which)]
      0..=7 => [:work]
      8..=10 => around(:lock(which), random_block(edit rng, depth + 1, is_in_loop), :unlock(which))
      11 => around(:wait, random_block(edit rng, depth + 1, is_in_loop), :signal)
      12 | 13 => {
        then_block = random_block(edit rng, depth + 1, is_in_loop)
        [:branch(condition, then_block, random_block(edit rng, depth + 1, is_in_loop))]
      }
      14 => [:repeat(condition, random_block(edit rng, depth + 1, true))]
      else => [:repeat(none, random_block(edit rng, depth + 1, true))]
    })
  }

  block
}

fn around(first: Statement, middle: List<Statement>, last: Statement) -> List<Statement> {
  var block: List<Statement> = [first]
  block.extend(middle)
  block.push(last)
  block
}

pub fn World.source(self) -> Text {
  var source = "mutex m0, m1; semaphore s = {@permits}; counter n\n"
  for thread, block in @threads { source.add("thread t{thread} {block_source(block)}\n") }
  source
}

fn block_source(block: [Statement]) -> Text { "\{ {block.map(statement_source).join("; ")} }" }

fn statement_source(statement: Statement) -> Text {
  match statement {
    :lock(which) => "lock m{which}"
    :unlock(which) => "unlock m{which}"
    :wait => "wait s"
    :signal => "signal s"
    :set(value) => "n = {value}"
    :wait_until(value) => "await n == {value}"
    :work => "work"
    :branch(asked, yes, no) => "if {test_source(asked)} {block_source(yes)} else {block_source(no)}"
    :repeat(some(asked), body) => "while {test_source(asked)} {block_source(body)}"
    :repeat(none, body) => "loop {block_source(body)}"
    :leave => "break"
    :again(_) => panic("only a running thread has this")
  }
}

fn test_source(asked: Test) -> Text {
  match asked {
    :counter_is(value) => "n == {value}"
    :try_lock(which) => "trylock m{which}"
  }
}

pub fn World.move(take self, thread: Int) -> Move {
  if @threads[thread].is_empty() { return :done }
  statement = @threads[thread].remove(0)
  match statement {
    :lock(which) => if not @passes(thread, :try_lock(which)) { return :waits }
    :unlock(which) => if replace(edit @holders[which], free) != thread { return :error }
    :wait => if @permits == 0 { return :waits } else { @permits -= 1 }
    :signal => @permits += 1
    :set(value) => @counter = value
    :wait_until(value) => if @counter != value { return :waits }
    :work => {}
    :branch(asked, yes, no) => {
      chosen = if @passes(thread, asked) { yes } else { no }
      @threads[thread] = chosen + @threads[thread]
    }
    :repeat(asked, body) => {
      if asked is some(condition) and not @passes(thread, condition) { return :moved(self) }
      @threads[thread].insert(0, :again(statement))
      @threads[thread] = body + @threads[thread]
      if asked is none { return @move(thread) }
    }
    :again(repeated) => {
      @threads[thread].insert(0, repeated)
      return @move(thread)
    }
    :leave => while @threads[thread].remove(0) is not :again(_) {}
  }

  :moved(self)
}

fn World.passes(edit self, thread: Int, asked: Test) -> Bool {
  match asked {
    :counter_is(value) => @counter == value
    :try_lock(which) => {
      if @holders[which] != free { return false }
      @holders[which] = thread
      true
    }
  }
}

fn World.moves(self) -> List<Move> { List.filled_by(@threads.size, thread => @move(thread)) }

pub fn World.is_stuck(self) -> Bool {
  moves = @moves()
  moves.has(:waits) and moves.all(move => move is :waits | :done)
}

// Goes through the worlds that are one step away, then two steps, and so on.
pub fn World.answer(self) -> Answer {
  var seen = Set.of([self]), layer: List<World> = [self], steps = 0, has_error = false
  while not layer.is_empty() {
    if layer.any(world => world.is_stuck()) { return :deadlock(steps) }
    for move in replace(edit layer, []).flat_map(world => world.moves()) {
      if move is :error { has_error = true }
      if move is :moved(next) and seen.add(next) { layer.push(next) }
    }

    steps += 1
  }

  if has_error { :error } else { :safe }
}
