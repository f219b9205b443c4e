// Random programs for the plain version, which use all of the language.
import random { Rng }
import ./plain { Check, Clauses, Part, Statement, Test, World, free }

// It has few enough states to search them all, since no loop can keep adding to a value.
pub fn searchable(seed: u64) -> World {
  var generator = Generator { rng: random.new(seed), loops_may_grow: false }
  generator.world()
}

// Its loops may count, or pile up permits, so it can have millions of states.
pub fn unrestricted(seed: u64) -> World {
  var generator = Generator { rng: random.new(seed), loops_may_grow: true }
  generator.world()
}

// Its threads take three locks in any order, and may keep them, so they often get stuck for good.
// Most have a last thread that loops, and so have no deadlock.
pub fn tangled(seed: u64) -> World {
  var generator = Generator { rng: random.new(seed), loops_may_grow: false }
  var threads = List.filled_by(2 + generator.rng.below(3), _ => generator.locking(0))
  if generator.rng.below(4) > 0 { threads.push([:repeat(none, [:work])]) }
  World { code: threads, threads, holders: [free, free, free], permits: [1, 0], counters: [0, 0] }
}

// Its threads wait on two condvars with either lock, and notify them. Several often sleep at once.
pub fn monitors(seed: u64, thread_count: Size = 3) -> World {
  var generator = Generator { rng: random.new(seed), loops_may_grow: false }
  var threads = List.filled_by(thread_count - 1, _ => generator.monitor())
  threads.push(match generator.rng.below(4) {
    0 => [:repeat(none, [:work])]
    1 => generator.monitor()
    else => [:repeat(none, [generator.notify()])]
  })

  World {
    code: threads,
    threads,
    holders: [free, free],
    permits: [1, 0],
    counters: [0, 0],
    condvars: [[], []],
  }
}

type Generator { rng: Rng, loops_may_grow: Bool }

// There are two locks, two semaphores and two counters. The first semaphore and the first counter
// always start small, and the others may start at a limit or next to one.
fn Generator.world(edit self) -> World {
  threads = List.filled_by(2 + @rng.below(2), _ => @block(0, false))
  permits: List<Int> = [@rng.below(3), @one_of([0, 1, 2, 998, 999])]
  counters: List<Int> = [@rng.below(2), @one_of([0, 0, 1, -1, 998, 999, -998, -999])]
  World { code: threads, threads, holders: [free, free], permits, counters }
}

fn Generator.one_of(edit self, numbers: [Int]) -> Int { numbers[@rng.below(numbers.size)] }

fn Generator.word_of(edit self, words: Str) -> Text {
  choices = words.words().list()
  choices[@rng.below(choices.size)]
}

fn Generator.block(edit self, depth: Int, is_in_loop: Bool) -> List<Statement> {
  var block = List<Statement>()
  for _ in 0..1 + @rng.below(2) {
    if depth < 2 and @rng.below(2) == 0 {
      block.append(@compound(depth + 1, is_in_loop))
    } else {
      block.push(@simple(is_in_loop))
    }
  }

  block
}

fn Generator.simple(edit self, is_in_loop: Bool) -> Statement {
  which = @rng.below(2)
  may_grow = @loops_may_grow or not is_in_loop
  match @rng.below(16) {
    0..=3 if may_grow => :set(which, @word_of("= += -="), @sum())
    0..=5 => :set(which, "=", [@part()])
    6 | 7 => :wait_until(@clauses())
    8 | 9 if is_in_loop => :leave
    10 => :unlock(which)
    11 | 12 if may_grow => :signal(which)
    13 => :wait(if may_grow { which } else { 0 })
    else => :work
  }
}

// Most locks and permits are given back, since otherwise nearly every program would soon be stuck.
fn Generator.compound(edit self, depth: Int, is_in_loop: Bool) -> List<Statement> {
  which = @rng.below(2)
  match @rng.below(8) {
    0..=2 => around(:lock(which), @block(depth, is_in_loop), :unlock(which))
    3 => {
      // A `break` can skip the signal, so a loop could drain a semaphore that starts at 999.
      semaphore = if is_in_loop and not @loops_may_grow { 0 } else { which }
      around(:wait(semaphore), @block(depth, is_in_loop), :signal(semaphore))
    }
    4 | 5 => [@branch(depth, is_in_loop)]
    6 => [:repeat(@test_of(which), @body(depth, true))]
    else => {
      // Without this, a `break` in a loop within a loop would be too rare to be tried.
      var body = @block(depth, true)
      if @rng.below(if is_in_loop { 2 } else { 4 }) == 0 { body.push(:leave) }
      [:repeat(none, body)]
    }
  }
}

fn Generator.locking(edit self, depth: Int) -> List<Statement> {
  which = @rng.below(3)
  if depth == 2 {
    return if @rng.below(4) == 0 { [@simple(false)] } else { [] }
  }

  inner = @locking(depth + 1)
  match @rng.below(10) {
    0 => around(:lock(which), inner, :work)
    1 => [:branch(:try_lock(which), around(:work, inner, :unlock(which)), [])]
    2 => around(:wait(0), inner, :signal(0))
    3 if depth == 1 => [:repeat(none, [:lock(which), :unlock(which)])]
    else => around(:lock(which), inner, :unlock(which))
  }
}

// A thread that takes a lock, and waits or notifies, once or forever.
fn Generator.monitor(edit self) -> List<Statement> {
  lock = @one_of([0, 0, 1])
  inner = List.filled_by(@few(), _ => @monitor_statement(lock))
  var body = around(:lock(lock), inner, :unlock(lock))
  match @rng.below(8) {
    0 => body = around(:lock(1 - lock), body, :unlock(1 - lock))
    1 => body = around(:wait(0), body, :signal(0))
    2 | 3 => body.push(@notify())
    else => {}
  }

  if @rng.below(2) == 0 { body } else { [:repeat(none, body)] }
}

// Now and then, it waits with the lock that its thread didn't take.
fn Generator.monitor_statement(edit self, lock: Int) -> Statement {
  wait = Statement.wait_on(@condvar(), if @rng.below(12) == 0 { 1 - lock } else { lock })
  match @rng.below(8) {
    0..=3 => wait
    4 => :repeat(:holds([[@check()]]), [wait])
    5 => :set(0, "=", [Part { sign: 1, atom: :number(@rng.below(2)) }])
    else => @notify()
  }
}

fn Generator.notify(edit self) -> Statement {
  if @rng.below(3) == 0 { :notify_all(@condvar()) } else { :notify(@condvar()) }
}

fn Generator.condvar(edit self) -> Int { @one_of([0, 0, 0, 0, 1]) }

fn around(first: Statement, middle: List<Statement>, last: Statement) -> List<Statement> {
  var block: List<Statement> = [first]
  block.extend(middle)
  block.push(last)
  block
}

fn Generator.branch(edit self, depth: Int, is_in_loop: Bool) -> Statement {
  asked = @test_of(@rng.below(2))
  yes = @body(depth, is_in_loop)
  if @rng.below(3) == 0 { return :branch(asked, yes, [@branch(depth, is_in_loop)]) }
  :branch(asked, yes, @body(depth, is_in_loop))
}

// A block that may be empty.
fn Generator.body(edit self, depth: Int, is_in_loop: Bool) -> List<Statement> {
  if @rng.below(6) == 0 { [] } else { @block(depth, is_in_loop) }
}

fn Generator.test_of(edit self, lock: Int) -> Test {
  if @rng.below(4) == 0 { :try_lock(lock) } else { :holds(@clauses()) }
}

fn Generator.clauses(edit self) -> Clauses {
  List.filled_by(@few(), _ => List.filled_by(@few(), _ => @check()))
}

fn Generator.check(edit self) -> Check {
  Check { left: @sum(), symbol: @word_of("== != < <= > >="), right: @sum() }
}

fn Generator.sum(edit self) -> List<Part> { List.filled_by(@few(), _ => @part()) }

fn Generator.few(edit self) -> Int { @one_of([1, 1, 1, 2, 2, 3]) }

fn Generator.part(edit self) -> Part {
  sign = @one_of([1, 1, 1, -1])
  if @rng.below(2) == 0 { return Part { sign, atom: :counter(@rng.below(2)) } }
  Part { sign, atom: :number(@one_of([0, 0, 0, 1, 1, 1, 2, 998, 999])) }
}

test "the models use all of the language" {
  sources = List.filled_by(200, seed => searchable(u64(seed)).source())
  for text in [
    " == ",
    " != ",
    " < ",
    " <= ",
    " > ",
    " >= ",
    " and ",
    " or ",
    " += ",
    " -= ",
    " = - ",
    " + n",
    " - n",
    "else if",
    "else \{",
    "\{  }",
    "if trylock",
    "while trylock",
    "break",
    "signal s1",
    "s1 = 999",
    "n1 = -999",
  ] {
    expect sources.count(source => source.contains(text)) >= 10
  }
}
