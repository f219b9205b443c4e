import ./machine

const declarations = "mutex a, b; semaphore s = 2; counter n = 5, m\n"

fn thread_of(code: Str) -> Model { parse("{declarations}thread t \{ {code} }") }

// Returns the first line of the report.
fn mistake_in(source: Str) -> Text {
  _ = parse(source) catch mistake { return mistake.report("m", source).cut('\n').0 }
  "no mistake"
}

// Runs a thread by itself for as long as it's ready, up to 100 steps. Returns `n` and its status.
fn outcome(code: Str) -> (Int, machine.Status) {
  model = thread_of(code)
  var state = machine.start(model)
  for _ in 0..100 { state = machine.step(model, state, 0) else break }
  (state.counters[0], machine.status(model, state, 0))
}

test "declarations may share a line, and a counter starts at 0 unless it says otherwise" {
  model = parse("mutex a, b\nsemaphore s = 2, t = 0; counter n = -999, m\nthread x \{}")
  expect model.locks == ["a", "b"]
  expect model.semaphores.map(each => each.initial) == [2, 0]
  expect model.counters == [Counter { name: "n", initial: -999 }, Counter { name: "m", initial: 0 }]
}

test "each statement is an instruction that leads to the next" {
  [thread] = thread_of("lock  b\nwait s; signal s\n\nwork eat # yum\nunlock a").threads else {
    panic("there's one thread")
  }

  instructions = thread.instructions
  expect instructions.map(each => each.operation)
    == [:lock(1), :wait(0), :signal(0), :pass, :unlock(0)]
  expect instructions.map(each => each.next) == [1, 2, 3, 4, 5]
  expect instructions.map(each => each.source_line) == [2, 3, 3, 5, 6]
  expect thread.listing.map(line => line.text)
    == ["lock b", "wait s", "signal s", "work eat", "unlock a"]
}

test "sums add and subtract from left to right" {
  expect outcome("n = -n + 10 - 2") == (3, :finished)
  expect outcome("m = 1; n += n - m") == (9, :finished)
  expect outcome("m = 1; n -= n - m") == (1, :finished)
  expect outcome("n = 999 + 999 - 999") == (999, :finished)
  expect outcome("n = -999 - 1") == (5, :error(:out_of_range(0, -1000)))
}

test "`and` binds more tightly than `or`" {
  expect outcome("await n == 5 or n == 0 and m == 1").1 == :finished
  expect outcome("await n == 5 and m == 1 or n == 0").1 == :blocked
}

test "mistakes in declarations" {
  (source, report) = each(
    ("# empty\n", "m:2:1: a model needs a thread, such as `thread main \{ work }`"),
    (
      "lock a",
      "m:1:1: expected `mutex`, `semaphore`, `condvar`, `counter` or `thread`, but found `lock`",
    ),
    ("mutex a b", "m:1:9: expected the end of the line, but found `b`"),
    ("mutex a,", "m:1:9: expected the name of a mutex, but found the end of the file"),
    ("mutex wait", "m:1:7: `wait` is a keyword, so it can't name a mutex"),
    ("mutex a\nthread a \{}", "m:2:8: `a` is already a mutex, on line 1"),
    ("semaphore s;", "m:1:12: expected `=` and the number of permits, but found `;`"),
    ("semaphore s = -1", "m:1:15: permits can't be negative"),
    ("counter n = m", "m:1:13: expected a number, but found `m`"),
    ("counter n = 1000", "m:1:13: numbers go from -999 to 999"),
    ("counter n = 99999999999999999999", "m:1:13: numbers go from -999 to 999"),
    ("thread t\n", "m:1:9: expected `\{`, but found the end of the line"),
    ("thread t \{\n  work\n", "m:1:10: this `\{` is never closed"),
  )
  expect mistake_in(source) == report
}

test "mistakes in statements" {
  (code, report) = each(
    ("lock c", "m:3:6: `c` isn't declared. Write `mutex c` above this thread"),
    ("wait c", "m:3:6: `c` isn't declared. Write `semaphore c = 1` above this thread"),
    ("wait a", "m:3:6: `a` is a mutex, but this needs a semaphore"),
    ("s = 1", "m:3:1: `s` is a semaphore, but this needs a counter"),
    ("n = ", "m:3:5: expected a number or a counter, but found the end of the line"),
    ("await n = 1", "m:3:9: expected one of == != < <= > >=, but found `=`"),
    ("await n == 1 || n == 2", "m:3:14: write `or` in place of `||`"),
    ("thread u", "m:3:1: declare a thread outside any thread. Is a `}` missing above?"),
  )
  expect mistake_in("{declarations}thread t \{\n{code}\n}") == report
}

test "a wait on a condvar is three instructions on one line" {
  model = parse("mutex a, b; condvar c, d\nthread t \{ wait d, b; notify d; notify_all c }")
  instructions = model.threads[0].instructions
  expect model.condvars == ["c", "d"]
  expect instructions.map(each => each.operation)
    == [:sleep(1, 1), :wake(1), :relock(1), :notify(1), :notify_all(0)]
  expect instructions.map(each => each.next) == [1, 2, 3, 4, 5]
  expect instructions.map(each => each.listing_line) == [0, 0, 0, 1, 2]
}

test "a thread offers whatever it signals, notifies or sets, anywhere in its code" {
  model = parse(
    declarations
      + `condvar c; thread t { wait s; await n == m }; `
      + `thread u { if 1 == 0 { signal s; m += n }; notify c; notify_all c; m = 0 }`
  )
  expect model.offers == [[:unlock_by(0)], [:unlock_by(1), :permit(0), :change(1), :wakeup(0)]]
}

test "mistakes with condvars" {
  (code, report) = each(
    ("wait c", "m:4:27: expected `,` and the mutex that this wait frees, but found `}`"),
    ("wait c,", "m:4:28: expected the name of a mutex, but found `}`"),
    ("wait c, n", "m:4:28: `n` is a counter, but this needs a mutex"),
    ("wait m, c", "m:4:25: `m` is a mutex, but this needs a condvar"),
    ("wait d, m", "m:4:25: `d` isn't declared. Write `condvar d` above this thread"),
    ("signal c", "m:4:27: `c` is a condvar, but this needs a semaphore"),
    ("notify m", "m:4:27: `m` is a mutex, but this needs a condvar"),
    ("notify_all", "m:4:31: expected the name of a condvar, but found `}`"),
    ("c = 1", "m:4:20: `c` is a condvar, but this needs a counter"),
    ("condvar d", "m:4:20: declare a condvar outside any thread. Is a `}` missing above?"),
  )
  expect mistake_in("mutex m\ncondvar c\ncounter n\nthread bad \{ work; {code} }") == report
}

test "the words for condvars can be names, even of condvars" {
  model = parse(`mutex condvar; condvar notify; thread t { notify notify; wait notify, condvar }`)
  expect model.threads[0].instructions[..2].map(each => each.operation)
    == [:notify(0), :sleep(0, 0)]
}

test "an if takes exactly one of its branches, and then goes on" {
  (initial, expected) = each((1, 110), (2, 120), (3, 130))
  branches = "if m == 1 \{ n = 10 } else if m <= 2 \{ n = 20 } else \{ n = 30 }"
  expect outcome("m = {initial}; {branches}; n += 100") == (expected, :finished)
}

test "a branch may be empty or missing" {
  expect outcome(`if n == 5 {} else { n = 0 }; n += 1`) == (6, :finished)
  expect outcome(`if n == 4 { n = 0 }; n += 1`) == (6, :finished)
  expect outcome(`if n == 4 { n = 0 } else {}`) == (5, :finished)
}

test "trylock fails on a lock that's held, even by the same thread" {
  expect outcome(`if trylock a { n = 1 }; if trylock a { n = 2 }; unlock a`) == (1, :finished)
}

test "a while loop tests before each pass" {
  expect outcome(`while m < 3 { m += 1; n += 10 }; n += 100`) == (135, :finished)
  expect outcome(`while m > 0 { n = 0 }`) == (5, :finished)
  expect outcome(`while m == 0 {}`) == (5, :ready)
}

test "break leaves only the innermost loop" {
  expect outcome(`while m < 3 { loop { n += 1; break; n = 0 }; m += 1 }`) == (8, :finished)
  expect outcome(`loop { n += 1; if n == 9 { break } }; n += 1`) == (10, :finished)
  expect outcome(`loop { loop { break } }`) == (5, :ready)
}

test "going round a loop isn't a step" { expect outcome(`loop { n += 1 }`) == (105, :ready) }

test "the listing shows blocks by their depth" {
  thread = thread_of(`loop { if n > 0 { break } else if trylock a {} else { work } }`).threads[0]
  expect thread.listing.map(line => " ".repeat(line.depth) + line.text)
    == ["loop", " if n > 0", "  break", " else if trylock a", " else", "  work"]
  expect thread.instructions.map(each => each.listing_line) == [1, 2, 3, 5]
}

test "mistakes in branches and loops" {
  (code, report) = each(
    (`loop {}`, "m:3:1: a loop needs a statement, such as `work`"),
    (`loop { work }; break`, "m:3:16: `break` has to be inside a loop"),
    ("if n > 0 \{}\nelse \{}", "m:4:1: `else` goes after the `}` of an `if`, on the same line"),
    (`trylock a`, "m:3:1: `trylock` is a test, as in `if trylock a \{ … }`"),
    (`while n {}`, "m:3:9: expected one of == != < <= > >=, but found `\{`"),
  )
  expect mistake_in("{declarations}thread t \{\n{code}\n}") == report
}

test "nesting that's too deep for the stack is a mistake" {
  expect mistake_in("thread t \{" + "loop \{".repeat(5000)).ends_with("nested too deeply")
}

test "any run of tokens is refused, or gives a model that runs" (choices: List<u8>) {
  pieces = [
    "lock a;",
    "unlock a;",
    "wait s;",
    "n += 1;",
    "break;",
    "loop \{",
    "while n < 7 \{",
    "};",
    "};",
    "if trylock b \{",
    "} else \{",
    "} else if m == 0 \{",
    "if",
    "-",
    "n",
    "=",
    "thread",
    "\n",
  ]
  code = choices.map(choice => pieces[choice % pieces.size]).join(" ")
  _ = outcome(code + "}".repeat(max(code.count("\{") - code.count("}"), 0))) catch _ { return }
}
