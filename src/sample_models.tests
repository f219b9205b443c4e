// The sources of small models, for the tests of more than one subject.
import ./examples

pub fn example(name: Str) -> Text { (examples.named(name) else panic("it's built in")).source }

pub fn lines(parts: [Str]) -> Text { parts.join("\n") }

// Its threads lock in opposite order.
pub const pair = """
  mutex a, b
  thread one \{ lock a; lock b; unlock b; unlock a }
  thread two \{ lock b; lock a; unlock a; unlock b }
  """

// Its waiter can miss the notify.
pub const handoff = """
  mutex m
  condvar c
  counter n
  thread waiter \{ if n == 0 \{ lock m; wait c, m; unlock m } }
  thread sender \{ lock m; n = 1; notify c; unlock m }
  """

// This thread can always move, so a model that has it has no deadlock.
pub const logger = `thread logger { loop { work } }`

pub const behind_a_quitter = [
  `mutex m, n`,
  `thread quitter { lock m }`,
  `thread first { lock n; lock m; unlock m; unlock n }`,
  `thread second { lock n; unlock n }`,
].join("\n")

// These threads are t1, t2 and so on.
pub fn many_threads(count: Size) -> Text {
  List.filled_by(count, at => "thread t{at + 1} \{ work }\n").join("")
}

// They have more to explain than fits in 24 rows.
pub fn waiting_threads() -> Text { many_threads(12).replace("work", "await 0 == 1") }

pub fn with_note(source: Str) -> Text { "# a note\n" + source }
