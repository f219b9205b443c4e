// Types into the built program, PROGRAM, on a terminal of its own, and checks what it draws.
import exec
import file_details
import io
import net
import settings
import tasks
import extra/tui

// Plays the program's output on `screen`, which is a terminal emulator, until that shows `text`.
fn wait_for(terminal: net.Conn, edit screen: tui.Pane, text: Str) {
  while not screen.frame(0).text().contains(text) {
    output = tasks.limit_waits(10s, () => terminal.next()) catch _ { none }
    _ = screen.push(output else panic("it didn't show {text}, but {screen.frame(0).text()}"))
  }
}

fn start(file: Str) -> exec.Child {
  program = settings.program("PROGRAM") else panic("PROGRAM isn't set")
  options = exec.Start {
    input: :terminal,
    output: :terminal,
    rows: 24,
    columns: 80,
    input_permit: exec.any_input(),
  }

  :started(child) =
    exec.start("{program} {exec.any_argument(file)}", options) else panic("it didn't start")
  child
}

fn play(take child: exec.Child, turns: [(Str, Str)]) {
  _ = play_with(child, turns, _ => {})
}

// Types each run of keys and waits for the text that goes with it, and then quits. Returns how long
// each turn took.
fn play_with(
  take child: exec.Child,
  turns: [(Str, Str)],
  before_keys: fn(Str) fails io.Error,
) -> List<Duration> {
  terminal = Exec.stream(child, :input) else panic("it has no terminal")
  var screen = tui.Pane.new(80, 24, 0), times = List<Duration>()
  wait_for(terminal, edit screen, "step 0 of 0")
  for (keys, expected) in turns {
    before_keys(keys)
    started = Clock.monotonic()
    terminal.add(keys.bytes)
    wait_for(terminal, edit screen, expected)
    times.push(Clock.monotonic() - started)
  }

  terminal.add("q".bytes)

  // Read to the end, since it can't end while the terminal's buffer is full.
  while tasks.limit_waits(10s, () => terminal.next()) is not none {}
  if not exec.wait_for_end(child) is :exited(0) { panic("it didn't end cleanly") }
  times
}

// The model has a billion states, so this shows that a real search can be canceled, and that one
// stops at the default limit.
fn search_a_huge_model() {
  io.save("wide.threads", List.filled_by(30, at => "thread t{at} \{ work }\n").join(""))
  play(start("wide.threads"), [
    ("1", "step 1 of 1"),
    ("b", "step 0 of 1"),
    ("s", "Searching"),
    ("\x1b", "Inconclusive: canceled"),
    ("s", "Inconclusive: stopped at the limit of 1,600,000 states."),
    ("e\rs", "Deadlock in 5 steps"),
  ])
}

// Half of the crowd waits for a thread that has finished, and half for one that's only waiting.
fn search_a_crowd_of_stuck_threads() {
  var lines: List<Text> = [
    `mutex m, n, o`,
    `thread quitter { lock m }`,
    `thread busy { lock n; loop { work } }`,
    `thread patient { lock o; lock n }`,
  ]
  for at in 0..100_000 {
    lines.push("thread t{at} \{ lock {if at < 50_000 { "m" } else { "o" }} }")
  }

  io.save("crowd.threads", lines.join("\n"))
  play(start("crowd.threads"), [
    ("123", "t0, t1, t2, "),
    ("s", "Inconclusive: stopped at the limit of 799 states."),
  ])
}

// Each of the crowd is a helper of all the others, and only the last thread can run.
fn search_a_crowd_of_helpers() {
  crowd = List.filled_by(100_000, at => "thread t{at} \{ await n < 0; n = 0 }\n").join("")
  io.save("helpers.threads", "counter n\n" + crowd + `thread last { loop { n = 1 - n } }`)
  play(start("helpers.threads"), [
    ("", "Who is waiting"),
    ("s", "Free of deadlock: every reachable state was covered, 2 in all."),
  ])
}

// A state with condvars is larger, so the default limit is lower.
fn search_a_crowd_of_sleepers() {
  crowd = List.filled_by(1000, at => "thread t{at} \{ lock m; wait c, m; unlock m }\n").join("")
  io.save("sleepers.threads", `mutex m; condvar c; thread boss { loop { notify c } }; ` + crowd)
  play(start("sleepers.threads"), [
    ("22331", "c: 2 asleep, 1 wakeup"),
    ("s", "Inconclusive: stopped at the limit of 39,525 states."),
  ])
}

// The first edit only renames the threads. The second makes the third's step an error.
fn reload_a_crowd() {
  crowd = List.filled_by(100_000, at => "thread t{at} \{ work }\n").join("")
  var edits: List<Text> = [
    crowd.replace("thread t", "thread u"),
    "mutex m\n" + crowd.replace(`t2 { work }`, `t2 { unlock m }`),
  ]
  turns = [
    ("s", "stopped at the limit of 799 states."),
    ("1234b", "step 3 of 4"),
    ("r", "Reloaded, at step 3 of 4."),
    ("", "3 u2 work"),
    ("", "stopped at the limit of 799 states."),
    ("r", "Reloaded, at step 2 of 2. Dropped 2 steps"),
    ("", "Also an error after 0 steps."),
  ]
  io.save("edited.threads", crowd)
  _ = play_with(start("edited.threads"), turns, keys => {
    if keys == "r" { io.save("edited.threads", edits.remove(0)) }
  })
}

// Nothing writes to the pipe a second time, so the reload has to give up.
fn reload_from_a_named_pipe() {
  io.save("small.threads", "thread t \{ work }")
  file_details.make_pipe("pipe", 0o600)
  child = start("pipe")
  _ = exec.run("cp small.threads pipe", timeout: 10s)
  play(child, [("r", "Not reloaded"), ("\r1", "step 1 of 1")])
}

fn check_time(what: Str, time: Duration, limit: Duration) {
  Console.print("{what}: {time.ms()} ms")
  if time > limit { panic("{what} took {time}, and should take at most {limit}") }
}

// Its main thread goes round `body` 999 times for each round, and never lets the workers start.
fn long_model(declarations: Str, rounds: Int, body: Str) -> Text {
  inner = "while j < 999 \{ {body} }"
  main = "thread main \{ while i < {rounds} \{ j = 0; {inner}; i += 1 } }\n"
  workers = List.filled_by(30, at => "thread w{at + 1} \{ await done == 1 }\n")
  "{declarations}\ncounter i, j, done\n{main}{workers.join("")}"
}

fn search_again_after_a_long_schedule() {
  source = long_model("semaphore slot = 1", 350, "wait slot; j += 1; signal slot")
  verdict = "Deadlock in 1,400,001 steps, and no shorter schedule has one."
  back = "b".repeat(100)
  turns: [(Str, Str); _] = [
    ("s", verdict),
    (back, "step 1399901 of"),
    ("r", "Searching"),
    ("", verdict),
    ("s", "Searching"),
    ("", verdict),
  ]
  io.save("long.threads", source)
  times = play_with(start("long.threads"), turns, keys => {
    if keys == "r" {
      io.save("long.threads", source.replace_first("== 1", "== 1; work"))
    }
  })

  check_time("100 steps back", times[1], 2s)
  check_time("the search after r", times[2] + times[3], times[0] * 2)
  check_time("the search after s", times[4] + times[5], times[0] * 2)
}

// Each has something that the screen could only tell by reading the earlier steps: nothing at all,
// who holds a great many permits, or whether a sleeper's last notify was lost.
fn long_models() -> List<(Text, Text)> {
  hoarder = `thread hoarder { while n < 998 { wait s; n += 1 }; ready = 1 }`
  sleeper = `thread sleeper { notify c; lock m; ready = 1; wait c, m }`
  [
    ("a lock", long_model("mutex m", 200, "lock m; j += 1; unlock m")),
    ("permits", after_opening("semaphore s = 999; counter n", hoarder, "wait s; j += 1; signal s")),
    ("a sleeper", after_opening("condvar c, d", sleeper, "notify d; j += 1; work")),
  ]
}

// Its main thread waits until the other is ready and has freed m, so there's only one way to go on.
fn after_opening(declarations: Str, other: Str, body: Str) -> Text {
  source = long_model("{declarations}; mutex m; counter ready\n{other}", 150, body)
  source.replace(`thread main {`, `thread main { await ready == 1; lock m;`)
}

// Nothing may be slow at the end of a long history. The answer to `a` shows that the keys before it
// have been handled.
fn time_keys_in_long_histories() {
  (back, forward, refused) = ("b".repeat(100) + "a", "f".repeat(100), "9".repeat(100) + "a")
  turns: [(Str, Str); _] = [
    ("s", "Deadlock in"),
    ("s", "Searching"),
    ("", "Deadlock in"),
    (back, "nothing to load"),
    (forward, "no thread can move"),
    (refused, "nothing to load"),
  ]
  for (name, source) in long_models() {
    io.save("long.threads", source)
    times = play_with(start("long.threads"), turns, _ => {})
    check_time("with {name}, the second search", times[1] + times[2], times[0] * 2)
    check_time("with {name}, 100 steps back", times[3], 2s)
    check_time("with {name}, 100 steps forward", times[4], 2s)
    check_time("with {name}, 100 refused steps", times[5], 2s)
  }
}

fn main() {
  search_a_huge_model()
  search_a_crowd_of_stuck_threads()
  search_a_crowd_of_helpers()
  search_a_crowd_of_sleepers()
  reload_a_crowd()
  reload_from_a_named_pipe()
  time_keys_in_long_histories()
  search_again_after_a_long_schedule()
}
