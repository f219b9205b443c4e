// Runs the built program on very wide models, and on a named pipe.
import exec
import file_details
import io
import ./player { Player, play_and_quit, start }

// The model has a billion states, so this shows that a real search can be canceled, and that one
// stops at the default limit.
fn search_a_huge_model() {
  io.save("wide.threads", List.filled_by(30, at => "thread t{at} \{ work }\n").join(""))
  play_and_quit(start("wide.threads"), [
    ("1", "step 1 of 1"),
    ("b", "step 0 of 1"),
    ("s", "Searching"),
    ("\x1b", "Inconclusive: canceled"),
    ("s", "Inconclusive: stopped at the limit of 1,600,000 states."),
    ("e\rs", "Deadlock in 5 steps"),
  ])
}

// Half of the crowd waits for a thread that has finished, and half for one that's only waiting.
fn search_a_crowd_of_stuck_threads() {
  var lines: List<Text> = [
    `mutex m, n, o`,
    `thread quitter { lock m }`,
    `thread busy { lock n; loop { work } }`,
    `thread patient { lock o; lock n }`,
  ]
  for at in 0..100_000 {
    lines.push("thread t{at} \{ lock {if at < 50_000 { "m" } else { "o" }} }")
  }

  io.save("crowd.threads", lines.join("\n"))
  play_and_quit(start("crowd.threads"), [
    ("123", "t0, t1, t2, "),
    ("s", "Inconclusive: stopped at the limit of 799 states."),
  ])
}

// Each of the crowd is a helper of all the others, and only the last thread can run.
fn search_a_crowd_of_helpers() {
  crowd = List.filled_by(100_000, at => "thread t{at} \{ await n < 0; n = 0 }\n").join("")
  io.save("helpers.threads", "counter n\n" + crowd + `thread last { loop { n = 1 - n } }`)
  play_and_quit(start("helpers.threads"), [
    ("", "Who is waiting"),
    ("s", "Free of deadlock: every reachable state was covered, 2 in all."),
  ])
}

// A state with condvars is larger, so the default limit is lower.
fn search_a_crowd_of_sleepers() {
  crowd = List.filled_by(1000, at => "thread t{at} \{ lock m; wait c, m; unlock m }\n").join("")
  io.save("sleepers.threads", `mutex m; condvar c; thread boss { loop { notify c } }; ` + crowd)
  play_and_quit(start("sleepers.threads"), [
    ("22331", "c: 2 asleep, 1 wakeup"),
    ("s", "Inconclusive: stopped at the limit of 39,525 states."),
  ])
}

fn reload_a_crowd() {
  crowd = List.filled_by(100_000, at => "thread t{at} \{ work }\n").join("")
  io.save("edited.threads", crowd)
  var player = Player(start("edited.threads"))
  _ = player.play([("s", "stopped at the limit of 799 states."), ("1234b", "step 3 of 4")])

  // This edit only renames the threads.
  io.save("edited.threads", crowd.replace("thread t", "thread u"))
  _ = player.play([
    ("r", "Reloaded, at step 3 of 4."),
    ("", "3 u2 work"),
    ("", "stopped at the limit of 799 states."),
  ])

  // This one makes the third thread's step an error.
  io.save("edited.threads", "mutex m\n" + crowd.replace(`t2 { work }`, `t2 { unlock m }`))
  _ = player.play([
    ("r", "Reloaded, at step 2 of 2. Dropped 2 steps"),
    ("", "Also an error after 0 steps."),
  ])

  player.quit()
}

// Nothing writes to the pipe a second time, so the reload has to give up.
fn reload_from_a_named_pipe() {
  io.save("small.threads", "thread t \{ work }")
  file_details.make_pipe("pipe", 0o600)
  child = start("pipe")
  _ = exec.run("cp small.threads pipe", timeout: 10s)
  play_and_quit(child, [("r", "Not reloaded"), ("\r1", "step 1 of 1")])
}

fn main() {
  search_a_huge_model()
  search_a_crowd_of_stuck_threads()
  search_a_crowd_of_helpers()
  search_a_crowd_of_sleepers()
  reload_a_crowd()
  reload_from_a_named_pipe()
}
