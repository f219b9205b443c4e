// Times the built program's keys and searches while it shows a very long schedule.
import io
import ./player { play_with, start }

fn check_time(what: Str, time: Duration, limit: Duration) {
  Console.print("{what}: {time.ms()} ms")
  if time > limit { panic("{what} took {time}, and should take at most {limit}") }
}

// Its main thread goes round `body` 999 times for each round, and never lets the workers start.
fn long_model(declarations: Str, rounds: Int, body: Str) -> Text {
  inner = "while j < 999 \{ {body} }"
  main = "thread main \{ while i < {rounds} \{ j = 0; {inner}; i += 1 } }\n"
  workers = List.filled_by(30, at => "thread w{at + 1} \{ await done == 1 }\n")
  "{declarations}\ncounter i, j, done\n{main}{workers.join("")}"
}

fn search_again_after_a_long_schedule() {
  source = long_model("semaphore slot = 1", 350, "wait slot; j += 1; signal slot")
  verdict = "Deadlock in 1,400,001 steps, and no shorter schedule has one."
  back = "b".repeat(100)
  turns: [(Str, Str); _] = [
    ("s", verdict),
    (back, "step 1399901 of"),
    ("r", "Searching"),
    ("", verdict),
    ("s", "Searching"),
    ("", verdict),
  ]
  io.save("long.threads", source)
  times = play_with(start("long.threads"), turns, keys => {
    if keys == "r" {
      io.save("long.threads", source.replace_first("== 1", "== 1; work"))
    }
  })

  check_time("100 steps back", times[1], 2s)
  check_time("the search after r", times[2] + times[3], times[0] * 2)
  check_time("the search after s", times[4] + times[5], times[0] * 2)
}

// Each has something that the screen could only tell by reading the earlier steps: nothing at all,
// who holds a great many permits, or whether a sleeper's last notify was lost.
fn long_models() -> List<(Text, Text)> {
  hoarder = `thread hoarder { while n < 998 { wait s; n += 1 }; ready = 1 }`
  sleeper = `thread sleeper { notify c; lock m; ready = 1; wait c, m }`
  [
    ("a lock", long_model("mutex m", 200, "lock m; j += 1; unlock m")),
    ("permits", after_opening("semaphore s = 999; counter n", hoarder, "wait s; j += 1; signal s")),
    ("a sleeper", after_opening("condvar c, d", sleeper, "notify d; j += 1; work")),
  ]
}

// Its main thread waits until the other is ready and has freed m, so there's only one way to go on.
fn after_opening(declarations: Str, other: Str, body: Str) -> Text {
  source = long_model("{declarations}; mutex m; counter ready\n{other}", 150, body)
  source.replace(`thread main {`, `thread main { await ready == 1; lock m;`)
}

// Nothing may be slow at the end of a long history. The answer to `a` shows that the keys before it
// have been handled.
fn time_keys_in_long_histories() {
  (back, forward, refused) = ("b".repeat(100) + "a", "f".repeat(100), "9".repeat(100) + "a")
  turns: [(Str, Str); _] = [
    ("s", "Deadlock in"),
    ("s", "Searching"),
    ("", "Deadlock in"),
    (back, "nothing to load"),
    (forward, "no thread can move"),
    (refused, "nothing to load"),
  ]
  for (name, source) in long_models() {
    io.save("long.threads", source)
    times = play_with(start("long.threads"), turns, _ => {})
    check_time("with {name}, the second search", times[1] + times[2], times[0] * 2)
    check_time("with {name}, 100 steps back", times[3], 2s)
    check_time("with {name}, 100 steps forward", times[4], 2s)
    check_time("with {name}, 100 refused steps", times[5], 2s)
  }
}

fn main() {
  time_keys_in_long_histories()
  search_again_after_a_long_schedule()
}
