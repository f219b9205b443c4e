// Times the built program's keys and searches while it shows a very long schedule.
import io
import ./player { Player, start }

const file = "long.threads"
const time_for_100_keys = 2s

// The main thread does `opening`, and then goes round `body` 999 times in each round. It never lets
// the 30 workers start, so it ends in a deadlock after `steps` steps.
data LongModel {
  name: Str,
  declarations: Str,
  opening: Str = "",
  rounds: Int,
  body: Str,
  steps: Int,
  is_reloaded: Bool = false,  // Only the longest is, to keep this script well under a minute.
}

// This waits until the model's other thread has had its turn, so there's only one way to go on.
const after_the_other = "await ready == 1; lock m;"

// Each but the first has something that the screen could only tell by reading the earlier steps:
// who holds a permit, who holds a great many, or whether a sleeper's last notify was lost.
const long_models = [
  LongModel {
    name: "a lock",
    declarations: "mutex m",
    rounds: 200,
    body: "lock m; j += 1; unlock m",
    steps: 800_001,
  },
  LongModel {
    name: "one permit",
    declarations: "semaphore slot = 1",
    rounds: 350,
    body: "wait slot; j += 1; signal slot",
    steps: 1_400_001,
    is_reloaded: true,
  },
  LongModel {
    name: "many permits",
    declarations: """
      semaphore s = 999; mutex m; counter n, ready
      thread hoarder \{ while n < 998 \{ wait s; n += 1 }; ready = 1 }
      """,
    opening: after_the_other,
    rounds: 150,
    body: "wait s; j += 1; signal s",
    steps: 602_999,
  },
  LongModel {
    name: "a sleeper",
    declarations: """
      condvar c, d; mutex m; counter ready
      thread sleeper \{ notify c; lock m; ready = 1; wait c, m }
      """,
    opening: after_the_other,
    rounds: 150,
    body: "notify d; j += 1; work",
    steps: 600_007,
  },
]

// The edit gives the first worker another instruction, which it never reaches.
fn LongModel.source(self, is_edited: Bool) -> Text {
  round = "j = 0; while j < 999 \{ {@body} }; i += 1"
  main = "thread main \{ {@opening} while i < {@rounds} \{ {round} } }\n"
  workers = List.filled_by(30, at => {
    extra = if is_edited and at == 0 { "; work" } else { "" }
    "thread w{at + 1} \{ await done == 1{extra} }\n"
  })

  "{@declarations}\ncounter i, j, done\n{main}{workers.join("")}"
}

fn LongModel.check_time(self, what: Str, time: Duration, limit: Duration) {
  Console.print("with {@name}, {what}: {time.ms()} ms")
  if time > limit {
    panic("with {@name}, {what} took {time}, and should take at most {limit}")
  }
}

fn LongModel.verdict(self) -> Text {
  "Deadlock in {@steps.with_commas()} steps, and no shorter schedule has one."
}

fn LongModel.near_the_end(self) -> Text { "step {@steps - 100} of" }

// Returns how long the search that this key starts takes.
fn LongModel.search_again(self, edit player: Player, key: Str) -> Duration {
  player.play([(key, "Searching"), ("", @verdict())])
}

// It begins and ends at the history's last step. The answer to `a` shows that the keys before it
// have been handled.
fn LongModel.time_keys(self, edit player: Player) {
  back = player.play([("b".repeat(100) + "a", "nothing to load"), ("", @near_the_end())])
  @check_time("100 steps back", back, time_for_100_keys)
  forward = player.play([("f".repeat(100), "no thread can move")])
  @check_time("100 steps forward", forward, time_for_100_keys)
  refused = player.play([("9".repeat(100) + "a", "nothing to load")])
  @check_time("100 refused steps", refused, time_for_100_keys)
}

fn LongModel.time_reload(self, edit player: Player, time_to_search: Duration) {
  _ = player.play([("b".repeat(100), @near_the_end())])
  io.save(file, @source(is_edited: true))
  @check_time("the search that r starts", @search_again(edit player, "r"), time_to_search)
  @check_time("a search after that", @search_again(edit player, "s"), time_to_search)
}

fn main() {
  for model in long_models {
    io.save(file, model.source(is_edited: false))
    var player = Player(start(file))

    // A later search may take twice as long as the first, which has no history on the screen.
    time_to_search = player.play([("s", model.verdict())]) * 2
    model.check_time("the second search", model.search_again(edit player, "s"), time_to_search)
    model.time_keys(edit player)
    if model.is_reloaded { model.time_reload(edit player, time_to_search) }
    player.quit()
  }
}
