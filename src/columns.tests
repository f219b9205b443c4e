import random { Rng }
import ./driver { Driver }
import ./history { History }
import ./parser { parse }
import ./sample_models { example, many_threads }
import ./screen_parts { columns_of }

// A thread that has taken its own `locks`, and has come to its last instruction.
data Sample { locks: List<Text>, keyword: Text, condition: Text }

fn random_sample(edit rng: Rng, thread: Size) -> Sample {
  locks = List.filled_by(rng.below(12), lock => "m{"x".repeat(rng.below(24))}{thread}_{lock}")
  comparisons = List.filled_by(1 + rng.below(12), _ => "n == {1 + rng.below(999)}")
  keyword = if rng.below(2) == 0 { "await" } else { "if" }
  Sample { locks, keyword, condition: comparisons.join(" or ") }
}

fn Sample.instruction(self) -> Text { "{@keyword} {@condition}" }

// Returns what its column has to say: the next instruction, any wait, and what's held.
fn Sample.facts(self) -> List<Text> {
  [
    @instruction(),
    if @keyword == "await" { "waits until {@condition}" } else { "ready" },
    "holds {if @locks.is_empty() { "nothing" } else { @locks.join(", ") }}",
  ]
}

fn history_of(samples: [Sample]) -> History {
  var source = "counter n\n", schedule = List<Size>()
  for thread, sample in samples {
    declarations = sample.locks.map(lock => "mutex {lock}\n").join("")
    locks = sample.locks.map(lock => "lock {lock}; ").join("")
    block = if sample.keyword == "if" { "\{}" } else { "" }
    source.add("{declarations}thread t{thread} \{ {locks}{sample.instruction()} {block} }\n")
    schedule.grow_by(sample.locks.size, thread)
  }

  var history = History(parse(source))
  history.load(schedule)
  history
}

// Reads those three facts from a column, without their spaces, which wrapping drops.
fn facts_in(frame: Frame, place: Size) -> List<Text> {
  cells = frame.text().lines().map(line => "{line.split_text("│").get(place) else ""}")
  column = cells.join("").replace(" ", "").replace("■", "▶")
  (code, some(facts)) = column.cut_text("┄") else panic("a column has a rule")
  status_and_holdings = facts.replace("┄", "")
  status = status_and_holdings.cut_text("holds").0
  [code.cut_text("▶").1 else "", status, status_and_holdings.trim_prefix(status)]
}

test "each column shows the next instruction, what's held and what's awaited" {
  var driver = Driver(example("transfers"), (60, 24))
  screen = driver.press("112")
  expect screen.contains("▶ if in_checking >= 30") and screen.contains("│■ lock savings")
  expect screen.contains("holds checking, savings") and screen.contains("│holds nothing")
  expect screen.contains("│waits for savings")
  expect screen.contains("in_checking=100   in_savings=50")
}

test "long code scrolls, and a long instruction wraps" {
  code = "work;".repeat(50) + "await n == 1 or n == 2 or n == 345;" + "work;".repeat(50)
  var driver = Driver("counter n; thread t \{ {code} }", (24, 24))
  screen = driver.press("1".repeat(50))
  expect screen.contains("■ await n == 1 or n == 2\n  or n == 345\n")
}

test "a column that has no room for all that its thread holds says so" {
  names = "alice bob carol dave erin frank grace heidi ivan judy".words().list()
  accounts = names.map(name => "account_{name}")
  locks = accounts.map(account => "lock {account}; ").join("")
  var driver = Driver(
    [
      "mutex {accounts.join(", ")}",
      "thread audit \{ {locks}work sum }",
      "thread pay \{ lock account_judy }",
      many_threads(3),
    ].join("\n")
  )
  screen = columns_of(driver.press("1".repeat(10)))
  expect screen.contains("account_alice") and screen.contains("…")
  expect screen.contains("│■ lock") and screen.contains("│  account_judy")
}

test "a long wait doesn't push out what its thread holds" {
  condition = List.filled(8, "ticket == 1").join(" and ") + " and ticket == 2".repeat(2)
  var driver = Driver(
    "mutex printer; counter ticket; thread t \{ lock printer; await {condition} }\n"
      + many_threads(4)
  )
  expect columns_of(driver.press("1")).contains("holds printer")
}

// Five rows are enough for a heading, a rule and a row for each fact.
test "each fact is shown whole, or else its start and an ellipsis" (seed: u64) {
  var rng = random.new(seed)
  samples = List.filled_by(1 + rng.below(6), thread => random_sample(edit rng, thread))
  history = history_of(samples)
  has_room = rng.below(4) == 0
  var frame = Frame.new((15 + rng.below(120), if has_room { 80 } else { 5 + rng.below(20) }))
  draw(edit frame, Scene(history), 0)

  for thread in 0..visible_threads(samples.size, 0, frame.columns).1 {
    for at, shown in facts_in(frame, thread) {
      whole = samples[thread].facts()[at].replace(" ", "")
      if shown == whole { continue }
      expect not has_room and shown.ends_with("…")
      expect shown != "…" and whole.starts_with(shown.trim_suffix("…"))
    }
  }
}
