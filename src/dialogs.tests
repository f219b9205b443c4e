import random
import unicode
import ./driver { Driver, down, end, enter, escape, page_down, widest }
import ./parser
import ./sample_models { example, handoff, many_threads, pair, with_note }
import ./screen_parts { bottom_line }

// Returns what's in the dialog from the spot that its `^` points to, in the row above.
fn pointed_to(source: Str) -> Text {
  var driver = Driver(many_threads(1))
  rows = driver.reload_as(source).lines()
  row = rows.find_where(each => each.contains("^")) else panic("a report has a ^")
  above = unicode.truncate(rows[row - 1], unicode.display_width(rows[row].cut('^').0), "")
  rows[row - 1].trim_prefix(above)
}

// Every dialog

test "a dialog takes the keys until it's closed" {
  var driver = Driver(example("transfers"))
  before = driver.press("")
  _ = driver.press(each("?", "e") + "1s" + each(escape, "q"))
  expect driver.wait(1s) == before and not driver.session.has_quit()
}

test "the help and the menu of examples ignore r" {
  var driver = Driver(pair, widest)
  before = driver.press(each("?", "e"))
  expect driver.reload_as(each(handoff, "}")) == before and not before.contains("r reload")
}

// The help

test "the help scrolls to the language" {
  var driver = Driver(example("transfers"))
  screen = driver.press("?")
  expect screen.contains("step that thread") and screen.contains("Esc close")
  expect screen.contains("a            load the error or stuck thread that it also met")
  expect driver.press(end).contains("loop \{ break }")
}

test "the help teaches condvars" {
  var driver = Driver(example("lost-wakeup"))
  _ = driver.press("?")
  screen = driver.press(end)
  expect screen.contains("wait changed, a")
    and screen.contains("notify changed; notify_all changed")
  expect screen.contains("wait c, m is three steps")
}

test "the help says what r keeps" {
  var driver = Driver(example("transfers"))
  expect driver.press("?").contains("read the file again. It keeps your steps, your place,")
}

test "the model in the help is valid" {
  rest = help.cut_text("MODELS").1 else panic("the help has that heading")
  expect parser.parse(rest.cut_text("A deadlock").0).threads.size == 1
}

// The menu of examples

test "no example's summary is cut off at 80 columns" {
  var driver = Driver(example("transfers"))
  screen = driver.press("e")
  for listed in examples.all { expect screen.contains(listed.summary()) }
}

test "opening an example drops the last model's steps and verdict" {
  var driver = Driver(example("back-off"))
  _ = driver.press("1")
  _ = driver.search()
  expect driver.press("e").contains("Two bank transfers")
  screen = driver.press(down + down + enter)
  expect screen.contains("1 to_savings") and screen.contains("step 0 of 0")
  expect screen.contains("Not searched yet") and not screen.contains("Examples")
}

test "opening an example ends a search of the last model" {
  var driver = Driver(many_threads(30))
  _ = driver.press("se")
  _ = driver.press(enter)
  screen = driver.wait(1s)
  expect screen.contains("1 plato") and screen.contains("Not searched yet")
}

test "an example is searched with the limit from the command line" {
  var driver = Driver(pair, limit: 5)
  expect driver.press("e" + enter).contains("1 plato")
  expect driver.search().contains("Inconclusive: stopped at the limit of 5 states.")
}

// The box that says "Not reloaded"

test "a reload's problem is shown until it's closed" {
  var driver = Driver(example("transfers"))
  before = driver.press("")
  screen = driver.reload_as(`thread t { lock a }`)
  expect screen.contains("Not reloaded") and screen.contains("m.threads:1:17: `a` isn't declared")
  expect driver.press(enter) == before
}

test "r reads the file again while Not reloaded is shown" {
  var driver = Driver(pair, widest)
  _ = driver.press("12")
  first = driver.reload_as(pair + "\n}")
  expect first.contains("Not reloaded") and first.contains("m.threads:4:1:")

  second = driver.reload_as(with_note(pair + "\n}"))
  expect second.contains("Not reloaded") and second.contains("m.threads:5:1:")
  expect second.contains("↑ ↓ scroll  r reload  Esc close")

  mended = driver.reload_as(with_note(pair))
  expect not mended.contains("Not reloaded") and bottom_line(mended) == "Reloaded, at step 2 of 2."
}

test "a file that was removed can be written and read again" {
  var driver = Driver(pair)
  _ = driver.press("12")
  missing = driver.reload_as(none)
  expect missing.contains("Not reloaded")
  expect missing.contains("can't read m.threads: no such file or folder")

  screen = driver.reload_as(pair)
  expect not screen.contains("Not reloaded") and bottom_line(screen) == "Reloaded, at step 2 of 2."
}

// One report is long enough to scroll, and may come twice in a row.
test "r in the box does just what Esc and then r do" (seed: u64) {
  set_time_limit(120s)
  too_long = "thread t \{ lock {"x".repeat(3000)} }"
  sources: [Str?; _] = [pair, handoff, "}", too_long, too_long, none]
  keys = ["", "1", "2", "s", down, end, page_down, "e{enter}"]
  var rng = random.new(seed)
  var driver = Driver(pair, widest)
  var expected = Driver(pair, widest)
  var is_open = false
  for _ in 0..12 {
    typed = keys[rng.below(keys.size - if is_open { 1 } else { 0 })]
    _ = driver.press(typed)
    _ = expected.press(typed)
    if is_open { _ = expected.press(escape) }

    source = sources[rng.below(sources.size)]
    is_open = expected.reload_as(source).contains("Not reloaded")
    expect driver.reload_as(source).contains("Not reloaded") == is_open
    expect driver.finish_search() == expected.finish_search()
  }
}

test "a reload points to a mistake in a long line" {
  code = "lock a; work read; unlock a; ".repeat(3)
  expect pointed_to("mutex a\nthread r1 \{ {code}lock zz; work read; unlock a }").starts_with("zz")
}

test "a reload points to the mistake, wherever it is in a line of any length" (seed: u64) {
  var rng = random.new(seed)
  before = "\t".repeat(rng.below(4)) + "work; ".repeat(rng.below(20))
  after = "; work".repeat(rng.below(20)) + " # " + each("why ", "なぜ").repeat(rng.below(40))
  expect pointed_to("thread t \{\n{before}lock missing{after}\n}").starts_with("missing")
}
