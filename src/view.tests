// A Session runs the view with no terminal.
import ./examples
import ./parser { parse }

const left = "\x1b[D"
const right = "\x1b[C"

type Driver { app: App, session: ui.Session }

fn with_source(source: Str, size: (Int, Int) = (80, 24)) -> Driver {
  Driver { app: App("model", parse(source)), session: ui.Session.new(size) }
}

fn with_example(name: Str, size: (Int, Int) = (80, 24)) -> Driver {
  with_source((examples.named(name) else panic("it's built in")).source, size)
}

// Returns the text on the screen after these keys are typed.
fn Driver.press(edit self, keys: Str) -> Text {
  @session.send_keys(keys, uses_alt: false)
  @session.render((edit provider) => with ui.View = edit provider { show(edit @app) }).text()
}

fn many_threads(count: Size) -> Text {
  List.filled_by(count, at => "thread t{at + 1} \{ work }\n").join("")
}

test "each column shows the next instruction, what's held and what's awaited" {
  var driver = with_example("transfers", (60, 24))
  screen = driver.press("112")
  expect screen.contains("▶ if in_checking >= 30") and screen.contains("│■ lock savings")
  expect screen.contains("holds checking, savings") and screen.contains("│holds nothing")
  expect screen.contains("│waits for savings")
  expect screen.contains("in_checking=100   in_savings=50")
}

test "a step that can't be taken says why, until the next key" {
  var driver = with_source(`mutex a; thread t { lock a }; thread u { unlock a }`)
  expect driver.press("11").contains("t has finished.")
  expect driver.press("2").contains("u would unlock a, which it doesn't hold (line 1).")
  expect driver.press("3").contains("There's no thread 3.")
  expect driver.press("x").contains("q quit") and driver.app.history.schedule == [0]
}

test "the arrows reach threads that have no digit and don't fit" {
  var driver = with_source(many_threads(12))
  expect driver.press("").contains("threads 1-5 of 12")
  screen = driver.press(left + "\r")
  expect screen.contains("threads 8-12 of 12") and screen.contains("✓ end")
  _ = driver.press(right + " ")
  expect driver.app.history.schedule == [11, 0]
}

test "long code scrolls, and a long instruction wraps" {
  code = "work;".repeat(50) + "await n == 1 or n == 2 or n == 345;" + "work;".repeat(50)
  var driver = with_source("counter n; thread t \{ {code} }", (24, 24))
  screen = driver.press("1".repeat(50))
  expect screen.contains("■ await n == 1 or n == 2\n  or n == 345\n")
}

test "it draws at any size" (width: u8, height: u8) {
  var driver = with_example("philosophers-fixed", (width, height % 40))
  _ = driver.press("1122")
}
