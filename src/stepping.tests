// The keys that take steps, move through them and play them.
import ./driver { Driver, backspace, enter, left, right, up, wide }
import ./examples
import ./sample_models { example, many_threads, pair }
import ./screen_parts { bottom_line, columns_of, holdings_on }

test "a step that can't be taken says why, until the next key" {
  var driver = Driver(`mutex a; thread t { lock a }; thread u { unlock a }`)
  expect driver.press("11").contains("t has finished.")
  expect driver.press("2").contains("u would unlock a, which it doesn't hold (line 1).")
  expect driver.press("3").contains("There's no thread 3.")
  expect driver.press("x").contains("q quit") and driver.app.history.schedule == [0]
}

test "the arrows reach threads that have no digit and don't fit" {
  var driver = Driver(many_threads(12))
  expect driver.press("").contains("threads 1-5 of 12")
  screen = driver.press(left + enter)
  expect screen.contains("threads 8-12 of 12") and screen.contains("✓ end")
  _ = driver.press(right + " ")
  expect driver.app.history.schedule == [11, 0]
}

test "moving through the history chooses the thread that took the last step" {
  var driver = Driver(pair, wide)
  expect driver.press("11112" + backspace).contains("step 4 of 5")
  expect bottom_line(driver.press(enter)) == "one has finished."

  screen = driver.press("f" + enter)
  expect screen.contains("step 6 of 6") and holdings_on(screen) == ["nothing", "a, b"]
}

test "stepping back restores every column and shared value" (which: u8, threads: List<u8>) {
  set_time_limit(120s)
  var driver = Driver(examples.all[which % examples.all.size].source)
  var earlier: List<Text> = [columns_of(driver.press(""))]
  for thread in threads {
    screen = driver.press("{1 + thread % driver.app.thread_count()}")
    if driver.app.notice.is_empty() { earlier.push(columns_of(screen)) }
  }

  expect earlier[0].contains("holds nothing")
  _ = earlier.pop()
  for expected in reverse earlier { expect columns_of(driver.press(up)) == expected }
}

test "p replays a schedule from the start, and stops at its end" {
  var driver = Driver(example("transfers"))
  expect driver.press("p").contains("There are no steps to play yet.")
  found = driver.search()
  expect driver.press("p").contains("step 0 of 2")
  expect driver.wait(600ms).contains("step 1 of 2")
  expect driver.wait(600ms) == found and not driver.app.is_playing
}

test "any key pauses a replay, and p carries on from there" {
  var driver = Driver(example("transfers"))
  _ = driver.press("111p")
  _ = driver.wait(600ms)
  _ = driver.press(each("p", right))
  expect driver.wait(1m).contains("step 1 of 3")
  _ = driver.press("p")
  expect driver.wait(600ms).contains("step 2 of 3")
}
