// The screen as a whole.
import ./driver { Driver }
import ./sample_models { example }

test "it draws at any size" (width: u8, height: u8) {
  var driver = Driver(example("philosophers-fixed"), (width, height % 40))
  _ = driver.press("1122")
}

test "any keys can be pressed, in any order" (width: u8, height: u8, choices: List<u8>) {
  var driver = Driver(example("flags"), (width, height % 40))
  _ = driver.press("")
  for choice in choices {
    events = driver.session.active_events()
    driver.session.send_event(events[choice % events.size])
    _ = driver.wait(300ms)
    expect driver.app.selected < driver.app.thread_count()
  }
}

test "the title, the selected thread and the verdict are highlighted" {
  var driver = Driver(example("transfers"))
  _ = driver.search()
  highlighted = ui.highlighted_text(driver.frame())
  for text in ["m.threads", "step 2 of 2", "2 to_checking", "Deadlock in 2 steps"] {
    expect highlighted.contains(text)
  }

  expect not highlighted.contains("1 to_savings")
}
