// What the screen shows, and what each key does.
import extra/term_ui as ui
import extra/tui { Run, Style }
import ./app { App }
import ./banner
import ./columns { faint }
import ./dialogs
import ./machine { tallies }
import ./notices
import ./panels
import ./scene { Scene }

const replay_beat = 600ms

// This runs again after every key or timer, so the state changes only inside a handler. `reload`
// reads the file again.
pub fn show(edit app: App, reload: fn(edit App)) {
  claim search_keys called

  // Any key clears a notice and pauses a replay. It then does its usual job, unless that's to play.
  ui.intercept_keys(event => {
    app.notice.clear()
    replace(edit app.is_playing, false) and event is :key(:char('p'), :plain)
  })

  stepping_keys(edit app)
  history_keys(edit app)
  search_keys(edit app)
  if ui.is_pressed(:char('r')) { reload(edit app) }
  if ui.is_pressed(:char('e')) { app.dialog = :examples(0) }
  if ui.is_pressed(:char('?')) { app.dialog = :help }
  if ui.is_pressed(:char('q')) { ui.quit() }
  ui.with_size((width, height) => screen(app, width, height))
  dialogs.show(edit app, reload)
}

fn stepping_keys(edit app: App) {
  for thread, digit in "123456789".bytes {
    if ui.is_pressed(:char(Char(digit))) { app.step(thread) }
  }

  if ui.is_pressed(:left) { app.select_by(-1) }
  if ui.is_pressed(:right) { app.select_by(1) }
  if ui.is_pressed(:enter) or ui.is_pressed(:char(' ')) { app.step(app.selected) }
}

fn history_keys(edit app: App) {
  if ui.is_pressed(:up) or ui.is_pressed(:char('b')) or ui.is_pressed(:backspace) {
    app.move_by(-1)
  }

  if ui.is_pressed(:down) or ui.is_pressed(:char('f')) { app.move_by(1) }
  if ui.is_pressed(:home) { app.move_by(-app.history.at) }
  if ui.is_pressed(:end) { app.move_by(app.history.schedule.size) }
  if ui.is_pressed(:char('p')) { app.play() }
  if app.is_playing and ui.every("play", replay_beat) { app.play_next() }
}

fn search_keys(edit app: App) {
  claim ui.is_pressed(key: :char('s')) called
  claim after ui.is_pressed(key) returned true {
    if key == :char('s') { App.start_search called }
  }

  if ui.is_pressed(:char('s')) { app.start_search() }
  if ui.is_pressed(:escape) { app.cancel_search() }
  if ui.is_pressed(:char('l')) and not app.load_verdict() {
    app.notice = notices.no_schedule_to_load
  }

  if ui.is_pressed(:char('a')) and not app.load_side_finding() {
    app.notice = notices.no_side_finding
  }

  // Keys are handled between the slices.
  if app.progress is :running(_, _) and ui.every("search", 1ms) { app.continue_search() }
}

fn screen(app: App, width: Size, height: Size) {
  claim banner.show called
  claim before banner.show(progress) { identical(progress, app.progress) }

  scene = Scene(app.history)
  title_bar(app, width)
  ui.canvas((edit frame) => columns.draw(edit frame, scene, app.selected))
  shared_values(scene, max(height / 5, 1))
  ui.row(height: :percent(38), gap: 1, () => {
    panels.history_panel(app.history)

    // Each moment has its own component, so its explanation starts at the top.
    ui.component("moment {app.moment}", () => panels.explanation_panel(scene))
  })

  banner.show(app.progress)
  banner.show_side_finding(app.progress)
  bottom_line(app)
}

fn title_bar(app: App, width: Size) {
  count = app.thread_count()
  (first, shown) = columns.visible_threads(count, app.selected, width)
  threads = if shown < count { "threads {first + 1}-{first + shown} of {count} · " } else { "" }
  ui.row(gap: 2, padding: (1, 0), style: Style { reverse: true }, () => {
    ui.label(app.name, style: Style { bold: true }, width: :fill)
    ui.label("{threads}step {app.history.at} of {app.history.schedule.size}")
  })
}

// Locks aren't here, since each is in its holder's column.
fn shared_values(scene: Scene, max_rows: Size) {
  var values = List<Text>()
  for at, semaphore in scene.model().semaphores {
    values.push("{semaphore.name}: {Int(scene.state().permits[at]).with_noun("permit", "permits")}")
  }

  for at, counter in scene.model().counters {
    values.push("{counter.name}={scene.state().counters[at]}")
  }

  for at, tally in tallies(scene.model(), scene.state()) {
    untaken = if tally.wakeups > 0 {
      ", {Int(tally.wakeups).with_noun("wakeup", "wakeups")}"
    } else {
      ""
    }

    values.push("{scene.model().condvars[at]}: {tally.asleep} asleep{untaken}")
  }

  if values.is_empty() { return }
  ui.column(height: :at_most(max_rows), () => {
    ui.styled_text([Run { text: "Shared  ", style: faint }, Run { text: values.join("   ") }])
  })
}

const key_hints = [
  ("1-9", "step"),
  ("↑", "back"),
  ("↓", "forward"),
  ("p", "play"),
  ("s", "search"),
  ("e", "examples"),
  ("?", "help"),
  ("q", "quit"),
]

fn bottom_line(app: App) {
  if not app.notice.is_empty() { return ui.text(app.notice, style: Style { color: :yellow }) }
  var runs = List<Run>()
  for (key, action) in key_hints {
    runs.push(Run { text: key, style: Style { bold: true } })
    runs.push(Run { text: " {action}  ", style: faint })
  }

  ui.styled_text(runs, wraps: false)
}
