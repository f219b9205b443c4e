// The help, the menu of examples, and a problem with the file. A dialog takes every key while it's
// open.
import extra/term_ui as ui
import extra/tui { Run, Style }
import ./app { App }
import ./columns { faint }
import ./examples

const help: Str = embed "help.txt"
const width = ui.Length.fixed(78)

pub fn show(edit app: App, reload: fn(edit App)) {
  match copy app.dialog {
    :closed => {}
    :help => ui.dialog("help", "Help", width: width, () => {
      scrolling_text(edit app, help, "↑ ↓ scroll  Esc close")
    })
    :problem(report) => problem_dialog(edit app, report, reload)
    :examples(selected) => examples_dialog(edit app, selected)
  }
}

// Each failure has its own dialog, so its report starts at the top, even if it's the same one.
fn problem_dialog(edit app: App, report: Str, reload: fn(edit App)) {
  ui.dialog("problem {app.failed_reloads}", "Not reloaded", width: width, () => {
    scrolling_text(edit app, report, "↑ ↓ scroll  r reload  Esc close")
    if ui.is_pressed(:char('r')) {
      app.dialog = :closed
      reload(edit app)
    }
  })
}

fn scrolling_text(edit app: App, text: Str, keys: Str) {
  ui.scroll("lines", height: :fit, () => ui.text(text.trim_end()))
  ui.label(keys, style: faint)
  if is_closing() or ui.is_pressed(:enter) { app.dialog = :closed }
}

fn examples_dialog(edit app: App, selected: Size) {
  ui.dialog("examples", "Examples", width: width, () => {
    count = examples.all.size
    chosen = ui.list("names", count, selected, height: :fixed(count), at => {
      example = examples.all[at]
      name = Run { text: example.name.pad_end(19), style: Style { bold: true } }
      ui.styled_text([name, Run { text: example.summary() }], wraps: false)
    })

    if chosen != selected { app.dialog = :examples(chosen) }
    ui.label("↑ ↓ choose  Enter open  Esc close", style: faint)
    if ui.is_pressed(:enter) {
      app.open(examples.all[chosen].name, examples.all[chosen].model(), :example)
    }

    if is_closing() { app.dialog = :closed }
  })
}

fn is_closing() -> Bool { ui.is_pressed(:escape) or ui.is_pressed(:char('q')) }
