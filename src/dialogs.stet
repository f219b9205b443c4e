// The help, the menu of examples, and a problem with the file. A dialog takes every key while it's
// open.
import extra/term_ui as ui
import extra/tui { Run, Style }
import ./app { App }
import ./columns { faint }
import ./examples

const help: Str = embed "help.txt"
const width = ui.Length.fixed(78)

pub fn show(edit app: App) {
  match copy app.dialog {
    :closed => {}
    :help => text_dialog(edit app, "Help", help)
    :problem(report) => text_dialog(edit app, "Not reloaded", report)
    :examples(selected) => examples_dialog(edit app, selected)
  }
}

fn text_dialog(edit app: App, title: Str, text: Str) {
  ui.dialog("text", title, width: width, () => {
    ui.scroll("lines", height: :fit, () => ui.text(text.trim_end()))
    ui.label("↑ ↓ scroll  Esc close", style: faint)
    if is_closing() or ui.is_pressed(:enter) { app.dialog = :closed }
  })
}

fn examples_dialog(edit app: App, selected: Size) {
  ui.dialog("examples", "Examples", width: width, () => {
    count = examples.all.size
    chosen = ui.list("names", count, selected, height: :fixed(count), at => {
      example = examples.all[at]
      name = Run { text: example.name.pad_end(19), style: Style { bold: true } }
      ui.styled_text([name, Run { text: example.summary() }], wraps: false)
    })

    if chosen != selected { app.dialog = :examples(chosen) }
    ui.label("↑ ↓ choose  Enter open  Esc close", style: faint)
    if ui.is_pressed(:enter) {
      app.open(examples.all[chosen].name, examples.all[chosen].model(), :example)
    }

    if is_closing() { app.dialog = :closed }
  })
}

fn is_closing() -> Bool { ui.is_pressed(:escape) or ui.is_pressed(:char('q')) }
