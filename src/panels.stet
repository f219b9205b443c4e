// The panels below the columns: the steps that have been taken, and who is stuck on what.
import extra/term_ui as ui
import extra/tui { Frame, Run, Style }
import ./columns { faint, thread_style }
import ./history { History }
import ./machine
import ./scene { Scene }

pub const alarm = Style { color: :red, bold: true }

pub fn history_panel(history: History) {
  ui.column(width: :percent(36), () => {
    heading("History", Style { bold: true })
    ui.canvas((edit frame) => draw_history(edit frame, history))
  })
}

// Entry 0 is the start, and entry n is the nth step. The current one is kept near the middle.
fn draw_history(edit frame: Frame, history: History) {
  count = history.schedule.size + 1
  first = (history.at - frame.rows / 2).clamp(0, max(count - frame.rows, 0))
  number_width = "{count - 1}".size
  for entry in first..min(first + frame.rows, count) {
    is_current = entry == history.at
    style = Style { dim: entry > history.at, bold: is_current }
    number = "{if is_current { "▶" } else { " " }} {"{entry}".pad_start(number_width)} "
    frame.put(0, entry - first, number, style)
    if entry == 0 {
      frame.append("start", style)
      continue
    }

    thread = history.schedule[entry - 1]
    room = max(frame.columns - frame.write_position().0, 0)
    name = tui.truncate(history.model.threads[thread].name, room / 2)
    frame.append(name, Style { ..style, color: thread_style(thread).color })
    frame.append(tui.truncate(" " + step_text(history, entry - 1), room - name.char_count()), style)
  }
}

// A test's result comes first, so that it isn't what gets cut off.
fn step_text(history: History, step: Size) -> Text {
  instruction = history.instruction(step)
  text = history.model.threads[history.schedule[step]].text_of(instruction)
  match machine.test_result(instruction.operation, history.states[step]) {
    some(true) => "✓ {text}"
    some(false) => "✗ {text}"
    none => text
  }
}

pub fn explanation_panel(scene: Scene) {
  is_deadlock = machine.is_deadlocked(scene.model, scene.state)
  paragraphs = explanation(scene)
  ui.column(width: :fill, () => {
    if is_deadlock {
      heading("Deadlock: no thread can move", alarm)
    } else {
      heading("Who is waiting", Style { bold: true })
    }

    ui.scroll_list("explanation", paragraphs.size, takes_focus: false, at => {
      ui.styled_text(paragraphs[at])
    })
  })
}

fn explanation(scene: Scene) -> List<List<Run>> {
  var paragraphs = List<List<Run>>()
  for cycle in scene.cycles() {
    var runs: List<Run> = [Run { text: "Cycle: ", style: alarm }]
    for thread in cycle { runs.extend([name_run(scene, thread), Run { text: " → " }]) }
    runs.push(name_run(scene, cycle[0]))
    paragraphs.push(runs)
  }

  for thread in 0..scene.model.threads.size {
    trouble = scene.trouble(thread) else continue
    paragraphs.push([name_run(scene, thread), Run { text: " " + trouble }])
  }

  if paragraphs.is_empty() {
    is_over = scene.names_where(thread => scene.status(thread) is :ready).is_empty()
    text = if is_over { "Every thread has finished." } else { "No thread is waiting." }
    paragraphs.push([Run { text, style: faint }])
  }

  paragraphs
}

fn name_run(scene: Scene, thread: Size) -> Run {
  Run { text: scene.name(thread), style: thread_style(thread) }
}

fn heading(title: Str, style: Style) {
  ui.canvas(height: :fixed(1), (edit frame) => {
    frame.put(0, 0, "─".repeat(frame.columns), faint)
    frame.put(1, 0, " {title} ", style)
  })
}
