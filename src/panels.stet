// The panels below the columns: the steps that have been taken, and who is stuck on what.
import extra/term_ui as ui
import extra/tui { Frame, Run, Style }
import ./columns { faint, thread_style }
import ./history { History }
import ./machine
import ./scene { Scene, separator_before }
import ./stuck { has_stuck_thread, stuck_threads }

pub const alarm = Style { color: :red, bold: true }

pub fn history_panel(history: History) {
  ui.column(width: :percent(36), () => {
    heading("History", Style { bold: true })
    ui.canvas((edit frame) => draw_history(edit frame, history))
  })
}

// Entry 0 is the start, and entry n is the nth step. The current one is kept near the middle.
fn draw_history(edit frame: Frame, history: History) {
  count = history.schedule.size + 1
  first = (history.at - frame.rows / 2).clamp(0, max(count - frame.rows, 0))
  number_width = "{count - 1}".size
  for entry in first..min(first + frame.rows, count) {
    is_current = entry == history.at
    style = Style { dim: entry > history.at, bold: is_current }
    number = "{if is_current { "▶" } else { " " }} {"{entry}".pad_start(number_width)} "
    frame.put(0, entry - first, number, style)
    if entry == 0 {
      frame.append("start", style)
      continue
    }

    thread = history.schedule[entry - 1]
    room = max(frame.columns - frame.write_position().0, 0)
    name = short_name(history, thread, room / 2)
    frame.append(name, Style { ..style, color: thread_style(thread).color })
    frame.append(tui.truncate(" " + step_text(history, entry - 1), room - name.char_count()), style)
  }
}

// A name that's cut could be another thread's too, so it comes after its column's number.
fn short_name(history: History, thread: Size, width: Size) -> Text {
  name = history.model.threads[thread].name
  if name.size <= width { name } else { tui.truncate("#{thread + 1} {name}", width) }
}

// A test's result comes first, so that it isn't what gets cut off.
fn step_text(history: History, step: Size) -> Text {
  instruction = history.instruction(step)
  model = history.model
  text: Text = match instruction.operation {
    :sleep(condvar, _) => "sleep {model.condvars[condvar]}"
    :wake(condvar) => "wake {model.condvars[condvar]}"
    :relock(lock) => "relock {model.locks[lock]}"
    else => model.threads[history.schedule[step]].text_of(instruction)
  }

  match machine.test_result(instruction.operation, history.states[step]) {
    some(true) => "✓ {text}"
    some(false) => "✗ {text}"
    none => text
  }
}

// A longer list of stuck threads is split, since laying it all out would slow a running search.
const names_per_paragraph = 100

// A paragraph is only worded when it's in view, since one can name every thread.
type Topic =
  | stuck(from: Size)
  | cycle(List<Size>)
  | trouble(thread: Size)
  | nobody_waiting
  | all_finished

pub fn explanation_panel(scene: Scene) {
  claim before heading(title, _) {
    title.starts_with("Deadlock") == machine.is_deadlock(scene.model(), scene.state())
  }

  claim before heading(title, _) {
    (title == "Stuck for good")
      == (has_stuck_thread(scene.model(), scene.state())
        and not machine.is_deadlock(scene.model(), scene.state()))
  }

  var topics = topics_of(scene)
  stuck = stuck_threads(scene.model(), scene.state())
  ui.column(width: :fill, () => {
    if machine.is_deadlocked(scene.model(), scene.state()) {
      heading("Deadlock: no thread can move", alarm)
    } else if not stuck.is_empty() {
      heading("Stuck for good", alarm)
      parts = stuck.size.ceil_div(names_per_paragraph)
      topics = List.filled_by(parts, at => Topic.stuck(at * names_per_paragraph)) + topics
    } else {
      heading("Who is waiting", Style { bold: true })
    }

    ui.scroll_list("explanation", topics.size, takes_focus: false, at => {
      ui.styled_text(paragraph(scene, stuck, topics[at]))
    })
  })
}

// Errors come first, then cycles, and then each thread that's waiting.
fn topics_of(scene: Scene) -> List<Topic> {
  var errors = List<Topic>(), waits = List<Topic>(), is_anyone_ready = false
  for thread in 0..scene.model().threads.size {
    match scene.status(thread) {
      :error(_) => errors.push(:trouble(thread))
      :blocked => waits.push(:trouble(thread))
      :ready => is_anyone_ready = true
      :finished => {}
    }
  }

  topics = errors + scene.cycles().map(cycle => Topic.cycle(cycle)) + waits
  if not topics.is_empty() { return topics }
  [if is_anyone_ready { :nobody_waiting } else { :all_finished }]
}

fn paragraph(scene: Scene, stuck: [Size], topic: Topic) -> List<Run> {
  match topic {
    :stuck(from) => {
      var runs = List<Run>()
      for at in from..min(from + names_per_paragraph, stuck.size) {
        is_last = at == stuck.size - 1
        text = if is_last { " can never step again." } else { separator_before(at + 1, stuck.size) }
        runs.extend([name_run(scene, stuck[at]), Run { text }])
      }

      runs
    }
    :cycle(threads) => {
      var runs: List<Run> = [Run { text: "Cycle: ", style: alarm }]
      for thread in threads { runs.extend([name_run(scene, thread), Run { text: " → " }]) }
      runs.push(name_run(scene, threads[0]))
      runs
    }
    :trouble(thread) => {
      trouble = scene.trouble(thread) else panic("the thread is blocked, or has an error")
      [name_run(scene, thread), Run { text: " " + trouble }]
    }
    :nobody_waiting => [Run { text: "No thread is waiting.", style: faint }]
    :all_finished => [Run { text: "Every thread has finished.", style: faint }]
  }
}

fn name_run(scene: Scene, thread: Size) -> Run {
  Run { text: scene.name(thread), style: thread_style(thread) }
}

fn heading(title: Str, style: Style) {
  ui.canvas(height: :fixed(1), (edit frame) => {
    frame.put(0, 0, "─".repeat(frame.columns), faint)
    frame.put(1, 0, " {title} ", style)
  })
}
