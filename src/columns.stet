// Draws a column for each thread: its code, whether it can move, and what it holds.
import extra/tui { Color, Frame, Run, Style }
import ./machine { Status }
import ./model
import ./scene { Scene }

// This includes the rule on a column's right. Five columns fit in 80 cells.
const min_width = 16

const thread_colors: [Color; _] = [:cyan, :magenta, :blue, :yellow, :green]

pub const faint = Style { dim: true }

pub fn thread_style(thread: Size) -> Style {
  Style { color: thread_colors[thread % thread_colors.size], bold: true }
}

// Returns the first thread that's shown, and how many are. They go by in pages, with the selection.
pub fn visible_threads(count: Size, selected: Size, width: Size) -> (Size, Size) {
  require selected < count
  claim result.0 <= selected < result.0 + result.1 <= count

  shown = ((width + 1) / min_width).clamp(1, count)
  (min(selected - selected % shown, count - shown), shown)
}

pub fn draw(edit frame: Frame, scene: Scene, selected: Size) {
  (first, shown) = visible_threads(scene.model.threads.size, selected, frame.columns)
  width = (frame.columns + 1) / shown - 1
  facts = List.filled_by(shown, place => fact_rows(scene, first + place, width))

  // The facts line up across the columns, and leave room for a heading, a line of code and a rule.
  tallest = facts.map(rows => rows.size).max() else panic("a model has a thread")
  rule_row = max(frame.rows - 1 - tallest, 2)
  for place, rows in facts {
    thread = first + place
    var column = Frame.new((width, frame.rows))
    heading = tui.truncate("{thread + 1} {scene.name(thread)}", width).pad_end(width)
    column.put(0, 0, heading, Style { ..thread_style(thread), reverse: thread == selected })
    for at, row in code_rows(scene, thread, width, rule_row - 1) { column.put_row(0, 1 + at, row) }
    column.put(0, rule_row, "┄".repeat(width), faint)
    for at, row in rows { column.put_row(0, rule_row + 1 + at, row) }

    left = place * (width + 1)
    frame.put_frame(left, 0, column)
    if place > 0 {
      for row in 0..frame.rows { frame.put(left - 1, row, "│", faint) }
    }
  }
}

// The marks differ as well as the colors, for a terminal that has no color.
table marker(status: Status) -> (Str, Color) {
  :ready     => ("▶", :green)
  :blocked   => ("■", :red)
  :finished  => ("✓", :usual)
  :faulty(_) => ("!", :red)
}

fn fact_rows(scene: Scene, thread: Size, width: Size) -> List<List<Run>> {
  (_, color) = marker(scene.status(thread))
  held = scene.holdings(thread)
  holdings = if held.is_empty() {
    Run { text: "holds nothing", style: faint }
  } else {
    Run { text: "holds {held.join(", ")}" }
  }

  tui.wrap([Run { text: scene.summary(thread), style: Style { color } }], width)
    + tui.wrap([holdings], width)
}

// Returns up to `height` rows of the thread's code, around its next instruction. That one is
// wrapped, so that all of it can be read, and the others are cut to fit.
fn code_rows(scene: Scene, thread: Size, width: Size, height: Size) -> List<List<Run>> {
  listing = scene.model.threads[thread].listing
  next = machine.next_instruction(scene.model, scene.state, thread)
  current = next?.listing_line else listing.size
  (mark, color) = marker(scene.status(thread))
  indent = if width < 24 { 1 } else { 2 }

  var rows = List<List<Run>>(), focus = (0, 0)
  for at in max(current - height, 0)..=min(current + height, listing.size) {
    line = listing.get(at) else model.Line { depth: 0, text: "end" }
    margin = " ".repeat(1 + min(line.depth * indent, width / 3))
    room = max(width - 1 - margin.size, 1)
    if at == current {
      top = rows.size
      style = Style { color, bold: true }
      for part, runs in tui.wrap([Run { text: line.text, style }], room) {
        var row: List<Run> = [Run { text: (if part == 0 { mark } else { " " }) + margin, style }]
        row.extend(runs)
        rows.push(row)
      }

      focus = (top, rows.size - top)
    } else if at < listing.size {
      rows.push([Run { text: " " + margin + tui.truncate(line.text, room) }])
    }
  }

  (focus_top, focus_height) = focus
  top = (focus_top - max(height - focus_height, 0) / 2).clamp(0, max(rows.size - height, 0))
  rows[top..].first_items(height)
}
