// Draws a column for each thread: its code, whether it can move, and what it holds.
import extra/tui { Color, Frame, Run, Style }
import ./machine { Status }
import ./model { Line }
import ./scene { Scene }

// This includes the rule on a column's right. Five columns fit in 80 cells.
const min_width = 16

const thread_colors: [Color; _] = [:cyan, :magenta, :blue, :yellow, :green]

pub const faint = Style { dim: true }

pub fn thread_style(thread: Size) -> Style {
  Style { color: thread_colors[thread % thread_colors.size], bold: true }
}

// Returns the first thread that's shown, and how many are. They go by in pages, with the selection.
pub fn visible_threads(count: Size, selected: Size, width: Size) -> (Size, Size) {
  require selected < count
  claim result.0 <= selected < result.0 + result.1 <= count

  shown = ((width + 1) / min_width).clamp(1, count)
  (min(selected - selected % shown, count - shown), shown)
}

pub fn draw(edit frame: Frame, scene: Scene, selected: Size) {
  (first, shown) = visible_threads(scene.model().threads.size, selected, frame.columns)
  width = (frame.columns + 1) / shown - 1
  rule_row = 1 + code_height(scene, first, shown, width, frame.rows)
  for place in 0..shown {
    thread = first + place
    var column = Frame.new((width, frame.rows))
    heading = tui.truncate("{thread + 1} {scene.name(thread)}", width).pad_end(width)
    column.put(0, 0, heading, Style { ..thread_style(thread), reverse: thread == selected })
    for at, row in code_rows(scene, thread, width, rule_row - 1) { column.put_row(0, 1 + at, row) }
    column.put(0, rule_row, "┄".repeat(width), faint)
    for at, row in fact_rows(scene, thread, width, frame.rows - rule_row - 1) {
      column.put_row(0, rule_row + 1 + at, row)
    }

    left = place * (width + 1)
    frame.put_frame(left, 0, column)
    if place > 0 {
      for row in 0..frame.rows { frame.put(left - 1, row, "│", faint) }
    }
  }
}

// The facts line up across the columns, and the code has the rows that they leave. If there are too
// few for both, the next instructions may have a third.
fn code_height(scene: Scene, first: Size, shown: Size, width: Size, height: Size) -> Size {
  var facts = 0, instruction = 1
  for thread in first..first + shown {
    facts = max(facts, fact_rows(scene, thread, width, height).size)
    instruction = max(instruction, next_rows(scene, thread, width, height).size)
  }

  room = height - 2  // The heading and the rule have a row each.
  max(room - facts, (room / 3).clamp(1, instruction))
}

// The marks differ as well as the colors, for a terminal that has no color.
table marker(status: Status) -> (Str, Color) {
  :ready    => ("▶", :green)
  :blocked  => ("■", :red)
  :finished => ("✓", :usual)
  :error(_) => ("!", :red)
}

// The status and the holdings may each have half of the rows, and any that the other doesn't need.
fn fact_rows(scene: Scene, thread: Size, width: Size, height: Int) -> List<List<Run>> {
  (_, color) = marker(scene.status(thread))
  held = scene.holdings(thread)
  holdings = if held.is_empty() {
    Run { text: "holds nothing", style: faint }
  } else {
    Run { text: "holds {held.join(", ")}" }
  }

  status_height = max(height - wrap_within(holdings, width, height).size, height / 2)
  status = Run { text: scene.summary(thread), style: Style { color } }
  status_rows = wrap_within(status, width, status_height)
  status_rows + wrap_within(holdings, width, height - status_rows.size)
}

// Wraps the text into up to `height` rows, but at least one. If some is left out, the last row ends
// in an ellipsis.
fn wrap_within(run: Run, width: Size, height: Int) -> List<List<Run>> {
  var rows = tui.wrap([run], width)
  last = max(height - 1, 0)
  if rows.size > last + 1 {
    rest = rows.split_off(last).flat_map(row => row.map(part => part.text)).join("")
    rows.push([Run { text: tui.truncate(rest, width), style: run.style }])
  }

  rows
}

// Returns up to `height` rows of the thread's code, around its next instruction. That one is
// wrapped, so that it can be read, and the others are cut to fit.
fn code_rows(scene: Scene, thread: Size, width: Size, height: Size) -> List<List<Run>> {
  listing = scene.model().threads[thread].listing
  current = current_line(scene, thread)
  var rows = List<List<Run>>(), focus = (0, 0)
  for at in max(current - height, 0)..=min(current + height, listing.size) {
    if at == current {
      next = next_rows(scene, thread, width, height)
      focus = (rows.size, next.size)
      rows.append(next)
    } else if listing.get(at) is some(line) {
      (margin, room) = indentation(line, width)
      rows.push([Run { text: " " + margin + tui.truncate(line.text, room) }])
    }
  }

  (focus_top, focus_height) = focus
  top = (focus_top - max(height - focus_height, 0) / 2).clamp(0, max(rows.size - height, 0))
  rows[top..].first_items(height)
}

// Returns the thread's next instruction, or "end", with its mark.
fn next_rows(scene: Scene, thread: Size, width: Size, height: Size) -> List<List<Run>> {
  listing = scene.model().threads[thread].listing
  line = listing.get(current_line(scene, thread)) else Line { depth: 0, text: "end" }
  (margin, room) = indentation(line, width)
  (mark, color) = marker(scene.status(thread))
  style = Style { color, bold: true }
  var rows = wrap_within(Run { text: line.text, style }, room, height)
  for part, edit row in rows {
    row.insert(0, Run { text: (if part == 0 { mark } else { " " }) + margin, style })
  }

  rows
}

// It's one past the listing's last line if the thread has finished.
fn current_line(scene: Scene, thread: Size) -> Size {
  next = machine.next_instruction(scene.model(), scene.state(), thread)
  next?.listing_line else scene.model().threads[thread].listing.size
}

// Returns the spaces between a line's mark and its text, and the width that's left for the text.
fn indentation(line: Line, width: Size) -> (Text, Size) {
  indent = if width < 24 { 1 } else { 2 }
  margin = " ".repeat(1 + min(line.depth * indent, width / 3))
  room = max(width - 1 - margin.size, 1)
  (margin, room)
}
