// Reads one part of the screen out of the text that a Driver returns.
import unicode

// The title and the history say that there are steps ahead, and so are left out.
pub fn columns_of(screen: Str) -> Text { screen.cut_text("─ History").0.lines()[1..].join("\n") }

// Returns what each column says about whether its thread can move.
pub fn summaries_on(screen: Str) -> List<Text> {
  rows = screen.lines()
  rule = rows.find_where(row => row.contains("┄")) else panic("a column has a rule")
  rows[rule + 1].split_text("│").map(cell => "{cell.trim()}")
}

// Returns what each column says that its thread holds. That's lower down below a wait that wraps.
pub fn holdings_on(screen: Str) -> List<Text> {
  rows = columns_of(screen).lines().map(line => line.split_text("│").map(cell => "{cell.trim()}"))
  List.filled_by(rows[0].size, column => {
    held = rows.filter_map(cells => "{try (try cells.get(column)).strip_prefix("holds ")}")
    held.first() else panic("each column says what it holds")
  })
}

pub fn shared_on(screen: Str) -> Text {
  (screen.cut_text("Shared  ").1 else panic("the model has shared values")).cut('\n').0
}

// Returns the history's rows, from the heading down, without the explanation that's beside them.
pub fn history_on(screen: Str) -> List<Text> {
  rows = (screen.cut_text("─ History").1 else panic("the history has a heading")).lines()
  width = ("─ History" + rows[0].cut_text(" ─ ").0).char_count()
  rows[1..rows.size - 2].map(row => "{unicode.truncate(row, width, "").trim()}")
}

// Returns the explanation's heading, and then the rows below it.
pub fn explanation_on(screen: Str) -> List<Text> {
  rows = (screen.cut_text("─ History").1 else panic("the history has a heading")).lines()
  (before, title) = rows[0].cut_text(" ─ ")
  var texts: List<Text> = ["{(title else panic("so has the explanation")).cut_text(" ─").0}"]
  for row in rows[1..] {
    history = unicode.truncate(row, ("─ History " + before).char_count(), "")
    texts.push(row.trim_prefix(history).trim())
  }

  texts
}

// Returns the last rows of the screen, apart from the one for the keys or a notice.
pub fn banner_on(screen: Str, rows: Size) -> List<Text> {
  screen.lines().last_items(rows + 1)[..rows].map(row => "{row.trim()}")
}

pub fn bottom_line(screen: Str) -> Str { screen.trim_end().cut_last('\n').1 else screen }
