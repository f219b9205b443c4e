fn texts(source: Str) -> List<Text> { tokenize(source).map(token => token.text) }

fn report_of(source: Str) -> Text {
  _ = tokenize(source) catch mistake { return mistake.report("m", source) }
  "no mistake"
}

test "spaces between tokens are optional, and comments are dropped" {
  expect texts("n_1+=-2 # café\r\n\tx<=y#") == ["n_1", "+=", "-", "2", "\n", "x", "<=", "y", ""]
}

test "each token knows its line" {
  expect tokenize("a\n\nb").map(token => token.line) == [1, 1, 2, 3, 3]
}

test "a mistake is shown in its line" {
  expect report_of("a\n\tb && c\r\nd") == "m:2:4: write `and` in place of `&&`\n   b && c\n     ^"
  expect report_of("2nd") == "m:1:1: a name can't start with a digit\n  2nd\n  ^"
  expect report_of("café").contains("U+00E9")
}

test "any text is either split or reported" (source: Text) { _ = report_of(source) }

test "a long line is quoted around its mistake, and the column still counts from its start" {
  (left, right) = ("a".repeat(100), "b".repeat(100))
  expect report_of("{left}&{right}").lines() == [
    "m:1:101: write `and` in place of `&&`",
    "  …{left[..34]}&{right[..33]}…",
    "  {" ".repeat(35)}^",
  ]
}

// An editor may start a new line at any of these.
const line_enders: [Str; _] = ["\r", "\x0b", "\x0c", "\u{85}", "\u{2028}", "\u{2029}"]

// Returns every text of up to `most` of the pieces.
fn all_texts(pieces: [Str], most: Size) -> List<Text> {
  if most == 0 { return [""] }
  var all: List<Text> = [""]
  for rest in all_texts(pieces, most - 1) { all.append(pieces.map(piece => "{piece}{rest}")) }
  all
}

test "a comment is refused exactly if an editor may show some of it on a later line" {
  pieces = line_enders[..] + [" ", "\t", "x", "#", "é", "\u{a0}", "\u{2027}"]
  ending = each("", "\n")
  for comment in all_texts(pieces, 4) {
    var shown = copy comment
    for ender in line_enders { shown = shown.replace(ender, "\n") }
    (first_line, later_lines) = shown.cut('\n')
    source = "a\nb #{comment}{ending}"
    if (later_lines else "").trim_chars(ascii_set(" \t\n")).is_empty() {
      expect texts(source) == texts("a\nb{ending}")
    } else {
      column = 4 + first_line.char_count()
      expect report_of(source).starts_with("m:2:{column}: only a line feed can end a comment\n")
    }
  }
}
