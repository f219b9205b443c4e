fn texts(source: Str) -> List<Text> { tokenize(source).map(token => token.text) }

fn report_of(source: Str) -> Text {
  _ = tokenize(source) catch mistake { return mistake.report("m", source) }
  "no mistake"
}

test "spaces between tokens are optional, and comments are dropped" {
  expect texts("n_1+=-2 # café\r\n\tx<=y#") == ["n_1", "+=", "-", "2", "\n", "x", "<=", "y", ""]
}

test "each token knows its line" {
  expect tokenize("a\n\nb").map(token => token.line) == [1, 1, 2, 3, 3]
}

test "a mistake is shown in its line" {
  expect report_of("a\n\tb && c\r\nd") == "m:2:4: write `and` in place of `&&`\n   b && c\n     ^"
  expect report_of("2nd") == "m:1:1: a name can't start with a digit\n  2nd\n  ^"
  expect report_of("café").contains("U+00E9")
}

test "any text is either split or reported" (source: Text) { _ = report_of(source) }

test "a long line is quoted around its mistake, and the column still counts from its start" {
  (left, right) = ("a".repeat(100), "b".repeat(100))
  expect report_of("{left}&{right}").lines() == [
    "m:1:101: write `and` in place of `&&`",
    "  …{left[..34]}&{right[..33]}…",
    "  {" ".repeat(35)}^",
  ]
}
