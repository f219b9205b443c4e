// Splits a model's source into tokens, and words a mistake in it.
import unicode

// `start` and `end` are offsets in the source.
pub data Token { kind: Kind, text: Text, start: Size, end: Size, line: Size }

pub type Kind = word | number | symbol | end_of_line | end_of_file

pub data Mistake { offset: Size, message: Text }

const blanks = ascii_set(" \t\r")
const digits = ascii_set("0123456789")
const word_bytes = ascii_set_where(byte => byte.is_letter() or byte.is_digit() or byte == '_')

// A symbol comes before any shorter one that it starts with.
const symbols: [Str; _] = [
  "==",
  "!=",
  "<=",
  ">=",
  "+=",
  "-=",
  "<",
  ">",
  "=",
  "+",
  "-",
  ",",
  ";",
  `{`,
  `}`,
]

// The last token is always the end of the file.
pub fn tokenize(source: Str) -> List<Token> {
  var tokens = List<Token>(), line: Size = 1, at: Size = source.skip(0, blanks)
  while at < source.size {
    if source[at] == '#' {
      at = comment_end(source, at)
      continue
    }

    (kind, end) = token_at(source, at)
    tokens.push(Token { kind, text: source[at..end], start: at, end, line })
    if kind is :end_of_line { line += 1 }
    at = source.skip(end, blanks)
  }

  tokens.push(Token { kind: :end_of_file, text: "", start: at, end: at, line })
  tokens
}

// Editors disagree on whether these end a line.
fn may_end_line(char: Char) -> Bool {
  char is '\r' | '\x0b' | '\x0c' | '\u{85}' | '\u{2028}' | '\u{2029}'
}

// Fails if an editor may show some of the comment on a later line, where it would look like code.
fn comment_end(source: Str, start: Size) -> Size {
  comment = source[start..].cut('\n').0
  var first_ender: Size? = none
  for (at, char) in unicode.char_indices(comment) {
    if may_end_line(char) {
      if first_ender is none { first_ender = start + at }
    } else if first_ender is some(offset) and char is not ' ' | '\t' {
      fail Mistake { offset, message: "only a line feed can end a comment" }
    }
  }

  start + comment.size
}

// Returns the token's kind, and where it ends.
fn token_at(source: Str, start: Size) -> (Kind, Size) {
  if source[start] == '\n' { return (:end_of_line, start + 1) }

  word_end = source.skip(start, word_bytes)
  if word_end > start {
    if not source[start].is_digit() { return (:word, word_end) }
    if source.skip(start, digits) == word_end { return (:number, word_end) }
    fail Mistake { offset: start, message: "a name can't start with a digit" }
  }

  symbol = symbols.first_where(each => source[start..].starts_with(each))
    else fail Mistake { offset: start, message: unknown_character(source[start..]) }
  (:symbol, start + symbol.size)
}

fn unknown_character(rest: Str) -> Text {
  char = rest.chars.first() else panic("a token starts before the end")
  match char {
    '&' => "write `and` in place of `&&`"
    '|' => "write `or` in place of `||`"
    '(' | ')' => "models don't use parentheses"
    '/' => "a comment starts with `#`, and there's no division"
    '!'..='~' => "`{char}` has no meaning in a model"
    else =>
      "outside comments, a model is plain ASCII, but this is U+{Int(char).hex(4).upper_ascii()}"
  }
}

pub fn Token.mistake(self, message: Str) -> Mistake { Mistake { offset: @start, message } }

pub fn Token.unexpected(self, expected: Str) -> Mistake {
  found = match @kind {
    :end_of_line => "the end of the line"
    :end_of_file => "the end of the file"
    :word | :number | :symbol => "`{@text}`"
  }

  @mistake("expected {expected}, but found {found}")
}

// A quoted line mustn't wrap in 80 columns, even in a dialog, or its `^` would be in the wrong
// place.
const max_quote_width = 70

// Says where the mistake is and what it is, and then points to it in its line.
pub fn Mistake.report(self, file_name: Str, source: Str) -> Text {
  earlier = source[..@offset]
  before = (earlier.cut_last('\n').1 else earlier).replace("\t", " ")
  after = source[@offset..].cut('\n').0.trim_end().replace("\t", " ")
  place = "{file_name}:{earlier.count("\n") + 1}:{before.char_count() + 1}"

  lead_width = max(max_quote_width - unicode.display_width(after), max_quote_width / 2)
  lead = unicode.truncate_start(before, lead_width)
  quote = unicode.truncate((lead + after).trim_end(), max_quote_width)
  "{place}: {@message}\n  {quote}\n  {" ".repeat(unicode.display_width(lead))}^"
}
