// The words of a mapping file, which its two halves share.
import json
import scan { Scanner }
import unicode

// Parsing, compiling and reading a feed all recurse as deep as the mapping nests.
pub const max_nesting = 200

pub fn scanner(source: Str) -> Scanner { scan.new(source, scan.Comments { line: "//" }) }

// Moves to the next token, and returns where it starts.
pub fn start(edit input: Scanner) -> Size {
  _ = input.skip_to_token()
  input.offset()
}

fn is_in_word(c: Char) -> Bool { c.is_digit() or c is '_' | '@' | '#' or unicode.is_letter(c) }

pub fn is_word(text: Str) -> Bool {
  text.get(0) is some(first) and not first.is_digit() and text.char_list().all(is_in_word)
}

// Returns an empty text if no word comes next.
pub fn word(edit input: Scanner) -> Text {
  if input.skip_to_token() is some(first) and first.is_digit() { return "" }
  input.eat_chars_while(is_in_word)
}

pub fn eat_keyword(edit input: Scanner, keyword: Str) -> Bool {
  var ahead = input
  if word(edit ahead) != keyword { return false }
  input = ahead
  true
}

pub fn expect_keyword(edit input: Scanner, keyword: Str) {
  at = start(edit input)
  if not eat_keyword(edit input, keyword) { fail input.error_at(at, "expected `{keyword}`") }
}

const quoted_stops = ascii_set("\"\\\n")

// Reads a text in double quotes, with JSON's escapes. Returns none if no quote comes next.
pub fn quoted(edit input: Scanner) -> Text? {
  at = start(edit input)
  if not input.eat("\"") { return none }
  loop {
    _ = input.eat_until_one_of(quoted_stops)
    if input.eat("\"") { break }
    if not input.eat("\\") { fail input.error_at(at, "this text has no closing quote") }
    _ = input.eat("\"") or input.eat("\\")
  }

  json.unquote(input.text_since(at)) else fail input.error_at(at, "this text has a bad escape")
}

// A name needs quotes unless it's a word.
pub fn name(edit input: Scanner) -> Text {
  if quoted(edit input) is some(text) { return text }
  text = word(edit input)
  if text.is_empty() { fail input.error("expected a name") }
  text
}

// Returns a name as it would be written in a mapping.
pub fn spell(name: Str) -> Text {
  if is_word(name) { name } else { json.quote(name) }
}
