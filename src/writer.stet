// Writes JSON a token at a time, and supplies the commas and the layout.
import json
import ./value { Value }

pub type Token = open_object | close_object | open_list | close_list | key(Text)

// `lines` is only for a list. It gives each entry a compact line, and leaves out the list's own
// brackets and commas.
pub type Layout = indented | compact | lines

// What was written last.
type Previous = nothing | opening | key | entry

pub type Writer { layout: Layout, depth: Size = 0, previous: Previous = :nothing, text: Text = "" }

pub fn Writer.new(layout: Layout) -> Writer { Writer { layout } }

pub fn Writer.put(edit self, token: Token) {
  match token {
    :open_object => @open('{')
    :open_list => @open('[')
    :close_object => @close('}')
    :close_list => @close(']')
    :key(key) => {
      @separate()
      json.quote_into(edit @text, key)
      @text.add(if @layout == :indented { ": " } else { ":" })
      @previous = :key
    }
  }
}

pub fn Writer.put_value(edit self, value: Value) {
  @separate()
  if value is :text(text) { json.quote_into(edit @text, text) } else { @text.add(value.json()) }
  @end_entry()
}

// Passes on what's been written since the last flush.
pub fn Writer.flush<E>(edit self, send: fn([u8]) fails E) {
  if @text.is_empty() { return }
  send(@text)
  @text.clear()
}

fn Writer.open(edit self, bracket: Ascii) {
  @separate()
  @depth += 1
  if not @is_between_lines() { @text.push(bracket) }
  @previous = :opening
}

fn Writer.close(edit self, bracket: Ascii) {
  is_shown = not @is_between_lines()
  @depth -= 1
  if is_shown {
    if @previous == :entry { @break_line() }
    @text.push(bracket)
    if @depth == 0 { @text.push('\n') }
  }

  @end_entry()
}

// Whether the innermost open bracket is that of the list that's cut into lines.
fn Writer.is_between_lines(self) -> Bool { @layout == :lines and @depth == 1 }

fn Writer.end_entry(edit self) {
  if @is_between_lines() { @text.push('\n') }
  @previous = :entry
}

fn Writer.separate(edit self) {
  if @previous == :entry and not @is_between_lines() { @text.push(',') }
  if @previous is :entry | :opening { @break_line() }
}

fn Writer.break_line(edit self) {
  if @layout != :indented { return }
  @text.push('\n')
  for _ in 0..@depth { @text.add("  ") }
}

// What a writer can be given.
pub type Piece = token(Token) | value(Value)

// This is only here to be proved. It writes a list of these pieces in both layouts, and takes each
// line as it comes, as `flush` does. Pieces that don't make whole entries pass untried.
pub fn lines_join_to_compact(pieces: [Piece]) -> Bool {
  // Each entry ends with a line feed, and nothing else is written. Without those line feeds, the
  // entries, joined by commas and put in brackets, are the compact line.
  claim result

  var compact = Writer.new(:compact), lines = Writer.new(:lines), entries = List<Text>()
  compact.put(:open_list)
  lines.put(:open_list)
  for piece in pieces {
    invariant compact.depth == lines.depth >= 1 and compact.previous == lines.previous
    invariant if lines.depth == 1 {
      lines.text == ""
        and compact.text == "[" + entries.join(",")
        and lines.previous == (if entries.is_empty() { :opening } else { :entry })
    } else {
      compact.text
        == "[" + entries.join(",") + (if entries.is_empty() { "" } else { "," }) + lines.text
    }

    match piece {
      :token(:key(_) | :close_object | :close_list) if lines.depth == 1 => return true
      :token(token) => {
        compact.put(token)
        lines.put(token)
      }
      :value(value) => {
        compact.put_value(value)
        lines.put_value(value)
      }
    }

    if lines.depth == 1 {
      entries.push(lines.text.strip_suffix("\n") else return false)
      lines.text.clear()
    }
  }

  if lines.depth > 1 { return true }
  compact.put(:close_list)
  lines.put(:close_list)
  lines.text == "" and compact.text == "[" + entries.join(",") + "]\n"
}
