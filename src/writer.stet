// Writes JSON a token at a time, and supplies the commas and the layout.
import json
import ./value { Value }

pub type Token = open_object | close_object | open_list | close_list | key(Text)

// `lines` is only for a list. It gives each entry a compact line, and leaves out the list's own
// brackets and commas.
pub type Layout = indented | compact | lines

// What was written last.
type Previous = nothing | opening | key | entry

pub type Writer { layout: Layout, depth: Size = 0, previous: Previous = :nothing, text: Text = "" }

pub fn Writer.new(layout: Layout) -> Writer { Writer { layout } }

pub fn Writer.put(edit self, token: Token) {
  match token {
    :open_object => @open('{')
    :open_list => @open('[')
    :close_object => @close('}')
    :close_list => @close(']')
    :key(key) => {
      @separate()
      json.quote_into(edit @text, key)
      @text.add(if @layout == :indented { ": " } else { ":" })
      @previous = :key
    }
  }
}

pub fn Writer.put_value(edit self, value: Value) {
  @separate()
  if value is :text(text) { json.quote_into(edit @text, text) } else { @text.add(value.json()) }
  @end_entry()
}

// Passes on what's been written since the last flush.
pub fn Writer.flush<E>(edit self, send: fn([u8]) fails E) {
  if @text.is_empty() { return }
  send(@text)
  @text.clear()
}

fn Writer.open(edit self, bracket: Ascii) {
  @separate()
  @depth += 1
  if not @is_between_lines() { @text.push(bracket) }
  @previous = :opening
}

fn Writer.close(edit self, bracket: Ascii) {
  is_shown = not @is_between_lines()
  @depth -= 1
  if is_shown {
    if @previous == :entry { @break_line() }
    @text.push(bracket)
    if @depth == 0 { @text.push('\n') }
  }

  @end_entry()
}

// Whether the innermost open bracket is that of the list that's cut into lines.
fn Writer.is_between_lines(self) -> Bool { @layout == :lines and @depth == 1 }

fn Writer.end_entry(edit self) {
  if @is_between_lines() { @text.push('\n') }
  @previous = :entry
}

fn Writer.separate(edit self) {
  if @previous == :entry and not @is_between_lines() { @text.push(',') }
  if @previous is :entry | :opening { @break_line() }
}

fn Writer.break_line(edit self) {
  if @layout != :indented { return }
  @text.push('\n')
  for _ in 0..@depth { @text.add("  ") }
}
