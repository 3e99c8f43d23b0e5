// Writes JSON a token at a time, and supplies the commas and the layout.
import json
import ./value { Value }

pub type Token = open_object | close_object | open_list | close_list | key(Text)

pub type Layout = indented | compact

// What was written last.
type Previous = nothing | opening | key | entry

pub type Writer { layout: Layout, depth: Size = 0, previous: Previous = :nothing, text: Text = "" }

pub fn Writer.new(layout: Layout) -> Writer { Writer { layout } }

pub fn Writer.put(edit self, token: Token) {
  match token {
    :open_object => @open('{')
    :open_list => @open('[')
    :close_object => @close('}')
    :close_list => @close(']')
    :key(key) => {
      @separate()
      json.quote_into(edit @text, key)
      @text.add(if @layout == :indented { ": " } else { ":" })
      @previous = :key
    }
  }
}

pub fn Writer.put_value(edit self, value: Value) {
  @separate()
  if value is :text(text) { json.quote_into(edit @text, text) } else { @text.add(value.json()) }
  @previous = :entry
}

// Passes on what's been written since the last flush.
pub fn Writer.flush<E>(edit self, send: fn([u8]) fails E) {
  if @text.is_empty() { return }
  send(@text)
  @text.clear()
}

fn Writer.open(edit self, bracket: Ascii) {
  @separate()
  @text.push(bracket)
  @depth += 1
  @previous = :opening
}

fn Writer.close(edit self, bracket: Ascii) {
  @depth -= 1
  if @previous == :entry { @break_line() }
  @text.push(bracket)
  if @depth == 0 { @text.push('\n') }
  @previous = :entry
}

fn Writer.separate(edit self) {
  if @previous == :entry { @text.push(',') }
  if @previous is :entry | :opening { @break_line() }
}

fn Writer.break_line(edit self) {
  if @layout == :compact { return }
  @text.push('\n')
  for _ in 0..@depth { @text.add("  ") }
}
