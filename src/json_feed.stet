// Reads a JSON feed as events. It checks the syntax of what it passes over, but keeps none of it.
import json
import ./event { Event }
import ./input { Input }
import ./schema { FieldId, Scalar }
import ./selection { Selection }

const blank = ascii_set(" \t\r\n")
const digits = ascii_set("0123456789")
const string_stops = ascii_set_where(c => c < ' ' or c is '"' | '\\')

pub fn read<E>(edit input: Input, edit selection: Selection, emit: fn(Event) fails E) {
  _ = input.pass_byte_order_mark()
  if next_token(edit input) is not some('{' | '[') { fail input.expected("an object or a list") }
  emit(:open(schema.document))
  selection.begin_record(schema.root)
  read_field(edit input, edit selection, schema.root, emit)
  if next_token(edit input) is not none { fail input.error("expected the end of the feed") }
  emit(:close(schema.document))
}

fn read_field<E>(
  edit input: Input,
  edit selection: Selection,
  field: FieldId,
  emit: fn(Event) fails E,
) {
  if not selection.is_used(field) or next_token(edit input) == 'n' { return pass_value(edit input) }
  match selection.schema.fields[field].form {
    :scalar(scalar) => emit(read_scalar(edit input, selection, field, scalar))
    :list(item) => {
      if not eat_opener(edit input, '[') {
        return emit(pass_wrong_form(edit input, selection, field, "a list"))
      }

      if eat_closer(edit input, ']') { return }
      loop {
        emit(:open(field))
        selection.begin_record(item)
        read_field(edit input, edit selection, item, emit)
        emit(:close(field))
        if not has_more(edit input, ']') { return }
      }
    }
    :record(_) => read_record(edit input, edit selection, field, emit)
  }
}

fn read_record<E>(
  edit input: Input,
  edit selection: Selection,
  record: FieldId,
  emit: fn(Event) fails E,
) {
  if not eat_opener(edit input, '{') {
    return emit(pass_wrong_form(edit input, selection, record, "an object"))
  }

  if eat_closer(edit input, '}') { return }
  loop {
    if read_key(edit input, selection, record, emit) is some(member)
        and selection.arrive(member, input, emit) {
      read_field(edit input, edit selection, member, emit)
    } else {
      pass_value(edit input)
    }

    if not has_more(edit input, '}') { return }
  }
}

// Returns none for a member that isn't wanted.
fn read_key<E>(
  edit input: Input,
  selection: Selection,
  record: FieldId,
  emit: fn(Event) fails E,
) -> FieldId? {
  // An escape spends at most six bytes on each byte of a name. A key that's cut short loses its
  // closing quote, and so isn't a string.
  limit = 6 * selection.longest_name + 2
  _ = next_token(edit input)
  input.keep(limit)
  pass_string(edit input)
  input.stop_keeping()
  expect_colon(edit input)

  // A used name may be here in another encoding. A key that reaches the limit is too long for that,
  // and may have been cut inside a character.
  key = input.kept
  if selection.uses_non_ascii_name_in(record) and key.size < limit and key.utf8() is none {
    emit(selection.misfit(record, "has a key that isn't UTF-8", input))
    return none
  }

  if key.has('\\') {
    return selection.member(record, try json.unquote(try key.utf8()))
  }

  selection.member(record, try key[1..].strip_suffix("\""))
}

// Sellers mix up "12" and 12, so either spelling will do for any type.
fn read_scalar(edit input: Input, selection: Selection, field: FieldId, scalar: Scalar) -> Event {
  proved require selection.is_used(field) and selection.is_mentioned(field)

  first = next_token(edit input)
  if first is some('{' | '[') {
    return pass_wrong_form(edit input, selection, field, scalar.expected)
  }

  input.keep()
  pass_scalar(edit input)
  input.stop_keeping()

  written = input.kept.utf8() else return selection.misfit(field, "isn't UTF-8", input)
  if first == '"' {
    text = json.unquote(written) else panic("pass_string has checked it")

    // Half a pair is unquoted as U+FFFD, and looking for that first is quicker.
    has_escapes = text.size < written.size - 2
    if has_escapes and text.contains("\u{FFFD}") and json.has_lone_surrogate(written) {
      return selection.misfit(field, "has half a surrogate pair", input)
    }

    return selection.read(field, scalar, text, input)
  }

  // Outside quotes, a dot is always a decimal point.
  selection.read(field, if scalar == :comma_number { :number } else { scalar }, written, input)
}

fn pass_wrong_form(edit input: Input, selection: Selection, field: FieldId, form: Str) -> Event {
  misfit = selection.wrong_form(field, form, edit input)
  pass_value(edit input)
  misfit
}

// The feed chooses the depth here, so this doesn't recurse.
fn pass_value(edit input: Input) {
  var closers = List<u8>()
  loop {
    if closers.last() == '}' {
      _ = next_token(edit input)
      pass_string(edit input)
      expect_colon(edit input)
    }

    if next_token(edit input) is some(opener) and opener is '{' | '[' {
      closer: u8 = if opener == '{' { '}' } else { ']' }
      _ = input.eat(opener)
      input.open_level()
      if not eat_closer(edit input, closer) {
        closers.push(closer)
        continue
      }
    } else {
      pass_scalar(edit input)
    }

    while not has_more(edit input, closers.last() else return) { _ = closers.pop() }
  }
}

fn pass_scalar(edit input: Input) {
  if input.peek() == '"' { return pass_string(edit input) }
  is_valid = match input.peek() {
    some('t') => input.eat_text("true")
    some('f') => input.eat_text("false")
    some('n') => input.eat_text("null")
    else => pass_number(edit input)
  }

  if not is_valid { fail input.expected("a value") }
}

fn pass_number(edit input: Input) -> Bool {
  _ = input.eat('-')
  if not (input.eat('0') or input.pass_while(digits)) { return false }
  if input.eat('.') and not input.pass_while(digits) { return false }
  if not (input.eat('e') or input.eat('E')) { return true }
  _ = input.eat('+') or input.eat('-')
  input.pass_while(digits)
}

fn pass_string(edit input: Input) {
  if not input.eat('"') { fail input.expected("a name in quotes") }
  while input.pass_until(string_stops) == '\\' {
    _ = input.eat('\\')
    if not pass_escape(edit input) { fail input.expected("an escape") }
  }

  if not input.eat('"') { fail input.expected("a closing quote") }
}

fn pass_escape(edit input: Input) -> Bool {
  if not input.eat('u') { return `"\/bfnrt`.bytes.any(letter => input.eat(letter)) }
  for _ in 0..4 {
    digit = input.peek() else return false
    if digit.to_digit(16) is none { return false }
    _ = input.eat(digit)
  }

  true
}

// Passes what follows an entry: a comma, or the bracket that closes its list or object.
fn has_more(edit input: Input, closer: u8) -> Bool {
  if eat_token(edit input, ',') { return true }
  if not input.eat(closer) { fail input.expected("`,` or `{Char(closer)}`") }
  input.close_level()
  false
}

fn expect_colon(edit input: Input) {
  if not eat_token(edit input, ':') { fail input.expected("`:`") }
}

inline fn eat_opener(edit input: Input, bracket: u8) -> Bool {
  if not eat_token(edit input, bracket) { return false }
  input.open_level()
  true
}

inline fn eat_closer(edit input: Input, bracket: u8) -> Bool {
  if not eat_token(edit input, bracket) { return false }
  input.close_level()
  true
}

inline fn eat_token(edit input: Input, byte: u8) -> Bool {
  next_token(edit input) == byte and input.eat(byte)
}

inline fn next_token(edit input: Input) -> u8? {
  _ = input.pass_while(blank)
  input.peek()
}
