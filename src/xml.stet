// XML's syntax, read a tag at a time. Text and attributes that aren't asked for aren't kept or
// decoded. Namespace prefixes are just part of a name, and a DOCTYPE is passed over.
import ./input { Input }

type Encoding = utf8 | windows_1252

pub type Xml {
  pub input: Input,
  encoding: Encoding = :utf8,
  quote: u8 = '"',  // what the latest attribute's value opened with
  has_doctype: Bool = false,
}
  // Nothing inside the root element, such as one product, changes how the rest is decoded.
  claim every method except [next_outer_tag] { @encoding == old @encoding }

// Text that was asked for can't be decoded, which wouldn't have mattered had it been passed over.
// So it's possible to go on, by `pass_to_tag` or by `pass_rest_of_value`.
pub data BadText { message: Text }

// After `start`, call `next_attribute` until the tag ends.
pub type Tag = start(Text) | end(Text) | end_of_feed

// What's between two tags: nothing but blanks, some text, or text with an entity that the DOCTYPE
// may define.
pub type Gap = blanks | text | entity

fn Gap.joined(self, other: Gap) -> Gap {
  if self is :entity or other is :blanks { self } else { other }
}

// After `name`, call `attribute_value` or `pass_attribute_value`.
pub type Attribute = name(Text) | end_of_tag(is_empty: Bool)

// What follows a `<`. The rest of CDATA, a declaration or a DOCTYPE has still to be read.
type Markup = tag(Tag) | character_data | declaration | doctype | passed

// The markup that's allowed in an element. CDATA has been opened, and its text has still to be
// read.
type InnerMarkup = tag(Tag) | character_data | passed

const blank = ascii_set(" \t\r\n")

const name_stops =
  ascii_set_where(c => not (c.is_letter() or c.is_digit() or c is '_' | ':' | '-' | '.'))

const text_stops = ascii_set("<&]")
const passed_text_stops = ascii_set("<]")
const value_stops = ascii_set("<&\"'")
const doctype_stops = ascii_set("<>[]\"'")
const reference_bytes = ascii_set_where(c => c.is_letter() or c.is_digit() or c == '#')
const max_character_size = 4
const max_name_size = 1000

pub fn Xml.new(take input: Input) -> Xml { Xml { input } }

// Moves to the next tag, and also returns the text on the way.
pub fn Xml.read_to_tag(edit self) -> (Text, Tag) {
  var text = ""
  loop {
    @add_text(edit text)
    match @inner_markup() {
      :tag(tag) => return (text, tag)
      :character_data => text.add(@character_data())
      :passed => {}
    }
  }
}

pub fn Xml.pass_to_tag(edit self) -> Tag {
  loop {
    @pass_text(passed_text_stops)
    match @inner_markup() {
      :tag(tag) => return tag
      :character_data => @pass_through("]]>")
      :passed => {}
    }
  }
}

// Like `pass_to_tag`, but says what it passed, which is slower.
pub inline fn Xml.survey_to_tag(edit self) -> (Gap, Tag) {
  var gap = Gap.blanks
  loop {
    gap = gap.joined(@survey_text())
    match @inner_markup() {
      :tag(tag) => return (gap, tag)
      :character_data => gap = gap.joined(@survey_character_data())
      :passed => {}
    }
  }
}

// Starts at the end of some text in an element.
inline fn Xml.inner_markup(edit self) -> InnerMarkup {
  if not @input.eat('<') { return :tag(:end_of_feed) }
  match @markup() {
    :tag(tag) => :tag(tag)
    :character_data => {
      @expect("CDATA[")
      :character_data
    }
    :declaration => fail @input.error("an XML declaration can't be inside an element")
    :doctype => fail @input.error("a DOCTYPE can't be inside an element")
    :passed => :passed
  }
}

// Moves to the next tag from outside the root element, where any text has to be blank. A
// declaration on the way sets the encoding, unless that's already known.
pub fn Xml.next_outer_tag(edit self, is_encoding_known: Bool) -> Tag {
  while @pass_blank_text() {
    if not @input.eat('<') { return :end_of_feed }
    match @markup() {
      :tag(tag) => return tag
      :character_data => break
      :declaration => if @declaration() is some(declared) and not is_encoding_known {
        @encoding = declared
      }
      :doctype => {
        @pass_doctype()
        @has_doctype = true
      }
      :passed => {}
    }
  }

  fail @input.error("there's text outside the root element")
}

// Passes the text before the next `<`, and returns whether it was blank. There may be any amount
// of it, so this keeps one character at a time.
fn Xml.pass_blank_text(edit self) -> Bool {
  loop {
    _ = @input.pass_while(blank)
    first = @input.peek() else return true
    if first == '<' { return true }

    @input.keep(max_character_size)
    _ = @input.eat(first)
    while @encoding == :utf8 and @input.peek() is some(byte) and byte is 0x80..=0xBF {
      _ = @input.eat(byte)
    }

    @input.stop_keeping()
    if not @decode(@input.kept).is_blank() { break }
  }

  _ = @input.pass_until("<")
  false
}

// Starts after `<`.
inline fn Xml.markup(edit self) -> Markup {
  if @input.eat('?') {
    if @name().equals_no_case_ascii("xml") { return :declaration }
    if @input.pass_while(blank) { @pass_through("?>") } else { @expect("?>") }
    :passed
  } else if @input.eat('!') {
    if @input.eat('[') { return :character_data }
    if @input.peek() != '-' { return :doctype }
    @pass_comment()
    :passed
  } else if @input.eat('/') {
    name = @name()
    _ = @input.pass_while(blank)
    @expect(">")
    @input.close_level()
    :tag(:end(name))
  } else {
    name = @name()
    @input.open_level()
    :tag(:start(name))
  }
}

pub fn Xml.next_attribute(edit self) -> Attribute {
  is_spaced = @input.pass_while(blank)
  if @input.eat('>') { return :end_of_tag(false) }
  if @input.eat('/') {
    @expect(">")
    @input.close_level()
    return :end_of_tag(true)
  }

  if not is_spaced { fail @input.expected("a space or `>`") }
  :name(@attribute_name())
}

fn Xml.attribute_name(edit self) -> Text {
  name = @name()
  _ = @input.pass_while(blank)
  @expect("=")
  _ = @input.pass_while(blank)
  name
}

pub fn Xml.attribute_value(edit self) -> Text {
  @open_quote()
  var value = ""
  loop {
    value.add(@run(value_stops).replace("\n", " ").replace("\t", " "))
    value.push_char(@value_character() else return value)
  }
}

// Reads a reference or one byte of a value in quotes. Returns none once it has passed the closing
// quote.
inline fn Xml.value_character(edit self) -> Char? {
  match @input.peek() {
    some('&') => @reference()
    some(other) if other != '<' and @input.eat(other) => {
      if other == @quote { return none }
      Char(other)
    }
    else => fail @input.expected("a closing quote")
  }
}

pub fn Xml.pass_attribute_value(edit self) {
  @open_quote()
  @pass_rest_of_value()
}

pub fn Xml.pass_rest_of_value(edit self) {
  while @input.pass_until(value_stops) is some(stop) and stop != '<' {
    _ = @input.eat(stop)
    if stop == @quote { return }
  }

  fail @input.expected("a closing quote")
}

fn Xml.open_quote(edit self) {
  @quote = if @input.peek() == '"' { '"' } else { '\'' }
  if not @input.eat(@quote) { fail @input.expected("a value in quotes") }
}

fn Xml.name(edit self) -> Text {
  if @input.peek() is some('0'..='9' | '-' | '.') { fail @input.expected("a name") }
  @keep_name()
  if @input.kept.is_empty() { fail @input.expected("a name") }
  var name = @decode(@input.kept) catch BadText(bad) { fail @input.error(bad.message) }

  // Windows-1252 can triple a name's size, and each open element's name stays in memory.
  if name.size > max_name_size { name.shrink_to_fit() }
  name
}

// Passes a name, and leaves its bytes in `@input.kept`.
inline fn Xml.keep_name(edit self) {
  @input.keep(max_name_size + 1)
  _ = @input.pass_until(name_stops)
  @input.stop_keeping()
  if @input.kept.size > max_name_size {
    fail @input.error("a name has more than {max_name_size.with_commas()} bytes")
  }
}

fn Xml.add_text(edit self, edit text: Text) {
  loop {
    @input.keep()
    @pass_text(text_stops)
    @input.stop_keeping()
    text.add(@decode(@input.kept))
    if @input.peek() != '&' { return }
    text.push_char(@reference())
  }
}

inline fn Xml.survey_text(edit self) -> Gap {
  _ = @input.pass_while(blank)
  if @input.peek() is none | some('<') { return :blanks }
  if not @has_doctype {
    @pass_text(passed_text_stops)
    return :text
  }

  var gap = Gap.text
  loop {
    @pass_text(text_stops)
    if not @input.eat('&') { return gap }
    if @pass_entity_name() { gap = :entity }
  }
}

// Starts after `&`, and returns whether that begins a named entity other than XML's five.
fn Xml.pass_entity_name(edit self) -> Bool {
  if @input.peek() is some('0'..='9' | '-' | '.') { return false }

  // The name may have any length, and this much tells it from the longest of the five.
  @input.keep("quot".size + 1)
  _ = @input.pass_until(name_stops)
  @input.stop_keeping()
  @input.eat(';') and not @input.kept.is_empty() and referenced(@input.kept) is none
}

// Stops before the next of `stops`, other than the `]` that's among them.
inline fn Xml.pass_text(edit self, stops: AsciiSet) {
  while @input.pass_until(stops) == ']' {
    if @pass_repeats(']') >= 2 and @input.peek() == '>' {
      fail @input.error("this ]]> doesn't end any CDATA")
    }
  }
}

// Returns the characters before the next of `stops`.
inline fn Xml.run(edit self, stops: AsciiSet) -> Text {
  @input.keep()
  _ = @input.pass_until(stops)
  @input.stop_keeping()
  @decode(@input.kept)
}

// A longer reference isn't refused for its size, but its message only quotes what was kept.
const max_kept_of_reference = 1000

fn Xml.reference(edit self) -> Char {
  _ = @input.eat('&')

  // Only leading zeros can make a valid reference long, and they mustn't crowd out its other
  // digits.
  @input.keep(max_kept_of_reference)
  if @input.eat('#') {
    _ = @input.eat('x')
    _ = @input.pass_while("0")
    @input.keep_more(max_kept_of_reference)
  }

  _ = @input.pass_while(reference_bytes)
  @input.stop_keeping()
  if not @input.eat(';') {
    fail BadText { message: "a lone & has to be written as &amp;" }
  }

  referenced(@input.kept)
    else fail BadText { message: "&{@input.kept.utf8_lossy()}; isn't one of XML's entities" }
}

fn referenced(name: [u8]) -> Char? {
  match try name.utf8() {
    "amp" => '&'
    "lt" => '<'
    "gt" => '>'
    "quot" => '"'
    "apos" => '\''
    else => {
      digits = try name.strip_prefix("#")
      code = if digits.strip_prefix("x") is some(hex) {
        hex.parse_digits(16)
      } else {
        digits.parse_digits(10)
      }

      Char.of(try u32.of(try code))
    }
  }
}

// Starts after `<![CDATA[`.
fn Xml.character_data(edit self) -> Text {
  @input.keep()
  @pass_through("]]>")
  @input.stop_keeping()
  @decode(@input.kept[..@input.kept.size - "]]>".size])
}

// CDATA is blank if its end is what follows its first blanks.
fn Xml.survey_character_data(edit self) -> Gap {
  _ = @input.pass_while(blank)
  @input.keep("]]>".size)
  @pass_through("]]>")
  @input.stop_keeping()
  if @input.kept.starts_with("]]>") { :blanks } else { :text }
}

// Starts after `<?xml`, and returns the encoding that's declared, if there is one.
fn Xml.declaration(edit self) -> Encoding? {
  var declared: Encoding? = none
  loop {
    _ = @input.pass_while(blank)
    if @input.eat('?') { break }
    if @attribute_name() == "encoding" {
      declared = encoding_named(@encoding_name().lower_ascii())
      if declared is none {
        fail @input.error("the encoding has to be UTF-8, ISO-8859-1 or Windows-1252")
      }
    } else {
      @pass_attribute_value()
    }
  }

  @expect(">")
  declared
}

// No encoding has a name this long, so there's no need to keep more of one.
const max_encoding_size = 1000

fn Xml.encoding_name(edit self) -> Text {
  @open_quote()
  var name = ""
  while name.size <= max_encoding_size and @value_character() is some(next) { name.push_char(next) }
  name
}

// A feed that says it's ISO-8859-1 is often really in Windows-1252, which only adds to it.
table encoding_named(name: Str) -> Encoding? {
  "utf-8" or "us-ascii"                      => :utf8
  "iso-8859-1" or "latin1" or "windows-1252" => :windows_1252
  else                                       => none
}

// Starts after `<!`, and passes a DOCTYPE, which may have other markup between its [ and ].
fn Xml.pass_doctype(edit self) {
  @expect("DOCTYPE")
  var is_in_subset = false
  loop {
    stop = @input.pass_until(doctype_stops) else fail @input.expected("`>`")
    _ = @input.eat(stop)
    match stop {
      '"' | '\'' => {
        _ = if stop == '"' { @input.pass_until("\"") } else { @input.pass_until("'") }
        if not @input.eat(stop) { fail @input.expected("a closing quote") }
      }
      '[' | ']' => is_in_subset = stop == '['
      '<' if @input.eat('?') => {
        @keep_name()
        @pass_through("?>")
      }
      '<' => if @input.eat('!') and @input.peek() == '-' { @pass_comment() }
      else => if not is_in_subset { return }
    }
  }
}

fn Xml.pass_comment(edit self) {
  @expect("--")
  loop {
    if @input.pass_until("-") is none { fail @input.expected("`-->`") }
    count = @pass_repeats('-')
    if count == 2 and @input.eat('>') { return }
    if count >= 2 and @input.peek() is not none {
      fail @input.error("a comment can't have -- in it")
    }
  }
}

const closing_marks = ascii_set("]?")

// `closer` is one of `closing_marks`, once or twice, and then `>`.
fn Xml.pass_through(edit self, closer: Str) {
  loop {
    mark = @input.pass_until(closing_marks) else fail @input.expected("`{closer}`")
    count = @pass_repeats(mark)
    if mark == closer[0] and count >= closer.size - 1 and @input.eat('>') { return }
  }
}

// Returns how many of this byte came next.
fn Xml.pass_repeats(edit self, byte: u8) -> Int {
  var count = 0
  while @input.eat(byte) { count += 1 }
  count
}

fn Xml.expect(edit self, text: Str) {
  if not @input.eat_text(text) { fail @input.expected("`{text}`") }
}

// What Windows-1252 has for the bytes from 0x80 to 0x9F. Its other bytes are their code points.
const windows_extras: List<Char> =
  "€\u{81}‚ƒ„…†‡ˆ‰Š‹Œ\u{8D}Ž\u{8F}\u{90}‘’“”•–—˜™š›œ\u{9D}žŸ".char_list()

// Also turns each kind of line break into LF, as XML requires.
fn Xml.decode(self, bytes: [u8]) -> Text {
  var text = ""
  match @encoding {
    :utf8 => text.add(bytes.utf8()
      else fail BadText { message: "this isn't UTF-8, and no other encoding is declared" })
    :windows_1252 => for byte in bytes {
      text.push_char(windows_extras.get(Int(byte) - 0x80) else Char(byte))
    }
  }

  if text.has('\r') { text.replace("\r\n", "\n").replace("\r", "\n") } else { text }
}
