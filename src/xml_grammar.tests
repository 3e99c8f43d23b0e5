// XML 1.0's grammar for an element, in ASCII, written from the standard and sharing nothing with
// the reader. It leaves out entities and the rule that an element's attributes all differ.
//
// Each `after_` function returns what follows its part, or none if the text doesn't start with one.

const space = ascii_set(" \t\r\n")
const name_start = ascii_set_where(c => c.is_letter() or c is '_' | ':')
const name_rest = ascii_set_where(c => c.is_letter() or c.is_digit() or c is '_' | ':' | '-' | '.')

pub fn is_element(text: [u8]) -> Bool {
  text.all(c => c >= ' ' or space.has(c)) and after_element(text) is some([])
}

fn after_space(text: [u8]) -> [u8] { text[text.skip(0, space)..] }

fn after_name(text: [u8]) -> [u8]? {
  if name_start.has(try text.first()) { text[text.skip(0, name_rest)..] } else { none }
}

fn after_element(text: [u8]) -> [u8]? {
  var rest = try after_name(try text.strip_prefix("<"))
  name = text[1..text.size - rest.size]
  while after_attribute(rest) is some(next) { rest = next }
  rest = after_space(rest)
  if rest.starts_with("/>") { return rest[2..] }

  rest = try rest.strip_prefix(">")
  while not rest.starts_with("</") { rest = try after_content(rest) }
  after_space(try rest[2..].strip_prefix(name)).strip_prefix(">")
}

fn after_attribute(text: [u8]) -> [u8]? {
  if not space.has(try text.first()) { return none }
  equals = after_space(try after_name(after_space(text)))
  quoted = after_space(try equals.strip_prefix("="))
  quote = try quoted.first()
  (value, rest) = quoted[1..].cut(quote)
  if quote is '"' | '\'' and not value.has('<') { rest } else { none }
}

fn after_content(text: [u8]) -> [u8]? {
  if text.starts_with("<!--") { return (try text[4..].cut_bytes("--").1).strip_prefix(">") }
  if text.starts_with("<![CDATA[") { return text[9..].cut_bytes("]]>").1 }
  if text.starts_with("<?") { return after_instruction(text[2..]) }
  if text.starts_with("<") { return after_element(text) }
  if text.is_empty() or text.starts_with("]]>") { none } else { text[1..] }
}

fn after_instruction(text: [u8]) -> [u8]? {
  rest = try after_name(text)
  if text[..text.size - rest.size].equals_no_case_ascii("xml") { return none }
  if rest.starts_with("?>") or space.has(try rest.first()) { rest.cut_bytes("?>").1 } else { none }
}
