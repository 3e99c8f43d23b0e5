import ./helpers { read_feed }
import ./parser

const sample = `
  feed json { a: text, unused: number, n: number, br: comma_number, ok: flag, xs: [{ é: text }] }
  output [a, n, br, ok, xs]
  `

// The answer mustn't depend on where the chunks end.
fn events(feed: [u8]) -> Text {
  parsed = parser.parse(sample)
  shown = read_feed(parsed, feed, 1000).text()
  for chunk_size in 1..4 { expect read_feed(parsed, feed, chunk_size).text() == shown }
  shown
}

test "used fields become events, and null is missing" {
  expect events(
    `{"a": "x\"\u00e9", "n": -1.50e1, "ok": true, "xs": [{"\u00e9": "1"}, null, {"é": null}]}`
  ) == `( a="x\"é" n=-15 ok=true ( xs[].é="1" ) ( ) ( ) )`
  expect events("\u{FEFF} \{\"xs\": null} ") == "( )"
}

test "the longest name is found even if all of it is escaped" {
  parsed = parser.parse(`feed json { ab: text } output [ab]`)
  expect read_feed(parsed, `{"\u0061\u0062": 1}`, 3).text() == `( ab="1" )`
}

test "a value may be quoted or not" {
  expect events(`{"a": 1.50, "n": " 7 ", "br": "1.234,5", "ok": "0"}`)
    == `( a="1.50" n=7 br=1234.5 ok=false )`
  expect events(`{"a": "", "n": "", "br": 1.234}`) == `( a="" n=null br=1.234 )`
}

test "other fields are passed over, whatever they hold" {
  expect events(
    `{"unused": {"a": [[], {}, "]", {"n": 1}]}, "aaaaaaaaaaaaaaaaaaaaaaaaaaaaaaaaaaaaaaaaaaaa": 1}`
  ) == "( )"
  expect events(`{"x": ` + "[".repeat(999) + "]".repeat(999) + "}") == "( )"
}

test "nothing is kept of a field that's passed over" {
  long = "x".repeat(1000)
  reading = read_feed(parser.parse(sample), "\{\"{long}\": \"{long}\"}", 16)
  expect reading.text() == "( )"
  expect reading.reader is :json(source) and source.kept.size <= 6 * "unused".size + 2
}

test "a feed that doesn't fit its declaration is refused" {
  expect events("\{\n  \"n\": \"abc\"}") == "2:13: n should be a number such as 1234.56"
  expect events(`{"br": "19.90"}`) == "1:15: br should be a number such as 1.234,56"
  expect events(`{"ok": "sim"}`) == "1:13: ok should be true or false"
  expect events(concat([[0xEF, 0xBB], "\{}"]))
    == "1:3: the feed starts with a damaged byte order mark"
  expect events(`{"a": "\u00`) == "1:12: expected an escape, but the feed ends"
  expect events(`{"a": []}`) == "1:7: expected text for a"
  expect events(`{"xs": {}}`) == "1:8: expected a list for xs"
  expect events(`{"xs": [], "xs": []}`) == "1:17: xs comes twice"
  expect events(concat([`{"a": "`, [0xE9], `"}`])) == "1:10: a isn't UTF-8"
  expect events(`{"a": "x`) == "1:9: expected a closing quote, but the feed ends"
  expect events("null") == "1:1: expected an object or a list"
}

table Piece    | text: Str {
  open_object  | `{`
  close_object | `}`
  open_list    | `[`
  close_list   | `]`
  comma        | `,`
  key          | `"k":`
  quote        | `"`
  backslash    | `\`
  u            | `u00e`
  zero         | `0`
  one          | `1`
  minus        | `-`
  dot          | `.`
  e            | `e`
  null         | `null`
  space        | ` `
}

test "the reader accepts the same short texts as the standard library's parser" {
  parsed = parser.parse(sample)
  for code in 0..Piece.all.size.pow(4) {
    value = [1, 16, 256, 4096].map(place => Piece.all[code / place % 16].text).join("")
    feed = "\{\"other\": [{value}]}"
    is_accepted = read_feed(parsed, feed, 100).refusal is none
    expect (feed, is_accepted) == (feed, json.find_error(feed, false) is none)
  }
}

// `units` is what a spelling means in UTF-16.
table Spelling  | text: Str  | units: [u16] {
  below_high    | `\ud7ff`   | [0xD7FF]
  first_high    | `\ud800`   | [0xD800]
  last_high     | `\uDBFF`   | [0xDBFF]
  first_low     | `\uDC00`   | [0xDC00]
  last_low      | `\udfff`   | [0xDFFF]
  above_low     | `\ue000`   | [0xE000]
  replacement   | `\ufffd`   | [0xFFFD]
  raw           | "\u{FFFD}" | [0xFFFD]
  escaped_slash | `\\`       | [0x5C]
  not_an_escape | `udc00`    | [0x75, 0x64, 0x63, 0x30, 0x30]
}

fn is_utf16(units: [u16]) -> Bool {
  match units {
    [] => true
    [0xD800..=0xDBFF, 0xDC00..=0xDFFF, ..] => is_utf16(units[2..])
    [0xD800..=0xDFFF, ..] => false
    else => is_utf16(units[1..])
  }
}

test "a used text is read exactly if it's valid, and is otherwise refused" {
  set_time_limit(120s)
  parts = [each(Spelling.all), each(Spelling.all), each(Spelling.all)]
  (text, units) = (parts.map(part => part.text).join(""), parts.flat_map(part => copy part.units))
  feed = "\{\"{text}\": 1, \"unused\": \"{text}\", \"a\": \"{text}\"}"
  expect read_feed(parser.parse(sample), feed).text()
    == if is_utf16(units) {
      "( a={json.quote(Text.from_utf16(units))} )"
    } else {
      "1:{feed.size}: a has half a surrogate pair"
    }
}

// Each kind of object and list, used and unused, so that one that's left open in the count shows.
const closed_levels = `"unused": [[], {}, [1], {"k": 1}], "xs": [{}, null, {"é": "", "k": []}]`

test "a feed is refused exactly if it nests more than 1,000 levels deep" {
  set_time_limit(120s)
  (before, after, outer_levels) = each(
    (`{"k":`, "}", 1),
    (`{"unused":`, "}", 1),
    (`{"xs": [], "k":`, "}", 1),
    (`{"xs": [{"k":`, "}]}", 3),
    (`{"xs": [{}, {"é": "[{"}, {"k":`, "}]}", 3),
    ("\{{closed_levels}, \"k\":", "}", 1),
  )

  (opener, closer) = each(("[", "]"), (`{"k":`, "}"))
  (levels, innermost) = (each(1000, 1001), each("[]", "\{}", "[1]"))
  count = levels - outer_levels - 1
  feed = before + opener.repeat(count) + innermost + closer.repeat(count) + after
  shown = read_feed(parser.parse(sample), feed, 100).text()
  if levels <= 1000 {
    expect shown.starts_with("(")
  } else {
    column = before.size + opener.size * count + 2
    expect shown == "1:{column}: the feed nests more than 1,000 levels deep"
  }
}

// No two of these make a character between them.
table KeyPart  | bytes: [u8]        | is_utf8: Bool {
  letter       | "a".bytes          | true
  accent       | "ç".bytes          | true
  escape       | `\u00e7`.bytes     | true
  quote        | `\"`.bytes         | true
  latin_1      | [0xE7]             | false
  cut_short    | [0xF0, 0x9F, 0x98] | false
  overlong     | [0xC0, 0xAF]       | false
  half_a_pair  | [0xED, 0xA0, 0x80] | false
  never_in_use | [0xFF]             | false
}

test "a key that isn't UTF-8 is refused exactly if a used name in its object isn't ASCII" {
  set_time_limit(120s)
  (members, output, could_hide) = each(
    (`"preço": number`, `[r."preço"]`, true),
    (`a: text, "é": [text]`, `[r.a, count(r."é")]`, true),
    (`"é": { a: text }`, `[r."é".a]`, true),
    (`a: text, "preço": number`, "[r.a]", false),
    (`a: { "preço": number }`, "[r.a]", false),
  )

  // A `*` stands for the object.
  check = "check p in p \{}"
  (fields, checks, entries, outline, path) = each(
    (members, "", output.replace("r.", "feed."), "*", "feed"),
    ("r: \{ {members} }", "", copy output, `{"r":*}`, "r"),
    ("p: [\{ {members} }]", "", "[for r in p: {output}]", `{"p":[{},*]}`, "p[]"),
    ("p: [\{ {members} }]", check, "[for r in p: {output}]", `{"p":[{},*]}`, "p[]"),
    ("p: [[\{ {members} }]]", check, "[for p in p for r in p: {output}]", `{"p":[[*]]}`, "p[][]"),
  )

  parsed = parser.parse("feed json \{ {fields} } {checks} output {entries}")
  message = "{path} has a key that isn't UTF-8"
  for first in KeyPart.all {
    for second in KeyPart.all {
      object = concat(["\{\"", first.bytes, second.bytes, "\":1}"])
      is_problem = could_hide and not (first.is_utf8 and second.is_utf8)
      refusal: Text? = if is_problem and checks.is_empty() { copy message } else { none }
      misfit: Text? = if is_problem and not checks.is_empty() { "[{message}]" } else { none }
      reading = read_feed(parsed, outline.bytes.replace("*", object))
      expect (first, second, reading.refusal?.message, reading.first_misfit())
        == (first, second, refusal, misfit)

      // The keys of an undeclared object inside it hide nothing.
      inside = read_feed(parsed, outline.bytes.replace("*", concat([`{"other":`, object, "}"])))
      expect inside.refusal is none and inside.first_misfit() is none
    }
  }
}

test "a long key in UTF-8 is passed over, wherever the reader stops keeping it" {
  parsed = parser.parse(`feed json { "é": text } output feed`)
  key = "a".repeat(each(0..20)) + each("ç", "€", "😀", `ç\"`).repeat(4)
  expect read_feed(parsed, "\{\"{key}\":1}").text() == "( )"
}
