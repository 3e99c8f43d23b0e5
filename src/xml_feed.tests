import ./helpers { Reading, read_feed }
import ./parser
import ./xml_grammar

const sample = `
  feed xml "c" { p: [{ @a: text, @b: number, name: text, price: { @in: text, #text: number }, unused: flag }] }
  output [for p in p: [p.@a, p.@b, p.name, p.price]]
  `

// An event's path is shown without its `p[].`.
fn events(feed: Str) -> Text {
  reading = read_feed(parser.parse(sample), feed, 3)
  Reading { ..reading, events: reading.events.map(event => event.replace("p[].", "")) }.text()
}

test "a repeated element is a list, and attributes are reported in the declared order" {
  expect events(
    `<?xml version="1.0"?> <c><p b="1" x="&x;" a="z"><name l="pt"> N </name></p><p/></c> <!---->`
  ) == `( ( @a="z" @b=1 name="N" ) ( ) )`
  expect events(`<c><p><price in="BRL">1.50</price></p></c>`)
    == `( ( price.@in="BRL" price.#text=1.5 ) )`
}

test "an empty element is an empty text, or a missing number" {
  expect events("<c><p><name/><price></price></p></c>") == `( ( name="" price.#text=null ) )`
}

test "other elements are passed over, whatever they hold" {
  expect events("<c>x<q><p a='1'/>&nbsp;</q><p><unused><name>?</name></unused></p></c>")
    == "( ( ) )"
  expect events("<c>{"<q>".repeat(999)}{"</q>".repeat(999)}</c>") == "( )"
}

test "a feed that doesn't fit its declaration is refused" {
  expect events("<d/>") == "1:3: expected <c>"
  expect events("<c/><c/>") == "1:7: expected the end of the feed"
  expect events("<c/>x") == "1:6: there's text outside the root element"
  expect events("<c><q><r></q></c>") == "1:14: expected </r>, and not </q>"
  expect events("<c><p>") == "1:7: expected </p>, but the feed ends"
  expect events("<c><p><name/><name/>") == "1:19: p[].name comes twice"
  expect events("<c><p a='' a=''>") == "1:14: p[].@a comes twice"
  expect events("<c><p><name>a<b>") == "1:16: p[].name should be plain text, but has <b> in it"
}

test "only blank text may be outside the root element" {
  expect events(" \u{A0}\r\n<!-- a -->\t<c/>\u{FEFF}\u{3000} <?b?>\n") == "( )"
  stray = each("x", "é", "\u{A0}x", "<!---->x", "&#32;", "<![CDATA[ ]]>")
  expect events(each("{stray}<c/>", "<c/>{stray}"))
    .ends_with("there's text outside the root element")
}

const latin_1 = `<?xml version="1.0" encoding="ISO-8859-1"?>`

test "a declaration inside a product can't change how the next one is read" {
  expect events("<c><p><unused>{latin_1}</unused></p><p><name>ç</name></p></c>")
    == "1:20: an XML declaration can't be inside an element"
}

// An editor that saves a feed as UTF-8 adds the mark, and leaves the declaration as it was.
test "a byte order mark outranks the declared encoding" {
  expect events("\u{FEFF}{latin_1}<c><p><name>ç</name></p></c>") == `( ( name="ç" ) )`
}

test "damage that would join two products, or hide one, is refused" {
  // A crash has left zeros from the middle of one product to the middle of another.
  expect events("<c><p a='1'><unused>x\u{0}\u{0}\u{0}y</unused><price>9</price></p></c>")
    == "1:22: the feed has a control character"

  // A quote, the end of a comment, and the start of some CDATA have been lost.
  expect events("<c><p a='1' x='></p><p x=y'><name>2</name></p></c>")
    == "1:17: expected a closing quote"
  expect events("<c><!-- <p a='1'/> <!-- --><p a='2'/></c>")
    == "1:24: a comment can't have -- in it"
  expect events("<c><p><name>me]]></name></p></c>") == "1:17: this ]]> doesn't end any CDATA"
}

// Each kind of markup comes twice, so that one which has lost its end can run on to the other's.
const every_markup = `<p a="1" x='>'><!--a-b--><name>n]<![CDATA[<]]></name><?i j?></p>`
  + `<p a="2" x='"' ><!----><name><![CDATA[]]]></name ><?i?><g:e-1.f/></p>`

fn is_accepted(output: Str, content: Str, checks: Str = "") -> Bool {
  parsed =
    parser.parse("feed xml \"c\" \{ p: [\{ @a: text, name: text }] } {checks} output {output}")
  read_feed(parsed, "<c>{content}</c>", 7).refusal is none
}

// Where the fields are used, a feed can also be refused for not fitting its declaration, unless
// they're checked.
fn check_syntax(content: Str) {
  is_xml = xml_grammar.is_element("<c>{content}</c>")
  expect (content, is_accepted("[]", content)) == (content, is_xml)
  expect (content, is_accepted("[p]", "<q/>{content}", "check p in p \{}")) == (content, is_xml)
  if not is_xml {
    expect (content, is_accepted("[p]", content)) == (content, false)
  }
}

test "a feed that has lost any stretch is accepted only if it's still XML" {
  set_time_limit(120s)
  expect is_accepted("[p]", every_markup)
  for from in 0..every_markup.size {
    for to in from..=every_markup.size { check_syntax(every_markup[..from] + every_markup[to..]) }
  }
}

test "a feed with something stray anywhere in it is accepted only if it's still XML" {
  set_time_limit(120s)
  characters = "\u{0}\u{B}\u{1F}\t <>/=\"'!?-[];1a".char_list().map(c => "{c}")
  for stray in characters + ["]]>", "<?xml ?>", "<?XML ?>", "<!DOCTYPE c>"] {
    for at in 0..=every_markup.size {
      check_syntax(every_markup[..at] + stray + every_markup[at..])
    }
  }
}

table Content    | text: Str             | is_text: Bool | is_child: Bool {
  spaces         | " \t\r\n"             | false         | false
  comment        | "<!--x-->"            | false         | false
  instruction    | "<?x y?>"             | false         | false
  empty_cdata    | "<![CDATA[]]>"        | false         | false
  blank_cdata    | "<![CDATA[ \t\r\n]]>" | false         | false
  letter         | "x"                   | true          | false
  bracket        | "]"                   | true          | false
  no_break_space | "\u{A0}"              | true          | false
  entity         | "&nbsp;"              | true          | false
  space_by_code  | "&#32;"               | true          | false
  cdata          | "<![CDATA[    x ]]>"  | true          | false
  cdata_bracket  | "<![CDATA[]]]>"       | true          | false
  declared_child | "<e/>"                | false         | true
  other_child    | "<other>x</other>"    | false         | true
}

test "a record is refused exactly if its elements are used, and it has only text" {
  set_time_limit(120s)
  (declared, output, uses_elements) = each(
    ("e: text", "[r.e]", true),
    ("e: [text]", "[count(r.e)]", true),
    ("@a: text, e: \{ @b: text }", "[r.@a, r.e.@b]", true),
    ("@a: text, e: text", "[r.@a]", false),
    ("@a: text, #text: text", "[r.@a]", false),
    ("e: text", "[]", false),
  )

  (fields, entries, path, name) = each(
    (declared, output.replace("r.", "feed."), "feed", "c"),
    ("r: \{ {declared} }", copy output, "r", "r"),
    ("r: [\{ {declared} }]", "[for r in r: {output}]", "r[]", "r"),
  )

  parsed = parser.parse("feed xml \"c\" \{ {fields} } output {entries}")
  for first in Content.all {
    for second in Content.all {
      parts: List<Content> = if first == second { [first] } else { [first, second] }
      content = parts.map(part => part.text).join("")
      feed = if name == "c" { "<c>{content}</c>" } else { "<c>x<r>{content}</r>x</c>" }
      is_only_text = parts.any(part => part.is_text) and not parts.any(part => part.is_child)
      expected: Text? = if uses_elements and is_only_text {
        "{path} should have elements, but <{name}> has only text"
      } else {
        none
      }

      expect (feed, read_feed(parsed, feed).refusal?.message) == (feed, expected)
    }
  }
}

test "a feed is refused exactly if it nests more than 1,000 levels deep" {
  set_time_limit(120s)
  (before, after, outer_levels) = each(
    ("<c>", "</c>", 1),
    ("<c><p>", "</p></c>", 2),
    ("<c><p><unused>", "</unused></p></c>", 3),
    ("<?xml?><c><p/><q/><q><r/></q><p><name/><price>1</price></p><!--<q>--><p>", "</p></c>", 2),
  )

  (levels, innermost) = (each(1000, 1001), each("<q/>", "<q a='1'><![CDATA[<q>]]></q>"))
  count = levels - outer_levels - 1
  feed = before + "<q>".repeat(count) + innermost + "</q>".repeat(count) + after
  expected: Text? = if levels > 1000 { "the feed nests more than 1,000 levels deep" } else { none }
  expect read_feed(parser.parse(sample), feed).refusal?.message == expected
}

// Each has a `*` where the name goes.
const named_places: List<Text> = [
  "<c><*/></c>",
  "<c><p><*></*></p></c>",
  "<c><q><*/></q></c>",
  "<c *=''/>",
  "<c><p><name *=''/></p></c>",
  "<c><q *=''/></c>",
  "<?*?><c/>",
  "<c><p><name><?* x?></name></p></c>",
  "<c/><?*?>",
  "<?xml *=''?><c/>",
  "<!DOCTYPE c [<?* x?>]><c/>",
]

test "a name is refused exactly if it has more than 1,000 bytes in the feed" {
  set_time_limit(120s)
  (declaration, letter) = each(("", "nn".bytes), ("", "é".bytes), (latin_1, [u8(0x80), 0xE7][..]))
  (prefix, size) = each(("g:", 1000), ("g:n", 1001))
  name = concat([prefix, List.filled(499, copy letter).join("")])
  feed = concat([declaration, each(named_places).bytes.replace("*", name)])
  expected: Text? = if size > 1000 { "a name has more than 1,000 bytes" } else { none }
  expect name.size == size and read_feed(parser.parse(sample), feed).refusal?.message == expected
}

test "a name that's too long is refused even if the mapping uses it" {
  name = "n".repeat(1001)
  parsed = parser.parse("feed xml \"c\" \{ @{name}: text, {name}: text } output feed")
  feed = each("<c {name}=''/>", "<c><{name}/></c>", "<c></{name}>")
  expect read_feed(parsed, feed).refusal?.message == "a name has more than 1,000 bytes"
}

const checked = `
  feed xml "c" { p: [{ @a: text, @b: number, name: text, size: { w: number } }] }
  check p in p {}
  output p
  `

// A `*` stands for a byte that isn't UTF-8.
fn read_item(item: Str) -> Reading {
  read_feed(parser.parse(checked), "<c>{item}</c>".bytes.replace("*", [0xFF]), 3)
}

// Leaves out the events that open and close the feed and the item.
fn item_events(item: Str) -> Text {
  Reading { events: shown, refusal, .. } = read_item(item)
  expect refusal is none
  shown[2..shown.size - 2].join(" ").replace("p[].", "")
}

test "text that can't be decoded is a misfit in a checked item, and the rest is still read" {
  (text, message) = each(
    ("&nbsp;", "&nbsp; isn't one of XML's entities"),
    ("P & B", "a lone & has to be written as &amp;"),
    ("&", "a lone & has to be written as &amp;"),
    ("*&x;", "this isn't UTF-8, and no other encoding is declared"),
  )

  expect item_events("<p a='{text}\">' b='1'/>") == "[{message}] @b=1"
  expect item_events("<p a=\"'{text}\" b='1'/>") == "[{message}] @b=1"
  expect item_events("<p><name>{text}<name/></name><size><w>1</w></size></p>")
    == "[{message}] size.w=1"
}

test "the wrong kind of content is a misfit in a checked item, and the rest is still read" {
  expect item_events("<p><name><![CDATA[*]]>&x;</name><size>1</size></p>")
    == "[this isn't UTF-8, and no other encoding is declared] "
      + "[size should have elements, but <size> has only text]"
  expect item_events("<p><name>a<b><b/></b>&x;<i/></name><size><w>1</w></size></p>")
    == "[name should be plain text, but has <b> in it] size.w=1"
}

test "what's refused in an unused field is refused after a misfit" {
  expect read_item("<p><name>{each("", "&x;")}<*/></name></p>").refusal?.message
    == "this isn't UTF-8, and no other encoding is declared"
  expect read_item("<p><name>&x]]></name></p>").refusal?.message == "this ]]> doesn't end any CDATA"
  expect read_item("<p><name><b></name></p>").refusal?.message == "expected </b>, and not </name>"
  expect read_item("<p a='&x;<'/>").refusal?.message == "expected a closing quote"
  expect read_item("<p><name><b/><{"n".repeat(1001)}/></name></p>").refusal?.message
    == "a name has more than 1,000 bytes"
  expect read_item("<p><name>{"<b>".repeat(998)}").refusal?.message
    == "the feed nests more than 1,000 levels deep"
}

// No two of these make an entity between them.
table Stray       | text: Str                    | is_entity: Bool {
  nothing         | ""                           | false
  child           | "<e/>"                       | false
  entity          | "&e;"                        | true
  odd_name        | "&_é:a-1.b;"                 | true
  accent_first    | "&é;"                        | true
  longer_than_amp | "&ampere;"                   | true
  longer_than_all | "&quotation;"                | true
  shorter_than_lt | "&l;"                        | true
  capitals        | "&AMP;"                      | true
  built_in        | "&amp;e;&lt;&gt;"            | false
  quotes          | "&quot;&apos;"               | false
  by_code         | "&#38;e;&#x26;"              | false
  ampersand       | "&"                          | false
  unfinished      | "&e"                         | false
  no_name         | "&;&1;& e;"                  | false
  brackets        | "]]"                         | false
  cdata           | "<![CDATA[&e;]]>"            | false
  comment         | "<!--&e;-->"                 | false
  instruction     | "<?x &e;?>"                  | false
  unused          | "<other a='&e;'>&e;</other>" | false
}

test "an entity is refused exactly if it's after a DOCTYPE, in a record whose elements are used" {
  set_time_limit(120s)
  (declared, output, uses_elements) =
    each(("e: [text]", "[count(r.e)]", true), ("@a: text, e: [text]", "[r.@a]", false))

  (fields, entries, path, outline) = each(
    (declared, output.replace("r.", "feed."), "feed", "<c>*</c>"),
    ("r: \{ {declared} }", copy output, "r", "<c><r>*</r></c>"),
    ("r: [\{ {declared} }]", "[for r in r: {output}]", "r[]", "<c><r/><r>*</r></c>"),
  )

  (before, after) = each(
    ("<!DOCTYPE c [<!ENTITY e '<e/>'>]>", ""),
    ("<?xml?><!DOCTYPE c SYSTEM 'c.dtd'><!---->", ""),
    ("<!--<!DOCTYPE c>-->", "<!DOCTYPE c>"),
  )

  parsed = parser.parse("feed xml \"c\" \{ {fields} } output {entries}")
  for first in Stray.all {
    for second in Stray.all {
      // With a child, the record isn't refused for having only text.
      content = first.text + second.text
      could_hide = after.is_empty() and uses_elements and (first.is_entity or second.is_entity)
      expected: Text? = if could_hide {
        "{path} has an entity in it, and entities aren't expanded"
      } else {
        none
      }

      for children in ["{content}<e/>", "<e/>{content}"] {
        feed = before + outline.replace("*", children) + after
        expect (feed, read_feed(parsed, feed).refusal?.message) == (feed, expected)
      }
    }
  }
}

test "an entity is named as the problem if it's all that a record has, however long its name is" {
  feed = "<!DOCTYPE c><c>&{"e".repeat(each(1, 4, 5, 6, 2000))};</c>"
  expect read_feed(parser.parse(sample), feed).refusal?.message
    == "feed has an entity in it, and entities aren't expanded"
}

test "looking for entities lets no damage through" {
  feed = "<!DOCTYPE c><c>{each("", "&", "&e", "&amp;")}]]><p/></c>"
  expect read_feed(parser.parse(sample), feed).refusal?.message == "this ]]> doesn't end any CDATA"
}
