import scan

fn declared(source: Str) -> Schema {
  var input = tokens.scanner(source)
  parse(edit input)
}

fn timeline_of(source: Str) -> List<Text> {
  schema = declared(source)
  List.filled_by(schema.timeline.size - 1, point => schema.describe(point))
}

test "the timeline follows the declared order" {
  source = `
    feed json {
      loja: { nome: text }  // A record has no points of its own.
      produtos: [{ "g:id": text, preço: comma_number, tags: [text] }]
    }
    `
  expect timeline_of(source) == [
    "open feed",
    "value loja.nome",
    "open produtos[]",
    `value produtos[]."g:id"`,
    "value produtos[].preço",
    "open produtos[].tags[]",
    "value produtos[].tags[]",
    "close produtos[].tags[]",
    "close produtos[].tags",
    "close produtos[]",
    "close produtos",
    "close feed",
  ]
}

test "a feed may be a bare list" {
  expect timeline_of("feed json [flag]")
    == ["open feed", "open feed[]", "value feed[]", "close feed[]", "close feed", "close feed"]
}

test "a mistake is reported where it is" {
  expect declared("feed json \{\n  a: text\n  a: flag }") fails scan.ParseError {
    message: "`a` is declared twice",
    line: 3,
    column: 3,
    ..,
  }

  expect declared(`feed json { a: string }`) fails scan.ParseError { column: 16, .. }
  expect declared(`feed json { "a: text }`) fails scan.ParseError {
    message: "this text has no closing quote",
    ..,
  }

  expect declared(`feed json { a: text`) fails scan.ParseError { message: "expected a name", .. }
  expect declared("feed json " + "[".repeat(1000)) fails TooDeep {}
}

test "an XML declaration has to be one that XML can follow" {
  expect declared(`feed xml "c" { @id: text, p: [{ @unit: text, #text: number }] }`).format
    == :xml("c")
  members = each(
    "a: text, @b: text",
    "@a: [text]",
    "a: text, #text: text",
    "#text: text, a: text",
    "a: [[text]]",
  )
  expect declared("feed xml \"c\" \{ {members} }") fails scan.ParseError { .. }
  expect declared(`feed xml "c" [text]`) fails scan.ParseError { message: "expected `\{`", .. }
}
