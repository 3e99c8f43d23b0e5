import ./parser

// Maps a feed whose products are {sku: "a", price: 5}, {sku: "b"} and {price: 2}.
fn mapped(output: Str) -> Text {
  parsed = parser.parse("feed json \{ products: [\{ sku: text, price: number }] } output {output}")
  (products, sku, price) = (FieldId(2), FieldId(4), FieldId(5))
  events: List<Event> = [
    :open(schema.document),
    :open(products),
    :value(sku, :text("a")),
    :value(price, :number(Number.from_int(5))),
    :close(products),
    :open(products),
    :value(sku, :text("b")),
    :close(products),
    :open(products),
    :value(price, :number(Number.from_int(2))),
    :close(products),
    :close(schema.document),
  ]
  var document = Document.new(), output_writer = Writer.new(:compact), text = ""
  for event in events { document.add(event) }
  write(parsed, document, edit output_writer)
  output_writer.flush(bytes => text.add(bytes.utf8_lossy()))
  text.trim()
}

test "a missing field is null" {
  expect mapped("products")
    == `[{"sku":"a","price":5},{"sku":"b","price":null},{"sku":null,"price":2}]`
}

test "loops filter, nest and mix with other entries" {
  expect mapped("[0, for p in products if has(p.sku): p.sku, 9]") == `[0,"a","b",9]`
  expect mapped("[for p in products for q in products if q.price < p.price: [p.price, q.price]]")
    == "[[5,2]]"
  expect mapped("[for p in products: if p.price > 2 then [p.sku] else 0]") == `[["a"],0,0]`
}

test "summaries" {
  prices = "for p in products: p.price"
  expect mapped("[count(products), sum({prices}), min({prices}), max({prices})]") == "[3,7,2,5]"
  expect mapped("[first({prices}), last({prices}), any({prices} > 4), all({prices} > 0)]")
    == "[5,2,true,false]"
  expect mapped(`[join(for p in products: p.sku, "+")]`) == `["a+b"]`
}
